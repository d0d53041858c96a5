# Notes

## Open questions
- SPEC.md gives no input format. The tool takes the sparse form that transit agencies publish: CSV
  rows of `date,hour,origin,destination,trips`.
- SPEC.md doesn't say which earlier tables are permitted. So that any day is quick to restore, they
  come from the same day and from one key day.

## Rules that must always hold
1. Every count comes back exactly, under its own date, hour and stations.
2. A cell that the remaining totals already fix takes no coding step.
3. Each table borrows from whichever permitted earlier table costs least, and the morning's table
   with its directions reversed is one of those.
4. Restoring a day never needs more than one other day, however many years the archive holds.
5. A damaged archive is reported, and never gives me wrong counts.
6. A pack that fails or is interrupted leaves my files as they were.
