# Notes

## Open questions
None.

## Rules that must always hold
1. Every count comes back exactly, under its own date, hour and stations. Only `rename` changes a
   station's name.
2. A cell that the remaining totals already fix takes no coding step.
3. Each table borrows from whichever permitted earlier table costs least, and the morning's table
   with its directions reversed is one of those.
4. Restoring a day never needs more than one other day, however many years the archive holds.
5. A damaged archive is reported, and never gives me wrong counts.
6. A command that reports a failure has left its file as it was, unless it says that the file was
   saved. One that's interrupted says nothing, and leaves the old file or the finished one.
7. Every day that `pack` stores has at least one trip, and it never saves an archive with no trips.
8. `pack` never replaces a file that has something in it and isn't an archive. `unpack` never replaces
   an archive.
9. When `unpack` reports damage, it has printed every wanted day before the first that it can't
   restore, and no wrong count.
10. Starting from an archive that today's `pack` wrote, any series of adds and renames leaves, byte for
    byte, what `pack` would make of the final rows.
11. `add` never changes the counts of a date that isn't in its input, or of any stored date without
    `--replace`.
12. An `add` or a `rename` that's refused leaves the archive as it was. One that fails or is
    interrupted leaves that or the finished one.
13. Runs of `pack`, `add` and `rename` on one archive leave what they would if run one after another,
    in some order.
14. Neither `add` nor `rename` saves an archive that has no trips, a day of zeros or a damaged day.

## Other rules
- The input is the sparse form that transit agencies publish: CSV rows of
  `date,hour,origin,destination,trips`, with the dates in order.
- So that any day is quick to restore, the permitted earlier tables come from the same day and from
  one key day. README.md lists them.
- Each table's cells borrow from one earlier table, on top of the sum of the day's tables and the key
  day's, as far as its first after this hour. Its totals may borrow from another.
- The dense coder, and both fast coders' totals, measure the spread, or how far counts stray, with
  the first lender, and price every lender with that.
- A day with over 65,535 stations or trips in a cell, or 8,388,607 trips in an hour, goes to the
  general coder, as does each that has it as its key day. With 2,000 stations that's 100 times
  slower, and with over 65,535 it runs out of memory. No real network comes near those limits.
- Two rows for the same date, hour and stations are refused, even if one is zero. So are the rows of
  an hour that repeats when the clocks go back, since adding them would hide rows that were given
  twice.
- An hour may have up to 10^18 trips, so that its sums fit in 64 bits.
- A file's first line is a header if its date, hour and trips have no digits. The columns' order is
  fixed, whatever the header calls them. Empty lines are skipped.
- The warning of no line ending comes last, and only if the command succeeds. It gives the line's number,
  and is given even if that line is a header.
- A station's name is any UTF-8 that isn't empty and has no line feed. Names are compared and sorted
  by their bytes, and quoted only where CSV needs it.
- A day with no trips isn't stored, so it's never a key day, but its rows are still checked. Asking
  for a day or a period that has no stored day is an error.
- An old archive may hold a day of zeros, or no days. It opens as it always did: such a day is listed,
  and restoring it gives no rows. It counts as stored, so giving it trips needs `--replace`, and
  giving it zeros is `unchanged`. An `add` or a `rename` that saves leaves it out.
- An archive that has extra bytes at its end is always refused, even by `add --replace`.
- `pack` replaces an archive that's already there, and never adds to it. Any file that starts with
  `PAIRPACK` counts as one. It looks before it reads any row, and again just before it saves, and
  refuses a file that it may not read.
- `unpack` looks at its output before it opens the archive, and again just before it saves. It too
  refuses a file that it may not read.
- `-o` is refused if it's one of the inputs, by any name or as `< file`. That's checked first.
- If the disk fails during a save, and then can't even say which file is there, the message is "can't
  tell whether the file was saved". A stream or a descriptor, such as /dev/stdout, is written as the
  bytes come, and is never said to be saved.
- SIGINT, SIGTERM and SIGHUP end a command by that signal, with no message, unless it started with
  them ignored.
- An archive has to be a file, and not a pipe.
- Damage to a day loses that day, and any that have it as their key day. Damage to the index loses
  them all.
- If `unpack` meets damage, it leaves the file that `-o` names alone. A pipe that `-o` names gets the
  earlier days, as standard output does.
- Adding or correcting a day takes about as long as copying the archive, plus unpacking and packing
  that day's four weeks at most. So `add` finds damage to the other days by their checksums, and
  doesn't decode them.
- `add` names the first damaged day, as `unpack` does. If `--replace` was given that day but lacks
  another that can't be restored, a second line names the earliest of those.
- If `add` has several reasons to refuse, it gives the first of: the archive's file or index, a bad
  row, no rows, a damaged day, "already has", and no trips being left.
- An `add` takes its turn before it reads any row, so a slow input keeps the next `pack`, `add` or
  `rename` waiting. A `pack` takes its turn only once it has an archive to save. On a disk that has no
  locks it goes ahead without one, since `add` and `rename` fail there.
- If `pack` and `unpack` save to the same new or empty file at once, one of them exits with 2. `unpack`
  never waits, so it may say that the file is busy.
- If another program changes the archive during its turn, `add` or `rename` saves nothing and exits
  with 2, even if it had nothing to save or another reason to refuse. It goes by the file's identity,
  size and time of modification.
- `add` gives an old archive that has no days "no trips", even if every date is `unchanged`.
- If `rename` has several reasons to refuse, it gives the first of: the new name, the archive's file or
  index, a damaged day, "no such station", and the earliest two rows that would meet. So renaming a
  station to its own name still reports damage, or that there's no such station.
- Rows that a rename would make meet are refused, since they may be the same trips. Both names may
  share a day or an hour as long as no two rows meet.
- `rename` finds damage to the days that it doesn't code again by their checksums, as `add` does.
- An old name that `pack` wouldn't take is "no such station", as is any name in an old archive that
  has no days.
