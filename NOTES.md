# Notes

## Rules that must always hold
1. Every count comes back exactly, under its own date, hour and stations. Only `rename` changes a
   station's name.
2. A cell that the remaining totals already fix takes no coding step.
3. Each table borrows from whichever permitted earlier table costs least, and the morning's table
   with its directions reversed is one of those.
4. Restoring a day never needs more than one other day, however many years the archive holds.
5. A damaged archive is reported, and never gives a wrong count. When `unpack` reports damage, it has
   printed every wanted day before the first that it can't restore.
6. A command that's refused, or reports a failure, has left its file as it was, unless it says that the
   file was saved. One that's interrupted says nothing, and leaves the old file or the finished one.
7. No command saves an archive that has no trips, a day of zeros or a damaged day.
8. `pack` never replaces a file that has something in it and isn't an archive. `unpack` never replaces
   an archive.
9. Starting from an archive that today's `pack` wrote, any series of adds and renames leaves, byte for
   byte, what `pack` would make of the final rows.
10. `add` never changes the counts of a date that isn't in its input, or of any stored date without
    `--replace`.
11. Runs of `pack`, `add` and `rename` on one archive leave what they would if run one after another,
    in some order.

## Other rules
These are the ones that neither SPEC.md nor README.md gives.

**Rows**
- A file's first line is a header if its date, hour and trips have no digits. The columns' order is
  fixed, whatever the header calls them. Empty lines are skipped.
- A row of zero trips is checked like any other, so it can be a duplicate or out of order.
- An hour may have up to 10^18 trips, so that its sums fit in 64 bits.
- A station's name is any UTF-8 that isn't empty and has no line feed. Names are compared and sorted
  by their bytes, and quoted only where CSV needs it.
- The warning of no line ending comes last, and only if the command succeeds. It gives the line's
  number, and is given even if that line is a header.

**Coding**
- A table's cells borrow on top of the sum of the day's earlier tables and the key day's, as far as the
  key day's first after this hour.
- The dense coder, and both fast coders' totals, measure the spread, or how far counts stray, with
  the first lender, and price every lender with that.
- A day that's too large for the fast coders is 100 times slower with 2,000 stations. With over 65,535
  it may run out of memory.

**Archives and damage**
- An archive has to be a file, and not a pipe. Any file that starts with `PAIRPACK` counts as one when
  `pack` or `unpack` decides whether to replace it.
- Damage to the index loses every day. An archive that has extra bytes at its end is always refused,
  even by `add --replace`.
- If `unpack` meets damage, a pipe that `-o` names gets the earlier days, as standard output does.
- `add` and `rename` find damage to the days that they don't code again by their checksums, and don't
  decode them. So adding or correcting a day takes about as long as copying the archive, plus unpacking
  and packing that day's four weeks at most.
- `add` names the first damaged day, as `unpack` does. If `--replace` was given that day but lacks
  another that can't be restored, a second line names the earliest of those.
- An old archive may hold a day of zeros, which is listed and restores to no rows. It counts as stored,
  so giving it trips needs `--replace`, and giving it zeros is `unchanged`.
- An old archive may have no days. It opens, but has no station to rename, and an `add` that brings no
  trips says "no trips", even though every date is `unchanged`.

**The order of refusals**
- An output or an archive that's also one of the inputs, by any name or as `< file`, is refused first.
- `pack` looks at its output before it reads any row, and `unpack` before it opens the archive.
- `add` gives the first of: the archive's file or index, a bad row, no rows, a damaged day, "already
  has", and no trips being left.
- `rename` gives the first of: the new name, the archive's file or index, a damaged day, "no such
  station", and the earliest two rows that would meet. An old name that `pack` wouldn't take is "no
  such station".
- Another program's change during a turn outranks any refusal that's found during that turn. It's seen
  by the file's identity, size and time of modification.

**Saving**
- An `add` takes its turn before it reads any row, so a slow input keeps the next run waiting.
- On a disk that has no locks, `add` and `rename` fail, and so `pack` goes ahead without a turn.
- If `pack` and `unpack` save to the same new or empty file at once, one of them exits with 2. `unpack`
  never waits, so it may say that the file is busy.
- If the disk fails during a save, and then can't even say which file is there, the message is "can't
  tell whether the file was saved". A stream or a descriptor, such as /dev/stdout, is written as the
  bytes come, and is never said to be saved.
- SIGINT, SIGTERM and SIGHUP end a command by that signal, unless it started with them ignored.
