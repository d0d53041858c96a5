# pairpack

Packs hourly tables of trips between stations. It stores each table's row and column totals,
estimates every cell from those and from an earlier table's pairings, and range-codes the true count
against the estimate. Every count comes back exactly, and any day can be restored without the rest.

## Using it

`stet build -o tmp/pairpack` builds it. Then, in tmp/:

    printf '2026-01-05,8,Elm,Oak,12\n2026-01-05,17,Oak,Elm,11\n' > trips.csv
    ./pairpack pack trips.csv -o trips.pp         # several files will do, or - for standard input
    echo 2026-01-06,8,Elm,Oak,9 | ./pairpack add trips.pp -    # files will do here too
    ./pairpack rename trips.pp Elm 'Elm Park'     # on every stored day
    ./pairpack unpack trips.pp                    # every row
    ./pairpack unpack trips.pp --day 2026-01-05
    ./pairpack unpack trips.pp --from 2026-01-01 --to 2026-01-31 -o january.csv
    ./pairpack list trips.pp                      # each day's size and key day
    ./pairpack explain trips.pp 2026-01-05        # what each hour borrowed from

A row is `date,hour,origin,destination,trips`, and a file may start with a header. The dates have to
be in order, but a day's rows needn't be. Two rows for the same hour and stations are refused, so if
an hour repeats when the clocks go back, add up its rows first. An archive keeps the counts and not
the file's layout, so rows come back sorted, without the header or any zeros.

A day with no trips isn't stored, and if the inputs together have none, `pack` says so and writes
nothing. It replaces an archive or an empty file, and refuses any other, so `pack -o *.csv` loses
nothing. Likewise `unpack -o` refuses a file that starts as an archive does, however damaged, and
replaces any other. Both refuse a file that they may not read.

An input's last line needs no line feed, but without one its count may have been cut short. So `pack`
and `add` take it, and warn of "no line ending" on standard error. A cut between lines can't be seen,
so piping a damaged archive's `unpack` into `pack` loses days.

If an archive is damaged or cut short, `unpack` prints each wanted day before the first that it can't
restore, and then reports the damage. Days that are whole can still be asked for. `list` prints its
lines, and then names the first incomplete day if the archive is cut short. It doesn't read the days,
so it sees no other damage to them.

`add ARCHIVE FILES...` changes an archive in place, all or nothing. It reads rows as `pack` does, and
their dates may fall before, among or after the stored days. Each date is taken as that whole day.
Once it has saved, it prints `date,change` and a line for each:

| Change | When |
|-|-|
| `unchanged` | The archive has those counts, or they're all zeros and the day isn't stored |
| `added` | The day has trips, and wasn't stored |
| `replaced` | It differs from the stored day, and you gave `--replace` |
| `removed` | The same, but its rows are all zeros |

Without `--replace`, a day that differs is refused. So is an input with no rows, or one that would
leave no trips. If every date is `unchanged`, the file isn't touched. Otherwise it becomes what `pack`
would make of the final rows, though an old archive's other days may stay coded as they were.

`add` refuses an archive that's damaged anywhere. To repair one whose index is sound, use `--replace`
and give every day that can't be restored. Those are the damaged days, and any that `list` shows with
one of them as their key day. Giving more days does no harm.

`rename ARCHIVE OLD NEW` has the station OLD go by NEW on every stored day, as origin and as
destination. It changes the archive in place, all or nothing, and prints nothing. Give each name whole,
without CSV quoting, and after `--` if it starts with a dash. Names are compared by their bytes. The
archive doesn't remember OLD, so a later `add` takes its rows' names as given.

If the archive has NEW already, the two become one station, and renaming it back won't part them. But
counts are never added up. If two rows would get the same date, hour and stations, the rename is
refused and names the first such pair. Correct that day with `add --replace`, and try again. `rename`
also refuses a damaged archive, or an OLD that no stored trip starts or ends at. Otherwise, if the names
are the same, the file isn't touched.

Runs of `pack`, `add` and `rename` on one archive take turns, and one that's waiting says so after ten
seconds. `pack` reads its rows first. `unpack`, `list` and `explain` never wait. If another program
changes the archive during its turn, `add` or `rename` fails, even with nothing to save.

A command that reports a failure has left its file as it was, unless it says that the file "was saved".
That happens if the disk fails the last sync, or if `add` can't print its lines.

Ctrl-C or an ordinary `kill` stops a command silently, and leaves just the old file or the finished
one. If the output is already being synced to the disk, it waits up to a minute for that. A failed
save, a second Ctrl-C, `kill -9` or a power cut may leave a hidden file beside the output, such as
`.out.csv.….saving~`, which is safe to delete.

The exit code is 1 for a bad row, no trips, a damaged archive, a missing day or one that the archive
already has, no such station, or rows that a rename would make meet. It's 2 for a wrong command line,
such as one that gives an option's value twice, or a new name that `pack` wouldn't take. It's also 2
for a file that can't be read or written, that changed during a turn, or that a command won't replace
because it is or isn't an archive.

**Limits**
- Saving parts an archive from its other hard links, which keep the old rows.
- Separate, busy shuttle routes can pack worse than with xz.
- One count over 65,535 on a key day slows every day that depends on it.

## How it works

1. **Totals first.** A table sends its trips, and how they divide among rows and columns.
2. **An estimate for each cell.** The earlier tables together say which pairs are usually busy. One
   of them, the lender, adjusts that, and the result is scaled to fit the totals.
3. **Cells.** What's left of the totals corrects each estimate and bounds its count. If that leaves
   just one count, nothing is coded.
4. **The cheapest lender.** Each permitted one is priced on the whole table, once for the totals and
   once for the cells. They are the day's previous table, its four busiest before noon with their
   directions reversed, the same hour of the key day, and none.
5. **Key days** (src/lenders.stet). In each four weeks, the first weekday is the key day of the other
   weekdays, and likewise for weekends. So restoring a day decodes at most two.

Three coders work that way, and src/coders.stet picks one for each day.

- The **dense** coder (src/fast/dense.stet) is for a day when at least one cell in 32 has trips, or
  there's a trip for every three cells. It codes a whole diagonal of the table at once, with vector
  instructions.
- The **sparse** coder (src/fast/sparse.stet) skips from one cell that has trips to the next.
- The **general** coder (src/general/) takes a cell at a time, and is much slower. It gets days of
  under 1,000 rows, and days that are too large for the others, or whose key day is: over 65,535
  stations or trips in a cell, or 8,388,607 in an hour.

src/index.stet and src/body.stet describe the file's layout. Every command that saves writes
version 2 of it. Archives in version 1, which has only the general coder, still open.

`add` packs its input on its own, and decodes the dates that both archives have to compare them
(src/changes.stet). It then copies each day from one archive or the other, and codes again only those
whose key day has changed (src/merger.stet). `rename` decodes the days that have the station, renames
it and packs them on their own (src/renaming.stet), and then merges those in the same way.

## Size and speed

These are for riders simulated by test/make_trips.py, on four cores with AVX-512. slow/timings.sh
measures them again. No real ridership has been tried.

| Network | Rows | CSV | Archive | Pack | Unpack all | One day |
|-|-:|-:|-:|-:|-:|-:|
| 50 stations, 3 years | 35.5 M | 1,627 MB | 17.7 MB | 0.8 s | 0.3 s | 2.5 ms |
| 400 stations, 30 days | 22.6 M | 1,087 MB | 11.1 MB | 0.8 s | 0.2 s | 30 ms |
| 2,000 quiet stations, 30 days | 2.6 M | 138 MB | 2.9 MB | 0.4 s | 0.2 s | 25 ms |

Packing those takes about 50, 80 and 60 MB of memory, and restoring a day 6, 23 and 14 MB. The dense and
general coders visit every pair, so their time and memory grow with the square of the stations. The
sparse coder's follow the trips, though each row may also scan the stations, 32 at a time.

**Adding one more day to the three years takes 45 ms,** and correcting a key day 60 ms. On that machine,
which packs them in 1.1 s, copying and syncing the archive takes 20 ms, and unpacking and packing four
weeks 70 ms. On three years of the other two networks (403 and 104 MB), one more day takes 0.8 and
0.3 s, and a key day 1.5 and 0.8 s. `add` holds the archive in memory, and its input once that's packed.

Renaming a station that's on every day takes a little longer than unpacking and packing them all: 0.9 s
for the three years, and 20 to 30 s for three years of either other network. It holds both the old days
and the new ones in memory, packed, which comes to 65, 960 and 270 MB.

## What's proved

Each proof covers one part of the work. Unless a rule says otherwise, passing one part's answer to the
next is only tested. So it isn't proved that every count comes back, though `pack` checks that as it
runs (see the next section).

**Coding steps**
- The ordinary range coder (src/range_coder.stet) reads back any list of steps that it wrote. The
  general coder uses it for everything, and the sparse coder for its cells. Turning a count into steps
  and back is only tested.
- The vector range coder (src/fast/lanes.stet) is proved for a single step. Every count gets a part of
  the range, no two parts overlap, the reader only picks a part that the bytes point to, and taking in
  more bytes undoes what the writer did. The dense coder uses it for its cells, and both fast coders
  (dense and sparse) for their totals. The proof assumes that the chance of "this many trips or more"
  is between 0 and 1, and falls as the count rises. That is only tested, as are searching for a count,
  coding a very unlikely one, and the order of the bytes.

**Cells that take no step.** A cell's *bounds* are the least and the most trips that it could have. In
each coder, they allow a count exactly if it fits what's left of its row, its column and the columns
still to come. A decoded count is within its bounds, even from damaged bytes.
- General: what's left is the totals less the cells so far, and the cells use up every total. A cell
  whose bounds leave just one count is never coded.
- Dense: writing a cell whose bounds leave just one count takes no step. The bounds are proved of a
  copy of the coder's loop, which calls the same functions. The real loop is only tested, and so is
  that counts and bounds pass exactly between floats and integers.
- Sparse: each cell's trips come off its row and its column. Writing takes a step for the next cell's
  place only if there's a choice, and one for each trip that its bounds leave in doubt. After a row's
  first cell, the proof assumes that the row lists no column twice, which is only tested.

**Lenders**
- Given a list of the earlier tables, a table only borrows from one that's on it. The key day's hour,
  the previous table and the busiest morning table in reverse are always offered if they're listed.
  Making that list, and offering the other three mornings, are only tested.
- Each coder picks the lender with the lowest price. That the prices match real bytes is only tested.
  In the fast coders, so is that each price belongs to the right lender.

**Archives**
- In every index, the dates are in order. A day names at most one key day, which comes earlier and
  names none.
- An index or a day whose checksum doesn't match is refused, before any of it is decoded. No bytes can
  crash the reader of the index, or the ordinary range coder. That they can't crash the rest of
  decoding is only tested.
- A day of 1,000 rows or more only gets a coder that visits every pair if there are at most 32 pairs
  for each trip, or if it or its key day is too large for the fast coders.
- Keeping too large a day from the fast coders is partly proved. The quick way of sorting a day's rows
  never takes one with too many stations, too many trips in an hour, or a count that was marked as too
  large. The marking, and the slow way that such days take, are only tested.

**Packing**
- `pack` changes files only by saving. It locks or saves only once the whole archive is built.
- Every day that `pack` stores has a trip, going by its tables' totals, and the archive that it saves
  has at least one day. That it leaves out no other day is only tested.
- `pack` reads no row and saves nothing until it has seen that the output is missing, is empty, isn't
  a regular file, or starts as an archive does. That it looks again just before it saves is only
  tested. A file that another program puts there during the save itself may still be replaced.

**Unpacking**
- `unpack -o` writes nothing until it has seen that the output is missing, isn't a regular file, or
  doesn't start as an archive does. That it looks again just before it saves is only tested. An archive
  that another program puts there in the instant after that is still replaced. If `-o` names a link,
  that gap lasts as long as syncing the rows does.

**Adding and renaming.** Each command saves once at most, and only after it has built a new archive
that has at least one day. These parts of both are only tested:
- that runs take turns, and notice another program's change
- that the days picked for the new archive are copied or coded again rightly, and then saved
- that it saves whenever something has changed
- finding the days that can't be restored, though a day whose checksum doesn't match is never copied

**Adding days**
- `add` plans changes only for dates in its input. Without `--replace`, each is `unchanged`, or is
  `added` and wasn't stored. That no date is missed, and that the counts are compared rightly, are only
  tested.
- A stored day that has trips is picked for the new archive unless the plan changes it. A day is only
  picked from the input if it's `added` or `replaced`. That all of those are picked is only tested, and
  so is telling an old day of zeros from one with trips.
- Its check for damage passes only if no day is lost, or you gave `--replace` and every lost day. That
  `add` makes this check is only tested.
- It prints its lines only after it has saved, or has decided that there's nothing to save.

**Renaming**
- In a day's new list of stations, the one with exactly the old name has the new one, every other
  keeps its own, and none is listed twice.
- When a table moves to that list, it keeps its hour and every count, gains no row, and never has two
  rows for one pair.
- It never saves if it found a day that can't be restored, or found no day with the old name.
- It never saves if the names are the same, or if the new one is empty or has a line feed.
- That it finds every day with the old name, and refuses only when it should, is only tested.

## What's checked at run time, or only tested

- That every count comes back isn't proved as a whole. `pack` decodes each day that it codes, and
  stops without saving if there's any difference. It's proved that a day is only coded with that
  check, and that the check compares every table in full. Tests give it days that differ slightly.
  The check doesn't cover reading the CSV, or how `unpack` puts the days in order and prints them.
- The whole trip from CSV to CSV is tested on generated rows, on six simulated weeks, on a few days
  of two large networks, on calendars with gaps, and on days at the fast coders' limits.
  slow/years.sh tries three years. A day of over 65,535 stations is read in a test but never coded:
  it needs over 17 GB, and `pack` stops without saving if memory runs out.
- `add` reads back each day that it codes, and each list of stations that it renumbers. That it leaves
  what `pack` would make is tested against a model on generated series of adds, on every mix of three
  days, with key days for each coder, and through the built program. So are repairs, with a flipped
  bit and a cut in each day of a small archive, and old archives in both versions.
- `rename` reads back each day that it codes, too. That it leaves what `pack` would make, and refuses
  just the rows that would meet, is tested against a model on generated series of adds and renames,
  and with key days for each coder. Scenarios try damage to each day, old archives and odd names, and
  test/rename.sh runs the built program.
- That runs of `pack`, `add` and `rename` take turns is tested by pausing one at each file operation,
  and with up to twenty real runs at once. `add` and `rename` look for another program's change just
  before they save, or else as their turn ends. They miss one that comes in the instant after that, or
  that's made in place and keeps the file's size and time.
- That a failure says "was saved" just when it should is tested by failing each of a command's disk
  calls in turn. It goes by which file is in place, so it can say so wrongly if another run or program
  replaces the file just as the disk fails.
- The warning of no line ending is tested on inputs that are cut at random, and on large files and pipes.
- test/speed.sh limits the time for days that have thousands of stations, with busy pairs or hubs.
- The reader of CSV is compared with a plain one, on generated rows and damaged ones.
- For each coder, which cells take a coding step is compared with a brute-force model, on every table
  of three stations and up to six trips. A second model takes the dense coder to 35 stations, and
  the sparse one to 70.
- For each coder's totals and cells, the chosen lender is compared with the real bytes of all that
  are permitted, with a key day and without. They all get the same spread, as NOTES.md explains.
- Tests check that restoring a day reads at most one other, and that a kill, a power loss, a failing
  disk or a second command leaves the old archive or the new one.
- That `unpack` prints every wanted day before the damage is tested with a cut, a flipped bit and a
  failing read in each day of small archives, and with cuts on 1 to 64 cores. So is what `list` says
  of a cut.
- That a signal leaves nothing behind is tested at several points in each command's save, and on the
  built program.
- The archives in test/golden/ guard both versions of the format against accidental change. They
  include old ones that have a day of zeros, or no days.
