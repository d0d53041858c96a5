# pairpack

pairpack is for ridership analysts who keep years of hourly trip counts between stations. It packs
their CSV rows into one small archive. Every count comes back exactly, and any day is quick to restore.
Three simulated years of a metro shrink from 1,627 MB to 17.7 MB.

## Packing rows and restoring a day

Each row is `date,hour,origin,destination,trips`. Run this from the project's folder to build the
program, pack five rows and restore one day.

```sh
stet build -o tmp/pairpack
cd tmp
cat > trips.csv <<END
date,hour,origin,destination,trips
2026-01-05,8,Ash,Elm,900
2026-01-05,8,Elm,Oak,300
2026-01-05,17,Elm,Ash,880
2026-01-06,8,Elm,Oak,310
2026-01-06,8,Ash,Elm,905
END
./pairpack pack trips.csv -o trips.pp
./pairpack unpack trips.pp --day 2026-01-06
```

The last command prints that day's rows. They come back sorted, without the header or any zeros.

```
2026-01-06,8,Ash,Elm,905
2026-01-06,8,Elm,Oak,310
```

The rest of this page covers the [commands](#commands), [exit codes](#exit-codes), [limits](#limits),
[how it works](#how-it-works), and [what's proved and what's only tested](#whats-proved-and-whats-only-tested).

## Commands

These terms help in reading the rules.

- A **table** is one hour's counts, and a **cell** is its count for one origin and destination.
- A table's **lender** is the earlier table that it borrows from, to predict its own counts.
- A **key day** is a day that others borrow from. In each four weeks, the first stored weekday is the key
  day of the other weekdays, and likewise for weekends. Restoring a day needs only it and its key day.

### `pack FILES... -o ARCHIVE`
This makes an archive from CSV files, or from standard input if a file is `-`.

- A file may start with a header. The dates have to be in order, but a day's rows needn't be.
- Two rows for the same date, hour and stations are refused. If an hour repeats when the clocks go
  back, add up its rows first.
- A day with no trips isn't stored, and if no day has any, nothing is written.
- It replaces an archive or an empty file. It refuses any other file, or one that it may not read, so
  `pack -o *.csv` loses nothing.
- A last line with no line feed is accepted with a warning, since its count may have been cut short.

### `unpack ARCHIVE [--day DATE] [--from DATE] [--to DATE] [-o FILE]`
This prints every row, or those of one day or of a period that includes both its ends.

- Asking for a day or a period with nothing stored is an error.
- `-o` replaces any file, unless it starts as an archive does or may not be read.
- If the archive is damaged or cut short, it prints each wanted day before the first that it can't
  restore, and then reports the damage. You can still ask for days that are whole.

### `add ARCHIVE FILES... [--replace]`
This adds or corrects days in place. It reads rows as `pack` does, and takes each date's rows as that
whole day, wherever the date falls. Once it has saved, it prints `date,change` and a line for each date.

| Change | When |
|-|-|
| `unchanged` | The archive has those counts, or they're all zeros and the day isn't stored. |
| `added` | The day has trips, and wasn't stored. |
| `replaced` | It differs from the stored day, and you gave `--replace`. |
| `removed` | It would be replaced, but its rows are all zeros. |

- Without `--replace`, a day that differs is refused. So is any input that has no rows, or would leave
  no trips.
- If every date is `unchanged`, the file isn't touched. Otherwise it becomes what `pack` would make of
  the final rows, though an old archive's other days may stay coded as they were.
- A damaged archive is refused, but you can repair one whose index (its list of days) is sound. Use
  `--replace`, and give at least every **lost** day. That's one that's damaged, or whose key day is.

### `rename ARCHIVE OLD NEW`
This gives a station another name on every stored day, in place, and prints nothing.

- Give each name whole, without CSV quoting, and after `--` if it starts with a dash.
- If the archive already has NEW, the two become one station for good. Counts are never added up, so
  if two rows would get the same date, hour and stations, it refuses and names the first pair. Correct
  that day with `add --replace`, and try again.
- It refuses a damaged archive, or an OLD that no stored trip uses. Otherwise, if the names are the
  same, the file isn't touched.
- The archive doesn't remember OLD, so a later `add` takes its rows' names as given.

### `list ARCHIVE`
This prints each day's size and key day. If the archive is cut short, it then names the first incomplete
day. It doesn't read the days, so it sees no other damage to them.

### `explain ARCHIVE DATE`
This prints the pairs, trips and lenders of each of a day's tables.

### Waiting, failing and stopping
- Runs of `pack`, `add` and `rename` on one archive take turns, and `pack` reads its rows first. The
  other commands never wait.
- After ten seconds, a waiting run prints a message that says to end the other run. **You needn't, since
  it carries on by itself** when its turn comes.
- If another program changes the archive during its turn, `add` or `rename` fails, even with nothing to
  save.
- A file is saved whole or not at all. A command that fails has left it as it was, unless the message
  says that it "was saved". That happens if the disk fails the last sync, or `add` can't print its lines.
- Ctrl-C or an ordinary `kill` stops a command silently, and leaves the old file or the finished one.
  It waits up to a minute for a sync that has begun.

## Exit codes

| Code | Meaning |
|-|-|
| 0 | The command succeeded. |
| 1 | The data was refused, for a bad row, no trips, a damaged archive, a missing day, a stored day that differs, no such station, or rows that a rename would make meet. |
| 2 | The command line is wrong, as when it gives an option's value twice or a new name that `pack` wouldn't take. Or a file can't be read or written, changed during a turn, is also an input, or is refused because it is or isn't an archive. |

## Limits

- No real ridership has been tried. Separate, busy shuttle routes can pack worse than with xz.
- A day is much slower to pack and restore if it or its key day has over 65,535 stations or trips in a
  cell, or over 8,388,607 trips in an hour. With that many stations `pack` may run out of memory, and
  then it saves nothing.
- An input that's cut between lines looks whole, so piping a damaged archive's `unpack` into `pack`
  loses days.
- Saving parts an archive from its other hard links, which keep the old rows.
- A failed save, a second Ctrl-C, `kill -9` or a power cut may leave a hidden file beside the output,
  such as `.out.csv.….saving~`. It's safe to delete.
- A command that saves looks at its file again just beforehand, but still replaces what another program
  puts there after that. The gap is an instant, but lasts for the whole save in `pack`, and for the sync
  if `unpack -o` names a link. `add` and `rename` also miss a change that's made in place and keeps the
  file's size and time.
- "Was saved" can be wrong if something else replaces the file just as the disk fails.

### Size and speed
These figures are for simulated riders, on four cores with AVX-512. slow/timings.sh measures them again.

| Network | Rows | CSV | Archive | Pack | Unpack all | One day | Memory to pack |
|-|-:|-:|-:|-:|-:|-:|-:|
| 50 stations, 3 years | 35.5 M | 1,627 MB | 17.7 MB | 0.8 s | 0.3 s | 2.5 ms | 50 MB |
| 400 stations, 30 days | 22.6 M | 1,087 MB | 11.1 MB | 0.8 s | 0.2 s | 30 ms | 80 MB |
| 2,000 quiet stations, 30 days | 2.6 M | 138 MB | 2.9 MB | 0.4 s | 0.2 s | 25 ms | 60 MB |

With three years of each network, adding a day takes 0.05, 0.8 and 0.3 s, and renaming a station takes
0.9 s for the first and 20 to 30 s for the others. Both commands hold the archive in memory, and a rename
needs 65, 960 and 270 MB.

## How it works

Each table stores its row and column totals first. Every cell is then estimated from those, the earlier
tables and a lender. A range coder stores the true count in a **step**, which costs less the better the
estimate was. What's left of the totals gives each cell **bounds**, the least and the most that it could
have, and if those meet it takes no step.

The cheapest lender is picked once for the totals and once for the cells. It may be the day's previous
table, one of its four busiest before noon with the directions reversed, the key day's same hour, or
none.

src/coders.stet picks one of three coders for each day. The first two are called the fast coders.
- The **dense** coder takes busy days, and codes many cells at once with vector instructions.
- The **sparse** coder takes quiet days, and skips from one cell that has trips to the next. The other
  two visit every pair, so their time and memory grow with the square of the stations.
- The **general** coder is much slower. It takes days of under 1,000 rows, and those beyond the limits
  above.

`add` and `rename` pack the days that change, and src/merger.stet copies the rest, unless their key day
has changed. src/saving/ has all the code that writes files. src/index.stet and src/body.stet describe
version 2 of the format, which every command writes. Version 1 still opens.

## What's proved, and what's only tested

**It isn't proved that every count comes back.** Instead, each day is decoded as it's packed, and any
difference stops the command before it saves. It's proved that no day is coded without that check, and
that it compares every table in full. Reading the CSV, and ordering and printing the days, are only
tested.

Each proof below covers one part of the work. Passing one part's answer to the next is only tested.

**Steps**
- The ordinary range coder, used by the general coder and for sparse cells, reads back any steps that it
  wrote. Turning counts into steps and back is only tested.
- The vector range coder, used for dense cells and both fast coders' totals, is proved for a single
  step. That assumes that the chance of "this many trips or more" is between 0 and 1, and falls as the
  count rises. The assumption, the search for a count, very unlikely counts and the order of the bytes
  are only tested.
- In each coder, a cell's bounds allow exactly the counts that fit what's left of the totals, and a
  decoded count is within them, even from damaged bytes. Writing a count that they fix takes no step.
- The dense coder's bounds are proved of a copy of its loop. The real loop, and converting between
  floats and integers, are only tested. The sparse coder's proof assumes that a row lists no column
  twice, which is only tested.

**Lenders**
- A table borrows only from a list of earlier tables. The key day's hour, the previous table and the
  busiest morning in reverse are offered if they're listed. Making the list, and offering the other
  three mornings, are only tested.
- Each coder picks the lowest price. That prices match real bytes, and in the fast coders that each
  belongs to the right lender, is only tested.

**Archives**
- An index's dates are in order, and a day has at most one key day, which is earlier and has none.
- An index or a day whose checksum doesn't match is refused before it's decoded, and such a day is never
  copied. No bytes can crash the index's reader or the ordinary range coder. For the rest of decoding,
  that's only tested.
- A day of 1,000 rows or more has every pair visited only if there are at most 32 pairs for each trip,
  or it or its key day is too large for the fast coders.
- The quick way of sorting rows never takes a day with too many stations or trips in an hour, or a count
  that's marked as too large. The marking, and the slow way, are only tested.

**Commands**
- `pack` changes files only by saving, and locks or saves only once its archive is built. That has at
  least one day, and each day's totals have a trip. That no other day is left out is only tested.
- `pack` reads no row and saves nothing, and `unpack -o` writes nothing, until it has seen that the output
  may be replaced. Looking again before the save is only tested.
- `add` and `rename` save at most once, and only after building an archive that has a day. That they
  copy, code and save the days rightly, save whenever something has changed, and find the lost days is
  only tested.
- `add` plans changes only for its input's dates, and without `--replace` it only adds new ones. It picks
  every stored day with trips that the plan leaves alone, and picks from the input only days that are
  `added` or `replaced`. Comparing the counts, missing no date or day, and recognizing an old day of
  zeros are only tested.
- `add`'s check for damage passes only if no day is lost, or `--replace` was given every lost day. That
  it makes this check is only tested. It prints only after saving, or finding nothing to save.
- `rename` changes only the exact old name in a day's stations, and lists none twice. Each table keeps
  its hour and every count, gains no row, and never has two rows for one pair.
- `rename` never saves if it found a lost day or no day with the old name, if the names are the same, or
  if the new one is empty or has a line feed. That it finds every day with the name, and refuses only
  when it should, is only tested.

**The rest is only tested.** That includes taking turns, noticing another program's change, the warning
and "was saved", and what's left after damage, a signal, a kill or a power loss.
- src/scenes/ runs the commands on a simulated machine, with a file for each subject.
- Plain models check the CSV reader, which cells take a step, and that adds and renames leave what `pack`
  would make. Lenders are compared by their real bytes, all with the same spread, as NOTES.md explains.
- The scripts in test/ run the built program on simulated networks, at the coders' limits, and up to
  twenty at once. slow/years.sh tries three years. No test codes a day of over 65,535 stations.
- The archives in test/golden/ guard both versions of the format.
