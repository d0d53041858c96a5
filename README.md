# pairpack

Packs hourly tables of trips between stations. It stores each table's row and column totals,
estimates every cell from those and from an earlier table's pairings, and range-codes the true count
against the estimate. Every count comes back exactly, and any day can be restored without the rest.

## Using it

`stet build -o tmp/pairpack` builds it. Then, in tmp/:

    printf '2026-01-05,8,Elm,Oak,12\n2026-01-05,17,Oak,Elm,11\n' > trips.csv
    ./pairpack pack trips.csv -o trips.pp         # several files will do, or - for standard input
    ./pairpack unpack trips.pp                    # every row
    ./pairpack unpack trips.pp --day 2026-01-05
    ./pairpack unpack trips.pp --from 2026-01-01 --to 2026-01-31 -o january.csv
    ./pairpack list trips.pp                      # each day's size and key day
    ./pairpack explain trips.pp 2026-01-05        # what each hour borrowed from

A row is `date,hour,origin,destination,trips`, and a file may start with a header. The dates have to
be in order, but a day's rows needn't be. An archive keeps the counts and not the file's layout, so
rows come back sorted, without the header or any zeros.

The exit code is 1 for a bad row, a damaged archive or a missing day, and 2 for a wrong command line
or a file that can't be read or written.

## How it works

1. **Totals first** (src/general/totals.stet). A table sends its trips, and how they divide among rows and
   columns.
2. **An estimate for each cell** (src/general/history.stet). The earlier tables, summed, say which pairs are
   usually busy. One of them, the lender, adjusts that, and the result is scaled to fit the totals.
3. **Cells** (src/general/cells.stet). What's left of the totals corrects each estimate and bounds its count.
   Only counts within the bounds get any probability, and if there's just one, nothing is coded.
4. **The cheapest lender** (src/general/model.stet). Each permitted one is priced by a trial run of the
   coder, once for the totals and once for the cells. They are the day's previous table, its four
   busiest before noon with their directions reversed, the same hour of the key day, and none.
5. **Key days** (src/lenders.stet). In each four weeks, the first weekday is the key day of the other
   weekdays, and likewise for weekends. So restoring a day decodes at most two.

src/index.stet and src/body.stet describe the file's layout.

## Size and speed

These are for riders simulated by test/make_trips.py, on four cores. No real ridership has been tried.

| Network | Rows | CSV | Archive | Pack | Unpack all | One day |
|-|-:|-:|-:|-:|-:|-:|
| 50 stations, 1 year | 11.8 M | 306 MB | 5.7 MB | 2.4 s | 0.5 s | 0.01 s |
| 50 stations, 3 years | 35.5 M | 920 MB | 17.1 MB | 6.8 s | 1.4 s | 0.01 s |
| 430 stations, 2 weeks | 14.9 M | 383 MB | 7.1 MB | 4.9 s | 0.9 s | 0.3 s |
| 2,000 quiet stations, 2 weeks | 1.0 M | 28 MB | 1.2 MB | 18 s | 2.4 s | 1.0 s |

The first of those takes 42.6 MB with gzip, and 16.8 MB with xz. The three years were packed in 48 MB
of memory. Time and memory grow with the square of the stations in use, even if most pairs are empty.

## What's proved

- The bounds allow a count exactly if it fits what's left of its row, its column and the later
  columns, and a forecast is never made for a count whose bounds meet. Keeping track of what's left
  is only tested.
- The option that's picked is priced no higher than any other that's offered. That the prices match
  real bytes, and that every permitted lender is offered, are only tested.
- A permitted lender is always among the tables listed as earlier, and if any of those is from the
  morning, a morning table is permitted in reverse.
- In every index, a day names at most one key day, which comes earlier and names none.
- An index or a day whose checksum doesn't match is refused. No bytes can crash the reader of the
  index or the range decoder. The rest of decoding is only tested on damaged bytes.

## What's checked at run time, or only tested

- That every count comes back isn't proved. `pack` decodes each day that it codes, and stops without
  saving if there's any difference. The whole trip from CSV to CSV is tested on generated rows, and
  on six simulated weeks. slow/years.sh tries three years.
- Which cells take a coding step is compared with a brute-force model, on every table of three
  stations and up to six trips.
- Tests check that restoring a day reads at most one other, and that a kill, a power loss, a failing
  disk or a second command leaves the old archive or the new one.
- An archive in test/golden/ guards the format against accidental change.
