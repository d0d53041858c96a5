#!/bin/sh
# Packs days that are just within the fast coders' limits, and just beyond them, with the built
# program, $PROGRAM. Each comes twice, so that it's also a key day.
set -e

# The argument is an awk program that calls `row` for each cell, in order.
try_day() {
  for date in 2026-01-06 2026-01-07; do
    awk -v date=$date '
      function row(from, to, trips) { printf "%s,8,s%05d,s%05d,%d\n", date, from, to, trips }
      BEGIN { '"$1"' }'
  done > trips.csv

  "$PROGRAM" pack trips.csv -o trips.pp
  "$PROGRAM" unpack trips.pp | cmp - trips.csv
  grep '^2026-01-07,' trips.csv > day.csv
  "$PROGRAM" unpack trips.pp --day 2026-01-07 | cmp - day.csv
}

for extra in 0 1; do
  # The largest count, in a dense day and in a sparse one.
  try_day "for (i = 0; i < 1024; i++) row(i / 32, i % 32, i == 500 ? 65535 + $extra : 1 + i % 3)"
  try_day "for (i = 0; i < 32768; i++) row(i / 16, i % 16 * 100, i == 500 ? 65535 + $extra : 1)"

  # The most trips in an hour, spread over a dense table, and nearly all in its first row.
  try_day "for (i = 0; i < 1024; i++) row(i / 32, i % 32, i == 500 ? 9214 + $extra : 8191)"
  try_day "for (i = 0; i < 1270; i++) row(i / 127, i % 127, i < 127 ? 65535 : i == 500 ? 64520 + $extra : 1)"
done

# Nearly the most trips, in few cells: for the sparse coder, and for the dense one.
try_day "for (i = 0; i < 6000; i++) row(i, (i * 7 + 1) % 6000, i < 127 ? 65535 : 11)"
try_day "for (i = 0; i < 1500; i++) row(i, (i * 7 + 1) % 1500, i < 127 ? 65535 : 47)"

# The most trips in a sparse hour, and the most stations. With one more, the general coder would take
# minutes and gigabytes.
try_day "for (i = 0; i < 2097152; i++) row(i / 128, i % 128 * 128 + int(i / 128) % 128, i ? 4 : 3)"
try_day "for (i = 0; i < 65535; i++) row(i, (i * 7 + 1) % 65535, 1 + i % 2)"
