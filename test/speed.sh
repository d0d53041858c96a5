#!/bin/sh
# Gives the built program, $PROGRAM, days that have many stations and few rows. Each takes about a
# second, and would take minutes if the time grew with the square of the stations.
set -e

# The argument is an awk program that calls `row` for each cell of an hour, in order.
try_day() {
  echo "$1"
  awk '
    function row(from, to, trips) { printf "2026-01-06,%d,s%05d,s%05d,%d\n", hour, from, to, trips }
    BEGIN { for (hour = 0; hour < 24; hour++) { '"$1"' } }' > trips.csv

  timeout 30 "$PROGRAM" pack trips.csv -o trips.pp
  timeout 30 "$PROGRAM" unpack trips.pp | cmp - trips.csv
}

# Most pairs are empty, and the rest are busy.
try_day "for (i = 0; i < 5000; i++) row(i, (i * 7 + hour) % 5000, 5)"

# Every trip starts at one station.
try_day "for (i = 0; i < 20000; i++) row(0, i, 1)"
