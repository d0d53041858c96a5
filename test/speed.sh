#!/bin/sh
# Gives the built program, $PROGRAM, days that have many stations and few rows. Each takes a few
# seconds at most, and would take minutes if a coder went through every pair of stations.
set -e

# This is processor time, for each command, so a busy machine doesn't matter.
ulimit -t 30

# The argument is an awk program that calls `row` for each cell of an hour, in order.
try_day() {
  echo "$1"
  awk '
    function row(from, to, trips) { printf "2026-01-06,%d,s%05d,s%05d,%d\n", hour, from, to, trips }
    BEGIN { for (hour = 0; hour < 24; hour++) { '"$1"' } }' > trips.csv

  "$PROGRAM" pack trips.csv -o trips.pp
  "$PROGRAM" unpack trips.pp | cmp - trips.csv
}

# Most pairs are empty, and the rest are busy.
try_day "for (i = 0; i < 5000; i++) row(i, (i * 7 + hour) % 5000, 5)"

# A hub has a trip to every station, from every station, or both. It comes first, midway or last.
for hub in 0 10000 19999; do
  out="for (j = 0; j < 20000; j++) row($hub, j, 1)"
  try_day "$out"
  try_day "for (i = 0; i < 20000; i++) row(i, $hub, 1)"
  try_day "for (i = 0; i < 20000; i++) if (i == $hub) $out; else row(i, $hub, 1)"
done

# A few hubs share the trips, so no row has the table to itself until the last.
try_day "for (i = 0; i < 60000; i++) row(i / 20000, i % 20000, 1 + i % 2)"
