#!/bin/sh
# Packs a few days of two large networks with the built program, $PROGRAM. However the rows are
# ordered within their days, and however they arrive, the archive has to be the same.
set -e

try_network() {
  python3 "$(dirname "$0")/make_trips.py" "$@" > trips.csv
  "$PROGRAM" pack trips.csv -o trips.pp
  "$PROGRAM" unpack trips.pp | cmp - trips.csv
  grep '^2024-01-02,' trips.csv > day.csv
  "$PROGRAM" unpack trips.pp --day 2024-01-02 | cmp - day.csv

  tac trips.csv | LC_ALL=C sort -s -t, -k1,1 | "$PROGRAM" pack - -o piped.pp
  cmp piped.pp trips.pp

  split -l 70001 trips.csv part.
  "$PROGRAM" pack part.* -o parts.pp
  cmp parts.pp trips.pp
  rm part.*
}

try_network 2 400 2500000
try_network 3 2000 120000
