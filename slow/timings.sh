#!/bin/bash
# Times the built program, $PROGRAM, on three simulated networks, and checks that their rows come
# back. It writes 3 GB in the working folder, which takes a few minutes unless they're there already.
set -e

TIMEFORMAT=%R

thirty_days() {
  for day in $2; do "$PROGRAM" unpack "$1" --day "$day"; done
}

try_network() {
  name=$1
  shift
  test -f "$name.csv" || python3 "$(dirname "$0")/../test/make_trips.py" "$@" > "$name.csv"

  echo "$name: seconds to pack, to unpack, to restore thirty days, to add one, and to rename a station"
  time "$PROGRAM" pack "$name.csv" -o "$name.pp"
  time "$PROGRAM" unpack "$name.pp" > /dev/null
  days=$("$PROGRAM" list "$name.pp" | awk -F, "NR > 1 && (NR - 1) % $(($1 / 30)) == 0 { print \$1 }")
  time thirty_days "$name.pp" "$days" > /dev/null

  # The last day is taken out, and then added again.
  last=$(tail -n 1 "$name.csv" | cut -d, -f1)
  "$PROGRAM" unpack "$name.pp" --day "$last" > last.csv
  cp "$name.pp" added.pp
  echo "$last,0,a,a,0" | "$PROGRAM" add added.pp - --replace > /dev/null
  time "$PROGRAM" add added.pp last.csv > /dev/null
  cmp added.pp "$name.pp"

  station=$(head -n 1 "$name.csv" | cut -d, -f3)
  time "$PROGRAM" rename added.pp "$station" Zoo
  "$PROGRAM" rename added.pp Zoo "$station"
  cmp added.pp "$name.pp"

  "$PROGRAM" unpack "$name.pp" | cmp - "$name.csv"
  echo "$(wc -l < "$name.csv") rows in $(wc -c < "$name.pp") bytes"
}

try_network metro 1096 50 400000
try_network subway 30 400 2500000
try_network bike 30 2000 120000
