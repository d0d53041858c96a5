#!/bin/sh
# Packs a simulated metro of 50 stations with the built program, $PROGRAM. It has six weeks of
# tables, unless an argument gives more days.
set -e

python3 "$(dirname "$0")/make_trips.py" "${1:-42}" > trips.csv
"$PROGRAM" pack trips.csv -o trips.pp
"$PROGRAM" unpack trips.pp | cmp - trips.csv

grep '^2024-02-08,' trips.csv > day.csv
"$PROGRAM" unpack trips.pp --day 2024-02-08 | cmp - day.csv
"$PROGRAM" explain trips.pp 2024-02-08 | grep '^17,.*,hour 8 reversed$'

# Even a binary sparse form takes two bytes a row: a gap and a count.
rows=$(wc -l < trips.csv)
bytes=$(wc -c < trips.pp)
echo "$rows rows in $bytes bytes"
test $((bytes * 2)) -lt "$rows"
