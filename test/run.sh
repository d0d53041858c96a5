#!/bin/sh
# Runs the built program, $PROGRAM, through real pipes.
set -e

printf '2026-01-05,8,Elm,Oak,12\n2026-01-05,8,Oak,Elm,3\n2026-01-06,17,Oak,Elm,11\n' > trips.csv
cat trips.csv | "$PROGRAM" pack - -o trips.pp
"$PROGRAM" unpack trips.pp | cmp - trips.csv

code=0
"$PROGRAM" unpack trips.csv 2> err || code=$?
test "$code" = 1
grep -q "isn't a pairpack archive" err

# An input isn't overwritten when it comes as standard input.
cp trips.csv kept.csv
code=0
"$PROGRAM" pack - -o kept.csv < kept.csv 2> err || code=$?
cmp kept.csv trips.csv
test "$code" = 2
