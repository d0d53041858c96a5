#!/bin/sh
# Adds days to archives with the built program, $PROGRAM. However they come, the archive has to be
# the one that `pack` makes.
set -e
. "$(dirname "$0")/helpers.sh"

try_network() {
  rm -rf days
  mkdir days
  python3 "$(dirname "$0")/make_trips.py" "$@" | awk -F, '{ print > "days/" $1 }'

  # All of the days come at once, each from a run of its own, so most of them are late.
  "$PROGRAM" pack days/2024-01-19 -o trips.pp
  runs=
  for day in $(ls -r days); do
    "$PROGRAM" add trips.pp days/$day > printed.$day &
    runs="$runs $!"
  done

  for run in $runs; do wait $run; done
  test "$(cat printed.* | grep -c ',added$')" = $(($1 - 1))
  same_as_packed days/*

  # The first day goes, and with it the order of the stations. Then a key day is corrected.
  echo 2024-01-01,0,a,b,0 | "$PROGRAM" add --replace trips.pp - | grep -q 2024-01-01,removed
  rm days/2024-01-01
  same_as_packed days/*
  echo 2024-01-16,3,Aardvark,Zoo,2 >> days/2024-01-16
  exits 1 add trips.pp days/*
  grep -q 'already has.*2024-01-16' err
  test "$("$PROGRAM" add trips.pp days/* --replace | grep -v unchanged | tail -n +2)" = 2024-01-16,replaced
  same_as_packed days/*

  # The end is lost, and comes back from the CSV.
  truncate -s -$(($(wc -c < trips.pp) / 3)) trips.pp
  exits 1 add trips.pp days/*
  grep -q 'damaged or cut short' err
  "$PROGRAM" add trips.pp days/* --replace > /dev/null
  same_as_packed days/*
  rm printed.*
}

try_network 20 300 15000
try_network 20 24 60000

# A run that changes nothing doesn't touch the file.
before=$(stat -c '%i %y %z' trips.pp)
"$PROGRAM" add trips.pp days/* --replace > /dev/null
test "$(stat -c '%i %y %z' trips.pp)" = "$before"

# The archive keeps its permissions, and a link to it stays a link.
mkdir elsewhere
ln -s ../trips.pp elsewhere/link.pp
chmod 640 trips.pp
echo 2024-02-01,8,Elm,Oak,1 > days/2024-02-01
for change in added unchanged; do
  "$PROGRAM" add elsewhere/link.pp days/2024-02-01 | grep -q $change
done

test -L elsewhere/link.pp
test "$(stat -c %a trips.pp)" = 640
same_as_packed days/*

# It can't be an input by any name, or be anything but a file.
for input in trips.pp elsewhere/link.pp - /dev/stdin; do
  exits 2 add trips.pp $input < trips.pp
  grep -q "overwrite an input" err
done

mkfifo pipe
for other in pipe days /dev/null; do
  exits 2 add $other days/2024-02-01
  grep -q "not an archive" err
done

# If the lines can't be printed, it says whether it had saved.
echo 2024-02-02,8,Elm,Oak,1 > days/2024-02-02
exits 2 add trips.pp days/2024-02-02 > /dev/full
grep -q "archive was saved" err
exits 2 add trips.pp days/2024-02-02 > /dev/full
test "$(cat err)" = 'pairpack: "standard output": the disk is full'
same_as_packed days/*

test -z "$(ls -A . elsewhere | grep '^\.[^:]')"
