#!/bin/sh
# Gives the built program, $PROGRAM, files that it has to refuse, by real links and descriptors.
set -e
. "$(dirname "$0")/helpers.sh"

printf '2026-01-05,8,Elm,Oak,12\n2026-01-05,8,Oak,Elm,3\n2026-01-06,17,Oak,Elm,11\n' > trips.csv
"$PROGRAM" pack trips.csv -o trips.pp

# A CSV doesn't pass for an archive.
exits 1 unpack trips.csv
grep -q "isn't a pairpack archive" err

# An input is never overwritten, however it and the output are named.
cp trips.csv kept.csv
ln -s kept.csv soft.csv
ln kept.csv hard.csv
: > empty.csv
for out in kept.csv ./kept.csv soft.csv hard.csv; do
  for inputs in kept.csv soft.csv hard.csv /dev/stdin "empty.csv kept.csv" - "empty.csv -"; do
    exits 2 pack $inputs -o $out < kept.csv
    cmp $out trips.csv
    grep -q "would overwrite an input" err
  done
done

# Standard input only counts if it's read.
"$PROGRAM" pack trips.csv -o trips.pp < trips.pp

# `pack` never writes over any other file that isn't an archive.
for out in kept.csv soft.csv hard.csv /dev/stdout; do
  exits 2 pack trips.csv -o $out >> kept.csv
  cmp kept.csv trips.csv
  grep -q "not an archive" err
done

# `unpack` never writes over an archive, by any name.
cp trips.pp linked.pp
ln -s linked.pp link.pp
for out in linked.pp link.pp /dev/stdout; do
  exits 2 unpack trips.pp -o $out >> linked.pp
  cmp linked.pp trips.pp
  grep -q "is an archive" err
done
