#!/bin/sh
# Runs the built program, $PROGRAM, through real pipes.
set -e
. "$(dirname "$0")/helpers.sh"

printf '2026-01-05,8,Elm,Oak,12\n2026-01-05,8,Oak,Elm,3\n2026-01-06,17,Oak,Elm,11\n' > trips.csv
cat trips.csv | "$PROGRAM" pack - -o trips.pp
"$PROGRAM" unpack trips.pp | cmp - trips.csv

exits 1 unpack trips.csv
grep -q "isn't a pairpack archive" err

# An input is never overwritten, however it and the output are named.
cp trips.csv kept.csv
ln -s kept.csv soft.csv
ln kept.csv hard.csv
: > empty.csv
for out in kept.csv ./kept.csv soft.csv hard.csv; do
  for inputs in kept.csv soft.csv hard.csv /dev/stdin "empty.csv kept.csv" - "empty.csv -"; do
    exits 2 pack $inputs -o $out < kept.csv
    cmp $out trips.csv
    grep -q "would overwrite an input" err
  done
done

# Nor is any other file that isn't an archive.
for out in kept.csv soft.csv hard.csv /dev/stdout; do
  exits 2 pack trips.csv -o $out >> kept.csv
  cmp kept.csv trips.csv
  grep -q "not an archive" err
done

# An archive can still go through a link, or to a stream.
ln -s linked.pp link.pp
for _ in new replaced; do
  "$PROGRAM" pack trips.csv -o link.pp
  cmp linked.pp trips.pp
done

"$PROGRAM" pack trips.csv -o /dev/null
"$PROGRAM" pack trips.csv -o /dev/stdout | cmp - trips.pp
"$PROGRAM" pack trips.csv -o /dev/stdout > printed.pp
cmp printed.pp trips.pp

# `unpack` never writes over an archive, by any name.
for out in linked.pp link.pp /dev/stdout; do
  exits 2 unpack trips.pp -o $out >> linked.pp
  cmp linked.pp trips.pp
  grep -q "is an archive" err
done

# Its rows can still go through a link, or to a descriptor.
for out in kept.csv soft.csv /dev/stdout /dev/stderr /dev/fd/3; do
  "$PROGRAM" unpack trips.pp -o $out > kept.csv 2>&1 3>&1
  cmp kept.csv trips.csv
done

# Standard input only counts if it's read.
"$PROGRAM" pack trips.csv -o trips.pp < trips.pp

# A last line with no ending gets one warning, however the input comes, and whatever its size or name.
awk 'BEGIN { for (n = 0; n < 150000; n++) printf "\n2026-01-05,%d,s%d,s%d,1", n / 10000, n / 100 % 100, n % 100 }' > cut.csv
long=$(printf './%.0s' $(seq 600))cut.csv
for command in "pack -o" add; do
  for input in cut.csv - $long; do
    "$PROGRAM" $command cut.pp $input < cut.csv > /dev/null 2> err
    cat cut.csv | "$PROGRAM" $command cut.pp - > /dev/null 2>> err
    test "$(grep -c ':150001: warning: no line ending' err)" = 2
  done

  # It does no harm if standard error is full or closed, or nobody is reading it.
  "$PROGRAM" $command cut.pp cut.csv > /dev/null 2> /dev/full
  "$PROGRAM" $command cut.pp cut.csv > /dev/null 2>&-
  python3 -c 'import os, subprocess, sys
reader, writer = os.pipe()
os.close(reader)
subprocess.run(sys.argv[1:], stderr=writer, check=True)' "$PROGRAM" $command cut.pp cut.csv > /dev/null
done

# Every command says so if its output can't be written.
for command in "unpack trips.pp" "list trips.pp" "explain trips.pp 2026-01-05" --help "pack --help"; do
  exits 2 $command > /dev/full
  test "$(cat err)" = 'pairpack: "standard output": the disk is full'
done
