#!/bin/sh
# Has the built program, $PROGRAM, read and write through real pipes, links and descriptors.
set -e
. "$(dirname "$0")/helpers.sh"

printf '2026-01-05,8,Elm,Oak,12\n2026-01-05,8,Oak,Elm,3\n2026-01-06,17,Oak,Elm,11\n' > trips.csv
cat trips.csv | "$PROGRAM" pack - -o trips.pp
"$PROGRAM" unpack trips.pp | cmp - trips.csv

# An archive can go through a link, or to a stream.
ln -s linked.pp link.pp
for _ in new replaced; do
  "$PROGRAM" pack trips.csv -o link.pp
  cmp linked.pp trips.pp
done

"$PROGRAM" pack trips.csv -o /dev/null
"$PROGRAM" pack trips.csv -o /dev/stdout | cmp - trips.pp
"$PROGRAM" pack trips.csv -o /dev/stdout > printed.pp
cmp printed.pp trips.pp

# Rows can go through a link, or to a descriptor.
cp trips.csv kept.csv
ln -s kept.csv soft.csv
for out in kept.csv soft.csv /dev/stdout /dev/stderr /dev/fd/3; do
  "$PROGRAM" unpack trips.pp -o $out > kept.csv 2>&1 3>&1
  cmp kept.csv trips.csv
done

# Every command says so if its output can't be written.
for command in "unpack trips.pp" "list trips.pp" "explain trips.pp 2026-01-05" --help "pack --help"; do
  exits 2 $command > /dev/full
  test "$(cat err)" = 'pairpack: "standard output": the disk is full'
done
