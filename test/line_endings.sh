#!/bin/sh
# Gives the built program, $PROGRAM, a last line with no ending. That gets one warning, however the
# input comes, and whatever its size or name.
set -e

awk 'BEGIN { for (n = 0; n < 150000; n++) printf "\n2026-01-05,%d,s%d,s%d,1", n / 10000, n / 100 % 100, n % 100 }' > cut.csv
long=$(printf './%.0s' $(seq 600))cut.csv
for command in "pack -o" add; do
  for input in cut.csv - $long; do
    "$PROGRAM" $command cut.pp $input < cut.csv > /dev/null 2> err
    cat cut.csv | "$PROGRAM" $command cut.pp - > /dev/null 2>> err
    test "$(grep -c ':150001: warning: no line ending' err)" = 2
  done

  # It does no harm if standard error is full or closed, or nobody is reading it.
  "$PROGRAM" $command cut.pp cut.csv > /dev/null 2> /dev/full
  "$PROGRAM" $command cut.pp cut.csv > /dev/null 2>&-
  python3 -c 'import os, subprocess, sys
reader, writer = os.pipe()
os.close(reader)
subprocess.run(sys.argv[1:], stderr=writer, check=True)' "$PROGRAM" $command cut.pp cut.csv > /dev/null
done
