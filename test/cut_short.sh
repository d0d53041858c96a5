#!/bin/sh
# Cuts an archive in the middle of a day, and has the built program, $PROGRAM, give back the days
# before it, on any number of cores and to any kind of output.
set -e
. "$(dirname "$0")/helpers.sh"

python3 "$(dirname "$0")/make_trips.py" 24 20 60000 > trips.csv
"$PROGRAM" pack trips.csv -o trips.pp
"$PROGRAM" list trips.pp > days.csv

mkfifo pipe
echo kept > kept.csv
for date in 2024-01-02 2024-01-16 2024-01-24; do
  lost=$(awk -F, -v date=$date 'NR > 1 && $1 >= date { n += $1 == date ? int($2 / 2) : $2 } END { print n }' days.csv)
  head -c "-$lost" trips.pp > cut.pp
  awk -F, -v date=$date '$1 < date' trips.csv > whole.csv

  for cores in 1 2 4 64; do
    STET_CORES=$cores exits 1 unpack cut.pp > printed.csv
    grep -q $date err
    cmp printed.csv whole.csv
  done

  cat pipe > piped.csv &
  exits 1 unpack cut.pp -o pipe
  wait
  cmp piped.csv whole.csv

  exits 1 unpack cut.pp -o kept.csv
  test "$(cat kept.csv)" = kept

  exits 1 list cut.pp > listed.csv
  grep -q "cut short.*$date" err
  cmp listed.csv days.csv
done

# Even a few rows are passed on before the damage is reported. If they can't be, that's reported.
printf '2026-01-05,8,Elm,Oak,12\n2026-01-06,8,Elm,Oak,3\n' | "$PROGRAM" pack - -o small.pp
head -c -1 small.pp > cut.pp
cat pipe > piped.csv &
exits 1 unpack cut.pp -o pipe
wait
test "$(cat piped.csv)" = 2026-01-05,8,Elm,Oak,12
exits 2 unpack cut.pp > /dev/full
exits 2 list cut.pp > /dev/full
