#!/bin/sh
# Renames stations with the built program, $PROGRAM. The archive has to be the one that `pack` makes
# of the renamed rows.
set -e
. "$(dirname "$0")/helpers.sh"

# The arguments are the exit code to expect, and those of `rename`. The archive mustn't be touched.
leaves_alone() {
  wanted=$1
  shift
  before=$(stat -c '%i %y %z' trips.pp)
  exits "$wanted" rename trips.pp "$@"
  test "$(stat -c '%i %y %z' trips.pp)" = "$before"
}

# The arguments are the old name, the new one, and a pattern for the dates.
rename_rows() {
  awk -F, -v OFS=, -v old="$1" -v new="$2" -v dates="$3" '
    $1 ~ dates { if ($3 == old) $3 = new; if ($4 == old) $4 = new }
    { print }' trips.csv > renamed.csv
  mv renamed.csv trips.csv
}

try_network() {
  python3 "$(dirname "$0")/make_trips.py" "$@" > trips.csv

  # The feed switches to another name on the 10th, between a key day and the rest of its family.
  station=$(head -n 1 trips.csv | cut -d, -f3)
  rename_rows "$station" "Zoo Gate" '-[12].$'
  "$PROGRAM" pack trips.csv -o trips.pp
  test -z "$("$PROGRAM" rename trips.pp "$station" "Zoo Gate" 2>&1)"
  rename_rows "$station" "Zoo Gate"
  same_as_packed trips.csv

  # Six renames and six adds come at once.
  cut -d, -f3 trips.csv | uniq | LC_ALL=C sort -u | head -n 6 > names
  runs= number=0
  while read -r name; do
    number=$((number + 1))
    "$PROGRAM" rename trips.pp "$name" "New $number" &
    runs="$runs $!"
    echo 2024-02-0$number,8,Elm,Yew,$number | tee -a later.csv > day.$number
    "$PROGRAM" add trips.pp day.$number > /dev/null &
    runs="$runs $!"
    rename_rows "$name" "New $number"
  done < names

  for run in $runs; do wait $run; done
  cat later.csv >> trips.csv
  rm later.csv
  same_as_packed trips.csv
}

try_network 20 300 15000
try_network 20 50 60000

leaves_alone 0 "New 1" "New 1"
leaves_alone 1 "New 1" "New 2"
grep -q "more than one row" err

# Names are compared by their bytes. The runtime escapes the byte 0xff as this character.
escape=$(printf '\364\217\273\277')
leaves_alone 2 "New 1" "$(printf '\377')"
"$PROGRAM" rename trips.pp "New 1" "$escape"
rename_rows "New 1" "$escape"
same_as_packed trips.csv
leaves_alone 1 "$(printf '\377')" "New 1"
grep -q "no such station" err

# A name is never taken for a file or, after --, for an option. A link and permissions are kept.
ln -s trips.pp link.pp
chmod 640 trips.pp
last=$escape
for name in --out=trips.csv -h / trips.csv "$(printf '%05000d' 0)"; do
  "$PROGRAM" rename -- link.pp "$last" "$name"
  rename_rows "$last" "$name"
  last=$name
done

same_as_packed trips.csv
test -L link.pp
test "$(stat -c %a trips.pp)" = 640
test -z "$(ls -A | grep '^\.')"
