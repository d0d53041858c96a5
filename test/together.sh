#!/bin/sh
# Starts several runs of the built program, $PROGRAM, on one file at once.
set -e

echo 2026-01-05,8,Elm,Oak,12 > old.csv
echo 2026-01-06,8,Elm,Yew,9 > new.csv
echo 2026-01-07,8,Ash,Oak,4 > late.csv
"$PROGRAM" pack old.csv -o old.pp

start() {
  "$PROGRAM" "$@" > /dev/null &
  runs="$runs $!"
}

all_succeed() {
  for run in $runs; do wait $run; done
  runs=
}

for _ in $(seq 50); do
  # In every order, the packed row is kept and the old one isn't.
  cp old.pp a.pp
  start pack new.csv -o a.pp
  start rename a.pp Elm Fir
  start add a.pp late.csv
  all_succeed
  test "$("$PROGRAM" unpack a.pp --to 2026-01-06 | sed s/Fir/Elm/)" = "$(cat new.csv)"

  # Packs don't get in each other's way when there's no archive yet.
  rm a.pp
  for _ in 1 2 3 4 5 6; do start pack old.csv -o a.pp; done
  all_succeed
  cmp a.pp old.pp

  # Whichever of these saves first, the other doesn't replace its file.
  rm a.pp
  "$PROGRAM" unpack old.pp -o a.pp 2> /dev/null &
  packed=0 unpacked=0
  "$PROGRAM" pack old.csv -o a.pp 2> /dev/null || packed=$?
  wait $! || unpacked=$?
  case $packed$unpacked in
    02) cmp a.pp old.pp ;;
    20) cmp a.pp old.csv ;;
    *) exit 1 ;;
  esac
done

test -z "$(ls -A | grep '^\.')"
