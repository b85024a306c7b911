#!/bin/sh
# Runs the built program, $PROGRAM, on a real disk, while `shop` is switched to another store.
set -eu
. "$(dirname "$0")/helpers.sh"

"$PROGRAM" first create a b
rows 1 1000000 > all.csv
"$PROGRAM" first load all.csv
"$PROGRAM" second create a b
rows 2000001 3200000 | "$PROGRAM" second load -
rows 1 50000 > changes.csv

# Makes `shop` the first store and `new` the second. After `switch`, they're `old` and `new`.
start() {
  way=$1
  rm -rf shop old new finished
  cp -a second new
  if [ "$way" = link ]; then cp -a first old; ln -s old shop; else cp -a first shop; fi
}

switch() {
  if [ "$way" = link ]; then ln -sfn new shop; else mv shop old; mv new shop; ln -s shop new; fi
}

# An edit that has begun stays with the old store. If it lost the race to begin, it may fail or go
# into the new one.
for way in link move; do
  for edit in "load changes.csv" "load all.csv" compact; do
    start "$way"
    (status=0; "$PROGRAM" shop $edit || status=$?; echo $status > finished) &
    while [ ! -e finished ] && flock -n shop true; do :; done
    switch
    wait
    case $(cat finished) in 0 | 1 | 3) ;; *) echo "$edit exited with $(cat finished)"; exit 1 ;; esac
    diff -r first old > /dev/null || diff -r second new
    test "$("$PROGRAM" old check)" = "ok: 1,000,000 products"
    "$PROGRAM" new check
    test "$("$PROGRAM" new get 2000001)" = "a=1 b=3"
  done
done

# An edit that's waiting its turn goes into the new store.
for way in link move; do
  start "$way"
  exec 9< shop
  flock 9
  "$PROGRAM" shop put 7 a=-1 b=-1 9<&- & put=$!
  sleep 0.3
  switch
  exec 9<&-
  wait $put
  diff -r first old
  test "$("$PROGRAM" new get 7)" = "a=-1 b=-1"
done

# Queries answer from one store or the other, however often the link changes.
start link
(for _ in $(seq 5000); do
  [ ! -e finished ] || break
  for store in new old; do ln -s $store next; mv -T next shop; done
done) &
trap 'touch finished; wait' EXIT
for _ in $(seq 400); do
  "$PROGRAM" shop top a=1 b=1 -n 1 --brief >> answers || echo "exit $?" >> answers
done
if grep -vxE 'winner id=(776999|2330999) score=1775|exit [13]' answers; then exit 1; fi
grep -q '^winner' answers
