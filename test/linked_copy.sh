#!/bin/sh
# Runs the built program, $PROGRAM, on a real disk, with a store that's copied by hard links.
set -eu
. "$(dirname "$0")/helpers.sh"

"$PROGRAM" shop create a b
rows 1 50000 | "$PROGRAM" shop load -
cp -al shop copy
rows 60001 62000 | "$PROGRAM" shop load -
rows 70001 71000 | "$PROGRAM" copy load -

test "$("$PROGRAM" shop get 60001)" = "a=1 b=172"
test "$("$PROGRAM" shop check)" = "ok: 52,000 products"
test "$("$PROGRAM" copy check)" = "ok: 51,000 products"
status=0
"$PROGRAM" copy get 60001 2> /dev/null || status=$?
test "$status" -eq 1

# A copy of a copy too, with all three loading at once. Each has to end with just its own products.
for _ in $(seq 10); do
  rm -rf first second third
  cp -a shop first
  cp -al first second
  cp -al second third
  rows 80001 81000 | "$PROGRAM" first load - & first=$!
  rows 90001 92000 | "$PROGRAM" second load - & second=$!
  rows 100001 103000 | "$PROGRAM" third load - & third=$!
  for job in $first $second $third; do wait "$job"; done
  test "$("$PROGRAM" first check)" = "ok: 53,000 products"
  test "$("$PROGRAM" second check)" = "ok: 54,000 products"
  test "$("$PROGRAM" third check)" = "ok: 55,000 products"
done
