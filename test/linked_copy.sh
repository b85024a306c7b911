#!/bin/sh
# Runs the built program, $PROGRAM, on a real disk, with a store that's copied by hard links.
set -eu

rows() { echo id,a,b; seq "$1" "$2" | awk '{print $1 "," $1 % 1000 "," $1 % 777}'; }

"$PROGRAM" shop create a b
rows 1 50000 | "$PROGRAM" shop load -
cp -al shop copy
rows 60001 62000 | "$PROGRAM" shop load -
rows 70001 71000 | "$PROGRAM" copy load -

test "$("$PROGRAM" shop get 60001)" = "a=1 b=172"
test "$("$PROGRAM" shop check)" = "ok: 52,000 products"
test "$("$PROGRAM" copy check)" = "ok: 51,000 products"
status=0
"$PROGRAM" copy get 60001 2> /dev/null || status=$?
test "$status" -eq 1
