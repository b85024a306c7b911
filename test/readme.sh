#!/bin/sh
# Runs README.md's lines for copying a store just as they're printed, with $PROGRAM on a real disk.
set -eu

readme=$(dirname "$0")/../README.md

# Runs the one line of shell in README.md that ends with this comment.
printed() {
  grep -F "  # $1" "$readme" > line
  [ "$(wc -l < line)" -eq 1 ] || { echo "README.md has no one line for: $1"; exit 1; }
  sh line
}

backup() { printed "A full copy."; }
trial() { printed "A quick one, by hard links."; }

"$PROGRAM" v1 create a
"$PROGRAM" v1 put 1 a=5
ln -s v1 shop
backup
trial
"$PROGRAM" trial remove 1
test "$("$PROGRAM" shop get 1)" = a=5
test "$("$PROGRAM" backup get 1)" = a=5

"$PROGRAM" shop put 1 a=6
if backup || trial; then echo "a copy replaced an earlier one"; exit 1; fi
test "$("$PROGRAM" backup get 1)" = a=5
test "$("$PROGRAM" trial check)" = "ok: 0 products"
