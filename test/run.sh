#!/bin/sh
# Tries the built program, $PROGRAM, on a real disk. It runs in an empty folder.
set -eu

"$PROGRAM" shop create rating discount
"$PROGRAM" shop put 7 rating=450 discount=10
test "$("$PROGRAM" shop get 7)" = "rating=450 discount=10"
