#!/bin/sh
# Runs the built program, $PROGRAM, with its output going to a full disk.
set -eu
. "$(dirname "$0")/helpers.sh"

[ -w /dev/full ] || skip "there's no /dev/full here"

"$PROGRAM" shop create rating
"$PROGRAM" shop put 1 rating=5

for command in "dump" "get 1" "top rating=1" "check" "remove 1"; do
  status=0
  "$PROGRAM" shop $command > /dev/full 2> message || status=$?
  [ "$status" -eq 3 ] || { echo "$command exited with $status"; exit 1; }
  echo 'bestfew: "standard output": the disk is full' | diff - message
done

# Only the removal's report was lost.
test "$("$PROGRAM" shop check)" = "ok: 0 products"
