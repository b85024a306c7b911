#!/bin/sh
# Runs the built program, $PROGRAM, on a real disk, with edits and queries at the same time.
set -eu

"$PROGRAM" shop create up down --page-entries 8

# Every edit gives each product equal values, so a query that saw half of one wouldn't score 0.
edit_repeatedly() {
  for round in $(seq 20); do
    seq 200 | awk -v n="$1$round" 'BEGIN { print "id,up,down" } { print $1 "," $1 * n "," $1 * n }' |
      "$PROGRAM" shop load -
    "$PROGRAM" shop put "$1$round" up=1 down=1
  done
}

query_repeatedly() {
  for _ in $(seq 150); do
    "$PROGRAM" shop top up=1 down=-1 -n 1000 --lookup-cost 1 >> answers
  done
}

edit_repeatedly 100 & first=$!
edit_repeatedly 200 & second=$!
query_repeatedly & queries=$!
wait $first
wait $second
wait $queries

if grep '^winner' answers | grep -v ' score=0$'; then
  echo "a query saw half of an edit"
  exit 1
fi

# Neither editor lost any of the other's 20 products, and only one pages file is left.
test "$("$PROGRAM" shop check)" = "ok: 240 products"
test "$(ls shop | wc -l)" -eq 2
