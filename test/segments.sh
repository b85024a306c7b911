#!/bin/sh
# Runs the built program, $PROGRAM, on a real disk. It queries a store that has several segments,
# while edits add to them, merge them and compact them.
set -eu

# Prints a sheet that gives the products from $1 to $2 the values $3 and $3.
sheet() {
  seq "$1" "$2" | awk -v n="$3" 'BEGIN { print "id,up,down" } { print $1 "," n "," n }'
}

"$PROGRAM" shop create up down --page-entries 8
sheet 1 20000 0 | "$PROGRAM" shop load -
sheet 101 1100 1 | "$PROGRAM" shop load -

# Each load raises the same 30 products together, so they're always the winners, with one score.
raise_repeatedly() {
  for round in $(seq 2 120); do
    sheet 86 115 "$round" | "$PROGRAM" shop load -
    "$PROGRAM" shop put "$((30000 + round))" up=0 down=0
  done
}

compact_repeatedly() {
  for _ in $(seq 10); do
    sleep 0.02
    "$PROGRAM" shop compact
    sheet 201 1200 1 | "$PROGRAM" shop load -
  done
}

# A product that was live twice or not at all, or had half of an edit, would show in the winners.
query_repeatedly() {
  for _ in $(seq 200); do
    "$PROGRAM" shop top up=1 down=1 -n 30 > answer
    awk -F'[= ]' 'NR == 1 { score = $5 } /^winner/ && $3 == 85 + NR && $5 == score { right++ }
      END { exit !(right == 30 && score % 2 == 0) }' answer || { cat answer; exit 1; }
  done
}

sheet 86 115 2 | "$PROGRAM" shop load -
raise_repeatedly & edits=$!
compact_repeatedly & compactions=$!
query_repeatedly & queries=$!
status=0
for job in $edits $compactions $queries; do wait "$job" || status=1; done
test "$status" -eq 0

test "$("$PROGRAM" shop check)" = "ok: 20,119 products"
test "$("$PROGRAM" shop get 100)" = "up=120 down=120"
