#!/bin/sh
# Compares the pins of the built program, $PROGRAM, with scoring every one of a million products.
set -eu
. "$(dirname "$0")/helpers.sh"

awk 'BEGIN {
  srand(1)
  print "id,rating,discount"
  for (id = 1; id <= 1000000; id++) print 3 * id "," int(rand() * 501) "," int(rand() ^ 3 * 10) * 10
}' > products.csv

"$PROGRAM" shop create rating discount
"$PROGRAM" shop load products.csv
awk -F, 'NR > 1 { print $1, 3 * $2 + 2 * $3 }' products.csv | LC_ALL=C sort -k2,2nr -k1,1n > ranking

# Takes -n, and limits on the reads and the lookups. The file `pins` has an identifier on each line.
compare() {
  awk -v count="$1" '
    NR == FNR { score[$1] = $2; ranked[NR] = $1; next }
    $1 in score && !($1 in pinned) { pinned[$1]; shown++; print "pinned id=" $1 " score=" score[$1] }
    END {
      for (at = 1; shown < count; at++) {
        id = ranked[at]
        if (!(id in pinned)) { shown++; print "winner id=" id " score=" score[id] }
      }
    }' ranking pins > expected
  lists=$(awk '{ printf "%s%s", NR % 5000 == 1 ? " --pin " : ",", $1 }' pins)
  "$PROGRAM" shop top rating=3 discount=2 -n "$1" $lists > answer
  grep -E '^(pinned|winner)' answer | diff expected -
  read_work
  test "$reads" -lt "$2"
  test "$lookups" -lt "$3"
}

# Ten from all over the store, and then the best ten.
seq 2999997 -299997 300000 > pins
compare 20 5000 40
head -n 10 ranking | cut -d' ' -f1 > pins
compare 20 5000 40

# A command line holds about this many. Two in three aren't in the store.
seq 2900000 -29 1 > pins
compare 100001 500000 200000
