#!/bin/sh
# Compares the built program, $PROGRAM, with scoring every one of a million products.
set -eu
. "$(dirname "$0")/helpers.sh"

awk 'BEGIN {
  srand(1)
  print "id,rating,freshness,discount"
  for (id = 1; id <= 1000000; id++)
    print id "," int(rand() * 501) "," int(rand() ^ 4 * 1000) "," int(rand() ^ 3 * 10) * 10
}' > products.csv

"$PROGRAM" shop create rating freshness discount
"$PROGRAM" shop load products.csv
"$PROGRAM" shop dump | cmp - products.csv

# Takes three weights and a count. The winners have to be right, and found in under a fifth of the
# entries.
compare() {
  "$PROGRAM" shop top rating="$1" freshness="$2" discount="$3" -n "$4" > answer
  awk -F, -v r="$1" -v f="$2" -v d="$3" 'NR > 1 { print $2 * r + $3 * f + $4 * d, $1 }' products.csv |
    LC_ALL=C sort -k1,1nr -k2,2n | awk -v n="$4" 'NR <= n { print "winner id=" $2 " score=" $1 }' > expected
  grep '^winner' answer | diff expected -
  read_work
  test $((reads * 5)) -lt "$entries"
}

compare 3 2 5 20

# A sale adds a second segment and leaves dead rows in the first, and a put stays in the manifest.
awk -F, -v OFS=, 'NR > 1 && NR % 50 == 0 { $4 = 90 - $4 } NR == 8 { $2 = 600 } 1' products.csv > sale.csv
mv sale.csv products.csv
awk -F, 'NR == 1 || NR % 50 == 0 { print $1 "," $4 }' products.csv | "$PROGRAM" shop load -
"$PROGRAM" shop put 7 rating=600
"$PROGRAM" shop dump | cmp - products.csv
compare 3 2 5 1000
compare 1 0 -4 20

# This sale has every winner, so a query should read fewer entries than its 2,000 products have.
awk -F, -v OFS=, 'NR > 1 && NR % 500 == 1 { $4 = 200 } 1' products.csv > sale.csv
mv sale.csv products.csv
awk -F, 'NR % 500 == 1 { print $1 "," $4 }' products.csv | "$PROGRAM" shop load -
compare 1 1 20 20
test "$reads" -lt 6000

# Remove the winners, and rank what's left from a compacted file.
sed 's/winner id=\([0-9]*\).*/\1/' expected > removed
"$PROGRAM" shop remove $(cat removed)
"$PROGRAM" shop compact
awk -F, 'NR == FNR { gone[$1]; next } !($1 in gone)' removed products.csv > left.csv
mv left.csv products.csv
compare 1 0 -4 20
test "$("$PROGRAM" shop check)" = "ok: 999,980 products"
