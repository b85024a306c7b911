#!/bin/sh
# Compares the filters of the built program, $PROGRAM, with trying every one of a million products.
set -eu
. "$(dirname "$0")/helpers.sh"

awk 'BEGIN {
  srand(1)
  print "id,rating,freshness,discount,price,in_stock,category,seller"
  for (id = 1; id <= 1000000; id++)
    print 3 * id "," int(rand() * 501) "," int(rand() ^ 4 * 1000) "," int(rand() ^ 3 * 10) * 10 "," \
      int(rand() ^ 2 * 20000) "," (rand() < 0.8) "," int(rand() * 50) "," int(rand() * 1200)
}' > products.csv

"$PROGRAM" shop create rating freshness discount price in_stock category seller
"$PROGRAM" shop load products.csv

names='id = $1; rating = $2; freshness = $3; discount = $4; price = $5; in_stock = $6
  category = $7; seller = $8'

# Takes a limit on the reads and lookups, the score and the filter for awk, and then the query.
compare() {
  limit=$1
  awk -F, "NR > 1 { $names; if ($3) print $2, id }" products.csv | LC_ALL=C sort -k1,1nr -k2,2n |
    awk 'NR <= 20 { print "winner id=" $2 " score=" $1 }' > expected
  shift 3
  "$PROGRAM" shop top "$@" > answer
  sed -n '/^winner/p' answer | diff expected -
  read_work
  test $((reads + lookups)) -lt "$limit"
}

# Most products pass these.
score='3 * rating + 2 * discount'
compare 20000 "$score" 'in_stock == 1' rating=3 discount=2 --where in_stock=1
compare 20000 rating 'id % 6 || id > 30000' rating=1 --except id="$(seq -s, 6 6 30000)"

# No more than 1,000 pass one of the conditions.
mix='40 * rating + 20 * freshness + 200 * discount - price'
weights='rating=40 freshness=20 discount=200 price=-1'
compare 20000 "$mix" 'seller == 7 && category == 7' $weights --where category=7 --where seller=7
compare 20000 "$mix" 'id % 3000 == 0' $weights --where id="$(seq -s, 1000 1000 3000000)"
compare 20000 "$mix" 'category == 50' $weights --where category=50
compare 20000 price 'price >= 19980 && category == 7' price=1 --where price=19980.. --where category=7
compare 20000 0 'seller == 7 && id >= 2000000' rating=0 --where seller=7 --where id=2000000..

# These are in between.
compare 500000 "$score" 'in_stock && price >= 1000 && price <= 5000 && id != 42 && category == 7' \
  rating=3 discount=2 --where in_stock=1 --where price=1000..5000 --except id=17,42 --where category=7
compare 100 price 'price <= 2000' price=1 --where price=..2000

awk -F, "{ $names } NR == 1 || (price >= 3000 && category != 9)" products.csv > expected
"$PROGRAM" shop dump --where price=3000.. --except category=9 | cmp - expected
