#!/bin/sh
# Runs README.md's lines for copying and switching a store, just as they're printed.
set -eu

readme=$(cd "$(dirname "$0")/.." && pwd)/README.md
top=$PWD

# Runs the one line of shell in README.md that ends with this comment.
printed() {
  [ "$(grep -cF "  # $1" "$readme")" -eq 1 ] || { echo "README.md has no one line for: $1"; exit 1; }
  sh -c "$(grep -F "  # $1" "$readme")"
}

backup() { printed "A full copy."; }
trial() { printed "A quick one, by hard links."; }

# Makes `shop` in an empty folder, as a store or as some kind of link to one.
start() {
  cd "$top"
  rm -rf scene
  mkdir -p scene/stores
  cd scene
  "$PROGRAM" stores/v1 create a
  "$PROGRAM" stores/v1 put 1 a=5
  chmod 750 stores/v1
  case $1 in
    folder) mv stores/v1 shop ;;
    link) ln -s stores/v1 shop ;;
    absolute_link) ln -s "$PWD/stores/v1" shop ;;
    link_to_link) ln -s v1 stores/latest; ln -s stores/latest shop ;;
  esac
}

# Every name, with its kind, its mode, its number of links and its contents.
state() { find . -printf '%p %y %m %n %l\n' -type f -exec cksum {} \; | sort; }

refused() {
  before=$(state)
  if "$1" 2> /dev/null; then echo "$1 succeeded with $2"; exit 1; fi
  [ "$(state)" = "$before" ] || { echo "$1 changed something with $2"; exit 1; }
}

for shop in folder link absolute_link link_to_link; do
  # Each of the three is a store of its own.
  start $shop
  backup
  trial
  test "$(stat -c %a backup trial | uniq)" = 750
  "$PROGRAM" trial remove 1
  test "$("$PROGRAM" shop get 1)" = a=5
  "$PROGRAM" shop put 1 a=6
  test "$("$PROGRAM" backup get 1)" = a=5
  "$PROGRAM" backup put 1 a=7
  test "$("$PROGRAM" shop get 1)" = a=6
  test "$("$PROGRAM" trial check)" = "ok: 0 products"

  for copy in backup trial; do
    refused $copy "an earlier copy"
    for make in mkdir touch "ln -s nothing" "ln -s shop"; do
      rm -rf $copy
      $make $copy
      refused $copy "$make $copy"
    done
  done

  rm -rf shop backup trial
  for copy in backup trial; do refused $copy "no shop"; done
done

# A copy waits for an edit, and keeps to the store that it waited for.
for copy in backup trial; do
  start link
  "$PROGRAM" other create b
  exec 9< shop
  flock 9
  (exec 9<&-; $copy) & copying=$!
  for _ in $(seq 1000); do [ -d $copy ] || sleep 0.01; done
  sleep 0.1
  test -z "$(ls $copy)"
  ln -sfn other shop
  exec 9<&-
  wait $copying
  test "$("$PROGRAM" $copy get 1)" = a=5
done

for shop in link folder; do
  start $shop
  "$PROGRAM" new create a
  "$PROGRAM" new put 1 a=9
  if [ $shop = link ]; then printed "Switches the link."; else printed "Moves the folders."; fi
  test "$("$PROGRAM" shop get 1)" = a=9
  if [ $shop = link ]; then retired=stores/v1; else retired=old; fi
  test "$("$PROGRAM" $retired get 1)" = a=5
done
