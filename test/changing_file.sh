#!/bin/sh
# Runs the built program, $PROGRAM, on a CSV file that changes in the middle of its load.
set -eu
. "$(dirname "$0")/helpers.sh"

[ -r /proc/self/io ] || skip "there's no /proc/PID/io to follow a load by"

feed_of() { echo id,a,b; seq 1000000 | sed "s/$/,$1,$1/"; }
feed_of 1999 > old.csv
feed_of 2000 > new.csv
{ echo "a line that isn't part of the sheet"; cat old.csv; } > titled.csv

by_name() { exec "$PROGRAM" shop load feed.csv; }
redirected() { exec "$PROGRAM" shop load - < feed.csv; }
read_write() { exec "$PROGRAM" shop load - <> feed.csv; }
partly_read() { { read -r _; exec "$PROGRAM" shop load -; } < feed.csv; }

# Starts a load in the given way, and stops it when it has read some of the file but not all. A load
# that got too far first is tried again.
pause_a_load() {
  for _ in $(seq 100); do
    rm -rf shop feed.csv message
    "$PROGRAM" shop create a b
    if [ "$1" = partly_read ]; then cp titled.csv feed.csv; else cp old.csv feed.csv; fi
    touch -t 202001010000 feed.csv  # So that a change can't fall within the same tick.
    "$1" 2> message & load=$!
    bytes=0
    while [ "$bytes" -lt 100000 ] && [ ! -s message ] && read -r _ bytes < /proc/$load/io; do :; done
    kill -STOP $load || :
    sleep 0.05
    if read -r _ bytes < /proc/$load/io && [ "$bytes" -lt 15000000 ]; then return 0; fi
    kill -CONT $load || :
    wait $load
  done

  echo "no load could be paused"
  exit 1
}

resume() { kill -CONT $load; status=0; wait $load || status=$?; }

overwrite() { dd if=new.csv of=feed.csv bs=1048576 conv=notrunc 2> /dev/null; }
copy_over() { cp new.csv feed.csv; }
grow() { echo 0,5,5 >> feed.csv; }
empty() { : > feed.csv; }

for way in by_name redirected read_write partly_read; do
  for change in overwrite copy_over grow empty; do
    pause_a_load $way
    $change
    resume
    [ "$status" -eq 3 ] || { echo "$way, $change: the load exited with $status"; exit 1; }
    grep -q 'feed\.csv.*changed' message || { cat message; exit 1; }
    test "$("$PROGRAM" shop check)" = "ok: 0 products"
  done

  # A file that's replaced doesn't change, and is loaded whole.
  pause_a_load $way
  cp new.csv next.csv
  mv next.csv feed.csv
  resume
  test "$status" -eq 0
  "$PROGRAM" shop dump | cmp - old.csv
done

# A named pipe's time changes with each write.
mkfifo pipe
slowly() { echo id,a,b; sleep 0.1; echo "1,$1,$1"; }
slowly 5 > pipe & "$PROGRAM" shop load pipe
test "$("$PROGRAM" shop get 1)" = "a=5 b=5"
slowly 6 > pipe & "$PROGRAM" shop load - < pipe
test "$("$PROGRAM" shop get 1)" = "a=6 b=6"
