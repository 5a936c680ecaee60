#!/bin/sh
# Runs backlogs that wake together after an hour's outage through the built program, $PROGRAM.
set -eu

# Takes the number of bookings and their steps, in which %d is the booking's own number.
check() {
  awk -v count="$1" -v steps="$2" 'BEGIN {
    print "servers north east south\nat 100 split north\nat 3600000 heal"
    print "roster math on north east south\nroster art on north east south"
    for (n = 1; n <= count; n++) printf "at %d on north until 9000000: " steps "\n", n * 1000, n
  }' > scenario
  "$PROGRAM" --results scenario > results
  test "$(grep -c ' committed$' results)" -eq "$1"
}

# These all read at once, and all but one give way, over and over.
check 600 'add math N%d'

# These stand in line, which takes longer to clear than 100 waits of a second do.
check 1500 "write math N%d$(printf '; write art X%s' $(seq 15))"
