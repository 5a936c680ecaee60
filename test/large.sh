#!/bin/sh
# Runs large scenarios through the built program, $PROGRAM, which checks its own serial history.
set -eu

# Takes the numbers of servers, rosters and transactions. Each roster has five copies. Two servers
# are split off after every 500 transactions, and the district heals at the end.
check() {
  awk -v servers="$1" -v rosters="$2" -v count="$3" 'BEGIN {
    printf "servers"
    for (s = 0; s < servers; s++) printf " s%d", s
    print "\nnetwork lose 2% repeat 2% delay 1%"
    for (r = 0; r < rosters; r++) {
      printf "roster r%d on", r
      for (c = 0; c < 5; c++) printf " s%d", (r + c) % servers
      print ""
    }
    for (t = 0; t < count; t++) {
      printf "at %d on s%d: read r%d; write r%d n%d\n",
        t * 8, t * 7 % servers, t * 3 % rosters, t % rosters, t
      if (t % 500 == 100) printf "at %d split s%d s%d\n", t * 8, t % servers, (t + 3) % servers
    }
    printf "at %d heal\n", count * 8
  }' > scenario
  "$PROGRAM" scenario > out

  test "$(grep -c ' votes): usable ' out)" -eq "$2"
  test "$(grep -cE ' ms  T[0-9]+ (commits|aborts)' out)" -eq "$3"
  test "$(grep -cE '^  T[0-9]+ in view ' out)" -gt $(($3 / 2))
}

check 11 50 50000
check 101 1000 1000
