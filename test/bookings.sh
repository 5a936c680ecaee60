#!/bin/sh
# Runs a long day of bookings and outages through the built program, $PROGRAM.
set -eu

# Each substitute is wanted by two classes at the same moment. One server or another is cut off for
# 300 ms out of every 2 seconds. Every deadline is distant.
count=10000
awk -v count="$count" 'BEGIN {
  print "servers s0 s1 s2 s3 s4\nnetwork lose 2% repeat 2% delay 1%"
  for (r = 0; r < 100; r++) {
    printf "roster free%d on s0 s1 s2 s3 s4:", r
    for (n = r; n < count; n += 100) printf " n%d", n
    printf "\nroster art%d on s0 s1 s2\nroster gym%d on s2 s3 s4\n", r, r
  }
  for (n = 0; n < count; n++) {
    r = n % 100
    for (class = 0; class < 2; class++) {
      printf "at %d on s%d until 9999999999999: if free%d has n%d; remove free%d n%d; add %s%d n%d\n",
        n * 20, (n + class) % 5, r, n, r, n, class ? "gym" : "art", r, n
    }
    if (n % 100 == 50) printf "at %d split s%d\nat %d heal\n", n * 20, n / 100 % 5, n * 20 + 300
  }
}' > scenario

"$PROGRAM" --results scenario > results
test "$(wc -l < results)" -eq $((2 * count))
test "$(grep -c ' committed$' results)" -eq "$count"
test "$(grep -c ' declined: free[0-9]* lacks ' results)" -eq "$count"

# Each substitute ends up in just one class.
"$PROGRAM" scenario > out
grep -E '^  (art|gym)[0-9]+ .*: usable ' out | grep -oE 'n[0-9]+' > booked
test "$(wc -l < booked)" -eq "$count"
test "$(sort -u booked | wc -l)" -eq "$count"
grep -qE '^  T[0-9]+\.[0-9]+ in view ' out
