#!/bin/sh
# Runs a long scenario that has a show after every transaction through the built program, $PROGRAM.
set -eu

# One server or another is cut off for a second out of every four. Nothing writes the last roster.
count=20000
awk -v count="$count" 'BEGIN {
  print "servers s0 s1 s2 s3 s4\nnetwork lose 2% repeat 2% delay 1%"
  for (r = 0; r <= 20; r++) printf "roster r%d on s%d s%d s%d\n", r, r % 5, (r + 1) % 5, (r + 2) % 5
  for (t = 0; t < count; t++) {
    printf "at %d on s%d: write r%d n%d\nat %d show\n", t * 8, t % 5, t % 20, t, t * 8 + 3
    if (t % 500 == 100) printf "at %d split s%d\nat %d heal\n", t * 8, t / 500 % 5, t * 8 + 1000
  }
}' > scenario
"$PROGRAM" scenario > out

# Each show has a second section during an outage, which a quarter of them fall in.
test "$(grep -c '^At ' out)" -eq $((count + count / 4))

# Apart from those sections, it prints what it does with no shows.
grep -v ' show$' scenario | "$PROGRAM" > plain
sed '/^At /,/^$/d' out | cmp - plain
