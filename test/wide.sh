#!/bin/sh
# A large district's cost is in its heartbeats, so a roster that every server has should add little.
# This compares two runs of the built program, $PROGRAM, so the machine's speed doesn't matter.
set -eu

# Takes the number of copies, and prints the milliseconds of CPU time that 800 servers need.
cpu_ms() {
  echo "servers $(seq -s ' ' 800)" > scenario
  echo "roster math on $(seq -s ' ' "$1")" >> scenario
  echo "at 50 on 1: add math Ana" >> scenario
  ("$PROGRAM" scenario > out; times > spent)
  grep -q 'usable \[Ana\]' out || exit 1
  awk -F '[ms]' 'NR == 2 { printf "%d\n", ($1 * 60 + $2) * 1000 }' spent
}

few=$(cpu_ms 3)
all=$(cpu_ms 800)
echo "3 copies: $few ms, 800 copies: $all ms"
test "$all" -lt $((3 * few))
