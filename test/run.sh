#!/bin/sh
# Tests the output and exit codes of the built program, $PROGRAM. It runs in an empty folder.
set -eu
here=$(dirname "$0")

for name in split doubt; do
  "$PROGRAM" "$here/../scenarios/$name.txt" > out
  diff "$here/expected/$name.txt" out
done

code=0
printf 'servers \377\n' | "$PROGRAM" 2> err || code=$?
test "$code" = 1
grep -q "isn't UTF-8" err
