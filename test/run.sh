#!/bin/sh
# Runs the built program, $PROGRAM, on each example and on a missing file.
set -eu
examples="$(dirname "$0")/../examples"

for example in "$examples"/*.job; do
  cp "$example" job
  "$PROGRAM" job > out
  diff "${example%.job}.out" out
  "$PROGRAM" < job > out
  diff "${example%.job}.out" out
done

code=0
"$PROGRAM" missing 2> err || code=$?
[ "$code" = 2 ]
grep -q 'no such file or folder' err

"$PROGRAM" --help > out
grep -q usage out
