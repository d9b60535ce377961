#!/bin/sh
# Runs the built program, $PROGRAM, on the example and on a missing file.
set -eu
examples="$(dirname "$0")/../examples"

cp "$examples/log.job" .
"$PROGRAM" log.job > out
diff "$examples/log.out" out

code=0
"$PROGRAM" missing 2> err || code=$?
[ "$code" = 2 ]
grep -q 'no such file or folder' err

"$PROGRAM" --help > out
grep -q usage out
