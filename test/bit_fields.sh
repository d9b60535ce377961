#!/bin/sh
# Runs the built program, $PROGRAM, on the example of bit fields and on large jobs of them.
set -eu
examples="$(dirname "$0")/../examples"

"$PROGRAM" < "$examples/ipv4.job" > out
diff "$examples/ipv4.out" out

machine='machine { registers: 64 endian: little shift: 1 and: 1 or: 1 branch: 2
  load8: 3 load16: 3 load32: 3 load64: 3 store8: 9 store16: 9 store32: 9 store64: 9 }'

echo "a load and a store of 20,000 fields of every width, in the other order"
echo "$machine" > job
awk 'BEGIN {
  n = 20000
  print "record Wide big {"
  for (f = 0; f < n; f++) print "f" f ": i" 1 + f % 64
  print "} start wide: Wide"
  print "load wide.{"; for (f = 0; f < n; f++) print "f" f; print "}"
  print "store wide.{"; for (f = 0; f < n; f++) print "f" f; print "}"
}' >> job
"$PROGRAM" job > out
[ "$(grep -c '^line .* 20,000 fields' out)" = 2 ]

echo "the last bit of the largest record"
echo "$machine record All { bytes: u8[72057594037927935], rest: u7, last: u1 }" > job
echo 'start all: All store all.last' >> job
"$PROGRAM" job > out
grep -qF 'store8 [p+72057594037927935]' out
