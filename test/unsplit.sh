#!/bin/sh
# Runs the built program, $PROGRAM, on the example of unsplit requests and on large jobs of them.
set -eu
examples="$(dirname "$0")/../examples"

"$PROGRAM" < "$examples/queue.job" > out
diff "$examples/queue.out" out

machine='machine { registers: 64 endian: little shift: 1 and: 1 or: 1 branch: 1
  load8: 3 load16: 3 load32: 3 load64: 3 store8: 9 store16: 9 store32: 9 store64: 9 }'

echo "a load and a store of 20,000 unsplit fields, in the other order"
echo "$machine" > job
awk 'BEGIN {
  n = 20000
  print "record Wide big {"
  for (f = 0; f < n; f++) print "f" f ": i" (f % 2 ? 64 - (f - 1) % 62 - 1 : f % 62 + 1)
  print "} start wide: Wide align 8"
  print "load wide.{"; for (f = 0; f < n; f++) print "f" f; print "} unsplit"
  print "store wide.{"; for (f = 0; f < n; f++) print "f" f; print "} unsplit"
}' >> job
"$PROGRAM" job > out
[ "$(grep -c '^line .* 20,000 fields, unsplit$' out)" = 2 ]

echo "20,000 unsplit requests of a trillion elements"
echo "$machine" > job
awk 'BEGIN {
  print "record Cell { a: u3, b: i13 } start cells: Cell[1000000][1000000] align 8"
  for (r = 0; r < 20000; r++) print (r % 2 ? "load" : "store") " cells[i][j].{a, b} unsplit"
}' >> job
"$PROGRAM" job > out
[ "$(grep -c '^line .* 2 fields, unsplit$' out)" = 20000 ]

echo "the same, with a last request that has to be split"
echo 'start odd: u16 load odd unsplit' >> job
code=0
"$PROGRAM" job > out 2> err || code=$?
[ "$code" = 1 ]
[ ! -s out ]
grep -q 'line 20004, column 21: .*split' err
