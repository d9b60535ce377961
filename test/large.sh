#!/bin/sh
# Runs the built program, $PROGRAM, on jobs that are large in each way.
set -eu

machine='machine { registers: 64 endian: little shift: 1 and: 1 or: 1 branch: 2
  load8: 3 load16: 3 load32: 3 load64: 3 store8: 9 store16: 9 store32: 9 store64: 9 }'

# Plans the job on standard input, and expects this many lines of the output to match a pattern.
expect_lines() {
  { echo "$machine"; cat; } > job
  "$PROGRAM" job > out
  found=$(grep -c -- "$2" out) || true
  [ "$found" = "$1" ] || { echo "expected $1 lines with '$2', but found $found"; exit 1; }
}

echo "a load and a store of 20,000 fields"
awk 'BEGIN {
  n = 20000
  print "record Wide {"
  for (f = 0; f < n; f++) print "f" f ": i" 8 * (1 + f % 7) (f % 10 ? "" : " lock" f ": foreign u8")
  print "} start wide: Wide"
  print "load wide.{"; for (f = 0; f < n; f++) print "f" f; print "}"
  print "store wide.{"; for (f = 0; f < n; f++) print "f" f; print "}"
}' | expect_lines 2 '^line .* 20,000 fields'

echo "a load and a store of 20,000 fields of every width, in the other order"
awk 'BEGIN {
  n = 20000
  print "record Wide big {"
  for (f = 0; f < n; f++) print "f" f ": i" 1 + f % 64
  print "} start wide: Wide"
  print "load wide.{"; for (f = 0; f < n; f++) print "f" f; print "}"
  print "store wide.{"; for (f = 0; f < n; f++) print "f" f; print "}"
}' | expect_lines 2 '^line .* 20,000 fields'

echo "20,000 requests"
awk 'BEGIN {
  print "record Cell { a: u8, b: i24, c: u64, lock: foreign u16 } start cells: Cell[1000][1000]"
  for (r = 0; r < 20000; r++) print (r % 2 ? "load" : "store") " cells[i][" r % 1000 "].{a, b, c}"
}' | expect_lines 20000 '^  cost '

echo "records nested 20,000 deep, with an index at each level"
awk 'BEGIN {
  n = 20000
  print "record R0 { x: u24, lock: foreign u8 }"
  for (r = 1; r <= n; r++) print "record R" r " { inner: R" r - 1 "[" (r % 2000 ? 1 : 2) "] }"
  print "start deep: R" n " align 8 store deep"
  for (r = 1; r <= n; r++) print ".inner[i" r "]"
  print ".x"
}' | expect_lines 1 '^total cost 19 '

echo "the largest record, and the most runs"
echo 'start all: u64[9007199254740992] align 8 store all[i] times 4294967295' |
  expect_lines 1 '^total cost 38654705655 '

echo "the last bit of the largest record"
echo 'record All { bytes: u8[72057594037927935], rest: u7, last: u1 } start all: All store all.last' |
  expect_lines 1 'store8 \[p+72057594037927935]'

echo "20,000 requests that reach to the ends of a trillion elements"
awk 'BEGIN {
  print "record Cell { a: u8, b: i24, c: u56 } start cells: Cell[1000000][1000000] align 8"
  for (r = 0; r < 20000; r++) print (r % 2 ? "load" : "store") " cells[i][j].{a, b, c}"
}' | expect_lines 20000 '^  cost '

echo "20,000 stores on the diagonal of 100,000,000 rows, which stops short of their locks"
awk 'BEGIN {
  print "record Row { a: u24[200000001], lock: foreign u8 } start m: Row[100000000] align 4"
  for (r = 0; r < 20000; r++) print "store m[4*i].a[4*i+" 4 * (r % 1000) "] unsplit"
}' | expect_lines 20000 '^  cost 15 '

echo "records nested 20,000 deep, with the same index in each array that has a choice"
awk 'BEGIN {
  n = 20000
  print "record R0 { x: u24, spare: u8 } record R1 { inner: R0[2], lock: foreign u32 }"
  for (r = 2; r <= n; r++) print "record R" r " { inner: R" r - 1 "[" (r % 400 ? 1 : 2) "] }"
  print "start deep: R" n " align 8 store deep"
  for (r = n; r >= 1; r--) print ".inner[" (r % 400 && r > 1 ? "0" : "i") "]"
  print ".x"
}' | expect_lines 1 '^total cost 15 '

# The unsplit jobs have a cheaper branch.
machine=$(echo "$machine" | sed 's/branch: 2/branch: 1/')

echo "a load and a store of 20,000 unsplit fields, in the other order"
awk 'BEGIN {
  n = 20000
  print "record Wide big {"
  for (f = 0; f < n; f++) print "f" f ": i" (f % 2 ? 64 - (f - 1) % 62 - 1 : f % 62 + 1)
  print "} start wide: Wide align 8"
  print "load wide.{"; for (f = 0; f < n; f++) print "f" f; print "} unsplit"
  print "store wide.{"; for (f = 0; f < n; f++) print "f" f; print "} unsplit"
}' | expect_lines 2 '^line .* 20,000 fields, unsplit$'

echo "20,000 unsplit requests of a trillion elements"
awk 'BEGIN {
  print "record Cell { a: u3, b: i13 } start cells: Cell[1000000][1000000] align 8"
  for (r = 0; r < 20000; r++) print (r % 2 ? "load" : "store") " cells[i][j].{a, b} unsplit"
}' | expect_lines 20000 '^line .* 2 fields, unsplit$'

echo "the same, with a last request that has to be split"
echo 'start odd: u16 load odd unsplit' >> job
code=0
"$PROGRAM" job > out 2> err || code=$?
[ "$code" = 1 ]
[ ! -s out ]
grep -q 'line 20004, column 21: .*split' err

echo "the highest costs"
most=4294967295
machine="machine { registers: 64 endian: big load8: $most store8: $most shift: $most and: $most or: $most }"
echo "start x: u64 load x times $most" | expect_lines 1 '^total cost 405828369432631574550 '
