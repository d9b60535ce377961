#!/bin/sh
# Measures the times that README.md gives, with the built program, $PROGRAM. It takes some minutes.
set -eu
job=$(mktemp)
trap 'rm -f "$job"' EXIT

machine='machine { registers: 64 endian: little shift: 1 and: 1 or: 1 branch: 2
  load8: 3 load16: 3 load32: 3 load64: 3 store8: 9 store16: 9 store32: 9 store64: 9 }'

# Plans 100,000 requests that load or store three fields of this record.
measure() {
  echo "$machine record C $2 start c: C[1000]" > "$job"
  awk -v verb="$1" 'BEGIN { for (r = 0; r < 100000; r++) print verb " c[i].{a, b, c}" }' >> "$job"
  began=$(date +%s)
  found=$("$PROGRAM" "$job" | grep -c '^  cost ')
  [ "$found" = 100000 ]
  echo "$(($(date +%s) - began)) s: $1 $2"
}

for verb in load store; do
  measure $verb '{ a: u8, b: u16, c: u32 }'
  measure $verb '{ a: u64, b: u64, c: u64, d: u8 }'
  measure $verb 'big { w: u3, a: u64, x: u64, b: u64, y: u64, c: u64, z: u5 }'
done
