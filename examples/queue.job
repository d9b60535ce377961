# A queue that two threads share, on a 32-bit little-endian processor.
machine {
  registers: 32, endian: little
  load8: 3, load16: 5, load32: 10
  store8: 8, store16: 8, store32: 8
  shift: 1, and: 1, or: 1
}

record Queue { kind: u8, head: foreign u24, flags: u8, tail: u24 }

start q: Queue align 4

load q.head unsplit times 50
store q.tail unsplit
