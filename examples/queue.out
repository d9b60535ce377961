line 13: load 1 field, unsplit, 50 times
  p = q   at 0 mod 4
  cost 11 (one byte at a time: 13)
    r1 = load32 [p+0]
    r2 = shr r1, 8
    r2 is q.head

line 14: store 1 field, unsplit
  p = q   at 0 mod 4
  cost 13 (one byte at a time: 26)
    r1 = load8 [p+4]
    r2 = new q.tail
    r3 = shl r2, 8
    r4 = or r1, r3
    store32 [p+4], r4

total cost 563 (one byte at a time: 676)
no other starting alignment would cost less
