line 16: load 3 fields
  p = header   at 0 mod 4
  cost 10 (one byte at a time: 16)
    r1 = load32 [p+0]
    r2 = shr r1, 4
    r3 = and r2, 0xf
    r3 is header.version
    r4 = and r1, 0xf
    r4 is header.ihl
    r5 = shr r1, 8
    r6 = and r5, 0xff00
    r7 = shr r1, 24
    r8 = or r6, r7
    r8 is header.length

line 17: store 1 field
  p = header   at 0 mod 4
  cost 14 (one byte at a time: 14)
    r1 = load8 [p+6]
    r2 = and r1, 0x1f
    r3 = new header.flags
    r4 = shl r3, 5
    r5 = or r2, r4
    store8 [p+6], r5

total cost 24 (one byte at a time: 30)
no other starting alignment would cost less
