line 11: load 1 field
  p = packet   at 0, 2 mod 4
  cost 8 (one byte at a time: 13)
    r1 = load8 [p+1]
    r2 = load16 [p+2]
    r3 = shl r2, 8
    r4 = or r1, r3
    r4 is packet.length

total cost 8 (one byte at a time: 13)
where starting alignment would help most:
  packet align 4 saves 4 (4 on line 11)
