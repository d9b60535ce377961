line 17: load 2 fields, 400 times
  p = log             at 0 mod 4
    + 28*i, i < 100   at 0 mod 4
    + 6*j, j < 4      at 0, 2 mod 4
  cost 10 (one byte at a time: 17)
    r1 = load16 [p+8]
    r2 = shr r1, 8
    r2 is log.frames[i].samples[j].channel
    r3 = shl r1, 24
    r4 = sar r3, 8
    r5 = load16 [p+10]
    r6 = or r4, r5
    r6 is log.frames[i].samples[j].level

line 18: store 1 field
  p = log   at 0 mod 4
  cost 17 (one byte at a time: 26)
    r1 = new log.count
    r2 = shr r1, 16
    store8 [p+1], r2
    store16 [p+2], r1

line 19: store 1 field, 50 times
  p = packet   at 0, 1, 2, 3 mod 4
  cost 19 (one byte at a time: 26)
  when p is 0 mod 2: cost 19, with 1 branch
    r1 = new packet.length
    r2 = shr r1, 16
    store8 [p+1], r2
    store16 [p+2], r1
  when p is 1 mod 2: cost 19, with 1 branch
    r1 = new packet.length
    r2 = shr r1, 8
    store16 [p+1], r2
    store8 [p+3], r1

total cost 4967 (one byte at a time: 8126)
where starting alignment would help most:
  packet align 4 saves 250 (250 on line 19)
  packet align 2 saves 100 (100 on line 19)
