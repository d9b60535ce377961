// A store that covers other bits keeps them by one load, by a wider load or by several.
import ./jobs { Processor, report_for }

// It has a store of 16 bits, and no load of that width.
const no_load16_machine = Processor { load16: none, store32: none }

test "a store keeps its other bits by a wider load, unsplit or not" {
  rest = `
    record Q { a: u2, x: u12, b: u2, c: u16 }
    start q: Q align 4
    store q.x unsplit
    store q.x
    `

  expect report_for(no_load16_machine, rest) == `
    line 4: store 1 field, unsplit
      p = q   at 0 mod 4
      cost 15 (one byte at a time: 29)
        r1 = load32 [p+0]
        r2 = and r1, 0xc003
        r3 = new q.x
        r4 = shl r3, 2
        r5 = and r4, 0x3ffc
        r6 = or r2, r5
        store16 [p+0], r6

    line 5: store 1 field
      p = q   at 0 mod 4
      cost 15 (one byte at a time: 29)
        r1 = load32 [p+0]
        r2 = and r1, 0xc003
        r3 = new q.x
        r4 = shl r3, 2
        r5 = and r4, 0x3ffc
        r6 = or r2, r5
        store16 [p+0], r6

    total cost 30 (one byte at a time: 58)
    no other starting alignment would cost less
    `
}

test "a store keeps its other bits by two loads, if a wider one would read a foreign byte" {
  rest = `
    record Q { a: u2, x: u12, b: u2, c: foreign u16 }
    start q: Q align 4
    store q.x unsplit
    `

  expect report_for(no_load16_machine, rest) == `
    line 4: store 1 field, unsplit
      p = q   at 0 mod 4
      cost 21 (one byte at a time: 29)
        r1 = load8 [p+0]
        r2 = and r1, 0x3
        r3 = load8 [p+1]
        r4 = and r3, 0xc0
        r5 = shl r4, 8
        r6 = or r2, r5
        r7 = new q.x
        r8 = shl r7, 2
        r9 = and r8, 0x3ffc
        r10 = or r6, r9
        store16 [p+0], r10

    total cost 21 (one byte at a time: 29)
    no other starting alignment would cost less
    `
}

test "a store keeps its other bits on a big-endian machine, and advice prices that" {
  machine = Processor { ..no_load16_machine, endian: :big }
  rest = `
    record Q { a: u2, x: u12, b: u2, c: u16 }
    start q: Q align 4
    start r: Q align 2
    store q.x unsplit
    store r.x unsplit
    `

  expect report_for(machine, rest) == `
    line 5: store 1 field, unsplit
      p = q   at 0 mod 4
      cost 16 (one byte at a time: 29)
        r1 = load32 [p+0]
        r2 = and r1, 0xc0030000
        r3 = shr r2, 16
        r4 = new q.x
        r5 = shl r4, 2
        r6 = and r5, 0x3ffc
        r7 = or r3, r6
        store16 [p+0], r7

    line 6: store 1 field, unsplit
      p = r   at 0, 2 mod 4
      cost 21 (one byte at a time: 29)
        r1 = load8 [p+0]
        r2 = and r1, 0xc0
        r3 = shl r2, 8
        r4 = load8 [p+1]
        r5 = and r4, 0x3
        r6 = or r3, r5
        r7 = new r.x
        r8 = shl r7, 2
        r9 = and r8, 0x3ffc
        r10 = or r6, r9
        store16 [p+0], r10

    total cost 37 (one byte at a time: 58)
    where starting alignment would help most:
      r align 4 saves 5 (5 on line 6)
    `
}

test "among several loads, each aligned half is kept by the same rule, ties too" {
  machine = Processor {
    registers: 64,
    load8: 1,
    load16: 4,
    load32: none,
    store8: 30,
    store16: none,
    store32: none,
    store64: 8,
  }

  rest = `
    record R { head: u16, x: u40, tail: u8 }
    start r: R align 8
    store r.x
    `

  expect report_for(machine, rest) == `
    line 4: store 1 field
      p = r   at 0 mod 8
      cost 18 (one byte at a time: 154)
        r1 = load16 [p+0]
        r2 = load8 [p+7]
        r3 = shl r2, 56
        r4 = or r1, r3
        r5 = new r.x
        r6 = shl r5, 16
        r7 = and r6, 0xffffffffff0000
        r8 = or r4, r7
        store64 [p+0], r8

    total cost 18 (one byte at a time: 154)
    no other starting alignment would cost less
    `
}
