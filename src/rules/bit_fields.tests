// Fields are packed bit by bit, in their record's order.
import server/scenarios
import ./jobs { Processor, expect_mistake, graded_machine, report_for }

test "bit fields share a byte's load, and need none to fill its store" {
  rest = `
    record Ipv4 { version: u4, ihl: u4, dscp: u6, ecn: u2, length: u16, id: u16, flags: u3, offset: u13 }
    start h: Ipv4 align 4
    load h.version, h.ihl
    load h.flags, h.offset
    store h.flags
    store h.version, h.ihl
    `

  expect report_for(Processor { ..graded_machine, endian: :big }, rest) == `
    line 4: load 2 fields
      p = h   at 0 mod 4
      cost 5 (one byte at a time: 8)
        r1 = load8 [p+0]
        r2 = shr r1, 4
        r2 is h.version
        r3 = and r1, 0xf
        r3 is h.ihl

    line 5: load 2 fields
      p = h   at 0 mod 4
      cost 6 (one byte at a time: 13)
        r1 = load16 [p+6]
        r2 = shr r1, 13
        r2 is h.flags
        r3 = and r1, 0x1fff
        r3 is h.offset

    line 6: store 1 field
      p = h   at 0 mod 4
      cost 14 (one byte at a time: 14)
        r1 = load8 [p+6]
        r2 = and r1, 0x1f
        r3 = new h.flags
        r4 = shl r3, 5
        r5 = or r2, r4
        store8 [p+6], r5

    line 7: store 2 fields
      p = h   at 0 mod 4
      cost 11 (one byte at a time: 28)
        r1 = new h.version
        r2 = shl r1, 4
        r3 = new h.ihl
        r4 = and r3, 0xf
        r5 = or r2, r4
        store8 [p+0], r5

    total cost 36 (one byte at a time: 63)
    no other starting alignment would cost less
    `
}

test "a pixel's fields cross a byte, at every index" {
  rest = `
    record Pixel { blue: u5, green: u6, red: u5 }
    record Row { pixels: Pixel[320] }
    start row: Row align 2
    load row.pixels[i].green times 320
    store row.pixels[i].green
    store row.pixels[i].blue, row.pixels[i].green, row.pixels[i].red
    `

  expect report_for(graded_machine, rest) == `
    line 5: load 1 field, 320 times
      p = row            at 0, 2 mod 4
        + 2*i, i < 320   at 0, 2 mod 4
      cost 6 (one byte at a time: 10)
        r1 = load16 [p+0]
        r2 = shr r1, 5
        r3 = and r2, 0x3f
        r3 is row.pixels[i].green

    line 6: store 1 field
      p = row            at 0, 2 mod 4
        + 2*i, i < 320   at 0, 2 mod 4
      cost 17 (one byte at a time: 29)
        r1 = load16 [p+0]
        r2 = and r1, 0xf81f
        r3 = new row.pixels[i].green
        r4 = shl r3, 5
        r5 = and r4, 0x7e0
        r6 = or r2, r5
        store16 [p+0], r6

    line 7: store 3 fields
      p = row            at 0, 2 mod 4
        + 2*i, i < 320   at 0, 2 mod 4
      cost 15 (one byte at a time: 57)
        r1 = new row.pixels[i].blue
        r2 = and r1, 0x1f
        r3 = new row.pixels[i].green
        r4 = shl r3, 5
        r5 = and r4, 0x7e0
        r6 = or r2, r5
        r7 = new row.pixels[i].red
        r8 = shl r7, 11
        r9 = or r6, r8
        store16 [p+0], r9

    total cost 1952 (one byte at a time: 3286)
    no other starting alignment would cost less
    `
}

test "signed samples of 12 bits get branches and advice" {
  machine = Processor { load8: 4, load16: 5, load32: none, store16: 9, store32: none, branch: 1 }
  rest = `
    record Pair { left: i12, right: i12 }
    record Track { pairs: Pair[100] }
    start t: Track align 2
    start last: Pair
    load t.pairs[i].left, t.pairs[i].right times 100
    load last.left times 10
    `

  expect report_for(machine, rest) == `
    line 6: load 2 fields, 100 times
      p = t              at 0 mod 2
        + 3*i, i < 100   at 0, 1 mod 2
      cost 16 (one byte at a time: 23)
      when p is 0 mod 2: cost 16, with 1 branch
        r1 = load16 [p+0]
        r2 = shl r1, 20
        r3 = sar r2, 20
        r3 is t.pairs[i].left
        r4 = shr r1, 12
        r5 = load8 [p+2]
        r6 = shl r5, 24
        r7 = sar r6, 20
        r8 = or r4, r7
        r8 is t.pairs[i].right
      when p is 1 mod 2: cost 15, with 1 branch
        r1 = load8 [p+0]
        r2 = load16 [p+1]
        r3 = shl r2, 28
        r4 = sar r3, 20
        r5 = or r1, r4
        r5 is t.pairs[i].left
        r6 = shl r2, 16
        r7 = sar r6, 20
        r7 is t.pairs[i].right

    line 7: load 1 field, 10 times
      p = last   at 0, 1 mod 2
      cost 11 (one byte at a time: 11)
        r1 = load8 [p+0]
        r2 = load8 [p+1]
        r3 = shl r2, 28
        r4 = sar r3, 20
        r5 = or r1, r4
        r5 is last.left

    total cost 1710 (one byte at a time: 2410)
    where starting alignment would help most:
      last align 2 saves 40 (40 on line 7)
    `
}

test "each byte is a piece where a record's order isn't the machine's" {
  rest = `
    record Ipv4 big { version: u4, ihl: u4, dscp: u6, ecn: u2, length: u16, id: u16, flags: u3, offset: u13 }
    start h: Ipv4 align 2
    load h.length
    load h.flags, h.offset
    store h.offset
    `

  expect report_for(Processor { ..graded_machine, load8: 5 }, rest) == `
    line 4: load 1 field
      p = h   at 0, 2 mod 4
      cost 8 (one byte at a time: 12)
        r1 = load16 [p+2]
        r2 = shl r1, 8
        r3 = and r2, 0xff00
        r4 = shr r1, 8
        r5 = or r3, r4
        r5 is h.length

    line 5: load 2 fields
      p = h   at 0, 2 mod 4
      cost 10 (one byte at a time: 19)
        r1 = load16 [p+6]
        r2 = shr r1, 5
        r3 = and r2, 0x7
        r3 is h.flags
        r4 = shl r1, 8
        r5 = and r4, 0x1f00
        r6 = shr r1, 8
        r7 = or r5, r6
        r7 is h.offset

    line 6: store 1 field
      p = h   at 0, 2 mod 4
      cost 19 (one byte at a time: 25)
        r1 = load16 [p+6]
        r2 = and r1, 0xe0
        r3 = new h.offset
        r4 = shr r3, 8
        r5 = and r4, 0x1f
        r6 = or r2, r5
        r7 = shl r3, 8
        r8 = or r6, r7
        store16 [p+6], r8

    total cost 37 (one byte at a time: 56)
    no other starting alignment would cost less
    `
}

test "a word may touch five bytes, and a nested record has its own order" {
  machine = Processor { load16: none, load32: none, store16: none, store32: none }
  rest = `
    record Inner { low: u4, high: u4 }
    record Outer big { tag: u4, stamp: u32, spare: u4, inner: Inner, words: u16[2] }
    start o: Outer
    load o.stamp
    load o.inner.low
    load o.words[1]
    `

  expect report_for(machine, rest) == `
    line 5: load 1 field
      p = o   at 0 mod 1
      cost 24 (one byte at a time: 24)
        r1 = load8 [p+0]
        r2 = shl r1, 28
        r3 = load8 [p+1]
        r4 = shl r3, 20
        r5 = or r2, r4
        r6 = load8 [p+2]
        r7 = shl r6, 12
        r8 = or r5, r7
        r9 = load8 [p+3]
        r10 = shl r9, 4
        r11 = or r8, r10
        r12 = load8 [p+4]
        r13 = shr r12, 4
        r14 = or r11, r13
        r14 is o.stamp

    line 6: load 1 field
      p = o   at 0 mod 1
      cost 4 (one byte at a time: 4)
        r1 = load8 [p+5]
        r2 = and r1, 0xf
        r2 is o.inner.low

    line 7: load 1 field
      p = o   at 0 mod 1
      cost 8 (one byte at a time: 8)
        r1 = load8 [p+8]
        r2 = shl r1, 8
        r3 = load8 [p+9]
        r4 = or r2, r3
        r4 is o.words[1]

    total cost 36 (one byte at a time: 36)
    no other starting alignment would cost less
    `
}

test "a record that ends inside a byte is a mistake" with scenarios {
  rest = `
    record Flags { ready: u1, mode: u3, count: u8 }
    start f: Flags
    load f.mode
    `

  expect_mistake(
    graded_machine,
    rest,
    "line 2, column 8: a record has to be a whole number of bytes",
  )
}
