// Each case reaches as far as is safe for the starts and indexes that take it.
import ./jobs { Processor, report_for, word_machine }

test "an element is reached through the word that holds it, which may begin before p" {
  rest = `
    record Table { a: u16[100] }
    start t: Table align 4
    load t.a[i]
    store t.a[i]
    `

  expect report_for(word_machine, rest) == `
    line 4: load 1 field
      p = t              at 0 mod 4
        + 2*i, i < 100   at 0, 2 mod 4
      cost 5 (one byte at a time: 22)
      when p is 0 mod 4: cost 5, with 1 branch
        r1 = load32 [p+0]
        r2 = and r1, 0xffff
        r2 is t.a[i]
      when p is 2 mod 4: cost 5, with 1 branch
        r1 = load32 [p-2]
        r2 = shr r1, 16
        r2 is t.a[i]

    line 5: store 1 field
      p = t              at 0 mod 4
        + 2*i, i < 100   at 0, 2 mod 4
      cost 10 (one byte at a time: 21)
      when p is 0 mod 4: cost 10, with 1 branch
        r1 = load32 [p+0]
        r2 = and r1, 0xffff0000
        r3 = new t.a[i]
        r4 = and r3, 0xffff
        r5 = or r2, r4
        store32 [p+0], r5
      when p is 2 mod 4: cost 10, with 1 branch
        r1 = load32 [p-2]
        r2 = and r1, 0xffff
        r3 = new t.a[i]
        r4 = shl r3, 16
        r5 = or r2, r4
        store32 [p-2], r5

    total cost 15 (one byte at a time: 43)
    no other starting alignment would cost less
    `
}

test "the last index that takes a case can forbid its word" {
  rest = `
    record Table { a: u16[101] }
    start t: Table align 4
    load t.a[i]
    store t.a[i]
    `

  expect report_for(word_machine, rest) == `
    line 4: load 1 field
      p = t              at 0 mod 4
        + 2*i, i < 101   at 0, 2 mod 4
      cost 22 (one byte at a time: 22)
        r1 = load8 [p+0]
        r2 = load8 [p+1]
        r3 = shl r2, 8
        r4 = or r1, r3
        r4 is t.a[i]

    line 5: store 1 field
      p = t              at 0 mod 4
        + 2*i, i < 101   at 0, 2 mod 4
      cost 21 (one byte at a time: 21)
        r1 = new t.a[i]
        store8 [p+0], r1
        r2 = shr r1, 8
        store8 [p+1], r2

    total cost 43 (one byte at a time: 43)
    no other starting alignment would cost less
    `
}

test "one permitted start can forbid a word, and advice prices the reach at another" {
  rest = `
    record Table { a: u16[100] }
    start t: Table align 2
    load t.a[i]
    store t.a[i]
    `

  expect report_for(word_machine, rest) == `
    line 4: load 1 field
      p = t              at 0, 2 mod 4
        + 2*i, i < 100   at 0, 2 mod 4
      cost 22 (one byte at a time: 22)
        r1 = load8 [p+0]
        r2 = load8 [p+1]
        r3 = shl r2, 8
        r4 = or r1, r3
        r4 is t.a[i]

    line 5: store 1 field
      p = t              at 0, 2 mod 4
        + 2*i, i < 100   at 0, 2 mod 4
      cost 21 (one byte at a time: 21)
        r1 = new t.a[i]
        store8 [p+0], r1
        r2 = shr r1, 8
        store8 [p+1], r2

    total cost 43 (one byte at a time: 43)
    where starting alignment would help most:
      t align 4 saves 28 (17 on line 4)
    `
}

test "fields that share loads reach as far as their case allows" {
  machine = Processor {
    registers: 64,
    load8: 6,
    load16: none,
    load32: 6,
    load64: 6,
    store8: 6,
    store16: none,
    store32: 6,
    store64: 6,
    branch: 1,
  }

  rest = `
    record Frame { left: i24, right: i24 }
    record Sound { frames: Frame[64] }
    start sound: Sound align 8
    load sound.frames[i].left, sound.frames[i].right
    `

  expect report_for(machine, rest) == `
    line 5: load 2 fields
      p = sound         at 0 mod 8
        + 6*i, i < 64   at 0, 2, 4, 6 mod 8
      cost 19 (one byte at a time: 46)
      when p is 0 mod 4: cost 19, with 1 branch
        r1 = load32 [p+0]
        r2 = shl r1, 40
        r3 = sar r2, 40
        r3 is sound.frames[i].left
        r4 = shr r1, 24
        r5 = load32 [p+4]
        r6 = shl r5, 48
        r7 = sar r6, 40
        r8 = or r4, r7
        r8 is sound.frames[i].right
      when p is 2 mod 4: cost 19, with 1 branch
        r1 = load32 [p-2]
        r2 = shr r1, 16
        r3 = load32 [p+2]
        r4 = shl r3, 56
        r5 = sar r4, 40
        r6 = or r2, r5
        r6 is sound.frames[i].left
        r7 = shl r3, 32
        r8 = sar r7, 40
        r8 is sound.frames[i].right

    total cost 19 (one byte at a time: 46)
    no other starting alignment would cost less
    `
}

test "each case has its own reach in nested arrays" {
  rest = `
    record Row { busy: foreign u32, pixels: u24[40] }
    record Image { rows: Row[30] }
    start image: Image align 4
    load image.rows[i].pixels[j]
    store image.rows[i].pixels[j]
    `

  expect report_for(Processor { ..word_machine, endian: :big }, rest) == `
    line 5: load 1 field
      p = image           at 0 mod 4
        + 124*i, i < 30   at 0 mod 4
        + 3*j, j < 40     at 0, 1, 2, 3 mod 4
      cost 12 (one byte at a time: 34)
      when p is 0 mod 4: cost 6, with 2 branches
        r1 = load32 [p+4]
        r2 = shr r1, 8
        r2 is image.rows[i].pixels[j]
      when p is 2 mod 4: cost 12, with 2 branches
        r1 = load32 [p+2]
        r2 = shl r1, 8
        r3 = and r2, 0xffff00
        r4 = load32 [p+6]
        r5 = shr r4, 24
        r6 = or r3, r5
        r6 is image.rows[i].pixels[j]
      when p is 1 mod 4: cost 6, with 2 branches
        r1 = load32 [p+3]
        r2 = and r1, 0xffffff
        r2 is image.rows[i].pixels[j]
      when p is 3 mod 4: cost 12, with 2 branches
        r1 = load32 [p+1]
        r2 = shl r1, 16
        r3 = and r2, 0xff0000
        r4 = load32 [p+5]
        r5 = shr r4, 16
        r6 = or r3, r5
        r6 is image.rows[i].pixels[j]

    line 6: store 1 field
      p = image           at 0 mod 4
        + 124*i, i < 30   at 0 mod 4
        + 3*j, j < 40     at 0, 1, 2, 3 mod 4
      cost 21 (one byte at a time: 32)
      when p is 0 mod 4: cost 11, with 2 branches
        r1 = load32 [p+4]
        r2 = and r1, 0xff
        r3 = new image.rows[i].pixels[j]
        r4 = shl r3, 8
        r5 = or r2, r4
        store32 [p+4], r5
      when p is 2 mod 4: cost 21, with 2 branches
        r1 = load32 [p+2]
        r2 = and r1, 0xffff0000
        r3 = new image.rows[i].pixels[j]
        r4 = shr r3, 8
        r5 = and r4, 0xffff
        r6 = or r2, r5
        store32 [p+2], r6
        r7 = load32 [p+6]
        r8 = and r7, 0xffffff
        r9 = shl r3, 24
        r10 = or r8, r9
        store32 [p+6], r10
      when p is 1 mod 4: cost 11, with 2 branches
        r1 = load32 [p+3]
        r2 = and r1, 0xff000000
        r3 = new image.rows[i].pixels[j]
        r4 = and r3, 0xffffff
        r5 = or r2, r4
        store32 [p+3], r5
      when p is 3 mod 4: cost 21, with 2 branches
        r1 = load32 [p+1]
        r2 = and r1, 0xffffff00
        r3 = new image.rows[i].pixels[j]
        r4 = shr r3, 16
        r5 = and r4, 0xff
        r6 = or r2, r5
        store32 [p+1], r6
        r7 = load32 [p+5]
        r8 = and r7, 0xffff
        r9 = shl r3, 16
        r10 = or r8, r9
        store32 [p+5], r10

    total cost 33 (one byte at a time: 66)
    no other starting alignment would cost less
    `
}

test "without a branch, an access has to fit at every index" {
  rest = `
    record Table { a: u16[100] }
    start t: Table align 4
    load t.a[i]
    `

  expect report_for(Processor { ..word_machine, branch: none }, rest) == `
    line 4: load 1 field
      p = t              at 0 mod 4
        + 2*i, i < 100   at 0, 2 mod 4
      cost 22 (one byte at a time: 22)
        r1 = load8 [p+0]
        r2 = load8 [p+1]
        r3 = shl r2, 8
        r4 = or r1, r3
        r4 is t.a[i]

    total cost 22 (one byte at a time: 22)
    no other starting alignment would cost less
    `
}

// Testing p mod 8 would tell the first index from the last, and each could then use a word at its
// inner end.
test "branches test no more of p than the widest access needs" {
  rest = "record R \{ a: u32[2] } start r: R at 2 mod 8 load r.a[i]"
  expect report_for(word_machine, rest).lines()[3..5]
    == ["  cost 46 (one byte at a time: 46)", "    r1 = load8 [p+0]"]
}
