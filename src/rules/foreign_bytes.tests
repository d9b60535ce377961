// A store keeps off the other threads' bytes that it can meet, and no others. A load may read them.
import server/scenarios
import ./jobs { Processor, expect_mistake, graded_machine, report_for, word_machine }

test "a field in another thread's byte is loaded, and stores keep off that byte" {
  rest = `
    record Queue { lock: foreign u1, state: u7, head: u12, tail: u12 }
    start q: Queue align 4
    load q.state
    store q.head, q.tail
    `

  expect report_for(graded_machine, rest) == `
    line 4: load 1 field
      p = q   at 0 mod 4
      cost 4 (one byte at a time: 4)
        r1 = load8 [p+0]
        r2 = shr r1, 1
        r2 is q.state

    line 5: store 2 fields
      p = q   at 0 mod 4
      cost 21 (one byte at a time: 46)
        r1 = new q.head
        store8 [p+1], r1
        r2 = shr r1, 8
        r3 = and r2, 0xf
        r4 = new q.tail
        r5 = shl r4, 4
        r6 = or r3, r5
        store16 [p+2], r6

    total cost 25 (one byte at a time: 50)
    no other starting alignment would cost less
    `
}

test "storing a field in another thread's byte is a mistake" with scenarios {
  rest = `
    record Queue { lock: foreign u1, state: u7, head: u12, tail: u12 }
    start q: Queue align 4
    load q.state
    store q.state
    `

  expect_mistake(
    graded_machine,
    rest,
    "line 5, column 7: q.state shares a byte with another thread's field, so it can't be stored",
  )
}

test "a store uses whole words between foreign ones, however long the array is" {
  rest = `
    record Ring { head: foreign u32, a: u16[1000000000000], tail: foreign u32 }
    start ring: Ring align 4
    store ring.a[i]
    `

  expect report_for(word_machine, rest) == `
    line 4: store 1 field
      p = ring                     at 0 mod 4
        + 2*i, i < 1000000000000   at 0, 2 mod 4
      cost 10 (one byte at a time: 21)
      when p is 0 mod 4: cost 10, with 1 branch
        r1 = load32 [p+4]
        r2 = and r1, 0xffff0000
        r3 = new ring.a[i]
        r4 = and r3, 0xffff
        r5 = or r2, r4
        store32 [p+4], r5
      when p is 2 mod 4: cost 10, with 1 branch
        r1 = load32 [p+2]
        r2 = and r1, 0xffff
        r3 = new ring.a[i]
        r4 = shl r3, 16
        r5 = or r2, r4
        store32 [p+2], r5

    total cost 10 (one byte at a time: 21)
    no other starting alignment would cost less
    `
}

test "a foreign byte beside the first index that takes a case forbids its store" {
  rest = `
    record Ring { kind: u8, lock: foreign u8, a: u16[99] }
    start ring: Ring align 4
    load ring.a[i]
    store ring.a[i]
    `

  expect report_for(word_machine, rest) == `
    line 4: load 1 field
      p = ring          at 0 mod 4
        + 2*i, i < 99   at 0, 2 mod 4
      cost 5 (one byte at a time: 22)
      when p is 0 mod 4: cost 5, with 1 branch
        r1 = load32 [p+0]
        r2 = shr r1, 16
        r2 is ring.a[i]
      when p is 2 mod 4: cost 5, with 1 branch
        r1 = load32 [p+2]
        r2 = and r1, 0xffff
        r2 is ring.a[i]

    line 5: store 1 field
      p = ring          at 0 mod 4
        + 2*i, i < 99   at 0, 2 mod 4
      cost 21 (one byte at a time: 21)
        r1 = new ring.a[i]
        store8 [p+2], r1
        r2 = shr r1, 8
        store8 [p+3], r2

    total cost 26 (one byte at a time: 43)
    no other starting alignment would cost less
    `
}

// Stores are dear here, and there's none of 64 bits.
const cheap_loads_machine = Processor {
  registers: 64,
  load8: 1,
  load16: 1,
  load32: 1,
  load64: 1,
  branch: 2,
}

test "a store on a diagonal avoids no lock that it can't meet" {
  rest = `
    record Row { a: u24[4], lock: foreign u8 }
    start m: Row[2] align 8
    store m[i].a[i]
    store m[i].a[i] unsplit
    `

  expect report_for(cheap_loads_machine, rest) == `
    line 4: store 1 field
      p = m             at 0 mod 8
        + 16*i, i < 2   at 0 mod 8
      cost 12 (one byte at a time: 26)
        r1 = load8 [p+3]
        r2 = shl r1, 24
        r3 = new m[i].a[i]
        r4 = and r3, 0xffffff
        r5 = or r2, r4
        store32 [p+0], r5

    line 5: store 1 field, unsplit
      p = m             at 0 mod 8
        + 16*i, i < 2   at 0 mod 8
      cost 12 (one byte at a time: 26)
        r1 = load8 [p+3]
        r2 = shl r1, 24
        r3 = new m[i].a[i]
        r4 = and r3, 0xffffff
        r5 = or r2, r4
        store32 [p+0], r5

    total cost 24 (one byte at a time: 52)
    no other starting alignment would cost less
    `
}

test "a weaker alignment gets that store the same plan, with no branch" {
  rest = `
    record Row { a: u24[4], lock: foreign u8 }
    start m: Row[2] align 4
    store m[i].a[i]
    `

  expect report_for(cheap_loads_machine, rest) == `
    line 4: store 1 field
      p = m             at 0, 4 mod 8
        + 16*i, i < 2   at 0, 4 mod 8
      cost 12 (one byte at a time: 26)
        r1 = load8 [p+3]
        r2 = shl r1, 24
        r3 = new m[i].a[i]
        r4 = and r3, 0xffffff
        r5 = or r2, r4
        store32 [p+0], r5

    total cost 12 (one byte at a time: 26)
    no other starting alignment would cost less
    `
}

test "an unsplit store on a diagonal that ends before the lock is planned" {
  rest = `
    record Row { a: u16[5], lock: foreign u16 }
    start m: Row[2] align 4
    store m[i].a[i] unsplit
    `

  expect report_for(word_machine, rest) == `
    line 4: store 1 field, unsplit
      p = m             at 0 mod 4
        + 14*i, i < 2   at 0, 2 mod 4
      cost 10 (one byte at a time: 21)
      when p is 0 mod 4: cost 10, with 1 branch
        r1 = load32 [p+0]
        r2 = and r1, 0xffff0000
        r3 = new m[i].a[i]
        r4 = and r3, 0xffff
        r5 = or r2, r4
        store32 [p+0], r5
      when p is 2 mod 4: cost 10, with 1 branch
        r1 = load32 [p-2]
        r2 = and r1, 0xffff
        r3 = new m[i].a[i]
        r4 = shl r3, 16
        r5 = or r2, r4
        store32 [p-2], r5

    total cost 10 (one byte at a time: 21)
    no other starting alignment would cost less
    `
}

test "an unsplit store on a diagonal that ends beside the lock is a mistake" with scenarios {
  rest = `
    record Row { a: u16[5], lock: foreign u16 }
    start m: Row[5] align 4
    store m[i].a[i] unsplit
    `

  expect_mistake(
    word_machine,
    rest,
    "line 4, column 7: this request can't be planned without splitting a field",
  )
}
