// An unsplit request moves each field by one access, or else it's a mistake in the job.
import server/scenarios
import ./jobs { Processor, expect_mistake, graded_machine, report_for }

test "an unsplit load takes one access, where two would be cheaper" {
  machine = Processor { load16: 5, load32: 10 }
  rest = `
    record Queue { kind: u8, head: foreign u24, size: u32 }
    start q: Queue align 4
    load q.head
    load q.head unsplit times 50
    load q.size times 100
    `

  expect report_for(machine, rest) == `
    line 4: load 1 field
      p = q   at 0 mod 4
      cost 10 (one byte at a time: 13)
        r1 = load8 [p+1]
        r2 = load16 [p+2]
        r3 = shl r2, 8
        r4 = or r1, r3
        r4 is q.head

    line 5: load 1 field, unsplit, 50 times
      p = q   at 0 mod 4
      cost 11 (one byte at a time: 13)
        r1 = load32 [p+0]
        r2 = shr r1, 8
        r2 is q.head

    line 6: load 1 field, 100 times
      p = q   at 0 mod 4
      cost 10 (one byte at a time: 18)
        r1 = load32 [p+4]
        r1 is q.size

    total cost 1560 (one byte at a time: 2463)
    no other starting alignment would cost less
    `
}

test "an unsplit store may need a load" {
  machine = Processor { load8: 8, load16: 9, load32: 10 }
  rest = `
    record Queue { kind: u8, tail: u24, size: u32 }
    start q: Queue align 4
    store q.tail
    store q.tail unsplit
    store q.size unsplit
    `

  expect report_for(machine, rest) == `
    line 4: store 1 field
      p = q   at 0 mod 4
      cost 17 (one byte at a time: 26)
        r1 = new q.tail
        store8 [p+1], r1
        r2 = shr r1, 8
        store16 [p+2], r2

    line 5: store 1 field, unsplit
      p = q   at 0 mod 4
      cost 18 (one byte at a time: 26)
        r1 = load8 [p+0]
        r2 = new q.tail
        r3 = shl r2, 8
        r4 = or r1, r3
        store32 [p+0], r4

    line 6: store 1 field, unsplit
      p = q   at 0 mod 4
      cost 8 (one byte at a time: 35)
        r1 = new q.size
        store32 [p+4], r1

    total cost 43 (one byte at a time: 87)
    no other starting alignment would cost less
    `
}

test "a plan branches to load an element unsplit" {
  machine = Processor { load16: none, load32: 4, store16: none, branch: 3 }
  rest = `
    record Table { counts: u16[100] }
    start t: Table align 4
    load t.counts[i]
    load t.counts[i] unsplit
    `

  expect report_for(machine, rest) == `
    line 4: load 1 field
      p = t              at 0 mod 4
        + 2*i, i < 100   at 0, 2 mod 4
      cost 8 (one byte at a time: 8)
        r1 = load8 [p+0]
        r2 = load8 [p+1]
        r3 = shl r2, 8
        r4 = or r1, r3
        r4 is t.counts[i]

    line 5: load 1 field, unsplit
      p = t              at 0 mod 4
        + 2*i, i < 100   at 0, 2 mod 4
      cost 8 (one byte at a time: 8)
      when p is 0 mod 4: cost 8, with 1 branch
        r1 = load32 [p+0]
        r2 = and r1, 0xffff
        r2 is t.counts[i]
      when p is 2 mod 4: cost 8, with 1 branch
        r1 = load32 [p-2]
        r2 = shr r1, 16
        r2 is t.counts[i]

    total cost 16 (one byte at a time: 16)
    no other starting alignment would cost less
    `
}

test "each listed field is unsplit by itself, in either order" {
  machine = Processor { load32: 8 }
  rest = `
    record Status big { state: u4, level: i20, code: u8, low: u16, high: u16 }
    start s: Status align 4
    load s.state, s.level, s.low unsplit
    store s.low, s.high unsplit times 2
    `

  expect report_for(machine, rest) == `
    line 4: load 3 fields, unsplit
      p = s   at 0 mod 4
      cost 24 (one byte at a time: 26)
        r1 = load32 [p+0]
        r2 = shr r1, 4
        r3 = and r2, 0xf
        r3 is s.state
        r4 = shl r1, 28
        r5 = sar r4, 12
        r6 = and r1, 0xff00
        r7 = or r5, r6
        r8 = shr r1, 16
        r9 = and r8, 0xff
        r10 = or r7, r9
        r10 is s.level
        r11 = load16 [p+4]
        r12 = shl r11, 8
        r13 = and r12, 0xff00
        r14 = shr r11, 8
        r15 = or r13, r14
        r15 is s.low

    line 5: store 2 fields, unsplit, 2 times
      p = s   at 0 mod 4
      cost 18 (one byte at a time: 34)
        r1 = new s.low
        r2 = shr r1, 8
        r3 = and r2, 0xff
        r4 = shl r1, 8
        r5 = and r4, 0xff00
        r6 = or r3, r5
        r7 = new s.high
        r8 = shl r7, 8
        r9 = and r8, 0xff0000
        r10 = or r6, r9
        r11 = shl r7, 24
        r12 = or r10, r11
        store32 [p+4], r12

    total cost 60 (one byte at a time: 94)
    no other starting alignment would cost less
    `
}

test "unsplit is still a name, and advice prices unsplit plans" {
  machine = Processor { endian: :big, load16: none, load32: 4, store16: none, branch: 2 }
  rest = `
    record Pair { tag: u16, unsplit: u16, rest: u16 }
    start unsplit: Pair align 2
    load unsplit.unsplit unsplit times 10
    `

  expect report_for(machine, rest) == `
    line 4: load 1 field, unsplit, 10 times
      p = unsplit   at 0, 2 mod 4
      cost 7 (one byte at a time: 8)
      when p is 0 mod 4: cost 7, with 1 branch
        r1 = load32 [p+0]
        r2 = and r1, 0xffff
        r2 is unsplit.unsplit
      when p is 2 mod 4: cost 7, with 1 branch
        r1 = load32 [p+2]
        r2 = shr r1, 16
        r2 is unsplit.unsplit

    total cost 70 (one byte at a time: 80)
    where starting alignment would help most:
      unsplit align 4 saves 20 (20 on line 4)
    `
}

test "one index that splits a field is a mistake" with scenarios {
  machine = Processor { branch: 1 }
  rest = `
    record Table { counts: u24[8] }
    start t: Table align 4
    load t.counts[0] unsplit
    load t.counts[i] unsplit
    `

  expect_mistake(
    machine,
    rest,
    "line 5, column 6: this request can't be planned without splitting a field",
  )
}

test "a field that's wider than every store can't be stored unsplit" with scenarios {
  machine = Processor { store32: none }
  rest = `
    record Clock { ticks: u32 }
    start c: Clock align 4
    load c.ticks unsplit
    store c.ticks unsplit
    `

  expect_mistake(
    machine,
    rest,
    "line 5, column 7: this request can't be planned without splitting a field",
  )
}

test "an unsplit plan that's dearer than one byte at a time is a mistake" with scenarios {
  machine = Processor { ..graded_machine, load32: 19 }
  rest = `
    start x: u32 align 4
    load x
    load x unsplit
    `

  expect_mistake(
    machine,
    rest,
    "line 4, column 6: an unsplit plan would cost 19, which is more than one byte at a time (18)",
  )
}

test "the other order alone can make an unsplit plan too dear" with scenarios {
  machine = Processor { load8: 1, load16: 1, load32: 1, store8: 1, store16: 1, store32: 1 }
  rest = `
    record Q big { x: u16 }
    start q: Q align 4
    load q.x unsplit
    `

  expect_mistake(
    machine,
    rest,
    "line 4, column 6: an unsplit plan would cost 5, which is more than one byte at a time (4)",
  )
}
