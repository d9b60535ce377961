// The fields of one request lie at fixed distances, share their accesses, and move in no set order.
import server/scenarios
import ./jobs { Processor, expect_mistake, report_for }

test "fields aren't stored in their listed order, and a start of one element is never left" {
  machine = Processor { load16: none }
  rest = `
    record Slot { ready: u32, value: u32 }
    start s: Slot align 4
    start count: u16 align 2
    store s.value, s.ready unsplit
    store s.value unsplit
    store s.ready unsplit
    store count unsplit
    `

  expect report_for(machine, rest) == `
    line 5: store 2 fields, unsplit
      p = s   at 0 mod 4
      cost 16 (one byte at a time: 70)
        r1 = new s.ready
        store32 [p+0], r1
        r2 = new s.value
        store32 [p+4], r2

    line 6: store 1 field, unsplit
      p = s   at 0 mod 4
      cost 8 (one byte at a time: 35)
        r1 = new s.value
        store32 [p+4], r1

    line 7: store 1 field, unsplit
      p = s   at 0 mod 4
      cost 8 (one byte at a time: 35)
        r1 = new s.ready
        store32 [p+0], r1

    line 8: store 1 field, unsplit
      p = count   at 0, 2 mod 4
      cost 8 (one byte at a time: 17)
        r1 = new count
        store16 [p+0], r1

    total cost 40 (one byte at a time: 157)
    no other starting alignment would cost less
    `
}

test "two elements share a word, at starts whose modulus isn't a power of two" {
  rest = `
    start s: i16[63] at 2, 6 mod 12
    start w: i16[63] at 4, 8 mod 12
    load w[2*i], w[2*i+1]
    store s[2*i+1], s[2*i+2]
    `

  expect report_for(Processor { branch: 1 }, rest) == `
    line 4: load 2 fields
      p = w             at 0 mod 4
        + 4*i, i < 31   at 0 mod 4
      cost 6 (one byte at a time: 18)
        r1 = load32 [p+0]
        r2 = shl r1, 16
        r3 = sar r2, 16
        r3 is w[2*i]
        r4 = sar r1, 16
        r4 is w[2*i+1]

    line 5: store 2 fields
      p = s             at 2 mod 4
        + 4*i, i < 31   at 2 mod 4
      cost 11 (one byte at a time: 34)
        r1 = new s[2*i+1]
        r2 = and r1, 0xffff
        r3 = new s[2*i+2]
        r4 = shl r3, 16
        r5 = or r2, r4
        store32 [p+2], r5

    total cost 17 (one byte at a time: 52)
    no other starting alignment would cost less
    `
}

test "fields that an index moves apart can't share a request" with scenarios {
  rest = `
    record R { a: u8[4], b: u16[4] }
    start r: R align 4
    load r.a[i]
    load r.a[i], r.b[i]
    `

  expect_mistake(
    Processor {},
    rest,
    "line 5, column 6: r.b[i] isn't at a fixed distance from r.a[i], so it needs its own request",
  )
}
