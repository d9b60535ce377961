// The fields of one request lie at fixed distances, share their accesses, and move in no set order.
import ./jobs { Processor, report_for }

test "fields aren't stored in their listed order, and a start of one element is never left" {
  machine = Processor { load16: none }
  rest = `
    record Slot { ready: u32, value: u32 }
    start s: Slot align 4
    start count: u16 align 2
    store s.value, s.ready unsplit
    store s.value unsplit
    store s.ready unsplit
    store count unsplit
    `

  expect report_for(machine, rest) == `
    line 5: store 2 fields, unsplit
      p = s   at 0 mod 4
      cost 16 (one byte at a time: 70)
        r1 = new s.ready
        store32 [p+0], r1
        r2 = new s.value
        store32 [p+4], r2

    line 6: store 1 field, unsplit
      p = s   at 0 mod 4
      cost 8 (one byte at a time: 35)
        r1 = new s.value
        store32 [p+4], r1

    line 7: store 1 field, unsplit
      p = s   at 0 mod 4
      cost 8 (one byte at a time: 35)
        r1 = new s.ready
        store32 [p+0], r1

    line 8: store 1 field, unsplit
      p = count   at 0, 2 mod 4
      cost 8 (one byte at a time: 17)
        r1 = new count
        store16 [p+0], r1

    total cost 40 (one byte at a time: 157)
    no other starting alignment would cost less
    `
}
