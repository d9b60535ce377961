type Count = Int where 1 <= it <= 12

test "nested indexes reach just the remainders, and leave just the room, that a walk finds" (
  start: u8,
  outer: (u8, Count),
  inner: (u8, Count),
) {
  var reached = Set<Int>(), room = 10_000
  for i in 0..outer.1 {
    for j in 0..inner.1 {
      offset = i * outer.0 + j * inner.0
      reached.add((start + offset) % 8)
      room = min(room, 10_000 - offset)
    }
  }

  pointer = Pointer {
    start: Remainders.modulo(8, [start]),
    record_size: 10_000,
    indexes: [
      Index { name: "i", stride: outer.0, count: outer.1 },
      Index { name: "j", stride: inner.0, count: inner.1 },
    ],
  }

  expect pointer.remainders() == Remainders.matching(remainder => reached.has(remainder))
  expect pointer.room() == room
}
