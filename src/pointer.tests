import ./remainders { Width, anywhere }

type Count = Int where 1 <= it <= 12

test "nested indexes reach just the remainders, and leave just the room, that a walk finds" (
  start: u8,
  outer: (u8, Count),
  inner: (u8, Count),
  is_counted: [Bool; 8],
) {
  var reached = Set<Int>(), room = 10_000
  var counted_room = Room { before: 10_000, after: 10_000 }
  for i in 0..outer.1 {
    for j in 0..inner.1 {
      offset = i * outer.0 + j * inner.0
      reached.add((start + offset) % 8)
      room = min(room, 10_000 - offset)
      if is_counted[offset % 8] {
        counted_room.before = min(counted_room.before, offset)
        counted_room.after = min(counted_room.after, 10_000 - offset)
      }
    }
  }

  pointer = Pointer {
    start: Remainders.modulo(8, [start]),
    record_size: 10_000,
    indexes: [
      Index { name: "i", stride: outer.0, count: outer.1 },
      Index { name: "j", stride: inner.0, count: inner.1 },
    ],
  }

  expect pointer.remainders() == Remainders.matching(remainder => reached.has(remainder))
  expect pointer.room(anywhere) == Room { before: 0, after: room }
  expect pointer.room(Remainders.matching(remainder => is_counted[remainder])) == counted_room
}

test "a distance takes a case just if some permitted start leads there" (
  is_permitted: [Bool; 8],
  modulus: Width,
  address: u8,
) {
  when = Alignment { modulus, remainder: address % modulus }
  var expected = [false; 8]
  for start in 0..8 {
    for moved in 0..8 {
      if is_permitted[start] and when.has((start + moved) % 8) { expected[moved] = true }
    }
  }

  expect distances_taking(when, Remainders.matching(start => is_permitted[start]))
    == Remainders.matching(moved => expected[moved])
}
