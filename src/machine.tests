const sample = Machine {
  register_size: 8,
  byte_order: :little,
  loads: AccessCosts { byte: 1, wider: [2, none, none] },
  stores: AccessCosts { byte: 10, wider: [none, 40, none] },
  shift: 100,
  mask: 1000,
  merge: 10_000,
}

test "a sequence costs the sum of its instructions" {
  var sequence = Sequence()
  value = sequence.emit(:input(0))
  shifted = sequence.emit(:apply(:shift_left(1), value))
  loaded = sequence.emit(:load(Access { offset: 0, width: 2 }))
  kept = sequence.emit(:apply(:mask(0xff), loaded))
  merged = sequence.combine(shifted, kept)
  _ = sequence.emit(:store(Access { offset: 0, width: 4 }, merged))
  expect sequence.cost(sample) == 11_142
}

expect sample.cost_of(:load(Access { offset: 0, width: 4 })) is none
expect sample.widest_access() == 4
expect ByteOrder.little.lane(1, 2, 8) == 1 and ByteOrder.big.lane(1, 2, 8) == 5
expect bit_run(2, 3) == 0b11100 and bit_run(0, 64) == u64.max_value()
