import ./machine { AccessCosts, Operation }

fn applied(operation: Operation, value: u32) -> u32 {
  match operation {
    :shift_left(lanes) => value <<% (8 * lanes)
    :shift_right(lanes) => value >> (8 * lanes)
    :shift_right_signed(lanes) => u32.wrap(i32.wrap(value) >> (8 * lanes))
    :mask(kept) => {
      var bits = u32(0)
      for lane in 0..4 {
        if (kept >> lane) & 1 == 1 { bits |= u32(0xff) << (8 * lane) }
      }

      value & bits
    }
  }
}

// The least cost of each value that up to four shifts and masks can make from `source`.
fn reachable(machine: Machine, source: u32) -> Map<u32, Int> {
  var operations = List<Operation>()
  for kept in 1..15 { operations.push(:mask(u8(kept))) }
  for lanes in 1..4 {
    operations.extend([:shift_left(lanes), :shift_right(lanes), :shift_right_signed(lanes)])
  }

  var costs = Map.of_pairs([(source, 0)])
  for _ in 0..4 {
    for value, cost in copy costs {
      for operation in operations {
        total = cost + (if operation is :mask(_) { machine.mask } else { machine.shift })
        edit best = costs.get_or_insert(applied(operation, value), total)
        best = min(best, total)
      }
    }
  }

  costs
}

fn all_moves(source_size: Int, target_size: Int) -> List<Move> {
  var moves = List<Move>()
  for size in 1..=min(source_size, target_size) {
    for from in 0..=source_size - size {
      for to in 0..=target_size - size {
        move = Move { size, from, to, source_size, target_size }
        moves.push(move)
        if target_size == 4 { moves.push(Move { ..move, is_signed: true }) }
      }
    }
  }

  moves
}

fn low_lanes(value: Int, count: Int) -> Int { value.floor_mod(1 << (8 * count)) }

test "every move in a 32-bit register is right, and a search finds none cheaper" {
  bytes = AccessCosts { byte: 1, wider: [none, none, none] }
  machine = Machine {
    register_size: 4,
    byte_order: :little,
    loads: bytes,
    stores: bytes,
    shift: 2,
    mask: each(1, 3, 5, 9),
    merge: 1,
  }

  source_size = each(1, 2, 4)
  source = u32(low_lanes(0x84838281, source_size))  // Every lane has its sign bit set.
  costs = reachable(machine, source)
  for move in all_moves(source_size, target_size: each(1, 2, 4)) {
    run = low_lanes(source >> (8 * move.from), move.size)
    extended = if move.is_signed { run - (1 << (8 * move.size)) } else { run }
    expected = low_lanes(extended * (1 << (8 * move.to)), move.target_size)

    var sequence = Sequence(), value = source
    recipe = move.cheapest(machine)
    input = sequence.emit(:input(0))
    _ = recipe.emit(edit sequence, input)
    for instruction in sequence.instructions {
      if instruction is :apply(operation, _) { value = applied(operation, value) }
    }

    rivals = costs.filter((made, _) => low_lanes(made, move.target_size) == expected)
    expect low_lanes(value, move.target_size) == expected
    expect sequence.cost(machine) == recipe.cost(machine)
    expect rivals.values().min() == recipe.cost(machine)
  }
}
