import ./machine { AccessCosts, Operation }

// Moves and operations are tried in whole units of `unit` bits, in a register of `bits`.
data Scale { bits: Int, unit: Int }

fn low_bits(value: Int, count: Int) -> Int { value.floor_mod(1 << count) }

fn signed(value: Int, bits: Int) -> Int { value - ((value >> (bits - 1)) << bits) }

// What's in a register, for each of several sources that together tell all of its units apart.
type Values = List<Int>

const sources: Values = [0xffff_ffff, 0x8483_82aa, 0xcc, 0xf0]

fn Scale.applied(self, operation: Operation, values: Values) -> Values {
  values.map(value => {
    unlimited = match operation {
      :shift_left(count) => value << count
      :shift_right(count) => value >> count
      :shift_right_signed(count) => signed(value, @bits) >> count
      :mask(kept) => value & Int(kept)
    }

    low_bits(unlimited, @bits)
  })
}

// Every mask of bytes, or every mask of one run of bits.
fn Scale.masks(self) -> List<Mask> {
  var masks = List<Mask>()
  for first in 0..@bits by @unit {
    for count in @unit..=@bits - first by @unit { masks.push(bit_run(first, count)) }
  }

  if @unit == 8 {
    masks.extend([0x00ff_00ff, 0xff00_00ff, 0xff00_ff00, 0xff00_ffff, 0xffff_00ff])
  }

  masks
}

// The least cost of each value that up to four shifts and masks can make from `source`.
fn Scale.reachable(self, machine: Machine, source: Values) -> Map<Values, Int> {
  var operations = @masks().map(kept => Operation.mask(kept))
  for count in @unit..@bits by @unit {
    operations.extend([:shift_left(count), :shift_right(count), :shift_right_signed(count)])
  }

  var costs = Map.of_pairs([(source, 0)])
  for _ in 0..4 {
    for value, cost in copy costs {
      for operation in operations {
        total = cost + (if operation is :mask(_) { machine.mask } else { machine.shift })
        edit best = costs.get_or_insert(@applied(operation, value), total)
        best = min(best, total)
      }
    }
  }

  costs
}

fn Scale.all_moves(self, source_size: Int, target_size: Int) -> List<Move> {
  var moves = List<Move>()
  for size in @unit..=min(source_size, target_size) by @unit {
    for from in 0..=source_size - size by @unit {
      for to in 0..=target_size - size by @unit {
        move = Move { size, from, to, source_size, target_size }
        moves.push(move)
        if target_size == @bits { moves.push(Move { ..move, is_signed: true }) }
      }
    }
  }

  moves
}

fn Move.used_part(self, values: Values) -> Values {
  values.map(value => low_bits(value, @target_size))
}

test "every move of bytes in a word or bits in a byte is right, and a search finds none cheaper" {
  scale = each(Scale { bits: 32, unit: 8 }, Scale { bits: 8, unit: 1 })
  bytes = AccessCosts { byte: 1, wider: [none, none, none] }
  machine = Machine {
    register_size: scale.bits / 8,
    byte_order: :little,
    loads: bytes,
    stores: bytes,
    shift: 2,
    mask: each(1, 3, 5, 9),
    merge: 1,
  }

  source_size = scale.bits / each(4, 2, 1)
  source = sources.map(value => low_bits(value, source_size))
  costs = scale.reachable(machine, source)
  for move in scale.all_moves(source_size, target_size: scale.bits / each(4, 2, 1)) {
    expected = source.map(value => {
      run = low_bits(value >> move.from, move.size)
      extended = if move.is_signed { signed(run, move.size) } else { run }
      low_bits(extended * (1 << move.to), move.target_size)
    })

    var sequence = Sequence(), value = source
    recipe = move.cheapest(machine)
    input = sequence.emit(:input(0))
    _ = recipe.emit(edit sequence, input)
    for instruction in sequence.instructions {
      if instruction is :apply(operation, _) { value = scale.applied(operation, value) }
    }

    rivals = costs.filter((made, _) => move.used_part(made) == expected)
    expect move.used_part(value) == expected
    expect sequence.cost(machine) == recipe.cost(machine)
    expect rivals.values().min() == recipe.cost(machine)
  }
}
