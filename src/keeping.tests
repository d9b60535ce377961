import random
import ./plain_keeping { cheapest_way }
import ./remainders { Width }
import ./samples { AnyMachine }

// Each byte is kept whole, in part or not at all.
fn any_bits(edit rng: random.Rng, width: Width) -> Mask {
  var bits = u64(0)
  while bits == 0 {
    for lane in 0..width {
      bits |= u64([0, 0, 0xff, 0xff, 0x0f][rng.below(5)]) << (8 * lane)
    }
  }

  bits
}

test "the bits are kept in the cheapest way, and one load wins a tie, the narrowest first" (
  any_machine: AnyMachine,
  seed: u64,
) {
  machine = any_machine.machine()
  var rng = random.new(seed)
  word = Access { offset: 0, width: 8 }
  for width in widths {
    store = word.part_covering(rng.below(8), width)
    reach = word.part_covering(store.offset, max(width, widths[rng.below(4)]))
    kept = Kept { store, bits: any_bits(edit rng, width), reach }
    expected = cheapest_way(machine, store, kept.bits, load => load.width <= reach.width)

    var sequence = Sequence(), loads = List<Access>()
    _ = kept.emit(machine, edit sequence)
    for instruction in sequence.instructions {
      if instruction is :load(access) { loads.push(access) }
    }

    expect kept.cost(machine) == expected.cost and sequence.cost(machine) == expected.cost
    expect loads.map(load => load.offset).is_sorted()
    if expected.loads.size == 1 { expect loads == expected.loads }
  }
}
