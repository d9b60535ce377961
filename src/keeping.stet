// How a store keeps its other bits: load them, mask off the rest, and shift them into place.
//
// They come from one load of any width, or from several. Aligned loads are nested or apart, so if
// there are several, none crosses the middle of the narrowest access that has all of the bits.
import ./machine { Access, Machine, Mask, Register, Sequence, bit_run }
import ./moves { Recipe, mask_then_shift }
import ./remainders { widths }

// Some `bits` of a store's value that have to be loaded, by aligned parts of `reach`.
pub data Kept { store: Access, bits: Mask, reach: Access } where bits != 0

// A way to keep the bits. `single_load` is none if each half is kept by itself.
data Way { single_load: Access?, cost: Int }

pub fn Kept.cost(self, machine: Machine) -> Int { @cheapest_way(machine).cost }

// One load wins a tie with several.
fn Kept.cheapest_way(self, machine: Machine) -> Way {
  span = @span(machine)
  single = @cheapest_single(machine, span)
  if single is some(way) and (span.width == 1 or way.cost <= least_for_several(machine)) {
    return way
  }

  (first, second) = @halves(machine, span)
  cost = first.cost(machine) + second.cost(machine) + machine.merge
  if single is some(way) and way.cost <= cost { return way }
  Way { single_load: none, cost }
}

// Only one of several loads can be in place without a shift. This mostly spares pricing them.
fn least_for_several(machine: Machine) -> Int {
  var cheapest = machine.loads.byte
  for cost in machine.loads.wider { cheapest = min(cheapest, cost else cheapest) }
  2 * Int(cheapest) + machine.shift + machine.merge
}

// The narrowest aligned access that has all of the bits.
fn Kept.span(self, machine: Machine) -> Access {
  lowest = @bits.trailing_zeros() / 8
  highest = (@bits.bit_width() - 1) / 8

  // A byte order maps lanes to offsets just as it maps offsets to lanes.
  offset = @store.offset + machine.byte_order.lane(lowest, 1, @store.width)
  @store.part_covering(offset, 1 << (lowest ^ highest).bit_width())
}

// The bits in each half of the span, in the order of their addresses.
fn Kept.halves(self, machine: Machine, span: Access) -> (Kept, Kept) {
  width = span.width / 2
  first = Access { offset: span.offset, width }
  in_first = bit_run(@lowest_bit_of(machine, first), 8 * width)
  (
    Kept { ..self, bits: @bits & in_first, reach: first },
    Kept { ..self, bits: @bits & ~in_first, reach: Access { offset: first.end(), width } },
  )
}

// Where a load's lowest bit belongs in the stored value. For a wider load, it may be below bit 0.
fn Kept.lowest_bit_of(self, machine: Machine, load: Access) -> Int {
  8 * machine.byte_order.lane(load.offset - @store.offset, load.width, @store.width)
}

// The narrower load wins a tie.
fn Kept.cheapest_single(self, machine: Machine, span: Access) -> Way? {
  var best: Way? = none
  for width in widths {
    if not (span.width <= width <= @reach.width) { continue }
    load_cost = machine.loads.of(width) else continue
    load = @reach.part_covering(span.offset, width)
    cost = load_cost + @recipe_from(machine, load).cost(machine)
    if best is some(other) and other.cost <= cost { continue }
    best = Way { single_load: load, cost }
  }

  best
}

// Moves the bits into place from a load that has all of them.
fn Kept.recipe_from(self, machine: Machine, load: Access) -> Recipe {
  left = @lowest_bit_of(machine, load)
  in_load = if left >= 0 { @bits >> left } else { @bits << -left }
  mask_then_shift(if in_load == bit_run(0, 8 * load.width) { none } else { in_load }, left)
}

// Adds the bits to the value so far, a load at a time.
pub fn Kept.emit(
  self,
  machine: Machine,
  edit sequence: Sequence,
  so_far: Register? = none,
) -> Register {
  if @cheapest_way(machine).single_load is some(load) {
    loaded = sequence.emit(:load(load))
    part = @recipe_from(machine, load).emit(edit sequence, loaded)
    return sequence.combine(so_far, part)
  }

  (first, second) = @halves(machine, @span(machine))
  with_first = first.emit(machine, edit sequence, so_far)
  second.emit(machine, edit sequence, with_first)
}
