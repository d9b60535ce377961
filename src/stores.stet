// Plans stores. The wanted bytes are cut into runs, and each run is put together in a register and
// written by one store. Any other bytes that the store covers are loaded first, and written back.
//
// The search is a dynamic program over where the runs begin.
import ./machine { Access, Machine, Mask, Register, Sequence, bit_run }
import ./moves { Move, Recipe }
import ./pieces { Piece, longest_piece }
import ./remainders { widths }
import ./request { Field, Request }
import ./site { Known, Site, WantedByte }

// The next store, how many wanted bytes it writes, and the cost of it and of all that follow.
data Choice { store: Access, count: Int, cost: Int }

// How a store keeps its other bytes: load them, mask off the rest, and shift them into place.
data Rescue { load: Access, mask: Mask?, left: Int, cost: Int }

pub fn cheapest(machine: Machine, request: Request, known: Known) -> Sequence {
  site = Site(request, known)
  emit(machine, request.fields, site, search(machine, request, site))
}

// Returns the best choice at each wanted byte.
fn search(machine: Machine, request: Request, site: Site) -> List<Choice> {
  var best = List.filled(site.bytes.size + 1, no_store(cost: 0))
  for at in reverse 0..site.bytes.size { best[at] = choose(machine, request, site, at, best) }
  best
}

fn no_store(cost: Int) -> Choice {
  Choice { store: Access { offset: 0, width: 1 }, count: 0, cost }
}

// `best` has to be known for the bytes after `at`.
fn choose(machine: Machine, request: Request, site: Site, at: Size, best: [Choice]) -> Choice {
  var choice = no_store(cost: Int.max_value())
  for width in widths {
    store_cost = machine.stores.of(width) else continue
    store = site.access_covering(site.bytes[at].offset, width) else continue
    if not request.may_touch(store, site.known.distances) { continue }

    for count in 1..=site.bytes[at..].first_items(width).count(byte => byte.offset < store.end()) {
      assembly = assembly_cost(machine, request.fields, site, store, site.bytes[at..at + count])
        else continue
      cost = store_cost + assembly + best[at + count].cost
      if cost < choice.cost { choice = Choice { store, count, cost } }
    }
  }

  choice
}

// The cost of making the value to store. Returns none if its other bytes can't be loaded.
fn assembly_cost(
  machine: Machine,
  fields: [Field],
  site: Site,
  store: Access,
  run: [WantedByte],
) -> Int? {
  var cost = 0, piece_count = 0
  for field in run[0].field..=run[run.size - 1].field {
    each_insertion(machine, fields[field], store, run, recipe => {
      cost += recipe.cost(machine)
      piece_count += 1
    })
  }

  cost += (piece_count - 1) * machine.merge
  if run.size < store.width {
    cost += (try rescue(machine, site, store, run)).cost + machine.merge
  }

  cost
}

// Gives the move from the input to the store for each of the field's pieces in the run, by address.
fn each_insertion(
  machine: Machine,
  field: Field,
  store: Access,
  run: [WantedByte],
  handle: fn(Recipe),
) {
  end = min(field.end(), run[run.size - 1].offset + 1)
  var offset: Int = max(field.offset, run[0].offset)
  while offset < end {
    size = min(end - offset, longest_piece(machine, field))
    piece = Piece(machine, field, store, offset, size)
    move = Move {
      size: piece.bits,
      from: piece.in_field,
      to: piece.in_access,
      source_size: machine.register_bits(),
      target_size: 8 * store.width,
    }

    handle(move.cheapest(machine))
    offset += size
  }
}

// The cheapest single load of all that the store covers apart from the run. A narrower load than
// the store may need no mask.
fn rescue(machine: Machine, site: Site, store: Access, run: [WantedByte]) -> Rescue? {
  require run.size < store.width

  var kept = bit_run(0, 8 * store.width)
  for byte in run {
    kept &= ~bit_run(8 * machine.byte_order.lane(byte.offset - store.offset, 1, store.width), 8)
  }

  // A byte order maps lanes to offsets just as it maps offsets to lanes.
  kept_offset = store.offset + machine.byte_order.lane(kept.trailing_zeros() / 8, 1, store.width)
  var best: Rescue? = none
  for width in widths {
    if width > store.width { break }
    load_cost = machine.loads.of(width) else continue
    load = site.access_covering(kept_offset, width) else panic("it's part of the store")
    left = 8 * machine.byte_order.lane(load.offset - store.offset, width, store.width)
    loaded = bit_run(left, 8 * width)
    if kept & ~loaded != 0 { continue }

    mask: Mask? = if kept == loaded { none } else { kept >> left }
    cost = load_cost + Int(mask is not none) * machine.mask + Int(left > 0) * machine.shift
    if best is some(other) and other.cost <= cost { continue }
    best = Rescue { load, mask, left, cost }
  }

  best
}

fn Rescue.emit(self, edit sequence: Sequence) -> Register {
  var value = sequence.emit(:load(@load))
  if @mask is some(kept) { value = sequence.emit(:apply(:mask(kept), value)) }
  if @left > 0 { value = sequence.emit(:apply(:shift_left(@left), value)) }
  value
}

fn emit(machine: Machine, fields: [Field], site: Site, best: [Choice]) -> Sequence {
  var sequence = Sequence(), inputs = List<Register>(), at = 0
  while at < site.bytes.size {
    Choice { store, count, .. } = best[at]
    run = site.bytes[at..at + count]
    var value: Register? = none
    if count < store.width {
      others = rescue(machine, site, store, run) else panic("the search found its cost")
      value = others.emit(edit sequence)
    }

    for field in run[0].field..=run[count - 1].field {
      if field == inputs.size { inputs.push(sequence.emit(:input(field))) }
      each_insertion(machine, fields[field], store, run, recipe => {
        piece = recipe.emit(edit sequence, inputs[field])
        value = sequence.combine(value, piece)
      })
    }

    _ = sequence.emit(:store(store, value else panic("a run has at least one byte")))
    at += count
  }

  sequence
}
