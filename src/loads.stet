// Plans loads. Each field is cut into pieces, and each piece is moved into place from one load.
// A load is paid for once, however many pieces come from it.
//
// The search is a dynamic program over the wanted bytes. Only one aligned load of each width covers
// a byte, so all that matters of the earlier choices is which of those loads they've already made.
// In an unsplit request, it chooses a load for a whole field at a time.
import ./machine { Access, Machine, Register, Sequence }
import ./moves { Move, Recipe }
import ./pieces { Piece, longest_piece }
import ./remainders { Width, widths }
import ./request { Field, Request }
import ./site { Known, Site }

// Which of the loads that cover a byte are in registers, as the sum of their widths.
type Held = Int where 0 <= it < 16

// How many bytes to take next, the width of their load, and the cost of them and of all that
// follow. They're one piece, or in an unsplit request a whole field.
data Choice { width: u8, size: u8, cost: Int }

// The best choice at one wanted byte, for each set of loads that may be held there. Those are the
// subsets of `carried`, the loads that also cover the wanted byte before it.
data Choices { carried: Held, by_held: [Choice; 16] }

// The size of the next piece of a field that comes from one load, and the cost of it and the rest.
data Cut { size: Int, cost: Int }

// Returns none if the request is unsplit, and no load holds one of its fields.
pub fn cheapest(machine: Machine, request: Request, known: Known) -> Sequence? {
  site = Site(request, known)
  var best = List.filled(site.bytes.size + 1, no_piece(carried: 0, cost: 0))
  for at in reverse 0..site.bytes.size {
    field = request.fields[site.bytes[at].field]
    if request.is_unsplit {
      best[at] = try choose_whole(machine, field, site, at, best)
    } else {
      best[at] = choose(machine, field, site, at, best)
    }
  }

  emit(machine, request, site, best)
}

fn no_piece(carried: Held, cost: Int) -> Choices {
  Choices { carried, by_held: [Choice { width: 1, size: 0, cost }; 16] }
}

// `best` has to be known for the bytes after `at`.
fn choose(machine: Machine, field: Field, site: Site, at: Size, best: [Choices]) -> Choices {
  offset = site.bytes[at].offset
  var choices = no_piece(carried_to(site, at), cost: Int.max_value())
  for width in widths {
    load_cost = machine.loads.of(width) else continue
    load = site.access_covering(offset, width) else continue
    var lasting: Held = 15
    for size in 1..=min(min(field.end(), load.end()) - offset, longest_piece(machine, field)) {
      cost = piece_cost(machine, field, load, offset, size)
      next = best[at + size]
      lasting &= next.carried
      choices.offer(Choice { width: u8(width), size: u8(size), cost }, load_cost, next, lasting)
    }
  }

  choices
}

// The same for a field that has to come from one load. Only its first byte has a choice to make.
fn choose_whole(machine: Machine, field: Field, site: Site, at: Size, best: [Choices]) -> Choices? {
  var choices = no_piece(carried_to(site, at), cost: Int.max_value())
  if site.bytes[at].offset > field.offset { return choices }

  size = field.size()
  var lasting: Held = 15
  for later in best[at + 1..=at + size] { lasting &= later.carried }
  for width in widths {
    load_cost = machine.loads.of(width) else continue
    load = site.access_covering(field.offset, width) else continue
    if load.end() < field.end() { continue }

    whole = Choice { width: u8(width), size: u8(size), cost: cuts(machine, field, load)[0].cost }
    choices.offer(whole, load_cost, best[at + size], lasting)
  }

  if choices.by_held[0].size == 0 { none } else { choices }
}

// Takes these bytes wherever that's cheaper than the choice so far. Their cost leaves out their
// load, and `lasting` has the loads that stay held from here to `next`.
inline fn Choices.offer(edit self, bytes: Choice, load_cost: Int, next: Choices, lasting: Held) {
  each_subset(@carried, held => {
    is_new = held & bytes.width == 0
    rest = next.by_held[(held | bytes.width) & lasting]
    cost = Int(is_new) * load_cost + bytes.cost + rest.cost
    if cost < @by_held[held].cost { @by_held[held] = Choice { ..bytes, cost } }
  })
}

// The best cut at each byte of a field that's all in this load. As in `choose`, the shorter piece
// wins a tie.
fn cuts(machine: Machine, field: Field, load: Access) -> [Cut; 9] {
  var best = [Cut { size: 0, cost: 0 }; 9]
  for done in reverse 0..field.size() {
    for size in 1..=min(field.size() - done, longest_piece(machine, field)) {
      cost = piece_cost(machine, field, load, field.offset + done, size) + best[done + size].cost
      if size == 1 or cost < best[done].cost { best[done] = Cut { size, cost } }
    }
  }

  best
}

fn piece_cost(machine: Machine, field: Field, load: Access, offset: Int, size: Int) -> Int {
  extraction(machine, field, load, offset, size).cost(machine)
    + Int(offset > field.offset) * machine.merge
}

fn each_subset(loads: Held, handle: fn(Held)) {
  var subset = loads
  while subset > 0 {
    handle(subset)
    subset = (subset - 1) & loads
  }

  handle(0)
}

fn carried_to(site: Site, at: Size) -> Held {
  previous = site.bytes.get(at - 1) else return 0
  var both: Held = 0
  for width in widths {
    load = site.access_covering(site.bytes[at].offset, width) else continue
    if load.offset <= previous.offset { both |= width }
  }

  both
}

// Moves the field's piece in the `size` bytes at `offset` from the load to its place in the field.
fn extraction(machine: Machine, field: Field, load: Access, offset: Int, size: Int) -> Recipe {
  piece = Piece(machine, field, load, offset, size)
  move = Move {
    size: piece.bits,
    from: piece.in_access,
    to: piece.in_field,
    source_size: 8 * load.width,
    target_size: machine.register_bits(),
    is_signed: field.number.is_signed and piece.in_field + piece.bits == field.number.bits,
  }

  move.cheapest(machine)
}

fn emit(machine: Machine, request: Request, site: Site, best: [Choices]) -> Sequence {
  var sequence = Sequence(), loaded = Map<Access, Register>()
  var at = 0, held: Held = 0
  for position, field in request.fields {
    var value: Register? = none, offset = field.offset
    while offset < field.end() {
      Choice { width, size, .. } = best[at].by_held[held]
      load = site.access_covering(offset, Int(width)) else panic("the search chose it")
      source = loaded.get_or_insert_by(load, () => sequence.emit(:load(load)))
      end = offset + size
      while offset < end {
        piece_size = if request.is_unsplit {
          cuts(machine, field, load)[offset - field.offset].size
        } else {
          Int(size)
        }

        piece = extraction(machine, field, load, offset, piece_size).emit(edit sequence, source)
        value = sequence.combine(value, piece)
        offset += piece_size
      }

      held |= load.width
      for later in best[at + 1..=at + size] { held &= later.carried }
      at += size
    }

    _ = sequence.emit(:output(position, value else panic("a field has at least one byte")))
  }

  sequence
}
