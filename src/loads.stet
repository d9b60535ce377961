// Plans loads. Each field is cut into pieces, and each piece is moved into place from one load.
// A load is paid for once, however many pieces come from it.
//
// The search is a dynamic program over the wanted bytes. Only one aligned load of each width covers
// a byte, so all that matters of the earlier choices is which of those loads they've already made.
import ./machine { Access, Machine, Register, Sequence }
import ./moves { Move, Recipe }
import ./pieces { Piece, longest_piece }
import ./remainders { Width, widths }
import ./request { Field, Request }
import ./site { Known, Site }

// Which of the loads that cover a byte are in registers, as the sum of their widths.
type Held = Int where 0 <= it < 16

// The next piece to take, and the cost of it and of all that follow.
data Choice { load: Access, size: Int, cost: Int }

// The best choice at one byte, for each set of held loads.
type Choices = [Choice; 16]

pub fn cheapest(machine: Machine, request: Request, known: Known) -> Sequence {
  site = Site(request, known)
  var best = List.filled(site.bytes.size + 1, no_piece(cost: 0))
  for at in reverse 0..site.bytes.size {
    best[at] = choose(machine, request.fields[site.bytes[at].field], site, at, best)
  }

  emit(machine, request, site, best)
}

fn no_piece(cost: Int) -> Choices {
  [Choice { load: Access { offset: 0, width: 1 }, size: 0, cost }; 16]
}

// `best` has to be known for the bytes after `at`.
fn choose(machine: Machine, field: Field, site: Site, at: Size, best: [Choices]) -> Choices {
  offset = site.bytes[at].offset
  var choices = no_piece(cost: Int.max_value())
  for width in widths {
    load_cost = machine.loads.of(width) else continue
    load = site.access_covering(offset, width) else continue
    for size in 1..=min(min(field.end(), load.end()) - offset, longest_piece(machine, field)) {
      piece_cost = extraction(machine, field, load, offset, size).cost(machine)
        + Int(offset > field.offset) * machine.merge
      lasting = covering_both(site, at, at + size)
      for held in 0..16 {
        is_new = held & width == 0
        rest = best[at + size][(held | width) & lasting]
        cost = Int(is_new) * load_cost + piece_cost + rest.cost
        if cost < choices[held].cost { choices[held] = Choice { load, size, cost } }
      }
    }
  }

  choices
}

// The loads that cover both of these wanted bytes.
fn covering_both(site: Site, at: Size, later: Size) -> Held {
  byte = site.bytes.get(later) else return 0
  var both: Held = 0
  for width in widths {
    load = site.access_covering(site.bytes[at].offset, width) else continue
    if byte.offset < load.end() { both |= width }
  }

  both
}

// Moves the field's piece in the `size` bytes at `offset` from the load to its place in the field.
fn extraction(machine: Machine, field: Field, load: Access, offset: Int, size: Int) -> Recipe {
  piece = Piece(machine, field, load, offset, size)
  move = Move {
    size: piece.bits,
    from: piece.in_access,
    to: piece.in_field,
    source_size: 8 * load.width,
    target_size: machine.register_bits(),
    is_signed: field.number.is_signed and piece.in_field + piece.bits == field.number.bits,
  }

  move.cheapest(machine)
}

fn emit(machine: Machine, request: Request, site: Site, best: [Choices]) -> Sequence {
  var sequence = Sequence(), loaded = Map<Access, Register>()
  var at = 0, held: Held = 0
  for position, field in request.fields {
    var value: Register? = none, offset = field.offset
    while offset < field.end() {
      Choice { load, size, .. } = best[at][held]
      source = loaded.get_or_insert_by(load, () => sequence.emit(:load(load)))
      piece = extraction(machine, field, load, offset, size).emit(edit sequence, source)
      value = sequence.combine(value, piece)
      held = (held | load.width) & covering_both(site, at, at + size)
      at += size
      offset += size
    }

    _ = sequence.emit(:output(position, value else panic("a field has at least one byte")))
  }

  sequence
}
