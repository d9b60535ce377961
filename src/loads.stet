// Plans loads. Each field is taken in portions, each from one load, and a portion is moved into
// place in one or more pieces. A load is paid for once, however many portions come from it.
//
// The search is a dynamic program over the wanted bytes. Only one aligned load of each width covers
// a byte, so all that matters of the earlier choices is which of those loads they've already made.
import ./machine { Access, Machine, Register, Sequence }
import ./moves { Move, Recipe }
import ./pieces { Piece, longest_piece }
import ./remainders { widths }
import ./request { Field, Request }
import ./site { Known, Site }

// Which of the loads that cover a byte are in registers, as the sum of their widths.
type Held = Int where 0 <= it < 16

// Where a portion is cut into pieces: bit n is set if a piece begins at its byte n.
type Cuts = u8

const one_piece: Cuts = 1

// The next `size` bytes of a field, which come from the load of this width.
data Portion { width: u8, size: u8, cuts: Cuts }

// Gives the size of each piece, in order.
fn Portion.each_piece(self, handle: fn(Int)) {
  var first = 0
  for end in 1..=Int(@size) {
    if end == @size or (@cuts >> end) & 1 == 1 {
      handle(end - first)
      first = end
    }
  }
}

// What to do at one wanted byte, for each set of loads that may be held there. Those are the
// subsets of `carried`, the loads that also cover the wanted byte before it.
data Choices {
  carried: Held,
  portions: [Portion?; 16] = [none; 16],      // The best one to take, if any can begin here.
  totals: [Int; 16] = [Int.max_value(); 16],  // The cost of it, of its load and of all that follow.
}

// Past the last wanted byte, there's nothing left to take or to pay for.
const finished = Choices { carried: 0, totals: [0; 16] }

// Returns none if the request is unsplit, and no load holds one of its fields.
pub fn cheapest(machine: Machine, request: Request, known: Known) -> Sequence? {
  site = Site(request, known)
  var best = List.filled(site.bytes.size + 1, finished)
  for at, byte in reverse site.bytes {
    best[at] = choose(machine, request, site, at, best)
    begins_field = byte.offset == request.fields[byte.field].offset
    if begins_field and best[at].portions[0] is none { return none }
  }

  emit(machine, request.fields, site, best)
}

// `best` has to be known for the bytes after `at`.
fn choose(machine: Machine, request: Request, site: Site, at: Size, best: [Choices]) -> Choices {
  offset = site.bytes[at].offset
  field = request.fields[site.bytes[at].field]
  var choices = Choices { carried: carried_to(site, at) }
  for width in widths {
    load_cost = machine.loads.of(width) else continue
    load = site.access_covering(offset, width) else continue
    var lasting: Held = 15  // The loads that stay held from here to `next`.
    for size in 1..=min(field.end(), load.end()) - offset {
      next = best[at + size]
      lasting &= next.carried
      (cuts, moving_cost) = as_portion(machine, request, field, load, offset, size) else continue
      with_load = moving_cost + load_cost
      each_subset(choices.carried, held => {
        own_cost = if held & width == 0 { with_load } else { moving_cost }
        total = own_cost + next.totals[(held | width) & lasting]
        if total < choices.totals[held] {
          choices.portions[held] = Portion { width: u8(width), size: u8(size), cuts }
          choices.totals[held] = total
        }
      })
    }
  }

  choices
}

// How the field's `size` bytes at `offset` are cut, and the cost of moving those pieces, or none if
// the bytes can't be a portion. An unsplit field is a single portion. In any other, one piece at a
// time is enough, since the next portion may come from the same load.
fn as_portion(
  machine: Machine,
  request: Request,
  field: Field,
  load: Access,
  offset: Int,
  size: Int,
) -> (Cuts, Int)? {
  if request.is_unsplit {
    if size == field.size() { cheapest_cuts(machine, field, load) } else { none }
  } else if size <= longest_piece(machine, field) {
    (one_piece, piece_cost(machine, field, load, offset, size))
  } else {
    none
  }
}

// How best to cut a field that's all in this load, and the cost of its pieces. As in `choose`, the
// shorter piece wins a tie.
fn cheapest_cuts(machine: Machine, field: Field, load: Access) -> (Cuts, Int) {
  var cuts: [Cuts; 9] = [0; 9], costs = [0; 9]
  for done in reverse 0..field.size() {
    for size in 1..=min(field.size() - done, longest_piece(machine, field)) {
      cost = piece_cost(machine, field, load, field.offset + done, size) + costs[done + size]
      if size == 1 or cost < costs[done] {
        cuts[done] = cuts[done + size] | (u8(1) << done)
        costs[done] = cost
      }
    }
  }

  (cuts[0], costs[0])
}

fn piece_cost(machine: Machine, field: Field, load: Access, offset: Int, size: Int) -> Int {
  extraction(machine, field, load, offset, size).cost(machine)
    + Int(offset > field.offset) * machine.merge
}

fn each_subset(loads: Held, handle: fn(Held)) {
  var subset = loads
  while subset > 0 {
    handle(subset)
    subset = (subset - 1) & loads
  }

  handle(0)
}

fn carried_to(site: Site, at: Size) -> Held {
  previous = site.bytes.get(at - 1) else return 0
  var both: Held = 0
  for width in widths {
    load = site.access_covering(site.bytes[at].offset, width) else continue
    if load.offset <= previous.offset { both |= width }
  }

  both
}

// Moves the field's piece in the `size` bytes at `offset` from the load to its place in the field.
fn extraction(machine: Machine, field: Field, load: Access, offset: Int, size: Int) -> Recipe {
  piece = Piece(machine, field, load, offset, size)
  move = Move {
    size: piece.bits,
    from: piece.in_access,
    to: piece.in_field,
    source_size: 8 * load.width,
    target_size: machine.register_bits(),
    is_signed: field.number.is_signed and piece.in_field + piece.bits == field.number.bits,
  }

  move.cheapest(machine)
}

fn emit(machine: Machine, fields: [Field], site: Site, best: [Choices]) -> Sequence {
  var sequence = Sequence(), at = 0, held: Held = 0
  var latest: [Register?; 9] = [none; 9]  // The latest load of each width.
  for position, field in fields {
    var value: Register? = none, offset = field.offset
    while offset < field.end() {
      portion = best[at].portions[held] else panic("the search went on from here")
      load = site.access_covering(offset, Int(portion.width)) else panic("the search chose it")
      if held & load.width == 0 { latest[load.width] = sequence.emit(:load(load)) }
      source = latest[load.width] else panic("a load that's held has been made")
      portion.each_piece(size => {
        piece = extraction(machine, field, load, offset, size).emit(edit sequence, source)
        value = sequence.combine(value, piece)
        offset += size
      })

      held |= load.width
      for later in best[at + 1..=at + portion.size] { held &= later.carried }
      at += portion.size
    }

    _ = sequence.emit(:output(position, value else panic("a field has at least one byte")))
  }

  sequence
}
