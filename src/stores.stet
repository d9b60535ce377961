// Plans stores. The wanted bytes are cut into runs, and each run is put together in a register and
// written by one store. Any other bits that the store covers are loaded first, and written back.
//
// The search is a dynamic program over where the runs begin. Fields that share a byte are in the
// same run there, and in an unsplit request so are all of a field's bytes.
import ./keeping { Kept }
import ./machine { Access, Machine, Mask, Register, Sequence, bit_run }
import ./moves { Move }
import ./pieces { Piece, longest_piece }
import ./remainders { widths }
import ./request { Field, Request }
import ./site { Known, Site, WantedByte }

// A run of `count` wanted bytes, its store, that store's reach and the other bits that it keeps.
// `total` is the cost of the run and of all that follow.
data Run { store: Access, reach: Access, count: Int, kept: Mask, total: Int }

// Returns none if the request is unsplit, and no store can write one of its fields.
pub fn cheapest(machine: Machine, request: Request, known: Known) -> Sequence? {
  site = Site(request, known)
  best = search(machine, request, site)
  if total_from(best, 0) is none { return none }

  emit(machine, request.fields, site, best)
}

// Returns the best run from each wanted byte, or none if no runs can go from there to the end.
fn search(machine: Machine, request: Request, site: Site) -> List<Run?> {
  var best = List<Run?>()
  best.grow_by(site.bytes.size, none)
  last = site.bytes.last() else return best
  var reach = reach_of(request, site, last.offset)
  for at, byte in reverse site.bytes {
    if not may_begin_run(request, site, at) { continue }
    if byte.offset < reach.offset { reach = reach_of(request, site, byte.offset) }
    best[at] = choose(machine, request.fields, site, reach, at, best)
  }

  best
}

// The cost of storing the wanted bytes from `at` on, which is nothing if there are no more.
fn total_from(best: [Run?], at: Size) -> Int? {
  if at == best.size { 0 } else { best[at]?.total }
}

// The widest access that includes this wanted byte, and is aligned, inside the record and clear of
// foreign bytes. Its aligned parts are all the others, and each of its bytes has the same reach.
// The top of surroundings.stet says how the foreign bytes are found.
fn reach_of(request: Request, site: Site, offset: Int) -> Access {
  for width in reverse widths {
    access = site.access_covering(offset, width) else continue
    if request.may_touch(access, site.known.distances) { return access }
  }

  panic("a stored field's own bytes may be touched")
}

fn may_begin_run(request: Request, site: Site, at: Size) -> Bool {
  previous = site.bytes.get(at - 1) else return true
  if request.is_unsplit and previous.field == site.bytes[at].field { return false }

  previous.offset < site.bytes[at].offset
}

// `best` has to be known for the bytes after `at`.
fn choose(
  machine: Machine,
  fields: [Field],
  site: Site,
  reach: Access,
  at: Size,
  best: [Run?],
) -> Run? {
  var chosen: Run? = none
  for width in widths {
    if width > reach.width { break }
    store_cost = machine.stores.of(width) else continue
    store = reach.part_covering(site.bytes[at].offset, width)
    for count in 1..=site.bytes.size - at {
      if site.bytes[at + count - 1].offset >= store.end() { break }

      rest = total_from(best, at + count) else continue
      var cost = store_cost + rest
      if not beats(cost, chosen) { continue }

      (inserting, kept) = insertions(machine, fields, store, site.bytes[at..at + count])
      cost += inserting
      if kept != 0 {
        cost += machine.merge
        if not beats(cost, chosen) { continue }
        cost += Kept { store, bits: kept, reach }.cost(machine)
      }

      if beats(cost, chosen) { chosen = Run { store, reach, count, kept, total: cost } }
    }
  }

  chosen
}

fn beats(cost: Int, chosen: Run?) -> Bool {
  rival = chosen else return true
  cost < rival.total
}

// The cost of moving and merging the run's pieces, and the bits of the store that they don't fill.
fn insertions(machine: Machine, fields: [Field], store: Access, run: [WantedByte]) -> (Int, Mask) {
  var cost = 0, piece_count = 0, kept = bit_run(0, 8 * store.width)
  each_insertion(machine, fields, store, run, (_, move) => {
    cost += move.cheapest(machine).cost(machine)
    piece_count += 1
    kept &= ~bit_run(move.to, move.size)
  })

  (cost + (piece_count - 1) * machine.merge, kept)
}

// Gives each piece in the run, in order, as its field and its move from that input to the store.
fn each_insertion(
  machine: Machine,
  fields: [Field],
  store: Access,
  run: [WantedByte],
  handle: fn(Size, Move),
) {
  last = run[run.size - 1]
  for position in run[0].field..=last.field {
    field = fields[position]
    end = min(field.end(), last.offset + 1)
    var offset: Int = max(field.offset, run[0].offset)
    while offset < end {
      size = min(end - offset, longest_piece(machine, field))
      piece = Piece(machine, field, store, offset, size)
      move = Move {
        size: piece.bits,
        from: piece.in_field,
        to: piece.in_access,
        source_size: machine.register_bits(),
        target_size: 8 * store.width,
      }

      handle(position, move)
      offset += size
    }
  }
}

fn emit(machine: Machine, fields: [Field], site: Site, best: [Run?]) -> Sequence {
  var sequence = Sequence(), inputs = List<Register>(), at = 0
  while at < site.bytes.size {
    Run { store, reach, count, kept, .. } = best[at] else panic("the search went on from here")
    run = site.bytes[at..at + count]
    var value: Register? = none
    if kept != 0 {
      value = Kept { store, bits: kept, reach }.emit(machine, edit sequence)
    }

    each_insertion(machine, fields, store, run, (field, move) => {
      if field == inputs.size { inputs.push(sequence.emit(:input(field))) }
      piece = move.cheapest(machine).emit(edit sequence, inputs[field])
      value = sequence.combine(value, piece)
    })

    _ = sequence.emit(:store(store, value else panic("a run has at least one byte")))
    at += count
  }

  sequence
}
