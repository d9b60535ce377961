import random
import ./machine { AccessCosts, ByteOrder }
import ./plain_keeping { cheapest_way }
import ./remainders { Alignment }
import ./safety
import ./samples {
  AnyMachine, AnyRequest, accesses_in, aligned, always_cleared, bits_at, draw_bit_fields, field_at,
  request_for, typical_machine, unsplit,
}
import ./symbolic

// On this machine, rewriting a whole word beats any two stores.
const slow_stores = Machine {
  ..typical_machine,
  stores: AccessCosts { byte: 10, wider: [10, 10, 10] },
}

fn accesses_for(request: Request, machine: Machine = slow_stores) -> Text {
  sequence = cheapest(machine, request, Known { alignment: aligned }) else return "no sequence"
  accesses_in(sequence)
}

test "adjacent fields share a store" {
  request = request_for(:store, [field_at(0, 1), field_at(1, 4), field_at(5, 3)])
  expect accesses_for(request, typical_machine) == "store 0..8"
}

test "bit fields that fill a store need no load, even in different orders" {
  fields = [bits_at(0, 3), bits_at(3, 13), bits_at(16, 9, order: :big), bits_at(25, 7, order: :big)]
  expect accesses_for(request_for(:store, fields)) == "store 0..4"
  expect accesses_for(request_for(:store, fields[1..])) == "load 0..1, store 0..4"
}

test "neighbors are written back, unless they're foreign or outside the record" {
  fields = [field_at(1, 6)]
  expect accesses_for(request_for(:store, fields)) == "load 0..8, store 0..8"

  careful = "load 0..1, store 0..4, store 4..6, store 6..7"
  expect accesses_for(request_for(:store, fields, foreign: [7])) == careful
  expect accesses_for(request_for(:store, fields, record_size: 7)) == careful
}

test "a store spans a gap between fields, unless the gap is foreign" {
  fields = [field_at(0, 1), field_at(2, 2)]
  expect accesses_for(request_for(:store, fields)) == "load 1..2, store 0..4"
  expect accesses_for(request_for(:store, fields, foreign: [1])) == "store 0..1, store 2..4"
}

test "stores are safe and right" (any_machine: AnyMachine, any_request: AnyRequest) {
  machine = any_machine.machine()
  request = any_request.request(:store)
  sequence = cheapest(machine, request, Known { alignment: any_request.alignment() })
    else panic("bytes can always be stored")
  expect safety.is_safe(request, any_request.alignment(), sequence.instructions)
  expect symbolic.fulfills(machine, request, sequence.instructions)
}

test "the search's costs are those of the instructions" (
  any_machine: AnyMachine,
  any_request: AnyRequest,
) {
  machine = any_machine.machine()
  request = any_request.request(:store)
  site = Site(request, Known { alignment: any_request.alignment() })
  best = search(machine, request, site)
  expect emit(machine, request.fields, site, best).cost(machine) == total_from(best, 0)
}

test "an unsplit field takes one store, even if that needs a load" {
  machine = Machine { ..typical_machine, loads: AccessCosts { byte: 9, wider: [9, 9, 9] } }
  request = request_for(:store, [field_at(1, 3), field_at(6, 1)])
  expect accesses_for(request, machine) == "store 1..2, store 2..4, store 6..7"
  expect accesses_for(unsplit(request), machine) == "load 0..1, store 0..4, store 6..7"
}

test "an unsplit field has no sequence if its store is forbidden" {
  fields = [field_at(1, 2)]
  expect accesses_for(unsplit(request_for(:store, fields))) == "load 0..4, store 0..4"
  expect accesses_for(unsplit(request_for(:store, fields, foreign: [3]))) == "no sequence"
  expect accesses_for(unsplit(request_for(:store, fields, record_size: 3))) == "no sequence"
}

test "byte loads are enough to keep any store's other bits" {
  fields = [field_at(1, 2)]
  byte_loads = Machine { ..slow_stores, loads: AccessCosts { byte: 3, wider: [none, none, none] } }
  expect accesses_for(unsplit(request_for(:store, fields)), byte_loads)
    == "load 0..1, load 3..4, store 0..4"
  expect accesses_for(unsplit(request_for(:store, fields + [field_at(3, 1)])), byte_loads)
    == "load 0..1, store 0..4"
}

test "a wider load has to be aligned, inside the record and clear of foreign bytes" {
  machine = Machine { ..slow_stores, loads: AccessCosts { byte: 3, wider: [none, 3, none] } }
  fields = [bits_at(2, 12)]
  bytes = "load 0..1, load 1..2, store 0..2"
  expect accesses_for(request_for(:store, fields), machine) == "load 0..4, store 0..2"
  expect accesses_for(request_for(:store, fields, foreign: [3]), machine) == bytes
  expect accesses_for(request_for(:store, fields, record_size: 3), machine) == bytes

  even = Alignment { modulus: 2, remainder: 0 }
  sequence =
    try cheapest(machine, request_for(:store, fields, start: even), Known { alignment: even })
  expect accesses_in(sequence) == bytes
}

test "a wider store may keep, by a load, an unsplit field that another store writes" {
  loads = AccessCosts { byte: 9, wider: [1, 1, 9] }
  machine = Machine { ..typical_machine, loads, shift: 9 }
  request = request_for(:store, [field_at(0, 3), field_at(3, 1)])
  expect accesses_for(unsplit(request), machine) == "load 0..4, store 0..4, store 3..4"
}

fn is_allowed(request: Request, access: Access) -> Bool {
  cleared = always_cleared(request)
  every offset in access.offset..access.end() { cleared.has(offset) }
}

// Tries every way to give whole fields to stores, and to keep their other bits, in an aligned
// record.
fn plain_unsplit_cost(machine: Machine, request: Request, first: Int) -> Int? {
  fields = request.fields
  if first == fields.size { return 0 }

  site = Site(request, Known { alignment: aligned })
  var costs = List<Int>()
  for last in first..fields.size {
    if fields.get(last + 1) is some(next) and next.offset < fields[last].end() { continue }

    rest = plain_unsplit_cost(machine, request, last + 1) else continue
    run = site.bytes.filter(byte => first <= byte.field <= last)
    for width in widths {
      store = Access { offset: fields[first].offset / width * width, width }
      store_cost = machine.stores.of(width) else continue
      if not is_allowed(request, store) or store.end() < fields[last].end() { continue }

      (inserting, kept) = insertions(machine, fields, store, run)
      if kept == 0 {
        costs.push(store_cost + inserting + rest)
      } else {
        keeping = cheapest_way(machine, store, kept, load => is_allowed(request, load))
        costs.push(store_cost + inserting + keeping.cost + machine.merge + rest)
      }
    }
  }

  costs.min()
}

test "no other choice of a store for each unsplit field, or of its loads, is cheaper" (
  any_machine: AnyMachine,
  seed: u64,
  order: ByteOrder,
) {
  machine = any_machine.machine()
  var rng = random.new(seed)
  count = [1, 2, 4, 4][rng.below(4)]
  fields = draw_bit_fields(edit rng, order, count, byte_end_chance: 0.5)
  end = fields[fields.size - 1].end()
  foreign = List.filled_by(rng.below(2), _ => end + rng.below(4))
  request = unsplit(request_for(:store, fields, record_size: end + rng.below(8), foreign: foreign))
  sequence = cheapest(machine, request, Known { alignment: aligned })
  expect sequence?.cost(machine) == plain_unsplit_cost(machine, request, 0)
  if sequence is some(found) {
    expect safety.is_safe(request, aligned, found.instructions)
    expect symbolic.fulfills(machine, request, found.instructions)
  }
}
