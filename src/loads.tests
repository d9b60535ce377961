import random
import ./machine { AccessCosts, ByteOrder }
import ./remainders { Alignment }
import ./safety
import ./samples {
  AnyMachine, AnyRequest, accesses_in, aligned, bits_at, draw_bit_fields, field_at, request_for,
  typical_machine, unsplit,
}
import ./symbolic

fn planned(machine: Machine, request: Request, alignment: Alignment = aligned) -> Sequence {
  cheapest(machine, request, Known { alignment }) else panic("the request has a sequence")
}

fn loads_for(fields: [Field], record_size: Size = 8, start: Alignment = aligned) -> Text {
  accesses_in(planned(typical_machine, request_for(:load, fields, record_size, start), start))
}

test "adjacent fields share a load" {
  expect loads_for([field_at(0, 1), field_at(1, 4), field_at(5, 3)]) == "load 0..8"
}

test "a load reads past its field only where the record goes on" {
  expect loads_for([field_at(0, 7)], record_size: 8) == "load 0..8"
  expect loads_for([field_at(0, 7)], record_size: 7) == "load 0..4, load 4..6, load 6..7"
  expect loads_for([field_at(0, 7)], start: Alignment { modulus: 8, remainder: 1 })
    == "load 0..1, load 1..3, load 3..7"
}

test "a wide load is used again after a narrow one inside it" {
  machine = Machine { ..typical_machine, loads: AccessCosts { byte: 1, wider: [9, 9, 3] } }
  request = request_for(:load, [field_at(0, 3), field_at(3, 1), field_at(4, 4)])
  expect accesses_in(planned(machine, request)) == "load 0..8, load 3..4"
}

test "loads are safe and right" (any_machine: AnyMachine, any_request: AnyRequest) {
  machine = any_machine.machine()
  request = any_request.request(:load)
  sequence = planned(machine, request, any_request.alignment())
  expect safety.is_safe(request, any_request.alignment(), sequence.instructions)
  expect symbolic.fulfills(machine, request, sequence.instructions)
}

// Tries every piece from every load in an aligned record of 12 bytes. `done` counts the first
// field's bytes that are already in place.
fn plain_cost(machine: Machine, fields: [Field], done: Int, made: List<Access>) -> Int {
  field = fields.first() else return 0
  if done == field.size() { return plain_cost(machine, fields[1..], 0, made) }

  offset = field.offset + done
  var least = Int.max_value()
  for width in widths {
    load = Access { offset: offset / width * width, width }
    load_cost = machine.loads.of(width) else continue
    if load.end() > 12 { continue }
    for size in 1..=min(field.size() - done, load.end() - offset) {
      if size > 1 and field.number.order != machine.byte_order { break }

      var cost = extraction(machine, field, load, offset, size).cost(machine)
      if not made.has(load) { cost += load_cost }
      if done > 0 { cost += machine.merge }
      least = min(least, cost + plain_cost(machine, fields, done + size, made + [load]))
    }
  }

  least
}

test "no other choice of pieces is cheaper" (any_machine: AnyMachine, shape: u8, order: ByteOrder) {
  machine = any_machine.machine()
  first = field_at(shape % 7, 1 + shape % 3, shape >= 128, order)
  last = field_at(first.end() + 1 + shape % 2, 4 - first.size(), order: machine.byte_order)
  fields = [first, field_at(first.end(), 1), last]
  request = request_for(:load, fields, record_size: 12)
  sequence = planned(machine, request)
  expect sequence.cost(machine) == plain_cost(machine, fields, 0, [])
}

test "no other choice of pieces is cheaper where fields share bytes" (
  any_machine: AnyMachine,
  seed: u64,
  order: ByteOrder,
) {
  machine = any_machine.machine()
  var rng = random.new(seed)
  fields = draw_bit_fields(edit rng, order, 3, latest_start: 47, most_bits: 11, widest_gap: 1)
  request = request_for(:load, fields, record_size: 12)
  sequence = planned(machine, request)
  expect sequence.cost(machine) == plain_cost(machine, fields, 0, [])
}

test "an unsplit field comes from one load, even where two would be cheaper" {
  machine = Machine { ..typical_machine, loads: AccessCosts { byte: 1, wider: [1, 9, 20] } }
  request = request_for(:load, [field_at(1, 3), field_at(6, 2, order: :big)])
  expect accesses_in(planned(machine, request)) == "load 1..2, load 2..4, load 6..7, load 7..8"
  expect accesses_in(planned(machine, unsplit(request))) == "load 0..4, load 6..8"
}

test "an unsplit field has no sequence if its load would be misaligned or leave the record" {
  request = each(
    request_for(:load, [field_at(0, 1), bits_at(63, 2)], record_size: 16),
    request_for(:load, [field_at(0, 3)], record_size: 3),
  )

  expect cheapest(typical_machine, unsplit(request), Known { alignment: aligned }) is none
}

// Tries every load for each field of an aligned record of 12 bytes, and every cut of the field.
fn plain_unsplit_cost(machine: Machine, fields: [Field], made: List<Access>) -> Int? {
  field = fields.first() else return 0
  var costs = List<Int>()
  for width in widths {
    load = Access { offset: field.offset / width * width, width }
    load_cost = machine.loads.of(width) else continue
    if load.end() > 12 or load.end() < field.end() { continue }

    rest = plain_unsplit_cost(machine, fields[1..], made + [load]) else continue
    costs.push(Int(not made.has(load)) * load_cost + plain_cut_cost(machine, field, load, 0) + rest)
  }

  costs.min()
}

fn plain_cut_cost(machine: Machine, field: Field, load: Access, done: Int) -> Int {
  if done == field.size() { return 0 }

  var least = Int.max_value()
  for size in 1..=field.size() - done {
    if size > 1 and field.number.order != machine.byte_order { break }

    cost = extraction(machine, field, load, field.offset + done, size).cost(machine)
      + Int(done > 0) * machine.merge
    least = min(least, cost + plain_cut_cost(machine, field, load, done + size))
  }

  least
}

test "no other choice of a load for each unsplit field is cheaper" (
  any_machine: AnyMachine,
  seed: u64,
  order: ByteOrder,
) {
  machine = any_machine.machine()
  var rng = random.new(seed)
  fields = draw_bit_fields(edit rng, order, count: 4)
  request = unsplit(request_for(:load, fields, record_size: 12))
  sequence = cheapest(machine, request, Known { alignment: aligned })
  expect sequence?.cost(machine) == plain_unsplit_cost(machine, fields, [])
  if sequence is some(found) {
    expect symbolic.fulfills(machine, request, found.instructions)
  }
}

test "ties go the same way for an unsplit field, even if that cuts it into pieces" {
  machine = Machine { ..typical_machine, mask: 0, merge: 0 }
  request = request_for(:load, [field_at(0, 4)])
  expect planned(machine, request).instructions.count(each => each is :merge(_, _)) == 3
  expect planned(machine, unsplit(request)).instructions == planned(machine, request).instructions
}
