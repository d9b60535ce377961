import random
import ./machine { AccessCosts, ByteOrder }
import ./remainders { Alignment }
import ./safety
import ./samples {
  AnyMachine, AnyRequest, accesses_in, aligned, bits_at, field_at, request_for, typical_machine,
}
import ./symbolic

fn loads_for(fields: [Field], record_size: Size = 8, start: Alignment = aligned) -> Text {
  request = request_for(:load, fields, record_size, start)
  accesses_in(cheapest(typical_machine, request, Known { alignment: start }))
}

test "adjacent fields share a load" {
  expect loads_for([field_at(0, 1), field_at(1, 4), field_at(5, 3)]) == "load 0..8"
}

test "a load reads past its field only where the record goes on" {
  expect loads_for([field_at(0, 7)], record_size: 8) == "load 0..8"
  expect loads_for([field_at(0, 7)], record_size: 7) == "load 0..4, load 4..6, load 6..7"
  expect loads_for([field_at(0, 7)], start: Alignment { modulus: 8, remainder: 1 })
    == "load 0..1, load 1..3, load 3..7"
}

test "a wide load is used again after a narrow one inside it" {
  machine = Machine { ..typical_machine, loads: AccessCosts { byte: 1, wider: [9, 9, 3] } }
  request = request_for(:load, [field_at(0, 3), field_at(3, 1), field_at(4, 4)])
  expect accesses_in(cheapest(machine, request, Known { alignment: aligned }))
    == "load 0..8, load 3..4"
}

test "loads are safe and right" (any_machine: AnyMachine, any_request: AnyRequest) {
  machine = any_machine.machine()
  request = any_request.request(:load)
  sequence = cheapest(machine, request, Known { alignment: any_request.alignment() })
  expect safety.is_safe(request, any_request.alignment(), sequence.instructions)
  expect symbolic.fulfills(machine, request, sequence.instructions)
}

// Tries every piece from every load in an aligned record of 12 bytes. `done` counts the first
// field's bytes that are already in place.
fn plain_cost(machine: Machine, fields: [Field], done: Int, made: List<Access>) -> Int {
  field = fields.first() else return 0
  if done == field.size() { return plain_cost(machine, fields[1..], 0, made) }

  offset = field.offset + done
  var least = Int.max_value()
  for width in widths {
    load = Access { offset: offset / width * width, width }
    load_cost = machine.loads.of(width) else continue
    if load.end() > 12 { continue }
    for size in 1..=min(field.size() - done, load.end() - offset) {
      if size > 1 and field.number.order != machine.byte_order { break }

      var cost = extraction(machine, field, load, offset, size).cost(machine)
      if not made.has(load) { cost += load_cost }
      if done > 0 { cost += machine.merge }
      least = min(least, cost + plain_cost(machine, fields, done + size, made + [load]))
    }
  }

  least
}

test "no other choice of pieces is cheaper" (any_machine: AnyMachine, shape: u8, order: ByteOrder) {
  machine = any_machine.machine()
  first = field_at(shape % 7, 1 + shape % 3, shape >= 128, order)
  last = field_at(first.end() + 1 + shape % 2, 4 - first.size(), order: machine.byte_order)
  fields = [first, field_at(first.end(), 1), last]
  request = request_for(:load, fields, record_size: 12)
  sequence = cheapest(machine, request, Known { alignment: aligned })
  expect sequence.cost(machine) == plain_cost(machine, fields, 0, [])
}

test "no other choice of pieces is cheaper where fields share bytes" (
  any_machine: AnyMachine,
  seed: u64,
  order: ByteOrder,
) {
  machine = any_machine.machine()
  var rng = random.new(seed), fields = List<Field>()
  var first: Int = rng.below(48)
  for _ in 0..3 {
    bits = 1 + rng.below(11)
    fields.push(bits_at(first, bits, rng.chance(0.5), order))
    first += bits + rng.below(2)
  }

  request = request_for(:load, fields, record_size: 12)
  sequence = cheapest(machine, request, Known { alignment: aligned })
  expect sequence.cost(machine) == plain_cost(machine, fields, 0, [])
}
