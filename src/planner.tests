import ./machine { ByteOrder }
import ./remainders { Alignment, Width, any_address }
import ./request { Direction }
import ./samples { AnyMachine, AnyRequest, bits_at, field_at, request_for, typical_machine }
import ./site { Known }

test "the cost of a word, at once and a byte at a time" {
  load = request_for(:load, [field_at(0, 4, is_signed: true)])
  expect plan(typical_machine, load).cost(typical_machine) == 3 + 2
  expect bytewise_cost(typical_machine, load) == 4 * 3 + 4 + 3

  store = request_for(:store, [field_at(0, 4)])
  expect plan(typical_machine, store).cost(typical_machine) == 3
  expect bytewise_cost(typical_machine, store) == 4 * 3 + 3
}

test "every request has a plan that passes the checks" (
  any_machine: AnyMachine,
  any_request: AnyRequest,
  direction: Direction,
) {
  machine = any_machine.machine()
  request = any_request.request(direction)
  expect plan(machine, request).cost(machine) <= bytewise_cost(machine, request)
}

test "the bytewise cost is that of a real sequence of byte accesses" (
  any_machine: AnyMachine,
  any_request: AnyRequest,
  direction: Direction,
) {
  machine = any_machine.machine()
  request = any_request.request(direction)
  alone = request.fields.map(field => Request { ..request, fields: [field] })
  expect alone.sum(each => unaligned_cost(machine, each)) == bytewise_cost(machine, request)

  fields = request.fields
  if every at in 1..fields.size { fields[at - 1].end() <= fields[at].offset } {
    expect unaligned_cost(machine, request) == bytewise_cost(machine, request)
  }
}

fn unaligned_cost(machine: Machine, request: Request) -> Int {
  sequence_for(machine, request, Known { alignment: any_address }).cost(machine)
}

test "with only byte accesses, every number has a plan that costs just the bytewise cost" {
  register_size: Width = each(1, 2, 4, 8)
  machine = Machine { ..typical_machine, register_size, shift: 2, mask: each(1, 3, 5) }
  order = each(ByteOrder.all)
  (direction, is_signed) =
    each((Direction.load, false), (Direction.load, true), (Direction.store, true))
  for bits in 1..=machine.register_bits() {
    for first in 0..8 {
      request = request_for(direction, [bits_at(first, bits, is_signed, order)], 9, any_address)
      expect plan(machine, request).cost(machine) == bytewise_cost(machine, request)
    }
  }
}

test "a plan branches only if that lowers its worst cost" {
  request = request_for(:load, [field_at(0, 8)], start: Alignment { modulus: 2, remainder: 0 })
  cheap = Machine { ..typical_machine, branch: 4 }
  expect plan(cheap, request).cases.map(case => (case.when, case.cost(cheap))) == [
    (Alignment { modulus: 4, remainder: 0 }, 4 + 8),
    (Alignment { modulus: 4, remainder: 2 }, 4 + 13),
  ]

  dear = Machine { ..typical_machine, branch: 5 }
  expect plan(dear, request).cases.map(case => (case.when, case.cost(dear))) == [(any_address, 18)]
}
