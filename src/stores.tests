import ./machine { AccessCosts }
import ./safety
import ./samples {
  AnyMachine, AnyRequest, accesses_in, aligned, bits_at, field_at, request_for, typical_machine,
}
import ./symbolic

// On this machine, rewriting a whole word beats any two stores.
const slow_stores = Machine {
  ..typical_machine,
  stores: AccessCosts { byte: 10, wider: [10, 10, 10] },
}

fn accesses_for(request: Request, machine: Machine = slow_stores) -> Text {
  accesses_in(cheapest(machine, request, Known { alignment: aligned }))
}

test "adjacent fields share a store" {
  request = request_for(:store, [field_at(0, 1), field_at(1, 4), field_at(5, 3)])
  expect accesses_for(request, typical_machine) == "store 0..8"
}

test "bit fields that fill a store need no load, even in different orders" {
  fields = [bits_at(0, 3), bits_at(3, 13), bits_at(16, 9, order: :big), bits_at(25, 7, order: :big)]
  expect accesses_for(request_for(:store, fields)) == "store 0..4"
  expect accesses_for(request_for(:store, fields[1..])) == "load 0..1, store 0..4"
}

test "neighbors are written back, unless they're foreign or outside the record" {
  fields = [field_at(1, 6)]
  expect accesses_for(request_for(:store, fields)) == "load 0..8, store 0..8"

  careful = "load 0..1, store 0..4, store 4..6, store 6..7"
  expect accesses_for(request_for(:store, fields, foreign: [7])) == careful
  expect accesses_for(request_for(:store, fields, record_size: 7)) == careful
}

test "a store spans a gap between fields, unless the gap is foreign" {
  fields = [field_at(0, 1), field_at(2, 2)]
  expect accesses_for(request_for(:store, fields)) == "load 1..2, store 0..4"
  expect accesses_for(request_for(:store, fields, foreign: [1])) == "store 0..1, store 2..4"
}

test "stores are safe and right" (any_machine: AnyMachine, any_request: AnyRequest) {
  machine = any_machine.machine()
  request = any_request.request(:store)
  sequence = cheapest(machine, request, Known { alignment: any_request.alignment() })
  expect safety.is_safe(request, any_request.alignment(), sequence.instructions)
  expect symbolic.fulfills(machine, request, sequence.instructions)
}

test "the search's costs are those of the instructions" (
  any_machine: AnyMachine,
  any_request: AnyRequest,
) {
  machine = any_machine.machine()
  request = any_request.request(:store)
  site = Site(request, Known { alignment: any_request.alignment() })
  best = search(machine, request, site)
  expect emit(machine, request.fields, site, best).cost(machine) == best[0].cost
}
