// Makes a request's plan. The searches only propose, and no plan leaves here without being checked.
import ./loads
import ./machine { Machine, Sequence }
import ./remainders { Alignment, any_address }
import ./request { Field, Request }
import ./safety
import ./stores
import ./symbolic

pub fn plan(machine: Machine, request: Request) -> Sequence {
  sequence = straight_line(machine, request, request.pointer.remainders().alignment())
  if not safety.is_safe(request, any_address, sequence.instructions) { panic("a plan is unsafe") }
  if not symbolic.fulfills(machine, request, sequence.instructions) { panic("a plan is wrong") }
  if sequence.cost(machine) > bytewise_cost(machine, request) { panic("a plan costs too much") }
  sequence
}

fn straight_line(machine: Machine, request: Request, alignment: Alignment) -> Sequence {
  match request.direction {
    :load => loads.cheapest(machine, request, alignment)
    :store => stores.cheapest(machine, request, alignment)
  }
}

// The cost of working one byte at a time.
pub fn bytewise_cost(machine: Machine, request: Request) -> Int {
  request.fields.sum(field => {
    later_bytes = field.size - 1
    match request.direction {
      :load => field.size * machine.loads.byte
        + later_bytes * machine.merge
        + (later_bytes + shifts_for_sign(machine, field)) * machine.shift
      :store => field.size * machine.stores.byte + later_bytes * machine.shift
    }
  })
}

// A signed field's top byte goes to the top of the register and back, which takes two shifts. In a
// field of several bytes, it needed one of them anyway.
fn shifts_for_sign(machine: Machine, field: Field) -> Int {
  if not field.is_signed or field.size == machine.register_size { return 0 }
  if field.size == 1 { 2 } else { 1 }
}
