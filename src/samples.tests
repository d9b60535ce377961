// Machines and requests for the tests of several modules.
import ./layout { NumberSize }
import ./machine { AccessCosts, Machine }
import ./pointer { Pointer }
import ./remainders { Alignment, Remainders }
import ./request { Direction, Field, Request }

// An access costs 3, and anything else costs 1.
pub const typical_machine = Machine {
  register_size: 8,
  byte_order: :little,
  loads: AccessCosts { byte: 3, wider: [3, 3, 3] },
  stores: AccessCosts { byte: 3, wider: [3, 3, 3] },
  shift: 1,
  mask: 1,
  merge: 1,
}

pub const aligned = Alignment { modulus: 8, remainder: 0 }

pub fn field_at(offset: Size, size: NumberSize, is_signed: Bool = false) -> Field {
  Field { name: "f{offset}", offset, size, is_signed }
}

pub fn request_for(
  direction: Direction,
  fields: [Field],
  record_size: Size = 8,
  start: Alignment = aligned,
  foreign: [Int] = [],
) -> Request {
  pointer = Pointer {
    start: Remainders.modulo(start.modulus, [start.remainder]),
    record_size,
    indexes: [],
  }

  Request { direction, pointer, fields, foreign: Set.of(foreign) }
}
