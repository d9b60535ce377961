// Machines and requests for the tests of several modules.
import ./layout { Number, NumberSize }
import ./machine { AccessCosts, ByteOrder, Machine, Sequence }
import ./pointer { Pointer }
import ./remainders { Alignment, Remainders, Width, anywhere, nowhere }
import ./request { Direction, Field, Request }

// An access costs 3, and anything else costs 1.
pub const typical_machine = Machine {
  register_size: 8,
  byte_order: :little,
  loads: AccessCosts { byte: 3, wider: [3, 3, 3] },
  stores: AccessCosts { byte: 3, wider: [3, 3, 3] },
  shift: 1,
  mask: 1,
  merge: 1,
}

pub const aligned = Alignment { modulus: 8, remainder: 0 }

pub fn field_at(
  offset: Size,
  size: NumberSize,
  is_signed: Bool = false,
  order: ByteOrder = :little,
) -> Field {
  Field { name: "f{offset}", offset, number: Number { size, is_signed, order } }
}

pub fn request_for(
  direction: Direction,
  fields: [Field],
  record_size: Size = 8,
  start: Alignment = aligned,
  foreign: [Int] = [],
) -> Request {
  pointer = Pointer {
    start: Remainders.modulo(start.modulus, [start.remainder]),
    record_size,
    indexes: [],
  }

  var suspected = Map<Int, Remainders>()
  for offset in 0..record_size {
    suspected[offset] = if foreign.has(offset) { anywhere } else { nowhere }
  }

  Request { direction, pointer, fields, suspected }
}

// The offsets that a store may touch at every index.
pub fn always_cleared(request: Request) -> Set<Int> {
  Set.of(request.suspected.keys().filter(offset => request.suspected[offset] == nowhere))
}

type Price = u8 where it <= 9
type Gap = Int where 0 <= it <= 3

data Prices { byte: Price, two: Price?, four: Price?, eight: Price? }

fn Prices.costs(self) -> AccessCosts {
  AccessCosts {
    byte: @byte,
    wider: [
      @two.map(price => u32(price)),
      @four.map(price => u32(price)),
      @eight.map(price => u32(price)),
    ],
  }
}

// A machine to generate. Its costs are close together, so that many choices compete.
pub data AnyMachine {
  byte_order: ByteOrder,
  loads: Prices,
  stores: Prices,
  shift: Price,
  mask: Price,
  merge: Price,
  branch: Price?,
}

pub fn AnyMachine.machine(self) -> Machine {
  Machine {
    register_size: 8,
    byte_order: @byte_order,
    loads: @loads.costs(),
    stores: @stores.costs(),
    shift: @shift,
    mask: @mask,
    merge: @merge,
    branch: @branch.map(price => u32(price)),
  }
}

// A field to generate, and the bytes before it.
pub data AnyField {
  gap: Gap,
  is_gap_foreign: Bool,
  size: NumberSize,
  is_signed: Bool,
  order: ByteOrder,
}

pub data AnyRequest { fields: List<AnyField>, tail: Gap, modulus: Width, address: u8 }

pub fn AnyRequest.alignment(self) -> Alignment {
  Alignment { modulus: @modulus, remainder: @address % @modulus }
}

pub fn AnyRequest.request(self, direction: Direction) -> Request {
  var fields = List<Field>(), foreign = List<Int>(), end = 0
  for field in @fields {
    if field.is_gap_foreign and field.gap > 0 { foreign.push(end) }
    fields.push(field_at(end + field.gap, field.size, field.is_signed, field.order))
    end += field.gap + field.size
  }

  request_for(direction, fields, end + @tail, @alignment(), foreign)
}

// The accesses of a sequence, as in "load 0..4, store 0..4".
pub fn accesses_in(sequence: Sequence) -> Text {
  var accesses = List<Text>()
  for instruction in sequence.instructions {
    if instruction is :load(access) { accesses.push("load {access.offset}..{access.end()}") }
    if instruction is :store(access, _) { accesses.push("store {access.offset}..{access.end()}") }
  }

  accesses.join(", ")
}
