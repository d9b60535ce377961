// Machines and requests for the tests of several modules.
import random { Rng }
import ./layout { Number, NumberBits }
import ./machine { AccessCosts, ByteOrder, Machine, Sequence }
import ./pointer { Pointer }
import ./remainders { Alignment, Remainders, Width, anywhere, nowhere }
import ./request { Direction, Field, Request }

// An access costs 3, and anything else costs 1.
pub const typical_machine = Machine {
  register_size: 8,
  byte_order: :little,
  loads: AccessCosts { byte: 3, wider: [3, 3, 3] },
  stores: AccessCosts { byte: 3, wider: [3, 3, 3] },
  shift: 1,
  mask: 1,
  merge: 1,
}

pub const aligned = Alignment { modulus: 8, remainder: 0 }

pub fn field_at(
  offset: Size,
  size: Int,
  is_signed: Bool = false,
  order: ByteOrder = :little,
) -> Field {
  bits_at(8 * offset, 8 * size, is_signed, order)
}

pub fn bits_at(
  first: Size,
  bits: NumberBits,
  is_signed: Bool = false,
  order: ByteOrder = :little,
) -> Field {
  number = Number { bits, is_signed, order, skipped: first % 8 }
  Field { name: "f{first}", offset: first / 8, number }
}

// Draws bit fields that lie close together. The limits are in bits. `byte_end_chance` is how often
// a field ends just at the end of its second byte, whatever `most_bits` is.
pub fn draw_bit_fields(
  edit rng: Rng,
  order: ByteOrder,
  count: Int,
  latest_start: Int = 15,
  most_bits: Int = 17,
  widest_gap: Int = 2,
  byte_end_chance: F64 = 0.0,
) -> List<Field> {
  var fields = List<Field>()
  var first: Int = rng.below(latest_start + 1)
  for _ in 0..count {
    bits = if rng.chance(byte_end_chance) { 16 - first % 8 } else { 1 + rng.below(most_bits) }
    fields.push(bits_at(first, bits, rng.chance(0.5), order))
    first += bits + rng.below(widest_gap + 1)
  }

  fields
}

pub fn request_for(
  direction: Direction,
  fields: [Field],
  record_size: Size = 8,
  start: Alignment = aligned,
  foreign: [Int] = [],
) -> Request {
  pointer = Pointer {
    start: Remainders.modulo(start.modulus, [start.remainder]),
    record_size,
    indexes: [],
  }

  var suspected = Map<Int, Remainders>()
  for offset in 0..record_size {
    suspected[offset] = if foreign.has(offset) { anywhere } else { nowhere }
  }

  Request { direction, pointer, fields, suspected }
}

pub fn unsplit(request: Request) -> Request { Request { ..request, is_unsplit: true } }

// The offsets that a store may touch at every index.
pub fn always_cleared(request: Request) -> Set<Int> {
  Set.of(request.suspected.keys().filter(offset => request.suspected[offset] == nowhere))
}

type Price = u8 where it <= 9
type Gap = Int where 0 <= it <= 3

data Prices { byte: Price, two: Price?, four: Price?, eight: Price? }

fn Prices.costs(self) -> AccessCosts {
  AccessCosts {
    byte: @byte,
    wider: [
      @two.map(price => u32(price)),
      @four.map(price => u32(price)),
      @eight.map(price => u32(price)),
    ],
  }
}

// A machine to generate. Its costs are close together, so that many choices compete.
pub data AnyMachine {
  byte_order: ByteOrder,
  loads: Prices,
  stores: Prices,
  shift: Price,
  mask: Price,
  merge: Price,
  branch: Price?,
}

pub fn AnyMachine.machine(self) -> Machine {
  Machine {
    register_size: 8,
    byte_order: @byte_order,
    loads: @loads.costs(),
    stores: @stores.costs(),
    shift: @shift,
    mask: @mask,
    merge: @merge,
    branch: @branch.map(price => u32(price)),
  }
}

// A field to generate, and the bytes before it. A packed one may begin and end inside a byte, and
// its gap is in bits.
pub data AnyField {
  gap: Gap,
  is_gap_foreign: Bool,
  bits: NumberBits,
  is_packed: Bool,
  is_signed: Bool,
  order: ByteOrder,
}

pub data AnyRequest { fields: List<AnyField>, tail: Gap, modulus: Width, address: u8 }

pub fn AnyRequest.alignment(self) -> Alignment {
  Alignment { modulus: @modulus, remainder: @address % @modulus }
}

pub fn AnyRequest.request(self, direction: Direction) -> Request {
  var fields = List<Field>(), foreign = List<Int>(), end = 0
  for field in @fields {
    first = if field.is_packed { end + field.gap } else { end.round_up(8) + 8 * field.gap }
    bits = if field.is_packed { field.bits } else { field.bits.round_up(8) }
    if field.is_gap_foreign and end.ceil_div(8) < first / 8 { foreign.push(end.ceil_div(8)) }

    // Fields that share a byte are in one record.
    order = if first % 8 > 0 and fields.last() is some(last) {
      last.number.order
    } else {
      field.order
    }

    fields.push(bits_at(first, bits, field.is_signed, order))
    end = first + bits
  }

  request_for(direction, fields, end.ceil_div(8) + @tail, @alignment(), foreign)
}

// The accesses of a sequence, as in "load 0..4, store 0..4".
pub fn accesses_in(sequence: Sequence) -> Text {
  var accesses = List<Text>()
  for instruction in sequence.instructions {
    if instruction is :load(access) { accesses.push("load {access.offset}..{access.end()}") }
    if instruction is :store(access, _) { accesses.push("store {access.offset}..{access.end()}") }
  }

  accesses.join(", ")
}
