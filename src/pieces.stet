// The pieces that a field is cut into. A piece is one run of bits both in the field's value and in
// an access's, so one move takes it from either to the other.
import ./machine { Access, Machine }
import ./request { Field }

// `in_field` and `in_access` are where its lowest bit is in each of those values.
pub data Piece { bits: Int, in_field: Int, in_access: Int }

// The most bytes that a piece can span. An access reverses the bytes of a field whose order isn't
// the machine's.
pub fn longest_piece(machine: Machine, field: Field) -> Int {
  if field.number.order == machine.byte_order { field.size() } else { 1 }
}

// The field's bits in the `size` bytes at `offset`.
pub fn Piece.new(machine: Machine, field: Field, access: Access, offset: Int, size: Int) -> Piece {
  order = field.number.order
  first = max(field.first_bit(), 8 * offset)
  bits = min(field.end_bit(), 8 * (offset + size)) - first
  Piece {
    bits,
    in_field: order.lane(first - field.first_bit(), bits, field.number.bits),
    in_access: 8 * machine.byte_order.lane(offset - access.offset, size, access.width)
      + order.lane(first - 8 * offset, bits, 8 * size),
  }
}
