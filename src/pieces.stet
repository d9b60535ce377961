// The pieces that a field is cut into. A piece is one run of bits both in the field's value and in
// an access's, so one move takes it from either to the other.
import ./machine { Access, Machine }
import ./request { Field }

// `in_field` and `in_access` are where its lowest bit is in each of those values.
pub data Piece { bits: Int, in_field: Int, in_access: Int }

// The most bytes that a piece can span. An access reverses the bytes of a field whose order isn't
// the machine's.
pub fn longest_piece(machine: Machine, field: Field) -> Int {
  if field.number.order == machine.byte_order { field.size() } else { 1 }
}

// The field's bits in the `size` bytes at `offset`.
pub fn Piece.new(machine: Machine, field: Field, access: Access, offset: Int, size: Int) -> Piece {
  Piece {
    bits: 8 * size,
    in_field: 8 * field.number.order.lane(offset - field.offset, size, field.size()),
    in_access: 8 * machine.byte_order.lane(offset - access.offset, size, access.width),
  }
}
