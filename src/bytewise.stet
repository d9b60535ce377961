// The cost of working one byte at a time, which no plan may exceed.
import ./layout { Number }
import ./machine { Machine }
import ./request { Direction, Request }

// This prices each field alone. It limits what the searches may spend, so it doesn't ask them what
// a move costs.
pub fn bytewise_cost(machine: Machine, request: Request) -> Int {
  var total = 0
  for field in request.fields {
    for byte in 0..field.size() {
      total += byte_cost(machine, request.direction, field.number, byte)
    }
  }

  total
}

// `byte` counts from the first that the number touches.
fn byte_cost(machine: Machine, direction: Direction, number: Number, byte: Int) -> Int {
  first = max(number.skipped, 8 * byte)
  bits = min(number.skipped + number.bits, 8 * byte + 8) - first

  // One of these is 0, so a shift into place leaves nothing below the bits.
  in_byte = number.order.lane(first - 8 * byte, bits, 8)
  in_value = number.order.lane(first - number.skipped, bits, number.bits)

  // What's above them is cleared by a mask, or by a shift to the top of the register and back.
  has_room_above = in_value + bits < machine.register_bits()
  var placing = Int(in_byte != in_value) * machine.shift
  if has_room_above and in_byte + bits < 8 {
    placing = min(placing + machine.mask, 2 * Int(machine.shift))
  }

  match direction {
    :load => {
      // Only a shift down from the top of the register spreads a sign.
      if has_room_above and number.is_signed and in_value + bits == number.bits {
        placing = (Int(in_byte + bits < machine.register_bits()) + 1) * machine.shift
      }

      placing + machine.loads.byte + Int(byte > 0) * machine.merge
    }
    :store => {
      keeping = Int(machine.loads.byte) + machine.mask + machine.merge
      placing + machine.stores.byte + Int(bits < 8) * keeping
    }
  }
}
