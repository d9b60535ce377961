// What each bit of a number is, for the numbers that execution.stet defines.
import ./execution { byte_of, computed, field_holds, is_set, low_bits, number_at, signed, spot_of }
import ./machine { ByteOrder, Operation }
import ./request { Field }

pub proof fn bits_of_byte(number: u64, lane: Int, bit: Int) {
  require 0 <= lane < 8, 0 <= bit < 8
  claim has_bit(byte_of(number, lane), bit) == has_bit(number, 8 * lane + bit) by bits
}

pub proof fn bits_of_low(number: u64, size: Int) {
  require 1 <= size <= 64
  claim every bit in 0..64 {
    has_bit(low_bits(number, size), bit) == (bit < size and has_bit(number, bit))
  } by bits
}

pub proof fn bytes_of_number(record: [u8], at: Int, size: Int, order: ByteOrder) {
  require 0 <= at, 0 <= size <= 8, at + size <= record.size
  decreases size
  claim every lane in 0..8 {
    byte_of(number_at(record, at, size, order), lane)
      == if lane >= size {
        0
      } else if order is :big {
        record[at + size - 1 - lane]
      } else {
        record[at + lane]
      }
  }

  if size > 0 {
    if order is :big {
      bytes_of_number(record, at, size - 1, order)
    } else {
      bytes_of_number(record, at + 1, size - 1, order)
    }
  }
}

// For a field of whole bytes, the rule for bits gives the number that std's byte orders do.
pub proof fn whole_bytes_agree(record: [u8], pointer: Int, field: Field) {
  require field.number.skipped == 0, field.number.bits % 8 == 0
  require 0 <= pointer + field.offset, pointer + field.end() <= record.size

  spec number = number_at(record, pointer + field.offset, field.size(), field.number.order)
  claim field_holds(record, pointer, field, number)

  bytes_of_number(record, pointer + field.offset, field.size(), field.number.order)
  prove every bit in 0..field.number.bits {
    is_set(record, pointer, spot_of(field, bit)) == has_bit(number, bit)
  } by {
    bits_of_byte(number, bit / 8, bit % 8)
  }
}

pub proof fn bits_of_computed(operation: Operation, number: u64, size: Int, bit: Int) {
  require 0 <= bit < size <= 64
  require if operation is :shift_left(count) | :shift_right(count) | :shift_right_signed(count) {
    0 <= count < size
  }

  claim has_bit(computed(operation, number, size), bit) == match operation {
    :shift_left(count) => has_bit(number, bit - count)
    :shift_right(count) => bit + count < size and has_bit(number, bit + count)
    :shift_right_signed(count) => has_bit(number, min(bit + count, size - 1))
    :mask(kept) => has_bit(kept, bit) and has_bit(number, bit)
  }

  if operation is :shift_right_signed(count) {
    bits_of_low(u64.wrap(signed(number, size) >> count), size)
    bits_of_signed_shift(signed(number, size), count, bit)
    bits_of_signed(number, size, min(bit + count, 63))
  }
}

proof fn bits_of_signed(number: u64, size: Int, bit: Int) {
  require 1 <= size <= 64, 0 <= bit < 64
  claim has_bit(u64.wrap(signed(number, size)), bit) == has_bit(number, min(bit, size - 1)) by bits
}

proof fn bits_of_signed_shift(number: Int, count: Int, bit: Int) {
  require Int.min_value() <= number <= Int.max_value(), 0 <= count < 64, 0 <= bit < 64
  claim has_bit(u64.wrap(number >> count), bit)
    == has_bit(u64.wrap(number), min(bit + count, 63)) by bits
}
