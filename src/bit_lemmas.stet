// What each bit of a number is, for the numbers that execution.stet defines.
import ./execution { byte_of, computed, low_bits, number_at, signed }
import ./machine { ByteOrder, Operation }

pub proof fn bits_of_byte(number: u64, lane: Int, bit: Int) {
  require 0 <= lane < 8, 0 <= bit < 8
  claim has_bit(byte_of(number, lane), bit) == has_bit(number, 8 * lane + bit) by bits
}

pub proof fn bits_of_or(left: u64, right: u64) {
  claim every bit in 0..64 {
    has_bit(left | right, bit) == (has_bit(left, bit) or has_bit(right, bit))
  } by bits
}

pub proof fn bits_of_low(number: u64, size: Int) {
  require 1 <= size <= 64
  claim every bit in 0..64 {
    has_bit(low_bits(number, size), bit) == (bit < size and has_bit(number, bit))
  } by bits
}

pub proof fn bytes_of_number(record: [u8], at: Int, size: Int, order: ByteOrder) {
  require 0 <= at, 0 <= size <= 8, at + size <= record.size
  decreases size
  claim every lane in 0..8 {
    byte_of(number_at(record, at, size, order), lane)
      == if lane >= size {
        0
      } else if order is :big {
        record[at + size - 1 - lane]
      } else {
        record[at + lane]
      }
  }

  if size > 0 {
    if order is :big {
      bytes_of_number(record, at, size - 1, order)
    } else {
      bytes_of_number(record, at + 1, size - 1, order)
    }
  }
}

pub proof fn bits_of_computed(operation: Operation, number: u64, size: Int, bit: Int) {
  require 0 <= bit < size <= 64
  require if operation is :shift_left(count) | :shift_right(count) | :shift_right_signed(count) {
    0 <= count < size
  }

  claim has_bit(computed(operation, number, size), bit) == match operation {
    :shift_left(count) => has_bit(number, bit - count)
    :shift_right(count) => bit + count < size and has_bit(number, bit + count)
    :shift_right_signed(count) => has_bit(number, min(bit + count, size - 1))
    :mask(kept) => has_bit(kept, bit) and has_bit(number, bit)
  }
}
