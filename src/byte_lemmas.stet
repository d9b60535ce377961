// What each byte of a number is, for the numbers that execution.stet defines.
import ./execution { Scene, byte_of, computed, low_bytes, mask_of, number_at, signed }
import ./machine { ByteOrder, Lanes, Machine, Operation }
import ./request { Field }

// Eight copies of a byte's top bit.
pub spec fn sign_byte(byte: u8) -> u8 {
  if byte >= 128 { 255 } else { 0 }
}

pub proof fn same_bytes(one: u64, other: u64) {
  require every lane in 0..8 { byte_of(one, lane) == byte_of(other, lane) }
  claim one == other by bits
}

pub proof fn bytes_of_or(left: u64, right: u64) {
  claim every lane in 0..8 {
    byte_of(left | right, lane) == byte_of(left, lane) | byte_of(right, lane)
  } by bits
}

pub proof fn bytes_of_low(number: u64, size: Int) {
  require 1 <= size <= 8
  claim every lane in 0..8 {
    byte_of(low_bytes(number, size), lane) == if lane < size { byte_of(number, lane) } else { 0 }
  } by bits
}

pub proof fn bytes_of_signed(number: u64, size: Int, count: Int) {
  require 1 <= size <= 8, 0 <= count < 8
  claim every lane in 0..8 {
    byte_of(u64.wrap(signed(number, size) >> (8 * count)), lane)
      == if lane + count < size {
        byte_of(number, lane + count)
      } else {
        sign_byte(byte_of(number, size - 1))
      }
  } by bits
}

pub proof fn bytes_of_shifts(number: u64, count: Int) {
  require 0 <= count < 8
  claim every lane in 0..8 {
    byte_of(number <<% (8 * count), lane) == byte_of(number, lane - count)
  } by bits

  claim every lane in 0..8 {
    byte_of(number >> (8 * count), lane) == byte_of(number, lane + count)
  } by bits
}

pub proof fn bytes_of_masked(number: u64, kept: Lanes) {
  claim every lane in 0..8 {
    byte_of(number & mask_of(kept), lane)
      == if (kept >> lane) & 1 == 1 { byte_of(number, lane) } else { 0 }
  } by bits
}

pub proof fn bytes_of_number(record: [u8], at: Int, size: Int, order: ByteOrder) {
  require 0 <= at, 0 <= size <= 8, at + size <= record.size
  decreases size
  claim every lane in 0..8 {
    byte_of(number_at(record, at, size, order), lane)
      == if lane >= size {
        0
      } else if order is :big {
        record[at + size - 1 - lane]
      } else {
        record[at + lane]
      }
  }

  if size > 0 {
    if order is :big {
      bytes_of_number(record, at, size - 1, order)
    } else {
      bytes_of_number(record, at + 1, size - 1, order)
    }
  }
}

pub proof fn bytes_of_computed(operation: Operation, number: u64, size: Int) {
  require 1 <= size <= 8
  require if operation is :shift_left(count) | :shift_right(count) | :shift_right_signed(count) {
    0 <= count < size
  }

  claim every lane in 0..8 {
    byte_of(computed(operation, number, size), lane) == match operation {
      _ if lane >= size => 0
      :shift_left(count) => byte_of(number, lane - count)
      :shift_right(count) => if lane + count < size { byte_of(number, lane + count) } else { 0 }
      :shift_right_signed(count) => if lane + count < size {
        byte_of(number, lane + count)
      } else {
        sign_byte(byte_of(number, size - 1))
      }
      :mask(kept) => if (kept >> lane) & 1 == 1 { byte_of(number, lane) } else { 0 }
    }
  }

  if operation is :shift_left(count) {
    bytes_of_shifts(number, count)
    bytes_of_low(number <<% (8 * count), size)
  }

  if operation is :shift_right(count) {
    bytes_of_low(number, size)
    bytes_of_shifts(low_bytes(number, size), count)
    bytes_of_low(low_bytes(number, size) >> (8 * count), size)
  }

  if operation is :shift_right_signed(count) {
    bytes_of_signed(number, size, count)
    bytes_of_low(u64.wrap(signed(number, size) >> (8 * count)), size)
  }

  if operation is :mask(kept) {
    bytes_of_masked(number, kept)
    bytes_of_low(number & mask_of(kept), size)
  }
}

pub proof fn bytes_of_field(machine: Machine, scene: Scene, field: Field) {
  require field.size <= machine.register_size, scene.has_bytes(field.offset, field.size)

  spec is_big = machine.byte_order is :big
  claim every lane in 0..8 {
    byte_of(scene.value_of(machine, field), lane)
      == if lane < field.size {
        scene.byte_at(field.offset + if is_big { field.size - 1 - lane } else { lane })
      } else if field.is_signed and lane < machine.register_size {
        sign_byte(scene.byte_at(field.offset + if is_big { 0 } else { field.size - 1 }))
      } else {
        0
      }
  }

  spec number =
    number_at(scene.record, scene.pointer + field.offset, field.size, machine.byte_order)
  bytes_of_number(scene.record, scene.pointer + field.offset, field.size, machine.byte_order)
  bytes_of_signed(number, field.size, 0)
  bytes_of_low(u64.wrap(signed(number, field.size)), machine.register_size)
}
