// What instructions do to real bytes. Registers hold numbers here, and the byte orders are std's,
// so this shares nothing with the searches or with the symbolic check. Only claims use it.
import ./layout { Number }
import ./machine { ByteOrder, Instruction, Machine, Operation, Register }
import ./request { Field, Request }

// What a sequence starts with: the record's bytes, the pointer's offset in them, and a value to
// store in each field.
pub spec data Scene { record: List<u8>, pointer: Int, inputs: List<u64> }

// There's a register for each instruction that has run.
pub spec data State { record: List<u8>, registers: List<u64> }

pub spec fn State.register(self, register: Register) -> u64 { @registers.get(Int(register)) else 0 }

pub spec fn Scene.input(self, field: Int) -> u64 { @inputs.get(field) else 0 }

pub spec fn Scene.byte_at(self, offset: Int) -> u8 { @record.get(@pointer + offset) else 0 }

// The number that `size` bytes of the record make.
pub spec fn number_at(record: [u8], at: Int, size: Int, order: ByteOrder) -> u64 {
  if at < 0 or size < 0 or size > 8 or at + size > record.size { return 0 }

  bytes = record[at..at + size]
  u64.wrap(if order is :big { big_endian(bytes) } else { little_endian(bytes) })
}

// Byte 0 is the least significant.
pub spec fn byte_of(number: u64, byte: Int) -> u8 {
  if 0 <= byte < 8 { u8.wrap(number >> (8 * byte)) } else { 0 }
}

pub spec fn low_bits(number: u64, bits: Int) -> u64 {
  if 0 <= bits < 64 { number & ~(u64.max_value() <<% bits) } else { number }
}

// The low bits, as a number in two's complement.
pub spec fn signed(number: u64, bits: Int) -> Int {
  if 0 < bits < 64 { Int.wrap(number <<% (64 - bits)) >> (64 - bits) } else { Int.wrap(number) }
}

// What an operation gives in a register of this many bits.
pub spec fn computed(operation: Operation, number: u64, bits: Int) -> u64 {
  value = match operation {
    :shift_left(count) if 0 <= count < 64 => number <<% count
    :shift_right(count) if 0 <= count < 64 => low_bits(number, bits) >> count
    :shift_right_signed(count) if 0 <= count < 64 => u64.wrap(signed(number, bits) >> count)
    :mask(kept) => number & kept
    else => u64(0)
  }

  low_bits(value, bits)
}

pub spec fn stored(record: [u8], at: Int, size: Int, order: ByteOrder, number: u64) -> [u8] {
  claim result.size == record.size

  range_list(0, record.size).map(offset => if offset < at or offset >= at + size {
    record.get(offset) else 0
  } else if order is :big {
    byte_of(number, at + size - 1 - offset)
  } else {
    byte_of(number, offset - at)
  })
}

pub spec fn State.after(self, machine: Machine, scene: Scene, instruction: Instruction) -> State {
  order = machine.byte_order
  value = match instruction {
    :input(field) => low_bits(scene.input(field), machine.register_bits())
    :load(access) => number_at(@record, scene.pointer + access.offset, access.width, order)
    :apply(operation, source) => computed(operation, @register(source), machine.register_bits())
    :merge(left, right) => @register(left) | @register(right)
    :store(_, _) | :output(_, _) => u64(0)
  }

  record = if instruction is :store(access, source) {
    stored(@record, scene.pointer + access.offset, access.width, order, @register(source))
  } else {
    @record
  }

  State { record, registers: @registers + [value] }
}

pub spec fn run(machine: Machine, scene: Scene, instructions: [Instruction]) -> State {
  last = instructions.last() else return State { record: scene.record, registers: [] }
  run(machine, scene, instructions[..instructions.size - 1]).after(machine, scene, last)
}

pub spec fn Scene.has_bytes(self, offset: Int, size: Int) -> Bool {
  0 <= @pointer + offset and @pointer + offset + size <= @record.size
}

pub spec fn Scene.has_room_for(self, instruction: Instruction) -> Bool {
  if instruction is :load(access) | :store(access, _) { @has_bytes(access.offset, access.width) }
}

pub spec fn Scene.has_room_for_all(self, fields: [Field], instructions: [Instruction]) -> Bool {
  (every field in fields { @has_bytes(field.offset, field.size()) })
    and every instruction in instructions { @has_room_for(instruction) }
}

// Where a bit is: its byte's offset from the pointer, and its place in that byte. In a byte and in
// a value, bit 0 is the least significant.
pub spec data Spot { offset: Int, bit: Int }

// Where a bit of the field's value is kept. A big record fills each byte from its most significant
// bit, beginning with the field's most significant. A little one fills from the least.
pub spec fn spot_of(field: Field, bit: Int) -> Spot {
  match field.number.order {
    :big => {
      filled = field.number.skipped + (field.number.bits - 1 - bit)
      Spot { offset: field.offset + filled / 8, bit: 7 - filled % 8 }
    }
    :little => {
      filled = field.number.skipped + bit
      Spot { offset: field.offset + filled / 8, bit: filled % 8 }
    }
  }
}

pub spec fn is_set(record: [u8], pointer: Int, spot: Spot) -> Bool {
  has_bit(record.get(pointer + spot.offset) else 0, spot.bit)
}

// Whether the field holds the low bits of this number.
pub spec fn field_holds(record: [u8], pointer: Int, field: Field, number: u64) -> Bool {
  every bit in 0..field.number.bits {
    is_set(record, pointer, spot_of(field, bit)) == has_bit(number, bit)
  }
}

// Whether the number is the field's value, extended with zeros or its sign to fill a register.
pub spec fn Scene.is_value_of(self, machine: Machine, field: Field, number: u64) -> Bool {
  is_negative = field.number.is_signed and has_bit(number, field.number.bits - 1)
  field_holds(@record, @pointer, field, number) and every bit in field.number.bits..64 {
    has_bit(number, bit) == (is_negative and bit < machine.register_bits())
  }
}

// Whether each field is named as an output, each output has its field's value, and memory is as it
// was.
pub spec fn loads_exactly(
  machine: Machine,
  scene: Scene,
  fields: [Field],
  instructions: [Instruction],
) -> Bool {
  end = run(machine, scene, instructions)
  end.record == scene.record
    and (every position in 0..fields.size { has_output(instructions, position) })
    and every instruction in instructions {
      if instruction is :output(field, source) {
        field < fields.size and scene.is_value_of(machine, fields[field], end.register(source))
      }
    }
}

// Whether each field ends up with the low bits of its input, and every other bit is as it was.
pub spec fn stores_exactly(
  machine: Machine,
  scene: Scene,
  fields: [Field],
  instructions: [Instruction],
) -> Bool {
  end = run(machine, scene, instructions)
  end.record.size == scene.record.size
    and (every position, field in fields {
      field_holds(end.record, scene.pointer, field, scene.input(position))
    })
    and every at in 0..scene.record.size {
      every bit in 0..8 {
        has_bit(end.record[at], bit) == has_bit(scene.record[at], bit)
          or is_in_a_field(fields, Spot { offset: at - scene.pointer, bit })
      }
    }
}

// The scene as an instruction finds it, while other threads write. `records` has what the record
// holds at each instruction.
pub spec fn Scene.at(self, records: [List<u8>], moment: Int) -> Scene {
  Scene { ..self, record: records.get(moment) else @record }
}

// A run in which other threads may change any of the record before each instruction.
pub spec fn run_shared(
  machine: Machine,
  scene: Scene,
  records: [List<u8>],
  instructions: [Instruction],
) -> State {
  last = instructions.last() else return State { record: scene.record, registers: [] }
  moment = instructions.size - 1
  before = run_shared(machine, scene, records, instructions[..moment])
  State { ..before, record: scene.at(records, moment).record }.after(machine, scene, last)
}

// Whether each output is the value that its field had at one of the loads.
pub spec fn loads_unsplit(
  machine: Machine,
  scene: Scene,
  records: [List<u8>],
  fields: [Field],
  instructions: [Instruction],
) -> Bool {
  end = run_shared(machine, scene, records, instructions)
  every instruction in instructions {
    if instruction is :output(field, source) {
      field < fields.size and any moment in 0..instructions.size {
        instructions[moment] is :load(_)
          and scene.at(records, moment).is_value_of(machine, fields[field], end.register(source))
      }
    }
  }
}

// Whether a thread that looks after any instruction finds each field all old or all new.
pub spec fn stores_unsplit(
  machine: Machine,
  scene: Scene,
  fields: [Field],
  instructions: [Instruction],
) -> Bool {
  every done in 0..=instructions.size {
    scene.has_whole(fields, run(machine, scene, instructions[..done]).record)
  }
}

pub spec fn Scene.has_whole(self, fields: [Field], record: [u8]) -> Bool {
  every position, field in fields {
    @has_old(field, record) or field_holds(record, @pointer, field, @input(position))
  }
}

pub spec fn Scene.has_old(self, field: Field, record: [u8]) -> Bool {
  every bit in 0..field.number.bits {
    is_set(record, @pointer, spot_of(field, bit)) == is_set(@record, @pointer, spot_of(field, bit))
  }
}

// Whether no field is torn, whatever records of the same size the other threads leave.
pub spec fn moves_unsplit(
  machine: Machine,
  scene: Scene,
  request: Request,
  instructions: [Instruction],
) -> Bool {
  match request.direction {
    :load => every records: [List<u8>] {
      if every record in records { record.size == scene.record.size } {
        loads_unsplit(machine, scene, records, request.fields, instructions)
      }
    }
    :store => stores_unsplit(machine, scene, request.fields, instructions)
  }
}

pub spec fn has_output(instructions: [Instruction], position: Int) -> Bool {
  any instruction in instructions { instruction is :output(field, _) and field == position }
}

pub spec fn is_in_a_field(fields: [Field], spot: Spot) -> Bool {
  any field in fields {
    any bit in 0..field.number.bits { spot_of(field, bit) == spot }
  }
}

// Known answers, which a slip in the definitions above would change.
pub proof fn examples() {
  claim number_at([9, 0x12, 0x34], 1, 2, :big) == 0x1234
  claim number_at([9, 0x12, 0x34], 1, 2, :little) == 0x3412
  claim computed(:shift_left(8), 0x8122_3344, 32) == 0x2233_4400
  claim computed(:shift_right(8), 0x8122_3344, 32) == 0x0081_2233
  claim computed(:shift_right_signed(8), 0x8122_3344, 32) == 0xff81_2233
  claim computed(:mask(0x00ff_00ff), 0x8122_3344, 32) == 0x0022_0044
  claim computed(:shift_right_signed(3), 0x90, 8) == 0xf2
  claim signed(0x12_fffe, 16) == -2
}

// The first byte of an IPv4 header, and a field that crosses a byte in each order.
pub proof fn bit_field_examples() {
  spec version = Field {
    name: "",
    offset: 0,
    number: Number { bits: 4, is_signed: false, order: :big },
  }

  spec big = Field { ..version, number: Number { ..version.number, bits: 8, skipped: 4 } }
  spec little = Field { ..big, number: Number { ..big.number, order: :little } }

  claim field_holds([0x45], 0, version, 4) and not field_holds([0x45], 0, version, 5)
  claim field_holds([0x12, 0x34], 0, big, 0x23)
  claim field_holds([0x12, 0x34], 0, little, 0x41)
}
