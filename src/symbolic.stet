// Checks what a sequence computes, by running it on the names of bits in place of their values.
// Instructions only move, clear and merge bits, so one such run stands for all contents of memory.
part tearing

import ./bit_lemmas
import ./execution {
  Scene, Spot, State, byte_of, computed, field_holds, is_in_a_field, spot_of, has_output,
  loads_exactly, loads_unsplit, low_bits, moves_unsplit, number_at, run, run_shared, stored,
  stores_exactly, stores_unsplit,
}
import ./machine { Access, ByteOrder, Instruction, Machine, Operation }
import ./request { Field, OrderedFields, Request }

type Bit =
  | zero
  | original(bit: u8, offset: Int)  // A bit of the byte at this offset, before the sequence ran.
  | input(bit: u8, field: Size)     // A bit of the value to store in a field.
  | unknown

type Byte = [Bit; 8]

// The bits in a register. Those that the machine doesn't have stay zero.
type Value = [Bit; 64]

const zeros: Value = [:zero; 64]

// The registers so far, and what has been stored at each offset.
data Trace { registers: List<Value> = [], written: Map<Int, Byte> = Map() }

// Whether a name is true of a real bit.
spec fn Bit.names(self, scene: Scene, real: Bool) -> Bool {
  match self {
    :zero => not real
    :original(bit, offset) => real == has_bit(scene.byte_at(offset), bit)
    :input(bit, field) => real == has_bit(scene.input(field), bit)
    :unknown => true
  }
}

spec fn names_number(value: Value, scene: Scene, number: u64) -> Bool {
  every bit in 0..64 { value[bit].names(scene, has_bit(number, bit)) }
}

spec fn names_byte(byte: Byte, scene: Scene, real: u8) -> Bool {
  every bit in 0..8 { byte[bit].names(scene, has_bit(real, bit)) }
}

spec fn names_record(written: Map<Int, Byte>, scene: Scene, record: [u8]) -> Bool {
  record.size == scene.record.size and every at in 0..record.size {
    if written.get(at - scene.pointer) is some(byte) {
      names_byte(byte, scene, record[at])
    } else {
      record[at] == scene.record[at]
    }
  }
}

spec fn Trace.names(self, scene: Scene, state: State) -> Bool {
  @registers.size == state.registers.size
    and (every at, value in @registers { names_number(value, scene, state.registers[at]) })
    and names_record(@written, scene, state.record)
}

// Whether the instructions load or store each of the request's fields, and change nothing else.
pub fn fulfills(machine: Machine, request: Request, instructions: [Instruction]) -> Bool {
  claim if result { machine.can_run(instructions) }

  // What passes is right on real bytes, whatever the record and the values to store hold.
  claim every scene: Scene {
    if result and scene.has_room_for_all(request.fields, instructions) {
      match request.direction {
        :load => loads_exactly(machine, scene, request.fields, instructions)
        :store => stores_exactly(machine, scene, request.fields, instructions)
      }
    }
  }

  if not machine.can_run(instructions) { return false }
  if request.fields.any(field => field.number.bits > machine.register_bits()) { return false }

  var trace = Trace {}
  for at, instruction in instructions {
    invariant every scene: Scene {
      if scene.has_room_for_all(request.fields, instructions) {
        trace.names(scene, run(machine, scene, instructions[..at]))
      }
    }

    trace.step(machine, instruction)
  }

  match request.direction {
    :load => trace.has_loaded(machine, request.fields, instructions)
    :store => trace.has_stored(machine, request.fields, instructions)
  }
}

fn Trace.step(edit self, machine: Machine, instruction: Instruction) {
  proved require if instruction is :apply(operation, _) { machine.can_apply(operation) }
  claim every scene: Scene, state: State {
    if (old self).names(scene, state) and scene.has_room_for(instruction) {
      @names(scene, state.after(machine, scene, instruction))
    }
  }

  var value = zeros
  match instruction {
    :input(field) => value = input_for(machine, field)
    :load(access) => value = loaded(machine.byte_order, access, @written)
    :apply(operation, source) => value = applied(machine, operation, @registers[Int(source)])
    :merge(left, right) => value = merged(@registers[Int(left)], @registers[Int(right)])
    :store(access, source) =>
      store(machine.byte_order, access, @registers[Int(source)], edit @written)
    :output(_, _) => {}
  }

  @registers.push(value)
}

fn input_for(machine: Machine, field: Size) -> Value {
  claim every scene: Scene {
    names_number(result, scene, low_bits(scene.input(field), machine.register_bits()))
  } by {
    bit_lemmas.bits_of_low(scene.input(field), machine.register_bits())
  }

  var value = zeros
  for bit in 0..machine.register_bits() { value[bit] = :input(u8(bit), field) }
  value
}

fn byte_at(written: Map<Int, Byte>, offset: Int) -> Byte {
  claim every scene: Scene, state: State {
    if names_record(written, scene, state.record) and scene.has_bytes(offset, 1) {
      names_byte(result, scene, state.record[scene.pointer + offset])
    }
  }

  if written.get(offset) is some(byte) { return byte }

  var byte: Byte = [:zero; 8]
  for bit in 0..8 { byte[bit] = :original(u8(bit), offset) }
  byte
}

fn loaded(order: ByteOrder, access: Access, written: Map<Int, Byte>) -> Value {
  claim every scene: Scene, state: State {
    if names_record(written, scene, state.record) and scene.has_bytes(access.offset, access.width) {
      names_number(
        result,
        scene,
        number_at(state.record, scene.pointer + access.offset, access.width, order),
      )
    }
  } by {
    bit_lemmas.bytes_of_number(state.record, scene.pointer + access.offset, access.width, order)
  }

  var lanes: [Byte; 8] = [[:zero; 8]; 8]
  for lane in 0..access.width {
    invariant every scene: Scene, state: State {
      if names_record(written, scene, state.record)
          and scene.has_bytes(access.offset, access.width) {
        every done in 0..lane {
          names_byte(
            lanes[done],
            scene,
            state.record[scene.pointer + access.offset + order.lane(done, 1, access.width)],
          )
        }
      }
    }

    // A byte order maps lanes to offsets just as it maps offsets to lanes.
    lanes[lane] = byte_at(written, access.offset + order.lane(lane, 1, access.width))
  }

  joined(lanes)
}

fn joined(lanes: [Byte; 8]) -> Value {
  claim every scene: Scene, number: u64 {
    if every lane in 0..8 { names_byte(lanes[lane], scene, byte_of(number, lane)) } {
      names_number(result, scene, number)
    }
  }

  var value = zeros
  for bit in 0..64 { value[bit] = lanes[bit / 8][bit % 8] }
  value
}

fn store(order: ByteOrder, access: Access, value: Value, edit written: Map<Int, Byte>) {
  claim every scene: Scene, state: State, number: u64 {
    if names_record(old written, scene, state.record) and names_number(value, scene, number) {
      names_record(
        written,
        scene,
        stored(state.record, scene.pointer + access.offset, access.width, order, number),
      )
    }
  }

  for at in 0..access.width {
    invariant every offset: Int {
      if access.offset <= offset < access.offset + at {
        written.get(offset) == byte_in(value, order.lane(offset - access.offset, 1, access.width))
      } else {
        written.get(offset) == (old written).get(offset)
      }
    }

    written[access.offset + at] = byte_in(value, order.lane(at, 1, access.width))
  }
}

fn byte_in(value: Value, lane: Int) -> Byte {
  proved require 0 <= lane < 8
  claim every scene: Scene, number: u64 {
    if names_number(value, scene, number) { names_byte(result, scene, byte_of(number, lane)) }
  }

  var byte: Byte = [:zero; 8]
  for bit in 0..8 { byte[bit] = value[8 * lane + bit] }
  byte
}

fn applied(machine: Machine, operation: Operation, source: Value) -> Value {
  proved require machine.can_apply(operation)
  claim every scene: Scene, number: u64 {
    if names_number(source, scene, number) {
      names_number(result, scene, computed(operation, number, machine.register_bits()))
    }
  }

  var value = zeros
  for bit in 0..machine.register_bits() {
    invariant every later in bit..64 { value[later] is :zero }

    value[bit] = applied_at(machine, operation, source, bit)
  }

  value
}

fn applied_at(machine: Machine, operation: Operation, source: Value, bit: Int) -> Bit {
  proved require machine.can_apply(operation), 0 <= bit < machine.register_bits()
  claim every scene: Scene, number: u64 {
    if names_number(source, scene, number) {
      result.names(scene, has_bit(computed(operation, number, machine.register_bits()), bit))
    }
  } by {
    bit_lemmas.bits_of_computed(operation, number, machine.register_bits(), bit)
  }

  size = machine.register_bits()
  match operation {
    :shift_left(count) => if bit >= count { source[bit - count] } else { :zero }
    :shift_right(count) => if bit + count < size { source[bit + count] } else { :zero }
    :shift_right_signed(count) => source[min(bit + count, size - 1)]
    :mask(kept) => if (kept >> bit) & 1 == 1 { source[bit] } else { :zero }
  }
}

fn merged(left: Value, right: Value) -> Value {
  claim every scene: Scene, one: u64, other: u64 {
    if names_number(left, scene, one) and names_number(right, scene, other) {
      names_number(result, scene, one | other)
    }
  }

  var value = left
  for at, bit in right {
    if bit is not :zero {
      value[at] = if left[at] is :zero { bit } else { :unknown }
    }
  }

  value
}

// Whether nothing was stored, every field is named as an output, and every output is right.
fn Trace.has_loaded(self, machine: Machine, fields: [Field], instructions: [Instruction]) -> Bool {
  proved require every field in fields { field.number.bits <= machine.register_bits() }
  claim every scene: Scene {
    if result
        and scene.has_room_for_all(fields, instructions)
        and @names(scene, run(machine, scene, instructions)) {
      loads_exactly(machine, scene, fields, instructions)
    }
  }

  var is_loaded = List.filled(fields.size, false)
  for at, instruction in instructions {
    invariant every position in 0..fields.size {
      if is_loaded[position] { has_output(instructions, position) }
    }

    invariant every done in instructions[..at] {
      is_right_output(machine, fields, done, @registers)
    }

    :output(field, source) = instruction else continue
    if not holds(machine, @registers[Int(source)], fields[field]) { return false }
    is_loaded[field] = true
  }

  @written.is_empty() and not is_loaded.has(false)
}

spec fn is_right_output(
  machine: Machine,
  fields: [Field],
  instruction: Instruction,
  registers: [Value],
) -> Bool {
  if instruction is :output(field, source) {
    field < fields.size
      and Int(source) < registers.size
      and names_only(machine, registers[Int(source)], fields[field])
  }
}

spec fn names_only(machine: Machine, value: Value, field: Field) -> Bool {
  every scene: Scene, number: u64 {
    if names_number(value, scene, number) and scene.has_bytes(field.offset, field.size()) {
      scene.is_value_of(machine, field, number)
    }
  }
}

// Whether a register has the field's bits at its low end, and zeros or its sign above them.
fn holds(machine: Machine, value: Value, field: Field) -> Bool {
  proved require field.number.bits <= machine.register_bits()
  claim if result { names_only(machine, value, field) }

  every bit in 0..64 {
    if bit < field.number.bits or field.number.is_signed and bit < machine.register_bits() {
      (offset, in_byte) = locate_bit(field, min(bit, field.number.bits - 1))
      value[bit] == :original(in_byte, offset)
    } else {
      value[bit] is :zero
    }
  }
}

// The byte that has this bit of a field's value, and which of its bits that is.
fn locate_bit(field: Field, bit: Int) -> (Int, u8) {
  proved require 0 <= bit < field.number.bits
  claim spot_of(field, bit) == Spot { offset: result.0, bit: result.1 }
  claim field.offset <= result.0 < field.end() and result.1 < 8

  order = field.number.order
  filled = field.number.skipped + order.lane(bit, 1, field.number.bits)
  (field.offset + filled / 8, u8(order.lane(filled % 8, 1, 8)))
}

// Whether every bit of the fields has its new value, and every other bit has its old one.
fn Trace.has_stored(self, machine: Machine, fields: [Field], instructions: [Instruction]) -> Bool {
  claim every scene: Scene {
    if result
        and scene.has_room_for_all(fields, instructions)
        and @names(scene, run(machine, scene, instructions)) {
      stores_exactly(machine, scene, fields, instructions)
    }
  }

  if instructions.any(instruction => instruction is :output(_, _)) { return false }

  (every position, field in fields { has_input(@written, position, field) })
    and every offset, byte in @written { changes_only_fields(fields, offset, byte) }
}

fn has_input(written: Map<Int, Byte>, position: Size, field: Field) -> Bool {
  claim every scene: Scene, state: State {
    if result
        and names_record(written, scene, state.record)
        and scene.has_bytes(field.offset, field.size()) {
      field_holds(state.record, scene.pointer, field, scene.input(position))
    }
  }

  every bit in 0..field.number.bits {
    (offset, in_byte) = locate_bit(field, bit)
    written.get(offset) is some(byte) and byte[in_byte] == :input(u8(bit), position)
  }
}

fn changes_only_fields(fields: [Field], offset: Int, byte: Byte) -> Bool {
  claim every bit in 0..8 {
    if result {
      byte[bit] == :original(u8(bit), offset) or is_in_a_field(fields, Spot { offset, bit })
    }
  }

  every at in 0..8 {
    if byte[at] is :input(bit, position) {
      fields.get(position) is some(field)
        and bit < field.number.bits
        and locate_bit(field, bit) == (offset, u8(at))
    } else {
      byte[at] == :original(u8(at), offset)
    }
  }
}
