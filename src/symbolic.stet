// Checks what a sequence computes, by running it on the names of bytes in place of their values.
// Every instruction moves whole bytes, so one such run stands for all contents of memory.
import ./byte_lemmas { sign_byte }
import ./execution {
  Scene, State, byte_of, computed, has_output, is_in_a_field, loads_exactly, low_bytes, number_at,
  run, stored, stores_exactly,
}
import ./machine { Access, ByteOrder, Instruction, Machine, Operation }
import ./request { Field, Request }

type Byte =
  | zero
  | original(offset: Int)         // What memory held at this offset before the sequence ran.
  | sign_of(offset: Int)          // Eight copies of that byte's top bit.
  | input(field: Size, lane: u8)  // A byte of the value to store in a field.
  | unknown

// The bytes in a register's lanes. Lanes that the machine doesn't have stay zero.
type Value = [Byte; 8]

const zeros: Value = [:zero; 8]

// The registers so far, and what has been stored at each offset.
data Trace { registers: List<Value> = [], written: Map<Int, Byte> = Map() }

// Whether a name is true of a real byte.
spec fn Byte.names(self, scene: Scene, real: u8) -> Bool {
  match self {
    :zero => real == 0
    :original(offset) => real == scene.byte_at(offset)
    :sign_of(offset) => real == sign_byte(scene.byte_at(offset))
    :input(field, lane) => real == byte_of(scene.input(field), lane)
    :unknown => true
  }
}

spec fn names_number(value: Value, scene: Scene, number: u64) -> Bool {
  every lane in 0..8 { value[lane].names(scene, byte_of(number, lane)) }
}

spec fn names_record(written: Map<Int, Byte>, scene: Scene, record: [u8]) -> Bool {
  record.size == scene.record.size and every at in 0..record.size {
    if written.get(at - scene.pointer) is some(byte) {
      byte.names(scene, record[at])
    } else {
      record[at] == scene.record[at]
    }
  }
}

spec fn Trace.names(self, scene: Scene, state: State) -> Bool {
  @registers.size == state.registers.size
    and (every at, value in @registers { names_number(value, scene, state.registers[at]) })
    and names_record(@written, scene, state.record)
}

// Whether the instructions load or store each of the request's fields, and change nothing else.
pub fn fulfills(machine: Machine, request: Request, instructions: [Instruction]) -> Bool {
  claim if result { machine.can_run(instructions) }

  // What passes is right on real bytes, whatever the record and the values to store hold.
  claim every scene: Scene {
    if result and scene.has_room_for_all(request.fields, instructions) {
      match request.direction {
        :load => loads_exactly(machine, scene, request.fields, instructions)
        :store => stores_exactly(machine, scene, request.fields, instructions)
      }
    }
  }

  if not machine.can_run(instructions) { return false }
  if request.fields.any(field => field.size > machine.register_size) { return false }

  var trace = Trace {}
  for at, instruction in instructions {
    invariant every scene: Scene {
      if scene.has_room_for_all(request.fields, instructions) {
        trace.names(scene, run(machine, scene, instructions[..at]))
      }
    }

    trace.step(machine, instruction)
  }

  match request.direction {
    :load => trace.has_loaded(machine, request.fields, instructions)
    :store => trace.has_stored(machine, request.fields, instructions)
  }
}

fn Trace.step(edit self, machine: Machine, instruction: Instruction) {
  proved require if instruction is :apply(operation, _) { machine.can_apply(operation) }
  claim every scene: Scene, state: State {
    if (old self).names(scene, state) and scene.has_room_for(instruction) {
      @names(scene, state.after(machine, scene, instruction))
    }
  }

  var value = zeros
  match instruction {
    :input(field) => value = input_for(machine, field)
    :load(access) => value = loaded(machine.byte_order, access, @written)
    :apply(operation, source) => value = applied(machine, operation, @registers[Int(source)])
    :merge(left, right) => value = merged(@registers[Int(left)], @registers[Int(right)])
    :store(access, source) =>
      store(machine.byte_order, access, @registers[Int(source)], edit @written)
    :output(_, _) => {}
  }

  @registers.push(value)
}

fn input_for(machine: Machine, field: Size) -> Value {
  claim every scene: Scene {
    names_number(result, scene, low_bytes(scene.input(field), machine.register_size))
  } by {
    byte_lemmas.bytes_of_low(scene.input(field), machine.register_size)
  }

  var value = zeros
  for lane in 0..machine.register_size { value[lane] = :input(field, u8(lane)) }
  value
}

fn loaded(order: ByteOrder, access: Access, written: Map<Int, Byte>) -> Value {
  claim every scene: Scene, state: State {
    if names_record(written, scene, state.record) and scene.has_bytes(access.offset, access.width) {
      names_number(
        result,
        scene,
        number_at(state.record, scene.pointer + access.offset, access.width, order),
      )
    }
  } by {
    byte_lemmas.bytes_of_number(state.record, scene.pointer + access.offset, access.width, order)
  }

  var value = zeros
  for lane in 0..access.width {
    invariant every done in 0..8 {
      if done >= lane {
        value[done] is :zero
      } else if written.get(access.offset + order.lane(done, 1, access.width)) is some(byte) {
        value[done] == byte
      } else {
        value[done] is :original(from) and from == access.offset + order.lane(done, 1, access.width)
      }
    }

    // A byte order maps lanes to offsets just as it maps offsets to lanes.
    offset = access.offset + order.lane(lane, 1, access.width)
    value[lane] = written.get(offset) else :original(offset)
  }

  value
}

fn store(order: ByteOrder, access: Access, value: Value, edit written: Map<Int, Byte>) {
  claim every scene: Scene, state: State, number: u64 {
    if names_record(old written, scene, state.record) and names_number(value, scene, number) {
      names_record(
        written,
        scene,
        stored(state.record, scene.pointer + access.offset, access.width, order, number),
      )
    }
  }

  for at in 0..access.width {
    invariant every offset: Int {
      if access.offset <= offset < access.offset + at {
        written.get(offset) == value[order.lane(offset - access.offset, 1, access.width)]
      } else {
        written.get(offset) == (old written).get(offset)
      }
    }

    written[access.offset + at] = value[order.lane(at, 1, access.width)]
  }
}

fn applied(machine: Machine, operation: Operation, source: Value) -> Value {
  proved require machine.can_apply(operation)
  claim every scene: Scene, number: u64 {
    if names_number(source, scene, number) {
      names_number(result, scene, computed(operation, number, machine.register_size))
    }
  }

  var value = zeros
  for lane in 0..machine.register_size {
    invariant every later in lane..8 { value[later] is :zero }

    value[lane] = applied_at(machine, operation, source, lane)
  }

  prove every number: u64 {
    every lane in machine.register_size..8 {
      byte_of(computed(operation, number, machine.register_size), lane) == 0
    }
  }

  value
}

fn applied_at(machine: Machine, operation: Operation, source: Value, lane: Int) -> Byte {
  proved require machine.can_apply(operation), 0 <= lane < machine.register_size
  claim every scene: Scene, number: u64 {
    if names_number(source, scene, number) {
      result.names(scene, byte_of(computed(operation, number, machine.register_size), lane))
    }
  } by {
    byte_lemmas.bytes_of_computed(operation, number, machine.register_size)
  }

  lanes = machine.register_size
  match operation {
    :shift_left(count) => if lane >= count { source[lane - count] } else { :zero }
    :shift_right(count) => if lane + count < lanes { source[lane + count] } else { :zero }
    :shift_right_signed(count) => if lane + count < lanes {
      source[lane + count]
    } else {
      sign(source[lanes - 1])
    }
    :mask(kept) => if (kept >> lane) & 1 == 1 { source[lane] } else { :zero }
  }
}

fn sign(byte: Byte) -> Byte {
  match byte {
    :zero => :zero
    :original(offset) | :sign_of(offset) => :sign_of(offset)
    :input(_, _) | :unknown => :unknown
  }
}

fn merged(left: Value, right: Value) -> Value {
  claim every scene: Scene, one: u64, other: u64 {
    if names_number(left, scene, one) and names_number(right, scene, other) {
      names_number(result, scene, one | other)
    }
  } by {
    byte_lemmas.bytes_of_or(one, other)
  }

  var value = left
  for lane, byte in right {
    invariant every each in 0..8 {
      value[each]
        == if each >= lane or right[each] is :zero {
          left[each]
        } else if left[each] is :zero {
          right[each]
        } else {
          Byte.unknown
        }
    }

    if byte is not :zero {
      value[lane] = if left[lane] is :zero { byte } else { :unknown }
    }
  }

  value
}

// Whether nothing was stored, every field is named as an output, and every output is right.
fn Trace.has_loaded(self, machine: Machine, fields: [Field], instructions: [Instruction]) -> Bool {
  proved require every field in fields { field.size <= machine.register_size }
  claim every scene: Scene {
    if result
        and scene.has_room_for_all(fields, instructions)
        and @names(scene, run(machine, scene, instructions)) {
      loads_exactly(machine, scene, fields, instructions)
    }
  }

  var is_loaded = List.filled(fields.size, false)
  for at, instruction in instructions {
    invariant every position in 0..fields.size {
      if is_loaded[position] { has_output(instructions, position) }
    }

    invariant every done in instructions[..at] {
      is_right_output(machine, fields, done, @registers)
    }

    :output(field, source) = instruction else continue
    if not holds(machine, @registers[Int(source)], fields[field]) { return false }
    is_loaded[field] = true
  }

  @written.is_empty() and not is_loaded.has(false)
}

spec fn is_right_output(
  machine: Machine,
  fields: [Field],
  instruction: Instruction,
  registers: [Value],
) -> Bool {
  if instruction is :output(field, source) {
    field < fields.size
      and Int(source) < registers.size
      and names_only(machine, registers[Int(source)], fields[field])
  }
}

spec fn names_only(machine: Machine, value: Value, field: Field) -> Bool {
  every scene: Scene, number: u64 {
    if names_number(value, scene, number) and scene.has_bytes(field.offset, field.size) {
      number == scene.value_of(machine, field)
    }
  }
}

// Whether a register has the field's bytes in its low lanes, and zeros or its sign in the others.
fn holds(machine: Machine, value: Value, field: Field) -> Bool {
  proved require field.size <= machine.register_size
  claim if result { names_only(machine, value, field) }

  order = machine.byte_order
  most_significant = field.offset + order.lane(field.size - 1, 1, field.size)
  is_right = every lane in 0..8 {
    value[lane]
      == if lane < field.size {
        Byte.original(field.offset + order.lane(lane, 1, field.size))
      } else if field.is_signed and lane < machine.register_size {
        Byte.sign_of(most_significant)
      } else {
        Byte.zero
      }
  }

  prove every scene: Scene, number: u64 {
    if is_right
        and names_number(value, scene, number)
        and scene.has_bytes(field.offset, field.size) {
      number == scene.value_of(machine, field)
    }
  } by {
    byte_lemmas.bytes_of_field(machine, scene, field)
    byte_lemmas.same_bytes(number, scene.value_of(machine, field))
  }

  is_right
}

spec fn has_input(
  order: ByteOrder,
  written: Map<Int, Byte>,
  position: Int,
  field: Field,
  count: Int,
) -> Bool {
  every lane in 0..count {
    written.get(field.offset + if order is :big { field.size - 1 - lane } else { lane })
        is some(:input(from, from_lane))
      and from == position
      and from_lane == lane
  }
}

// Whether every byte of the fields has its new value, and every other byte has its old one.
fn Trace.has_stored(self, machine: Machine, fields: [Field], instructions: [Instruction]) -> Bool {
  claim every scene: Scene {
    if result
        and scene.has_room_for_all(fields, instructions)
        and @names(scene, run(machine, scene, instructions)) {
      stores_exactly(machine, scene, fields, instructions)
    }
  } by {
    spec record = run(machine, scene, instructions).record
    prove every position, field in fields {
      number_at(record, scene.pointer + field.offset, field.size, machine.byte_order)
        == low_bytes(scene.input(position), field.size)
    } by {
      input_is_stored(machine.byte_order, @written, scene, record, position, field)
    }
  }

  if instructions.any(instruction => instruction is :output(_, _)) { return false }

  order = machine.byte_order
  var others = copy @written
  for position, field in fields {
    invariant lacks_only_fields(others, @written, fields)

    for lane in 0..field.size {
      invariant has_input(order, @written, position, field, lane)

      offset = field.offset + order.lane(lane, 1, field.size)
      if others.swap_remove(offset) != Byte.input(position, u8(lane)) { return false }
    }
  }

  others.all((offset, byte) => byte == :original(offset))
}

proof fn input_is_stored(
  order: ByteOrder,
  written: Map<Int, Byte>,
  scene: Scene,
  record: [u8],
  position: Int,
  field: Field,
) {
  require names_record(written, scene, record), scene.has_bytes(field.offset, field.size)
  require has_input(order, written, position, field, field.size)

  spec number = number_at(record, scene.pointer + field.offset, field.size, order)
  claim number == low_bytes(scene.input(position), field.size)

  byte_lemmas.bytes_of_number(record, scene.pointer + field.offset, field.size, order)
  byte_lemmas.bytes_of_low(scene.input(position), field.size)
  byte_lemmas.same_bytes(number, low_bytes(scene.input(position), field.size))
}

spec fn lacks_only_fields(left: Map<Int, Byte>, all: Map<Int, Byte>, fields: [Field]) -> Bool {
  every offset: Int {
    left.get(offset) == all.get(offset) or not left.has(offset) and is_in_a_field(fields, offset)
  }
}
