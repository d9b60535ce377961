// Checks what a sequence computes, by running it on the names of bytes in place of their values.
// Every instruction moves whole bytes, so one such run stands for all contents of memory.
import ./machine { Access, Instruction, Machine, Operation }
import ./request { Field, Request }

type Byte =
  | zero
  | original(offset: Int)   // What memory held at this offset before the sequence ran.
  | sign_of(offset: Int)    // Eight copies of that byte's top bit.
  | bound_for(offset: Int)  // The byte of an input that belongs at this offset.
  | unknown

// The bytes in a register's lanes. Lanes that the machine doesn't have stay zero.
type Value = [Byte; 8]

const zeros: Value = [:zero; 8]

// Whether the instructions load or store each of the request's fields, and change nothing else.
pub fn fulfills(machine: Machine, request: Request, instructions: [Instruction]) -> Bool {
  if not machine.can_run(instructions) { return false }
  if request.fields.any(field => field.size > machine.register_size) { return false }

  var registers = List<Value>(), written = Map<Int, Byte>()
  var is_loaded = List.filled(request.fields.size, false)
  for instruction in instructions {
    var value = zeros
    match instruction {
      :input(field) => value = input_for(machine, request.fields[field])
      :load(access) => for offset in access.offset..access.end() {
        value[lane_of(machine, access, offset)] = written.get(offset) else :original(offset)
      }
      :apply(operation, source) => value = applied(machine, operation, registers[Int(source)])
      :merge(left, right) => value = merged(registers[Int(left)], registers[Int(right)])
      :store(access, source) => for offset in access.offset..access.end() {
        written[offset] = registers[Int(source)][lane_of(machine, access, offset)]
      }
      :output(field, source) => {
        if registers[Int(source)] != value_of(machine, request.fields[field]) { return false }
        is_loaded[field] = true
      }
    }

    registers.push(value)
  }

  match request.direction {
    :load => written.is_empty() and not is_loaded.has(false)
    :store => changes_only(request.fields, written)
  }
}

// Whether every byte of the fields has its new value, and every other byte has its old one.
fn changes_only(fields: [Field], take written: Map<Int, Byte>) -> Bool {
  for field in fields {
    for offset in field.offset..field.end() {
      if written.swap_remove(offset) != Byte.bound_for(offset) { return false }
    }
  }

  written.all((offset, byte) => byte == :original(offset))
}

fn lane_of(machine: Machine, access: Access, offset: Int) -> Int {
  machine.byte_order.lane(offset - access.offset, 1, access.width)
}

// A register with the field's bytes in its low lanes, and `above` in the others.
fn holding(machine: Machine, field: Field, above: Byte, byte_at: fn(Int) -> Byte) -> Value {
  var value = zeros
  for at in 0..field.size {
    value[machine.byte_order.lane(at, 1, field.size)] = byte_at(field.offset + at)
  }

  for lane in field.size..machine.register_size { value[lane] = above }
  value
}

fn input_for(machine: Machine, field: Field) -> Value {
  holding(machine, field, :unknown, offset => :bound_for(offset))
}

fn value_of(machine: Machine, field: Field) -> Value {
  most_significant = if machine.byte_order is :big { field.offset } else { field.end() - 1 }
  above: Byte = if field.is_signed { :sign_of(most_significant) } else { :zero }
  holding(machine, field, above, offset => :original(offset))
}

fn applied(machine: Machine, operation: Operation, source: Value) -> Value {
  lanes = machine.register_size
  var value = zeros
  for lane in 0..lanes {
    value[lane] = match operation {
      :shift_left(count) => if lane >= count { source[lane - count] } else { :zero }
      :shift_right(count) => if lane + count < lanes { source[lane + count] } else { :zero }
      :shift_right_signed(count) => if lane + count < lanes {
        source[lane + count]
      } else {
        sign(source[lanes - 1])
      }
      :mask(kept) => if (kept >> lane) & 1 == 1 { source[lane] } else { :zero }
    }
  }

  value
}

fn sign(byte: Byte) -> Byte {
  match byte {
    :zero => :zero
    :original(offset) | :sign_of(offset) => :sign_of(offset)
    :bound_for(_) | :unknown => :unknown
  }
}

fn merged(left: Value, right: Value) -> Value {
  var value = left
  for lane, byte in right {
    if byte is not :zero {
      value[lane] = if left[lane] is :zero { byte } else { :unknown }
    }
  }

  value
}
