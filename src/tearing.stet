// Checks that a sequence moves each field by a single access, so that no thread sees a field half
// old and half new.
part of symbolic

pub fn is_unsplit(machine: Machine, request: Request, instructions: [Instruction]) -> Bool {
  if not fulfills(machine, request, instructions) { return false }

  match request.direction {
    :load => has_one_load_per_output(instructions)
    :store => changes_fields_whole(machine, request.fields, instructions)
  }
}

fn has_one_load_per_output(instructions: [Instruction]) -> Bool {
  var origins = List<Size?>()
  for instruction in instructions {
    if instruction is :store(_, _) { return false }
    if instruction is :output(_, source) and origins[Int(source)] is none { return false }

    origins.push(origin_of(instruction, origins))
  }

  true
}

// The position of the one load that the next register is computed from, or none if it has others.
// `origins` has the same for the registers before it.
fn origin_of(instruction: Instruction, origins: [Size?]) -> Size? {
  match instruction {
    :load(_) => origins.size
    :apply(_, source) => origins[Int(source)]
    :merge(left, right) if origins[Int(left)] == origins[Int(right)] => origins[Int(left)]
    :merge(_, _) | :input(_) | :store(_, _) | :output(_, _) => none
  }
}

// Whether each store leaves the fields that it touches all old or all new.
fn changes_fields_whole(
  machine: Machine,
  fields: OrderedFields,
  instructions: [Instruction],
) -> Bool {
  var trace = Trace {}
  for instruction in instructions {
    trace.step(machine, instruction)
    if instruction is :store(access, _) and not are_whole(trace.written, fields, access) {
      return false
    }
  }

  true
}

fn are_whole(written: Map<Int, Byte>, fields: OrderedFields, touched: Access) -> Bool {
  first = fields.partition_point(field => field.end() <= touched.offset)
  end = fields.partition_point(field => field.offset < touched.end())
  every position in first..end {
    has_input(written, position, fields[position]) or is_unchanged(written, fields[position])
  }
}

fn is_unchanged(written: Map<Int, Byte>, field: Field) -> Bool {
  every bit in 0..field.number.bits {
    (offset, in_byte) = locate_bit(field, bit)
    byte_at(written, offset)[in_byte] == :original(in_byte, offset)
  }
}
