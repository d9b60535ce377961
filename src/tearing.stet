// Checks that a sequence moves each field by a single access, so that no thread sees a field half
// old and half new.
part of symbolic

pub fn is_unsplit(machine: Machine, request: Request, instructions: [Instruction]) -> Bool {
  claim every scene: Scene {
    if result and scene.has_room_for_all(request.fields, instructions) {
      moves_unsplit(machine, scene, request, instructions)
    }
  }

  if not fulfills(machine, request, instructions) { return false }

  match request.direction {
    :load => has_one_load_per_output(machine, instructions)
    :store => changes_fields_whole(machine, request.fields, instructions)
  }
}

// Whether a register has what it would have if the record always held what one load found there.
spec fn comes_from(
  machine: Machine,
  scene: Scene,
  records: [List<u8>],
  instructions: [Instruction],
  register: Int,
  moment: Int,
) -> Bool {
  0 <= moment < instructions.size
    and instructions[moment] is :load(_)
    and run_shared(machine, scene, records, instructions).registers.get(register)
      == run(machine, scene.at(records, moment), instructions).registers.get(register)
}

fn has_one_load_per_output(machine: Machine, instructions: [Instruction]) -> Bool {
  claim every scene: Scene, records: [List<u8>] {
    every instruction in instructions {
      if result and instruction is :output(_, source) {
        any moment in 0..instructions.size {
          comes_from(machine, scene, records, instructions, Int(source), moment)
        }
      }
    }
  }

  var origins = List<Size?>()
  for at, instruction in instructions {
    invariant origins.size == at
    invariant every scene: Scene {
      state = run(machine, scene, instructions[..at])
      state.record == scene.record and state.registers.size == at
    }

    invariant every scene: Scene, records: [List<u8>] {
      run_shared(machine, scene, records, instructions[..at]).registers.size == at
        and every register, origin in origins {
          if origin is some(moment) {
            comes_from(machine, scene, records, instructions[..at], register, moment)
          }
        }
    }

    invariant every done in instructions[..at] {
      if done is :output(_, source) { Int(source) < at and origins[Int(source)] is not none }
    }

    if instruction is :store(_, _) { return false }
    if instruction is :output(_, source) and origins[Int(source)] is none { return false }

    origins.push(origin_of(instruction, origins))
  }

  true
}

// The position of the one load that the next register is computed from, or none if it has others.
// `origins` has the same for the registers before it.
fn origin_of(instruction: Instruction, origins: [Size?]) -> Size? {
  match instruction {
    :load(_) => origins.size
    :apply(_, source) => origins[Int(source)]
    :merge(left, right) if origins[Int(left)] == origins[Int(right)] => origins[Int(left)]
    :merge(_, _) | :input(_) | :store(_, _) | :output(_, _) => none
  }
}

// Whether each store leaves the fields that it touches all old or all new.
fn changes_fields_whole(
  machine: Machine,
  fields: OrderedFields,
  instructions: [Instruction],
) -> Bool {
  proved require machine.can_run(instructions)
  claim every scene: Scene {
    if result and scene.has_room_for_all(fields, instructions) {
      stores_unsplit(machine, scene, fields, instructions)
    }
  }

  var trace = Trace {}
  for at, instruction in instructions {
    invariant every scene: Scene {
      if scene.has_room_for_all(fields, instructions) {
        trace.names(scene, run(machine, scene, instructions[..at]))
      }
    }

    invariant every scene: Scene {
      every done in 0..=at {
        if scene.has_room_for_all(fields, instructions) {
          scene.has_whole(fields, run(machine, scene, instructions[..done]).record)
        }
      }
    }

    trace.step(machine, instruction)
    if instruction is :store(access, _) and not are_whole(trace.written, fields, access) {
      return false
    }
  }

  true
}

fn are_whole(written: Map<Int, Byte>, fields: OrderedFields, touched: Access) -> Bool {
  claim every scene: Scene, state: State {
    every position, field in fields {
      if result
          and names_record(written, scene, state.record)
          and scene.has_bytes(field.offset, field.size())
          and touched.offset < field.end()
          and field.offset < touched.end() {
        scene.has_old(field, state.record)
          or field_holds(state.record, scene.pointer, field, scene.input(position))
      }
    }
  }

  (first, end) = overlapping(fields, touched)
  every position in first..end {
    has_input(written, position, fields[position]) or is_unchanged(written, fields[position])
  }
}

// The range of the fields that have a byte in the access.
fn overlapping(fields: OrderedFields, access: Access) -> (Int, Int) {
  claim 0 <= result.0 and result.1 <= fields.size
  claim every position, field in fields {
    if access.offset < field.end() and field.offset < access.end() {
      result.0 <= position < result.1
    }
  }

  prove every later in 0..fields.size {
    every earlier in 0..later { fields[earlier].end_bit() <= fields[later].first_bit() }
  }

  (
    fields.partition_point(field => field.end() <= access.offset),
    fields.partition_point(field => field.offset < access.end()),
  )
}

fn is_unchanged(written: Map<Int, Byte>, field: Field) -> Bool {
  claim every scene: Scene, state: State {
    if result
        and names_record(written, scene, state.record)
        and scene.has_bytes(field.offset, field.size()) {
      scene.has_old(field, state.record)
    }
  }

  every bit in 0..field.number.bits {
    (offset, in_byte) = locate_bit(field, bit)
    byte_at(written, offset)[in_byte] == :original(in_byte, offset)
  }
}
