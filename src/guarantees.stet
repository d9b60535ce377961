// The rules that a user relies on, in terms of the job's own layouts and paths. They join the
// claims on `Request.new` to those on `planner.plan`, so a gap between the two would show here.
import ./access_path { AccessPath }
import ./execution { Scene, loads_exactly, moves_unsplit, stores_exactly }
import ./layout { Layouts, TypeId }
import ./machine { Machine }
import ./places { IndexValues }
import ./planner
import ./pointer { distance, listed_values }
import ./remainders { Remainders }
import ./request { Direction, Field, Request, moves_with }
import ./safety

// A value of type `root` at some address, and values for the indexes of some paths into it.
spec data Situation { layouts: Layouts, root: TypeId, address: Int, values: IndexValues }

// Whether the job allows this address, and all of the paths are in bounds.
spec fn Situation.suits(self, start: Remainders, paths: [AccessPath]) -> Bool {
  start.covers(@address) and every path in paths {
    path.root_type == @root and path.follows(@layouts) and path.place(@layouts, @values) is not none
  }
}

// The address that a plan calls `p`.
spec fn Situation.pointer(self, request: Request) -> Int {
  @address + distance(request.pointer.indexes, listed_values(request.pointer.indexes, @values))
}

// Whether the path leads to the field's number, at the field's offset from `p`.
spec fn Situation.leads_to(self, path: AccessPath, p: Int, field: Field) -> Bool {
  path.place(@layouts, @values) is some(place)
    and @layouts.shape_of(place.type_id) is some(:number(number))
    and field.name == path.text
    and field.number == number
    and p + field.offset == @address + place.offset
}

spec fn Situation.is_aligned_and_inside(self, at: Int, width: Int) -> Bool {
  width >= 1
    and at % width == 0
    and @address <= at
    and at + width <= @address + @layouts.size_of(@root)
}

spec fn Situation.has_foreign_byte_in(self, at: Int, width: Int) -> Bool {
  any byte in at..at + width { @is_foreign(byte) }
}

spec fn Situation.is_foreign(self, at: Int) -> Bool { @layouts.marks_foreign(@root, at - @address) }

spec fn Situation.is_safe(
  self,
  direction: Direction,
  p: Int,
  instruction: machine.Instruction,
) -> Bool {
  match instruction {
    :load(access) => @is_aligned_and_inside(p + access.offset, access.width)
      and (direction is :load or not @has_foreign_byte_in(p + access.offset, access.width))
    :store(access, _) => @is_aligned_and_inside(p + access.offset, access.width)
      and not @has_foreign_byte_in(p + access.offset, access.width)
    :input(_) | :apply(_, _) | :merge(_, _) | :output(_, _) => true
  }
}

// Wherever the record may start, and whatever indexes keep the paths in bounds, the plan's fields
// are where the paths lead, and it has a case to run. Each access of that case is aligned and
// inside the record, and a store's are on no byte in which the layouts mark a bit as foreign.
pub proof fn plans_are_safe(
  machine: Machine,
  direction: Direction,
  start: Remainders,
  paths: List<AccessPath>,
  is_unsplit: Bool,
  at: Situation,
) {
  require paths.size >= 1, at.suits(start, paths)
  require every path in paths { path.number(at.layouts) is not none }
  claim if Request(at.layouts, direction, start, paths, is_unsplit) returns request
      and planner.plan(machine, request) returns plan {
    p = at.pointer(request)
    (every path in paths {
      any field in request.fields { at.leads_to(path, p, field) }
    })
      and (every field in request.fields {
        any path in paths { at.leads_to(path, p, field) }
      })
      and (any case in plan.cases { p % case.when.modulus == case.when.remainder })
      and every case in plan.cases {
        if p % case.when.modulus == case.when.remainder {
          every instruction in case.sequence.instructions { at.is_safe(direction, p, instruction) }
        }
      }
  }

  if Request(at.layouts, direction, start, paths, is_unsplit) returns request
      and planner.plan(machine, request) returns plan {
    spec listed = listed_values(request.pointer.indexes, at.values)
    spec p = at.pointer(request)
    prove moves_with(request.pointer.indexes, at.layouts, paths, at.values)
    prove every value in listed { 0 <= value <= 1 << 56 }

    // Only an address's remainder matters, so this covers addresses that are too large for an Int.
    spec low = at.address % 8
    prove safety.is_permitted(request.pointer, low, listed)
    prove every case in plan.cases {
      safety.is_aligned_as(case.when, request.pointer, low, listed)
        == (p % case.when.modulus == case.when.remainder)
    }

    prove request.pointer.record_size == at.layouts.size_of(at.root)
    prove every offset, distances in request.suspected {
      distances.covers(p - at.address) or not at.is_foreign(p + offset)
    }

    prove every case in plan.cases {
      every instruction in case.sequence.instructions {
        if p % case.when.modulus == case.when.remainder { at.is_safe(direction, p, instruction) }
      }
    } by {
      harmless_is_safe(at, request, instruction)
    }
  }
}

// Whatever the record holds, the case that runs is made of the machine's instructions. It loads
// exactly the fields' values, or stores exactly the inputs in them, and changes no other bit. If
// the request is unsplit, no thread sees one of its fields half old and half new.
pub proof fn plans_are_right(
  machine: Machine,
  direction: Direction,
  start: Remainders,
  paths: List<AccessPath>,
  is_unsplit: Bool,
  at: Situation,
  scene: Scene,
) {
  require paths.size >= 1, at.suits(start, paths)
  require every path in paths { path.number(at.layouts) is not none }
  require scene.record.size == at.layouts.size_of(at.root)
  claim if Request(at.layouts, direction, start, paths, is_unsplit) returns request
      and planner.plan(machine, request) returns plan {
    p = at.pointer(request)
    every case in plan.cases {
      if p % case.when.modulus == case.when.remainder and scene.pointer == p - at.address {
        machine.can_run(case.sequence.instructions) and match direction {
          :load => loads_exactly(machine, scene, request.fields, case.sequence.instructions)
          :store => stores_exactly(machine, scene, request.fields, case.sequence.instructions)
        }
      }
    }
  }

  claim if Request(at.layouts, direction, start, paths, is_unsplit) returns request
      and planner.plan(machine, request) returns plan {
    p = at.pointer(request)
    every case in plan.cases {
      if is_unsplit
          and p % case.when.modulus == case.when.remainder
          and scene.pointer == p - at.address {
        moves_unsplit(machine, scene, request, case.sequence.instructions)
      }
    }
  }

  plans_are_safe(machine, direction, start, paths, is_unsplit, at)
  prove every path in paths {
    if path.place(at.layouts, at.values) is some(place) {
      0 <= place.offset and place.offset + at.layouts.size_of(place.type_id) <= scene.record.size
    }
  } by {
    places.place_is_inside(at.layouts, at.root, path.steps, at.values)
  }

  if Request(at.layouts, direction, start, paths, is_unsplit) returns request
      and planner.plan(machine, request) returns plan
      and scene.pointer == at.pointer(request) - at.address {
    prove every field in request.fields { scene.has_bytes(field.offset, field.size()) }
    prove every case in plan.cases {
      if at.pointer(request) % case.when.modulus == case.when.remainder {
        scene.has_room_for_all(request.fields, case.sequence.instructions)
      }
    }
  }
}

proof fn harmless_is_safe(at: Situation, request: Request, instruction: machine.Instruction) {
  spec p = at.pointer(request)
  spec listed = listed_values(request.pointer.indexes, at.values)

  require at.address >= 0, request.pointer.record_size == at.layouts.size_of(at.root)
  require every offset, distances in request.suspected {
    distances.covers(p - at.address) or not at.is_foreign(p + offset)
  }

  require safety.is_harmless(request, instruction, at.address % 8, listed)

  claim at.is_safe(request.direction, p, instruction)

  if instruction is :load(access) | :store(access, _) {
    if request.direction is :store or instruction is :store(_, _) {
      prove every byte in p + access.offset..p + access.offset + access.width {
        not at.is_foreign(byte)
      } by {
        prove request.has_cleared(byte - p, p - at.address)
      }
    }
  }
}
