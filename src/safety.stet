// Checks where a sequence's accesses fall. The check looks only at remainders, and is proved to
// cover every real address.
import ./machine { Access, Instruction }
import ./pointer { Pointer, Room, are_in_range, distance, distances_taking }
import ./remainders { Alignment, Remainders }
import ./request { Request }

// Whether the user allows this starting address, with these values of the indexes.
pub spec fn is_permitted(pointer: Pointer, start: Int, values: [Int]) -> Bool {
  pointer.start.covers(start) and are_in_range(pointer.indexes, values)
}

pub spec fn is_aligned_as(when: Alignment, pointer: Pointer, start: Int, values: [Int]) -> Bool {
  (start + distance(pointer.indexes, values)) % when.modulus == when.remainder
}

spec fn is_aligned_and_inside(pointer: Pointer, access: Access, start: Int, values: [Int]) -> Bool {
  address = start + distance(pointer.indexes, values) + access.offset
  address % access.width == 0
    and start <= address
    and address + access.width <= start + pointer.record_size
}

spec fn is_cleared(request: Request, access: Access, values: [Int]) -> Bool {
  every offset in access.offset..access.offset + access.width {
    request.has_cleared(offset, distance(request.pointer.indexes, values))
  }
}

// Only a plan that loads fields may read another thread's bytes.
pub spec fn is_harmless(
  request: Request,
  instruction: Instruction,
  start: Int,
  values: [Int],
) -> Bool {
  match instruction {
    :load(access) => is_aligned_and_inside(request.pointer, access, start, values)
      and (request.direction is :load or is_cleared(request, access, values))
    :store(access, _) => is_aligned_and_inside(request.pointer, access, start, values)
      and is_cleared(request, access, values)
    :input(_) | :apply(_, _) | :merge(_, _) | :output(_, _) => true
  }
}

// Whether these instructions may run whenever the request's pointer is aligned as `when`.
pub fn is_safe(request: Request, when: Alignment, instructions: [Instruction]) -> Bool {
  claim every start: Int, values: [Int] {
    if result
        and is_permitted(request.pointer, start, values)
        and is_aligned_as(when, request.pointer, start, values) {
      every instruction in instructions { is_harmless(request, instruction, start, values) }
    }
  }

  remainders = request.pointer.remainders()
  distances = distances_taking(when, request.pointer.start)
  room = request.pointer.room(distances)
  prove every start: Int, values: [Int] {
    if is_permitted(request.pointer, start, values)
        and is_aligned_as(when, request.pointer, start, values) {
      moved = distance(request.pointer.indexes, values)
      distances.covers(moved)
        and request.pointer.has_room(room, values)
        and remainders.covers(start + moved)
        and when.has((start + moved) % 8)
    }
  }

  instructions.all(instruction => match instruction {
    :load(access) => fits(access, remainders, when, room)
      and (request.direction is :load or request.may_touch(access, distances))
    :store(access, _) =>
      fits(access, remainders, when, room) and request.may_touch(access, distances)
    :input(_) | :apply(_, _) | :merge(_, _) | :output(_, _) => true
  })
}

fn fits(access: Access, remainders: Remainders, when: Alignment, room: Room) -> Bool {
  claim if result {
    -room.before <= access.offset and access.offset + access.width <= room.after
  }

  claim every remainder in 0..8 {
    if result and remainders.has(remainder) and when.has(remainder) {
      (remainder + access.offset) % access.width == 0
    }
  }

  if not room.holds(access) { return false }
  for remainder in 0..8 {
    is_possible = remainders.has(remainder) and when.has(remainder)
    if is_possible and (remainder + access.offset) % access.width != 0 { return false }
  }

  true
}
