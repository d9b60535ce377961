// Looks for another thread's bytes near a field, through the records and arrays that it's nested
// in.
import ./layout { Layouts, TypeId }

// No access that includes a byte of a field reaches farther from it than this.
pub const max_reach = 7

// A record or an array on a path. The path goes on at one of `count` offsets in it.
pub data Level { container: TypeId, first: Size, stride: Size = 0, count: Size = 1 }

// Where a byte is in the container, given its offset from the part that the path goes on in.
pub spec fn Level.offset_at(self, step: Int, inner_offset: Int) -> Int {
  @first + step * @stride + inner_offset
}

// Whether each of the level's steps has room for an `inner`, and they're whole elements apart.
pub spec fn Level.holds(self, layouts: Layouts, inner: TypeId) -> Bool {
  @count >= 1
    and @offset_at(@count - 1, layouts.size_of(inner)) <= layouts.size_of(@container)
    and (@count == 1
      or layouts.shape_of(@container) is some(:array(element, _))
        and @stride >= 1
        and @stride % layouts.size_of(element) == 0)
}

// `levels` goes from the outermost record in, and the last of them holds an `inner`.
pub spec fn are_nested(layouts: Layouts, levels: [Level], inner: TypeId) -> Bool {
  level = levels.last() else return true
  level.holds(layouts, inner) and are_nested(layouts, levels[..levels.size - 1], level.container)
}

// Whether the byte at this offset from an `inner` is foreign at some step of each level.
pub spec fn may_be_foreign(layouts: Layouts, levels: [Level], inner: TypeId, offset: Int) -> Bool {
  if 0 <= offset < layouts.size_of(inner) { return layouts.marks_foreign(inner, offset) }

  level = levels.last() else return false
  any step in 0..level.count {
    may_be_foreign(
      layouts,
      levels[..levels.size - 1],
      level.container,
      level.offset_at(step, offset),
    )
  }
}

spec fn is_within_reach(layouts: Layouts, inner: TypeId, offset: Int) -> Bool {
  -max_reach <= offset < layouts.size_of(inner) + max_reach
}

spec fn is_inside(layouts: Layouts, inner: TypeId, offset: Int) -> Bool {
  0 <= offset < layouts.size_of(inner)
}

// Whether the byte at this distance from the start of a `field` is another thread's, at any index.
pub fn has_foreign_byte_at(
  layouts: Layouts,
  levels: [Level],
  field: TypeId,
  distance: Int,
) -> Bool {
  require -max_reach <= distance < layouts.types[field].size + max_reach
  proved require are_nested(layouts, levels, field)
  claim if not is_inside(layouts, field, distance)
      and may_be_foreign(layouts, levels, field, distance) {
    result
  }

  // Work outward. Wherever the byte falls outside a container, the next one decides.
  var undecided: List<Int> = [distance]
  spec var inner = field
  for at, level in reverse levels {
    invariant if not is_inside(layouts, field, distance)
        and may_be_foreign(layouts, levels, field, distance) {
      any offset in undecided {
        not is_inside(layouts, inner, offset)
          and may_be_foreign(layouts, levels[..at], inner, offset)
      }
    }

    outside = level.offsets_outside(layouts, proof_only(inner), undecided) else return true
    prove every offset in undecided {
      if not is_inside(layouts, inner, offset)
          and may_be_foreign(layouts, levels[..at + 1], inner, offset) {
        any outer in outside {
          not is_inside(layouts, level.container, outer)
            and may_be_foreign(layouts, levels[..at], level.container, outer)
        }
      }
    }

    undecided = outside
    spec inner = level.container
  }

  false
}

spec fn is_settled(layouts: Layouts, container: TypeId, offset: Int, outside: [Int]) -> Bool {
  if is_inside(layouts, container, offset) {
    not layouts.marks_foreign(container, offset)
  } else {
    outside.has(offset)
  }
}

// Where these bytes fall when they're outside the container. Returns none if one may be foreign.
fn Level.offsets_outside(
  self,
  layouts: Layouts,
  inner: ProofOnly<TypeId>,
  inner_offsets: [Int],
) -> List<Int>? {
  proved require @holds(layouts, inner)
  proved require every offset in inner_offsets { is_within_reach(layouts, inner, offset) }
  claim if result is some(outside) {
    every offset in outside { is_within_reach(layouts, @container, offset) }
  }

  claim if result is some(outside) {
    every offset in inner_offsets {
      every step in 0..@count {
        is_settled(layouts, @container, @offset_at(step, offset), outside)
      }
    }
  }

  size = layouts.types[@container].size
  steps = telling_steps(@count)
  var outside = List<Int>()
  for at, inner_offset in inner_offsets {
    invariant every offset in inner_offsets[..at] {
      every step in steps {
        is_settled(layouts, @container, @offset_at(step, offset), outside)
      }
    }

    for tried, step in steps {
      invariant every offset in outside { is_within_reach(layouts, @container, offset) }
      invariant every offset in inner_offsets[..at] {
        every done in steps {
          is_settled(layouts, @container, @offset_at(done, offset), outside)
        }
      }

      invariant every done in steps[..tried] {
        is_settled(layouts, @container, @offset_at(done, inner_offset), outside)
      }

      offset = @first + step * @stride + inner_offset
      proof mul_monotonic(step, @count - 1, @stride)
      if offset < 0 or offset >= size {
        outside.push_unique(offset)
      } else if layouts.is_foreign(@container, offset) {
        return none
      }
    }
  }

  prove every offset in inner_offsets {
    every step in 0..@count {
      is_settled(layouts, @container, @offset_at(step, offset), outside)
    }
  } by {
    if not is_telling(step, @count) {
      middle_steps_are_alike(layouts, self, inner, step, offset)
      prove steps.has(max_reach)
    } else {
      prove steps.has(step)
    }
  }

  outside
}

spec fn is_telling(step: Int, count: Int) -> Bool {
  step <= max_reach or step >= count - 1 - max_reach
}

// The steps that stand for all of an array's.
fn telling_steps(count: Size) -> List<Int> {
  claim every step in result { 0 <= step < count }
  claim every step in 0..count {
    if is_telling(step, count) { result.has(step) }
  }

  at_each_end = max_reach + 1
  kept = min(count, 2 * at_each_end)
  List.filled_by(kept, at => if at < at_each_end { at } else { count - kept + at })
}

// Every element has at least one byte, so those that are `max_reach` or more elements from both
// ends all have the same surroundings.
proof fn middle_steps_are_alike(
  layouts: Layouts,
  level: Level,
  inner: TypeId,
  step: Int,
  offset: Int,
) {
  require level.holds(layouts, inner), is_within_reach(layouts, inner, offset)
  require not is_telling(step, level.count)

  spec here = level.offset_at(step, offset)
  spec there = level.offset_at(max_reach, offset)
  claim is_inside(layouts, level.container, here) and is_inside(layouts, level.container, there)
  claim layouts.marks_foreign(level.container, here)
    == layouts.marks_foreign(level.container, there)

  // The two bytes are a whole number of elements apart.
  if layouts.shape_of(level.container) is some(:array(element, _)) {
    spec size = layouts.size_of(element)
    prove here == there + ((step - max_reach) * (level.stride / size)) * size
  }
}
