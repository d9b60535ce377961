// Looks for another thread's bytes near a field, through the records and arrays that it's nested
// in.
import ./layout { Layouts, TypeId }
import ./remainders { Remainders, nowhere }

// No access that includes a byte of a field reaches farther from it than this.
pub const max_reach = 7

// A record or an array on a path. The path goes on at one of `count` offsets in it.
pub data Level { container: TypeId, first: Size, stride: Size = 0, count: Size = 1 }

// Where a byte is in the container, given its offset from the part that the path goes on in.
pub spec fn Level.offset_at(self, step: Int, inner_offset: Int) -> Int {
  @first + step * @stride + inner_offset
}

// Whether each of the level's steps has room for an `inner`, and they're whole elements apart.
pub spec fn Level.holds(self, layouts: Layouts, inner: TypeId) -> Bool {
  @count >= 1
    and @offset_at(@count - 1, layouts.size_of(inner)) <= layouts.size_of(@container)
    and (@count == 1
      or layouts.shape_of(@container) is some(:array(element, _))
        and @stride >= 1
        and @stride % layouts.size_of(element) == 0)
}

// `levels` goes from the outermost record in, and the last of them holds an `inner`.
pub spec fn are_nested(layouts: Layouts, levels: [Level], inner: TypeId) -> Bool {
  level = levels.last() else return true
  level.holds(layouts, inner) and are_nested(layouts, levels[..levels.size - 1], level.container)
}

// Whether some step of each level puts the byte at `offset` from the innermost part at `place` in
// the outermost record.
pub spec fn may_lie_at(levels: [Level], offset: Int, place: Int) -> Bool {
  level = levels.last() else return offset == place
  any step in 0..level.count {
    may_lie_at(levels[..levels.size - 1], level.offset_at(step, offset), place)
  }
}

// Whether some step of each level puts the byte at `offset` from an `inner` on a foreign byte at
// `place`.
pub spec fn may_be_foreign(
  layouts: Layouts,
  levels: [Level],
  inner: TypeId,
  offset: Int,
  place: Int,
) -> Bool {
  if is_inside(layouts, inner, offset) {
    return layouts.marks_foreign(inner, offset) and may_lie_at(levels, offset, place)
  }

  level = levels.last() else return false
  any step in 0..level.count {
    may_be_foreign(
      layouts,
      levels[..levels.size - 1],
      level.container,
      level.offset_at(step, offset),
      place,
    )
  }
}

spec fn is_inside(layouts: Layouts, inner: TypeId, offset: Int) -> Bool {
  0 <= offset < layouts.size_of(inner)
}

// Where a byte may fall, from the start of some part on a path. `foreign` has the remainders of the
// offsets at which it's inside the part and another thread's.
data Findings { foreign: Remainders, outside: List<Int> }

// Whether the findings for an `inner` show that the byte may be a foreign one at `place`.
spec fn Findings.lead_to(
  self,
  layouts: Layouts,
  levels: [Level],
  inner: TypeId,
  place: Int,
) -> Bool {
  (any offset in 0..layouts.size_of(inner) {
    @foreign.covers(offset) and may_lie_at(levels, offset, place)
  })
    or any offset in @outside {
      not is_inside(layouts, inner, offset)
        and may_be_foreign(layouts, levels, inner, offset, place)
    }
}

// Where the byte at this distance from the start of a `field` is another thread's, as the
// remainders of its offsets in the outermost record.
pub fn foreign_places(
  layouts: Layouts,
  levels: [Level],
  field: TypeId,
  distance: Int,
) -> Remainders {
  require -max_reach <= distance < layouts.types[field].size + max_reach
  proved require are_nested(layouts, levels, field)
  claim every place: Int {
    if not is_inside(layouts, field, distance)
        and may_be_foreign(layouts, levels, field, distance, place) {
      result.covers(place)
    }
  }

  // Work outward. Wherever the byte falls outside a container, the next one decides.
  var findings = Findings { foreign: nowhere, outside: [distance] }
  spec var inner = field
  for at, level in reverse levels {
    invariant are_nested(layouts, levels[..at], inner)
    invariant every place: Int {
      if not is_inside(layouts, field, distance)
          and may_be_foreign(layouts, levels, field, distance, place) {
        findings.lead_to(layouts, levels[..at], inner, place)
      }
    }

    findings = level.look_around(layouts, proof_only(inner), findings)
    spec inner = level.container
  }

  findings.foreign
}

spec fn Findings.account_for(self, layouts: Layouts, container: TypeId, offset: Int) -> Bool {
  if is_inside(layouts, container, offset) {
    @foreign.covers(offset) or not layouts.marks_foreign(container, offset)
  } else {
    @outside.has(offset)
  }
}

// Turns the findings for an `inner` into those for its container.
fn Level.look_around(
  self,
  layouts: Layouts,
  inner: ProofOnly<TypeId>,
  within: Findings,
) -> Findings {
  proved require @holds(layouts, inner)
  claim every offset in 0..layouts.size_of(inner) {
    every step in 0..@count {
      if within.foreign.covers(offset) { result.foreign.covers(@offset_at(step, offset)) }
    }
  }

  claim every offset in within.outside {
    every step in 0..@count {
      result.account_for(layouts, @container, @offset_at(step, offset))
    }
  }

  var findings = Findings { foreign: nowhere, outside: [] }
  if within.foreign != nowhere {
    findings.foreign = within.foreign.moved(@first).stepped(@stride, @count)
  }

  for inner_offset in within.outside { findings.add_steps(layouts, self, inner, inner_offset) }

  findings
}

// Adds where one byte falls at each of a level's steps. It's within `max_reach` of an element, so
// only that many steps at each end can put it outside the container.
fn Findings.add_steps(
  edit self,
  layouts: Layouts,
  level: Level,
  inner: ProofOnly<TypeId>,
  inner_offset: Int,
) {
  proved require level.holds(layouts, inner)
  claim every offset in old @outside { @outside.has(offset) }
  claim every remainder in 0..8 { @foreign.has(remainder) or not (old @foreign).has(remainder) }
  claim every step in 0..level.count {
    @account_for(layouts, level.container, level.offset_at(step, inner_offset))
  }

  size = layouts.types[level.container].size
  first = level.first + inner_offset
  var low = 0, high = Int(level.count)
  while low < high and first + low * level.stride < 0 {
    @outside.push_unique(first + low * level.stride)
    low += 1
  }

  while low < high and first + (high - 1) * level.stride >= size {
    invariant every step in 0..level.count {
      offset = level.offset_at(step, inner_offset)
      low <= step < high or not is_inside(layouts, level.container, offset) and @outside.has(offset)
    }

    high -= 1
    @outside.push_unique(first + high * level.stride)
  }

  // The steps that are left are whole elements apart, so the first speaks for them all.
  if low == high { return }
  lowest = first + low * level.stride
  if layouts.is_foreign(level.container, lowest) {
    places = Remainders.modulo(8, [lowest]).stepped(level.stride, high - low)
    prove every step in low..high { places.covers(level.offset_at(step, inner_offset)) } by {
      prove places.covers_step(lowest, step - low, level.stride)
    }

    @foreign = @foreign.union(places)
  }
}
