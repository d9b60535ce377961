// Looks for another thread's bytes near a field, through the records and arrays that it's nested
// in. That's the first of the steps that decide how far a store may reach:
//
// 1. For one byte near a stored field, `foreign_regions` finds the values of the indexes at which
//    it's another thread's. They're a list of regions, which regions.stet defines.
// 2. `Region.distances` turns each region into the distances that the pointer has then moved from
//    the record's start. Only their remainders by 8 are kept.
// 3. `Request.suspected` holds those distances for each byte within `max_reach` of a field. It's
//    worked out once, since it doesn't depend on where the record starts.
// 4. Each case of a plan runs at only some distances, which are in its `Known`. `stores.reach_of`
//    takes the widest aligned access that's inside the record at all of them, and has no byte
//    that's suspected at any. That's the reach, and the store and the loads of its kept bits stay
//    in it.
// 5. `site.obstacles` changes no reach, and only saves time. It lists the distances that forbid
//    each access, so that cases which may use the same accesses can share one search.
//
// `safety.is_safe` then checks the finished plan against `Request.suspected` again.
//
// A distance is always a move of the pointer. A byte's place is an offset, such as `from_field`.
import ./layout { Layouts, TypeId }
import ./levels { Level, are_nested }
import ./places { IndexValues }
import ./regions { Limit, Region, Span }

// No access that includes a byte of a field reaches farther from it than this.
pub const max_reach = 7

// Whether the levels show a foreign byte at `offset` from an `inner`, at these values of the
// indexes.
pub spec fn shows_foreign(
  layouts: Layouts,
  levels: [Level],
  inner: TypeId,
  offset: Int,
  values: IndexValues,
) -> Bool {
  if is_inside(layouts, inner, offset) { return layouts.marks_foreign(inner, offset) }

  level = levels.last() else return false
  step = level.step_at(values)
  step < level.count
    and shows_foreign(
      layouts,
      levels[..levels.size - 1],
      level.container,
      level.offset_at(step, offset),
      values,
    )
}

spec fn is_inside(layouts: Layouts, inner: TypeId, offset: Int) -> Bool {
  0 <= offset < layouts.size_of(inner)
}

// Throughout the region, the byte is at this offset from the start of some part on a path.
data Sighting { offset: Int, region: Region }

// Where a byte is inside some part on a path and another thread's, and where it's outside the part.
// Each sighting has the field at its own place near an end of the part, so there are at most
// `max_reach` of them.
data Findings { foreign: List<Region>, outside: List<Sighting> }

spec fn Findings.are_foreign_at(self, values: IndexValues) -> Bool {
  any region in @foreign { region.has(values) }
}

// Whether, at these values, the byte has been found to be foreign, or is sighted outside the
// `inner` at a place that the remaining levels show to be foreign.
spec fn Findings.may_be_foreign_at(
  self,
  layouts: Layouts,
  levels: [Level],
  inner: TypeId,
  values: IndexValues,
) -> Bool {
  @are_foreign_at(values) or any sighting in @outside {
    sighting.region.has(values)
      and not is_inside(layouts, inner, sighting.offset)
      and shows_foreign(layouts, levels, inner, sighting.offset, values)
  }
}

// The values of the indexes at which the byte at this offset from the start of a `field` is
// another thread's. Any that put a subscript out of bounds mean nothing.
pub fn foreign_regions(
  layouts: Layouts,
  levels: [Level],
  field: TypeId,
  from_field: Int,
) -> List<Region> {
  require -max_reach <= from_field < layouts.types[field].size + max_reach
  proved require are_nested(layouts, levels, field)
  claim every values: IndexValues {
    if not is_inside(layouts, field, from_field)
        and shows_foreign(layouts, levels, field, from_field, values) {
      any region in result { region.has(values) }
    }
  }

  // Work outward. Wherever the byte falls outside a container, the next one decides.
  var findings = Findings {
    foreign: [],
    outside: [Sighting { offset: from_field, region: Region {} }],
  }

  spec var inner = field
  for at, level in reverse levels {
    invariant are_nested(layouts, levels[..at], inner)
    invariant every values: IndexValues {
      if not is_inside(layouts, field, from_field)
          and shows_foreign(layouts, levels, field, from_field, values) {
        findings.may_be_foreign_at(layouts, levels[..at], inner, values)
      }
    }

    findings.look_around(layouts, level, proof_only(inner))
    spec inner = level.container
  }

  findings.foreign
}

// Whether the findings have the byte at this offset from the container, at these values: as
// foreign, if it's inside and marked so, or as a sighting, if it's outside.
spec fn Findings.has_recorded_byte(
  self,
  layouts: Layouts,
  container: TypeId,
  offset: Int,
  values: IndexValues,
) -> Bool {
  if is_inside(layouts, container, offset) {
    @are_foreign_at(values) or not layouts.marks_foreign(container, offset)
  } else {
    any sighting in @outside { sighting.offset == offset and sighting.region.has(values) }
  }
}

// Whether these findings for a level's container have a sighted byte at each of the level's steps.
spec fn Findings.has_recorded_every_step(
  self,
  layouts: Layouts,
  level: Level,
  sighting: Sighting,
) -> Bool {
  every values: IndexValues {
    step = level.step_at(values)
    if sighting.region.has(values) and step < level.count {
      @has_recorded_byte(layouts, level.container, level.offset_at(step, sighting.offset), values)
    }
  }
}

// The same for just the steps at each end, beyond those that are `left`. They have to put the byte
// outside the container.
spec fn Findings.has_recorded_end_steps(
  self,
  layouts: Layouts,
  level: Level,
  sighting: Sighting,
  left: Span,
) -> Bool {
  every values: IndexValues {
    step = level.step_at(values)
    offset = level.offset_at(step, sighting.offset)
    if sighting.region.has(values) and step < level.count and not left.has(step) {
      not is_inside(layouts, level.container, offset)
        and @has_recorded_byte(layouts, level.container, offset, values)
    }
  }
}

// Turns the findings for an `inner` into those for its container.
fn Findings.look_around(edit self, layouts: Layouts, level: Level, inner: ProofOnly<TypeId>) {
  from level
  proved require level.holds(layouts, inner)
  claim every region in old @foreign { @foreign.has(region) }
  claim every sighting in old @outside { @has_recorded_every_step(layouts, level, sighting) }

  for sighting in replace(edit @outside, []) { @add_steps(layouts, level, inner, sighting) }
}

// Adds where one byte falls at each of a level's steps. It's within `max_reach` of an element, so
// only that many steps at each end can put it outside the container.
fn Findings.add_steps(
  edit self,
  layouts: Layouts,
  level: Level,
  inner: ProofOnly<TypeId>,
  sighting: Sighting,
) {
  from level, sighting
  proved require level.holds(layouts, inner)
  claim every region in old @foreign { @foreign.has(region) }
  claim every earlier in old @outside { @outside.has(earlier) }
  claim @has_recorded_every_step(layouts, level, sighting)

  size = layouts.types[level.container].size
  first = level.first + sighting.offset
  steps = steps_in(level, sighting.region)
  var low = steps.first, high = steps.end
  while low < high and first + low * level.stride < 0 {
    @outside.push(sighting_at(level, low, sighting))
    low += 1
  }

  while low < high and first + (high - 1) * level.stride >= size {
    invariant @has_recorded_end_steps(layouts, level, sighting, Span { first: low, end: high })

    high -= 1
    @outside.push(sighting_at(level, high, sighting))
  }

  // The steps that are left are whole elements apart, so the first speaks for them all.
  if low < high and layouts.is_foreign(level.container, first + low * level.stride) {
    @foreign.push(narrowed(level, copy sighting.region, Span { first: low, end: high }))
  }
}

fn steps_in(level: Level, region: Region) -> Span {
  if level.index is some(name) {
    region.span_of(name, level.count)
  } else {
    Span { first: 0, end: 1 }
  }
}

// The same byte, seen from the container at one of the level's steps.
fn sighting_at(level: Level, step: Size, within: Sighting) -> Sighting {
  Sighting {
    offset: level.first + step * level.stride + within.offset,
    region: narrowed(level, within.region, Span { first: step, end: step + 1 }),
  }
}

// The part of the region that takes these steps, which have to be among its own. An index with no
// choice isn't listed, which keeps a region small however deep the path is.
fn narrowed(level: Level, take region: Region, steps: Span) -> Region {
  claim every values: IndexValues {
    if (old region).has(values) and steps.has(level.step_at(values)) { result.has(values) }
  }

  if level.count > 1 and level.index is some(name) {
    region.limits.push(Limit { index: name, span: steps })
  }

  region
}
