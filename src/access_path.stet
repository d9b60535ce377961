// An access path, such as log.frames[i].samples[2*j+1].level, followed through the layouts.
import ./layout { Layouts, Member, Number, TypeId }
import ./levels { Level, are_in_bounds, are_nested, displacement }
import ./places { IndexValues, Place, Step, Subscript, locate }
import ./pointer { Index, are_in_range, distance, listed_values }
import ./remainders { Remainders, nowhere }
import ./surroundings { max_reach, shows_foreign }

// Only a number can share a byte with another thread's field.
pub type Ownership = own | shares_foreign_byte | foreign

pub type AccessPath {
  pub readonly root: Text,
  pub readonly root_type: TypeId,
  pub readonly steps: ProofOnly<List<Step>> = proof_only([]),
  pub readonly text: Text,
  pub readonly offset: Size = 0,  // From the record's start, when every index is 0.
  pub readonly ownership: Ownership = :own,
  pub readonly type_id: TypeId,
  pub readonly levels: List<Level> = [],  // From the outermost record in.
}

pub table PathError | message: Str {
  not_a_record      | "only a record has fields"
  not_an_array      | "only an array takes a subscript"
  no_such_field     | "the record has no field of this name"
  out_of_bounds     | "this subscript is past the end of the array"
  stride_too_large  | "this index's step is too large for any address space"
}

pub spec fn AccessPath.place(self, layouts: Layouts, values: IndexValues) -> Place? {
  locate(layouts, @root_type, @steps, values)
}

// Whether the path's offset and levels say just where its steps lead in these layouts, and what's
// around that.
pub spec fn AccessPath.follows(self, layouts: Layouts) -> Bool {
  are_nested(layouts, @levels, @type_id)
    and (every values: IndexValues { @is_right_at(layouts, values) })
    and every values: IndexValues { @sees_surroundings_at(layouts, values) }
}

// Whether the levels show each foreign byte near the path's place, unless that place is in one.
spec fn AccessPath.sees_surroundings_at(self, layouts: Layouts, values: IndexValues) -> Bool {
  place = @place(layouts, values) else return true
  @ownership is not :own or every from_field in -max_reach..layouts.size_of(@type_id) + max_reach {
    if layouts.marks_foreign(@root_type, place.offset + from_field) {
      shows_foreign(layouts, @levels, @type_id, from_field, values)
    }
  }
}

pub spec fn AccessPath.is_right_at(self, layouts: Layouts, values: IndexValues) -> Bool {
  place = @place(layouts, values) else return not are_in_bounds(@levels, values)
  are_in_bounds(@levels, values)
    and place.type_id == @type_id
    and place.offset == @offset + displacement(@levels, values)
}

pub fn AccessPath.new(root: Str, type_id: TypeId) -> AccessPath {
  claim result.root == root and result.root_type == type_id and result.steps.size == 0
  claim every layouts: Layouts { result.follows(layouts) }

  AccessPath { root, root_type: type_id, text: root, type_id }
}

pub fn AccessPath.enter_member(edit self, layouts: Layouts, name: Str) {
  claim if succeeds {
    @root_type == old @root_type and @steps == old @steps + [:member(name)]
  }

  claim if succeeds and (old self).follows(layouts) { @follows(layouts) }

  :record(record) = layouts.types[@type_id].shape else fail PathError.not_a_record
  member = record.member(name) else fail PathError.no_such_field
  if member.is_foreign {
    @ownership = :foreign
  } else if @ownership is :own and shares_foreign_byte(layouts, @type_id, member) {
    @ownership = :shares_foreign_byte
  }

  @descend(Level { container: @type_id, first: member.offset() }, member.type_id, ".{name}")
  @steps = proof_only(@steps + [:member(name)])
  proof layout.member_bytes(layouts, old @type_id, member)
  prove every values: IndexValues {
    if (old self).follows(layouts) { @sees_surroundings_at(layouts, values) }
  }
}

fn shares_foreign_byte(layouts: Layouts, container: TypeId, member: Member) -> Bool {
  claim if not result and layouts.shape_of(member.type_id) is some(:number(_)) {
    every offset in 0..layouts.size_of(member.type_id) {
      not layouts.marks_foreign(container, member.offset() + offset)
    }
  }

  :number(number) = layouts.types[member.type_id].shape else return false
  any byte in 0..number.size() { layouts.is_foreign(container, member.offset() + byte) }
}

pub fn AccessPath.enter_element(edit self, layouts: Layouts, subscript: Subscript) {
  claim if succeeds {
    @root_type == old @root_type and @steps == old @steps + [:element(subscript)]
  }

  claim if succeeds and (old self).follows(layouts) { @follows(layouts) }

  :array(element, length) = layouts.types[@type_id].shape else fail PathError.not_an_array
  if subscript.first >= length { fail PathError.out_of_bounds }

  element_size = layouts.types[element].size
  var level = Level { container: @type_id, first: subscript.first * element_size }
  if subscript.term is some(term) {
    level.index = term.index
    level.stride = Size.of(i128(term.scale) * element_size) else fail PathError.stride_too_large
    level.count = (length - subscript.first).ceil_div(term.scale)
  }

  @descend(level, element, "[{subscript.text()}]")
  @steps = proof_only(@steps + [:element(subscript)])
  prove level.holds(layouts, element) by {
    mul_monotonic(
      subscript.first
        + if subscript.term is some(term) { (level.count - 1) * term.scale } else { 0 },
      length - 1,
      element_size,
    )
  }

  prove every values: IndexValues {
    if (old self).follows(layouts) { @sees_surroundings_at(layouts, values) }
  } by {
    spec step = level.step_at(values)
    spec position = subscript.first + subscript.variable_part(values)
    if @place(layouts, values) is not none {
      prove step < level.count and level.offset_at(step, 0) == position * element_size
      layout.element_bytes(layouts, old @type_id, position)
      still_sees_surroundings(layouts, old self, self, values)
    }
  }

  prove every values: IndexValues {
    if (old self).is_right_at(layouts, values) { @is_right_at(layouts, values) }
  }
}

// `after` is `before` with one more level.
proof fn still_sees_surroundings(
  layouts: Layouts,
  before: AccessPath,
  after: AccessPath,
  values: IndexValues,
) {
  require after.levels.size >= 1

  spec level = after.levels[after.levels.size - 1]
  spec step = level.step_at(values)
  spec size = layouts.size_of(after.type_id)

  require after.levels == before.levels + [level],
    level.container == before.type_id,
    after.root_type == before.root_type
  require after.ownership is not :own or before.ownership is :own
  require before.sees_surroundings_at(layouts, values)
  require 0 <= step < level.count, level.offset_at(step, size) <= layouts.size_of(before.type_id)
  require if after.place(layouts, values) is some(inner) {
    before.place(layouts, values) is some(outer)
      and inner.offset == level.offset_at(step, outer.offset)
  }

  require after.ownership is not :own or every offset in 0..size {
    layouts.marks_foreign(before.type_id, level.offset_at(step, 0) + offset)
      == layouts.marks_foreign(after.type_id, offset)
  }

  claim after.sees_surroundings_at(layouts, values)
}

fn AccessPath.descend(edit self, level: Level, inner: TypeId, text: Str) {
  @levels.push(level)
  @offset += level.first
  @type_id = inner
  @text.add(text)
}

pub fn AccessPath.number(self, layouts: Layouts) -> Number? {
  :number(number) = layouts.types[@type_id].shape else return none
  number
}

// Whether the byte at this offset from the field is foreign, while these indexes are in range,
// only when they've moved the pointer by one of these distances.
pub spec fn AccessPath.is_foreign_only_at(
  self,
  layouts: Layouts,
  indexes: [Index],
  from_field: Int,
  distances: Remainders,
) -> Bool {
  every values: IndexValues {
    listed = listed_values(indexes, values)
    if are_in_range(indexes, listed)
        and @place(layouts, values) is some(place)
        and layouts.marks_foreign(@root_type, place.offset + from_field) {
      distances.covers(distance(indexes, listed))
    }
  }
}

// The pointer's distances at which the byte at this offset from the start of the field is another
// thread's. `indexes` are the whole request's, since its other paths may leave them fewer values.
pub fn AccessPath.foreign_distances(
  self,
  layouts: Layouts,
  indexes: [Index],
  from_field: Int,
) -> Remainders {
  proved require @follows(layouts)
    and @ownership is :own
    and layouts.shape_of(@type_id) is some(:number(_))
  require -max_reach <= from_field < layouts.types[@type_id].size + max_reach

  claim @is_foreign_only_at(layouts, indexes, from_field, result)

  var found = nowhere
  for region in surroundings.foreign_regions(layouts, @levels, @type_id, from_field) {
    found = found.union(region.distances(indexes))
  }

  found
}
