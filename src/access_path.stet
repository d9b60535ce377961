// An access path, such as log.frames[i].samples[2*j+1].level, followed through the layouts.
import ./layout { Layouts, Number, TypeId }
import ./places { IndexValues, Place, Step, Subscript, locate, value_of }

// No access that includes a byte of a field reaches farther from it than this.
pub const max_reach = 7

// One subscript's use of an index: the bytes that a step moves, and how many values stay in bounds.
pub data IndexUse { index: Text, stride: Size, count: Size }

// A record or an array on the path. The path goes on at one of `count` offsets in it.
data Level { container: TypeId, first: Size, stride: Size = 0, count: Size = 1 }

pub type AccessPath {
  pub readonly root: Text,
  pub readonly root_type: TypeId,
  pub readonly steps: ProofOnly<List<Step>> = proof_only([]),
  pub readonly text: Text,
  pub readonly offset: Size = 0,  // From the record's start, when every index is 0.
  pub readonly index_uses: List<IndexUse> = [],
  pub readonly is_foreign: Bool = false,
  pub readonly type_id: TypeId,
  levels: List<Level> = [],
}

pub table PathError | message: Str {
  not_a_record      | "only a record has fields"
  not_an_array      | "only an array takes a subscript"
  no_such_field     | "the record has no field of this name"
  out_of_bounds     | "this subscript is past the end of the array"
  stride_too_large  | "this index's step is too large for any address space"
}

pub spec fn are_in_bounds(uses: [IndexUse], values: IndexValues) -> Bool {
  every used in uses { value_of(values, used.index) < used.count }
}

pub spec fn displacement(uses: [IndexUse], values: IndexValues) -> Int {
  uses.sum(used => value_of(values, used.index) * used.stride)
}

pub spec fn AccessPath.place(self, layouts: Layouts, values: IndexValues) -> Place? {
  locate(layouts, @root_type, @steps, values)
}

// Whether the path's offset, strides and counts say just where its steps lead in these layouts.
pub spec fn AccessPath.follows(self, layouts: Layouts) -> Bool {
  every values: IndexValues { @is_right_at(layouts, values) }
}

pub spec fn AccessPath.is_right_at(self, layouts: Layouts, values: IndexValues) -> Bool {
  place = @place(layouts, values) else return not are_in_bounds(@index_uses, values)
  are_in_bounds(@index_uses, values)
    and place.type_id == @type_id
    and place.offset == @offset + displacement(@index_uses, values)
}

pub fn AccessPath.new(root: Str, type_id: TypeId) -> AccessPath {
  claim result.root == root and result.root_type == type_id and result.steps.size == 0
  claim every layouts: Layouts { result.follows(layouts) }

  AccessPath { root, root_type: type_id, text: root, type_id }
}

pub fn AccessPath.enter_member(edit self, layouts: Layouts, name: Str) {
  claim if succeeds {
    @root_type == old @root_type and @steps == old @steps + [:member(name)]
  }

  claim if succeeds and (old self).follows(layouts) { @follows(layouts) }

  :record(record) = layouts.types[@type_id].shape else fail PathError.not_a_record
  member = record.member(name) else fail PathError.no_such_field
  @descend(Level { container: @type_id, first: member.offset }, member.type_id, ".{name}")
  @steps = proof_only(@steps + [:member(name)])
  if member.is_foreign { @is_foreign = true }
  prove every values: IndexValues {
    if (old self).is_right_at(layouts, values) { @is_right_at(layouts, values) }
  }
}

pub fn AccessPath.enter_element(edit self, layouts: Layouts, subscript: Subscript) {
  claim if succeeds {
    @root_type == old @root_type and @steps == old @steps + [:element(subscript)]
  }

  claim if succeeds and (old self).follows(layouts) { @follows(layouts) }

  :array(element, length) = layouts.types[@type_id].shape else fail PathError.not_an_array
  if subscript.first >= length { fail PathError.out_of_bounds }

  element_size = layouts.types[element].size
  var level = Level { container: @type_id, first: subscript.first * element_size }
  if subscript.term is some(term) {
    level.stride = Size.of(i128(term.scale) * element_size) else fail PathError.stride_too_large
    level.count = (length - subscript.first).ceil_div(term.scale)
    @index_uses.push(IndexUse { index: term.index, stride: level.stride, count: level.count })
  }

  @descend(level, element, "[{subscript.text()}]")
  @steps = proof_only(@steps + [:element(subscript)])
  prove every values: IndexValues {
    if (old self).is_right_at(layouts, values) { @is_right_at(layouts, values) }
  }
}

fn AccessPath.descend(edit self, level: Level, inner: TypeId, text: Str) {
  @levels.push(level)
  @offset += level.first
  @type_id = inner
  @text.add(text)
}

pub fn AccessPath.number(self, layouts: Layouts) -> Number? {
  :number(number) = layouts.types[@type_id].shape else return none
  number
}

// Whether the byte at this distance from the start of the field is another thread's, at any index.
// Each subscript is taken to range over its whole array, which errs on the safe side when another
// use of the same index ties it down.
pub fn AccessPath.may_have_foreign_byte_at(self, layouts: Layouts, distance: Int) -> Bool {
  require -max_reach <= distance < layouts.types[@type_id].size + max_reach

  // Work outward. Wherever the byte falls outside a container, the next one decides.
  var undecided: List<Int> = [distance]
  for level in reverse @levels {
    size = layouts.types[level.container].size
    var outside = List<Int>()
    for inner_offset in undecided {
      for step in telling_steps(level.count) {
        offset = level.first + step * level.stride + inner_offset
        if offset < 0 or offset >= size {
          outside.push_unique(offset)
        } else if layouts.is_foreign(level.container, offset) {
          return true
        }
      }
    }

    undecided = outside
  }

  false
}

// The steps that stand for all of an array's. Every element has at least one byte, so those that
// are `max_reach` or more elements from both ends all have the same surroundings.
fn telling_steps(count: Size) -> List<Int> {
  at_each_end = max_reach + 1
  kept = min(count, 2 * at_each_end)
  List.filled_by(kept, at => if at < at_each_end { at } else { count - kept + at })
}
