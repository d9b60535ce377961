// The records and arrays that a path goes through. They give both how its indexes move the pointer,
// and what's around its field.
import ./layout { Layouts, TypeId }
import ./places { IndexValues, value_of }

// A record or an array on a path. The path goes on at one of `count` offsets in it, which `index`
// chooses. The first of them is at `first`, and they're `stride` bytes apart.
pub data Level {
  container: TypeId,
  first: Size,
  index: Text? = none,
  stride: Size = 0,
  count: Size = 1,
}

pub spec fn Level.step_at(self, values: IndexValues) -> Int {
  if @index is some(name) { value_of(values, name) } else { 0 }
}

// Where a byte is in the container, given its offset from the part that the path goes on in.
pub spec fn Level.offset_at(self, step: Int, inner_offset: Int) -> Int {
  @first + step * @stride + inner_offset
}

// Whether each of the level's steps has room for an `inner`, and they're whole elements apart.
pub spec fn Level.holds(self, layouts: Layouts, inner: TypeId) -> Bool {
  @count >= 1
    and @offset_at(@count - 1, layouts.size_of(inner)) <= layouts.size_of(@container)
    and (@count == 1
      or layouts.shape_of(@container) is some(:array(element, _))
        and @stride >= 1
        and @stride % layouts.size_of(element) == 0)
}

// `levels` goes from the outermost record in, and the last of them holds an `inner`.
pub spec fn are_nested(layouts: Layouts, levels: [Level], inner: TypeId) -> Bool {
  level = levels.last() else return true
  level.holds(layouts, inner) and are_nested(layouts, levels[..levels.size - 1], level.container)
}

// Whether each index has a value that keeps its subscripts in bounds.
pub spec fn are_in_bounds(levels: [Level], values: IndexValues) -> Bool {
  every level in levels {
    if level.index is some(name) { value_of(values, name) < level.count }
  }
}

// How far these values of the indexes move the end of the path.
pub spec fn displacement(levels: [Level], values: IndexValues) -> Int {
  levels.sum(level => level.step_at(values) * level.stride)
}
