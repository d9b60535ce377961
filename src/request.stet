// A group of fields to load or store together, with all that the planner has to know of the record.
import ./access_path { AccessPath, max_reach }
import ./layout { Layouts, Number, NumberSize }
import ./machine { Access }
import ./pointer { Index, Pointer }
import ./remainders { Remainders }

pub type Direction = load | store

// `offset` is from the request's pointer.
pub data Field { name: Text, offset: Size, size: NumberSize, is_signed: Bool = false }

pub fn Field.end(self) -> Int { @offset + @size }

pub data Request {
  direction: Direction,
  pointer: Pointer,
  fields: List<Field>,

  // The offsets near a store's fields that aren't another thread's at any index. A store touches no
  // others, so a byte that was never looked at is safe from it.
  cleared: Set<Int> = Set(),
} where every at in 1..fields.size { fields[at - 1].end() <= fields[at].offset }

pub fn Request.has_cleared(self, access: Access) -> Bool {
  claim result
    == every offset in access.offset..access.offset + access.width { @cleared.has(offset) }

  for offset in access.offset..access.end() {
    if not @cleared.has(offset) { return false }
  }

  true
}

// Each case holds the paths that it's about.
pub type RequestError =
  | different_pointers(Text, Text)
  | repeated(Text)
  | foreign_store(Text)
  | stride_too_large(Text)

pub fn RequestError.message(self) -> Text {
  match self {
    :different_pointers(first, other) =>
      "{other} isn't at a fixed distance from {first}, so it needs its own request"
    :repeated(path) => "{path} is listed twice"
    :foreign_store(path) => "{path} is another thread's, so it can't be stored"
    :stride_too_large(path) => "an index's step in {path} is too large for any address space"
  }
}

// `start` and `record_size` describe the record in which the first path begins.
pub fn Request.new(
  layouts: Layouts,
  direction: Direction,
  start: Remainders,
  record_size: Size,
  take paths: List<AccessPath>,
) -> Request {
  require paths.size >= 1, every path in paths { path.number(layouts) is not none }

  pointer = Pointer { start, record_size, indexes: shared_indexes(paths) }
  paths.sort_by_int(path => path.offset)

  var fields = List<Field>()
  for path in paths {
    if fields.last()?.offset == path.offset { fail RequestError.repeated(path.text) }
    if direction is :store and path.is_foreign { fail RequestError.foreign_store(path.text) }
    number = number_of(layouts, path)
    fields.push(Field {
      name: path.text,
      offset: path.offset,
      size: number.size,
      is_signed: number.is_signed,
    })
  }

  cleared = if direction is :store { cleared_offsets(layouts, paths) } else { Set<Int>() }
  Request { direction, pointer, fields, cleared }
}

fn number_of(layouts: Layouts, path: AccessPath) -> Number {
  path.number(layouts) else panic("a request's paths end at numbers")
}

// Each index takes the values that keep all of its subscripts in bounds, in all of the paths.
fn shared_indexes(paths: [AccessPath]) -> List<Index> {
  first = paths[0]
  strides = strides_of(first)
  var counts = Map<Text, Size>()
  for path in paths {
    if path.root != first.root or strides_of(path) != strides {
      fail RequestError.different_pointers(first.text, path.text)
    }

    for used in path.index_uses {
      edit count = counts.get_or_insert(used.index, used.count)
      count = min(count, used.count)
    }
  }

  strides.map((name, stride) => Index { name, stride, count: counts[name] })
}

fn strides_of(path: AccessPath) -> Map<Text, Size> {
  var strides = Map<Text, Size>()
  for used in path.index_uses {
    edit stride = strides.get_or_insert(used.index, 0)
    stride = Size.of(stride + used.stride) else fail RequestError.stride_too_large(path.text)
  }

  strides
}

// A path can err only by suspecting too much, so a byte is safe once any path has cleared it.
fn cleared_offsets(layouts: Layouts, paths: [AccessPath]) -> Set<Int> {
  var cleared = Set<Int>()
  for path in paths {
    for distance in -max_reach..number_of(layouts, path).size + max_reach {
      offset = path.offset + distance
      if cleared.has(offset) { continue }
      if not path.may_have_foreign_byte_at(layouts, distance) { cleared.add(offset) }
    }
  }

  cleared
}
