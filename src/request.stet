// A group of fields to load or store together, with all that the planner has to know of the record.
import ./access_path { AccessPath }
import ./indexing { shared_indexes }
import ./layout { Layouts, Number }
import ./machine { Access }
import ./places { IndexValues }
import ./pointer { Index, Pointer, are_in_range, distance, listed_values }
import ./remainders { Remainders, anywhere, nowhere }
import ./request_error { RequestError }
import ./surroundings { max_reach }

pub type Direction = load | store

// `offset` is from the request's pointer.
pub data Field { name: Text, offset: Size, number: Number }

pub fn Field.size(self) -> Int { @number.size() }

pub fn Field.end(self) -> Int { @offset + @size() }

pub fn Field.first_bit(self) -> Int { 8 * @offset + @number.skipped }

pub fn Field.end_bit(self) -> Int { @first_bit() + @number.bits }

pub type OrderedFields = List<Field>
  where every at in 1..it.size { it[at - 1].end_bit() <= it[at].first_bit() }

pub data Request {
  direction: Direction,
  pointer: Pointer,
  fields: OrderedFields,
  is_unsplit: Bool = false,  // Whether each field has to be moved by a single access.

  // For each offset near a store's fields, the pointer's distances at which that byte is another
  // thread's. A store touches no other offsets, so a byte that was never looked at is safe from it.
  // The top of surroundings.stet says how this is found and used.
  suspected: Map<Int, Remainders> = Map(),
}

// The same request, of a record that starts at other remainders.
pub fn Request.starting_at(self, start: Remainders) -> Request {
  Request { ..self, pointer: Pointer { ..@pointer, start } }
}

// The pointer's distances at which this access may touch another thread's byte.
pub fn Request.suspects(self, access: Access) -> Remainders {
  claim every remainder in 0..8 {
    result.has(remainder) == any offset in access.offset..access.offset + access.width {
      not @has_cleared(offset, remainder)
    }
  }

  var distances = nowhere
  for offset in access.offset..access.end() {
    more = @suspected.get(offset) else return anywhere
    if more != nowhere { distances = distances.union(more) }
  }

  distances
}

// Whether a store may make this access at all of these distances.
pub fn Request.may_touch(self, access: Access, distances: Remainders) -> Bool {
  claim every moved: Int {
    if result and distances.covers(moved) {
      every offset in access.offset..access.offset + access.width { @has_cleared(offset, moved) }
    }
  }

  not @suspects(access).overlaps(distances)
}

// Whether a store may touch the byte at this offset when the pointer has moved this distance.
pub spec fn Request.has_cleared(self, offset: Int, moved: Int) -> Bool {
  @suspected.get(offset) is some(distances) and not distances.covers(moved)
}

// Whether the pointer's indexes take just the values that keep all of the paths in bounds, and it's
// then the same distance before each path's place as that path's constant offset.
pub spec fn moves_with(
  indexes: [Index],
  layouts: Layouts,
  paths: [AccessPath],
  values: IndexValues,
) -> Bool {
  listed = listed_values(indexes, values)
  are_in_range(indexes, listed) == (every path in paths { path.place(layouts, values) is not none })
    and every path in paths {
      if are_in_range(indexes, listed) and path.place(layouts, values) is some(place) {
        place.type_id == path.type_id and place.offset == distance(indexes, listed) + path.offset
      }
    }
}

pub spec fn Field.is_for(self, layouts: Layouts, path: AccessPath) -> Bool {
  layouts.shape_of(path.type_id) is some(:number(number))
    and @name == path.text
    and @offset == path.offset
    and @number == number
}

// Whether the byte at this offset from the pointer is nobody else's, wherever all paths are in
// bounds, except at these distances.
pub spec fn is_foreign_only_at(
  layouts: Layouts,
  paths: [AccessPath],
  indexes: [Index],
  offset: Int,
  distances: Remainders,
) -> Bool {
  any path in paths {
    path.is_foreign_only_at(layouts, indexes, offset - path.offset, distances)
  }
}

// `start` is what's known of the address of the record in which the first path begins.
pub fn Request.new(
  layouts: Layouts,
  direction: Direction,
  start: Remainders,
  take paths: List<AccessPath>,
  is_unsplit: Bool = false,
) -> Request {
  require paths.size >= 1, every path in paths { path.number(layouts) is not none }
  proved require every path in paths {
    path.follows(layouts) and (path.root != paths[0].root or path.root_type == paths[0].root_type)
  }

  claim if succeeds {
    result.direction == direction
      and result.pointer.start == start
      and result.is_unsplit == is_unsplit
  }

  claim if succeeds {
    every path in old paths {
      result.pointer.record_size == layouts.size_of(path.root_type)
    }
  }

  claim if succeeds {
    every values: IndexValues {
      moves_with(result.pointer.indexes, layouts, old paths, values)
    }
  }

  // There's a field for each path, and for nothing else.
  claim if succeeds {
    every path in old paths {
      any field in result.fields { field.is_for(layouts, path) }
    }
  }

  claim if succeeds {
    every field in result.fields {
      any path in old paths { field.is_for(layouts, path) }
    }
  }

  // A byte that's cleared for a store at some distance isn't another thread's there.
  claim if succeeds {
    every offset, distances in result.suspected {
      is_foreign_only_at(layouts, old paths, result.pointer.indexes, offset, distances)
    }
  }

  record_size = layouts.types[paths[0].root_type].size
  pointer = Pointer { start, record_size, indexes: shared_indexes(paths) }
  paths.sort_by_int(path => 8 * path.offset + number_of(layouts, path).skipped)

  var fields = List<Field>()
  for at, path in paths {
    invariant fields.size == at
      and every done in 0..at { fields[done].is_for(layouts, paths[done]) }

    invariant direction is :load or every done in 0..at { paths[done].ownership is :own }

    field = Field { name: path.text, offset: path.offset, number: number_of(layouts, path) }
    if fields.last()?.first_bit() == field.first_bit() { fail RequestError.repeated(path.text) }
    if direction is :store {
      match path.ownership {
        :own => {}
        :shares_foreign_byte => fail RequestError.shared_byte_store(path.text)
        :foreign => fail RequestError.foreign_store(path.text)
      }
    }

    fields.push(field)
  }

  suspected = if direction is :store {
    suspected_near(layouts, paths, pointer.indexes)
  } else {
    Map<Int, Remainders>()
  }

  Request { direction, pointer, fields, is_unsplit, suspected }
}

fn number_of(layouts: Layouts, path: AccessPath) -> Number {
  path.number(layouts) else panic("a request's paths end at numbers")
}

// The paths move together, so any one that's near a byte can speak for it.
fn suspected_near(layouts: Layouts, paths: [AccessPath], indexes: [Index]) -> Map<Int, Remainders> {
  proved require every path in paths {
    path.follows(layouts)
      and path.ownership is :own
      and layouts.shape_of(path.type_id) is some(:number(_))
  }

  claim every offset, distances in result {
    is_foreign_only_at(layouts, paths, indexes, offset, distances)
  }

  var suspected = Map<Int, Remainders>()
  for path in paths {
    for from_field in -max_reach..number_of(layouts, path).size() + max_reach {
      offset = path.offset + from_field
      if suspected.has(offset) { continue }
      suspected[offset] = path.foreign_distances(layouts, indexes, from_field)
    }
  }

  suspected
}
