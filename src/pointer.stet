// The pointer that a plan works from: a record's starting address, plus a stride for each step of
// each index. The constant part of a path isn't in it, but in the offsets of the accesses.
//
// Its distance is how far it is from the record's start. A set of remainders that's called
// `distances` stands for all values of the indexes at which the distance leaves one of them.
import ./machine { Access }
import ./places { IndexValues, value_of }
import ./remainders { Alignment, Remainders, advanced, steps_repeat }

// An index that takes each value from 0 up to, but not including, `count`.
pub data Index { name: Text, stride: Size, count: Size } where count >= 1

pub data Pointer { start: Remainders, record_size: Size, indexes: List<Index> }

// The values of these indexes, in their order.
pub spec fn listed_values(indexes: [Index], values: IndexValues) -> [Int] {
  indexes.map(index => value_of(values, index.name))
}

// Whether `values` has a value in range for each index.
pub spec fn are_in_range(indexes: [Index], values: [Int]) -> Bool {
  values.size >= indexes.size and every at, index in indexes { 0 <= values[at] < index.count }
}

// How far the pointer is from the record's start when the indexes have these values.
pub spec fn distance(indexes: [Index], values: [Int]) -> Int {
  last = indexes.last() else return 0
  earlier = indexes.size - 1
  distance(indexes[..earlier], values) + (values.get(earlier) else 0) * last.stride
}

pub fn Pointer.remainders(self) -> Remainders {
  // No remainder is missed, at any permitted start and any indexes.
  claim every address: Int, values: [Int] {
    if @start.covers(address) and are_in_range(@indexes, values) {
      result.covers(address + distance(@indexes, values))
    }
  }

  var reached = @start
  for at, index in @indexes {
    invariant every address: Int, values: [Int] {
      if @start.covers(address) and are_in_range(@indexes, values) {
        reached.covers(address + distance(@indexes[..at], values))
      }
    }

    reached = reached.stepped(index.stride, index.count)
    prove every address: Int, values: [Int] {
      if @start.covers(address) and are_in_range(@indexes, values) {
        reached.covers(address + distance(@indexes[..at + 1], values))
      }
    } by {
      spec element = address + distance(@indexes[..at], values)
      prove reached.covers_step(element % 8, values[at], index.stride)
    }
  }

  reached
}

// The distances at which some one of these starts puts the pointer at an address aligned as `when`.
pub fn distances_taking(when: Alignment, start: Remainders) -> Remainders {
  claim every address: Int, moved: Int {
    if start.covers(address) and moved >= 0 and (address + moved) % when.modulus == when.remainder {
      result.covers(moved)
    }
  }

  var is_needed = [false; 8]
  for address in 0..8 {
    invariant every done in 0..address {
      if start.has(done) { is_needed[(8 + when.remainder - done) % when.modulus] }
    }

    if start.has(address) {
      is_needed[(8 + when.remainder - address) % when.modulus] = true
    }
  }

  Remainders.matching(moved => is_needed[moved % when.modulus])
}

// How many of the record's bytes are sure to lie before the pointer, and how many from it on.
pub data Room { before: Int, after: Int }

pub fn Room.holds(self, access: Access) -> Bool {
  -@before <= access.offset and access.end() <= @after
}

pub spec fn Pointer.has_room(self, room: Room, values: [Int]) -> Bool {
  room.before <= distance(@indexes, values) <= @record_size - room.after
}

// The room that there is at all of these distances.
pub fn Pointer.room(self, distances: Remainders) -> Room {
  claim every values: [Int] {
    if are_in_range(@indexes, values) {
      moved = distance(@indexes, values)
      moved >= 0 and if distances.covers(moved) { @has_room(result, values) }
    }
  }

  var least = Room { before: @record_size, after: @record_size }
  for remainder, room in @rooms() {
    if distances.has(remainder) {
      least = Room { before: min(least.before, room.before), after: min(least.after, room.after) }
    }
  }

  least
}

// The room at each remainder of the distance. One that no indexes give forbids nothing.
pub fn Pointer.rooms(self) -> [Room; 8] {
  claim every values: [Int] {
    if are_in_range(@indexes, values) {
      moved = distance(@indexes, values)
      moved >= 0 and @has_room(result[moved % 8], values)
    }
  }

  var shortest = no_steps, farthest = 0
  for at, index in @indexes {
    invariant every values: [Int] {
      if are_in_range(@indexes, values) {
        moved = distance(@indexes[..at], values)
        shortest.covers(moved) and shortest.covers(farthest - moved)
      }
    }

    spec before = farthest
    shortest = shortest.stepped(index)
    farthest += (index.count - 1) * index.stride
    prove every values: [Int] {
      if are_in_range(@indexes, values) {
        moved = distance(@indexes[..at + 1], values)
        shortest.covers(moved) and shortest.covers(farthest - moved)
      }
    } by {
      spec so_far = distance(@indexes[..at], values)
      prove shortest.covers_step(so_far, values[at], index.stride)
      prove shortest.covers_step(before - so_far, index.count - 1 - values[at], index.stride)
    }
  }

  // Counting down from the last indexes gives the same distances as counting up from the first.
  var rooms = [Room { before: @record_size, after: @record_size }; 8]
  for remainder in 0..8 {
    from_first = shortest.by_remainder[remainder] else continue
    from_last = shortest.by_remainder[(farthest - remainder).floor_mod(8)]
      else panic("the same indexes give both")
    rooms[remainder] = Room { before: from_first, after: @record_size - farthest + from_last }
  }

  rooms
}

// The shortest distance with each remainder that some indexes can move the pointer.
data Shortest { by_remainder: [Int?; 8] }

const no_steps = Shortest { by_remainder: [0, none, none, none, none, none, none, none] }

spec fn Shortest.covers(self, moved: Int) -> Bool {
  moved >= 0 and @by_remainder[moved % 8] is some(least) and least <= moved
}

spec fn Shortest.covers_step(self, moved: Int, steps: Int, stride: Int) -> Bool {
  @covers(moved + steps * stride)
}

// Whether `longer` allows for this many steps on from the shortest distance that leaves `from`.
spec fn Shortest.leads_to(self, longer: Shortest, from: Int, steps: Int, stride: Int) -> Bool {
  if @by_remainder[from.floor_mod(8)] is some(so_far) {
    longer.by_remainder[advanced(from, steps, stride)] is some(least)
      and least <= so_far + steps * stride
  }
}

// Eight steps lead back to the same remainder, so more of them never give a shortest distance.
fn Shortest.stepped(self, index: Index) -> Shortest {
  claim every moved: Int, steps: Int {
    if @covers(moved) and 0 <= steps < index.count {
      result.covers_step(moved, steps, index.stride)
    }
  } by {
    steps_repeat(moved, steps, index.stride)
  }

  var longer = Shortest { by_remainder: [none; 8] }
  for steps in 0..min(index.count, 8) {
    invariant every done in 0..steps {
      every from in 0..8 { @leads_to(longer, from, done, index.stride) }
    }

    for from in 0..8 {
      so_far = @by_remainder[from] else continue
      moved = so_far + steps * index.stride
      to = (from + steps * index.stride) % 8
      longer.by_remainder[to] = min(longer.by_remainder[to] else moved, moved)
    }
  }

  longer
}
