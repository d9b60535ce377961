// The pointer that a plan works from: a record's starting address, plus a stride for each step of
// each index. The constant part of a path isn't in it, but in the offsets of the accesses.
import ./remainders { Remainders }

// An index that takes each value from 0 up to, but not including, `count`.
pub data Index { name: Text, stride: Size, count: Size } where count >= 1

pub data Pointer { start: Remainders, record_size: Size, indexes: List<Index> }

// Whether `values` has a value in range for each index.
pub spec fn are_in_range(indexes: [Index], values: [Int]) -> Bool {
  values.size >= indexes.size and every at, index in indexes { 0 <= values[at] < index.count }
}

// How far the pointer is from the record's start when the indexes have these values.
pub spec fn distance(indexes: [Index], values: [Int]) -> Int {
  last = indexes.last() else return 0
  earlier = indexes.size - 1
  distance(indexes[..earlier], values) + (values.get(earlier) else 0) * last.stride
}

pub fn Pointer.remainders(self) -> Remainders {
  // No remainder is missed, at any permitted start and any indexes.
  claim every address: Int, values: [Int] {
    if @start.covers(address) and are_in_range(@indexes, values) {
      result.covers(address + distance(@indexes, values))
    }
  }

  var reached = @start
  for at, index in @indexes {
    invariant every address: Int, values: [Int] {
      if @start.covers(address) and are_in_range(@indexes, values) {
        reached.covers(address + distance(@indexes[..at], values))
      }
    }

    reached = reached.stepped(index.stride, index.count)
    prove every address: Int, values: [Int] {
      if @start.covers(address) and are_in_range(@indexes, values) {
        reached.covers(address + distance(@indexes[..at + 1], values))
      }
    } by {
      spec element = address + distance(@indexes[..at], values)
      prove reached.covers_step(element % 8, values[at], index.stride)
    }
  }

  reached
}

// How many bytes, from the pointer on, are inside the record at every index.
pub fn Pointer.room(self) -> Int {
  claim every values: [Int] {
    if are_in_range(@indexes, values) { 0 <= distance(@indexes, values) <= @record_size - result }
  }

  var farthest = 0
  for index in @indexes { farthest += (index.count - 1) * index.stride }

  @record_size - farthest
}
