// Sets of values of a request's indexes. An index has one value in all of its subscripts, so what
// one subscript asks of it narrows it for the others.
import ./places { IndexValues, value_of }
import ./pointer { Index, are_in_range, distance, listed_values }
import ./remainders { Remainders, nowhere }

// The values from `first` up to, but not including, `end`. There may be none.
pub data Span { first: Size, end: Size }

pub spec fn Span.has(self, value: Int) -> Bool { @first <= value < @end }

// What one subscript asks of its index.
pub data Limit { index: Str, span: Span }

// The values that are within all of the limits.
pub data Region { limits: List<Limit> = [] }

pub spec fn Region.has(self, values: IndexValues) -> Bool {
  every limit in @limits { limit.span.has(value_of(values, limit.index)) }
}

// The values below `count` that an index takes here.
pub fn Region.span_of(self, index: Str, count: Size) -> Span {
  claim result.end <= count
  claim every values: IndexValues {
    if @has(values) and value_of(values, index) < count { result.has(value_of(values, index)) }
  }

  var span = Span { first: 0, end: count }
  for limit in @limits {
    if limit.index != index { continue }
    span = Span { first: max(span.first, limit.span.first), end: min(span.end, limit.span.end) }
  }

  span
}

// The distances that the pointer moves when its indexes are in range and in this region.
pub fn Region.distances(self, indexes: [Index]) -> Remainders {
  claim every values: IndexValues {
    listed = listed_values(indexes, values)
    if @has(values) and are_in_range(indexes, listed) { result.covers(distance(indexes, listed)) }
  }

  var reached = Remainders.matching(remainder => remainder == 0)
  for at, index in indexes {
    invariant every values: IndexValues {
      listed = listed_values(indexes, values)
      if @has(values) and are_in_range(indexes, listed) {
        reached.covers(distance(indexes[..at], listed))
      }
    }

    span = @span_of(index.name, index.count)
    if span.first >= span.end { return nowhere }
    reached = reached.moved(span.first * index.stride).stepped(index.stride, span.end - span.first)
    prove every values: IndexValues {
      listed = listed_values(indexes, values)
      if @has(values) and are_in_range(indexes, listed) {
        reached.covers(distance(indexes[..at + 1], listed))
      }
    } by {
      spec first =
        distance(indexes[..at], listed_values(indexes, values)) + span.first * index.stride
      prove reached.covers_step(first % 8, value_of(values, index.name) - span.first, index.stride)
    }
  }

  reached
}
