// Turns the subscripts of a request's paths into the indexes of the pointer that they share.
import ./access_path { AccessPath }
import ./levels { Level, are_in_bounds, displacement }
import ./places { IndexValues, value_of }
import ./pointer { Index, are_in_range, distance, listed_values }
import ./request_error { RequestError }

// Each index takes the values that keep all of its subscripts in bounds, in all of the paths.
pub fn shared_indexes(paths: [AccessPath]) -> List<Index> {
  claim if succeeds {
    every path in paths { path.root == paths[0].root }
  }

  claim every values: IndexValues {
    if succeeds {
      are_in_range(result, listed_values(result, values))
        == every path in paths { are_in_bounds(path.levels, values) }
    }
  }

  claim every values: IndexValues {
    if succeeds and are_in_range(result, listed_values(result, values)) {
      every path in paths {
        distance(result, listed_values(result, values)) == displacement(path.levels, values)
      }
    }
  }

  first = paths[0]
  counts = shared_counts(paths)
  moving = moving_strides(first, counts)
  for at, path in paths {
    invariant every done in paths[..at] {
      done.root == first.root and has_strides_below(done.levels, moving, counts)
    }

    own_moving = moving_strides(path, counts)
    if path.root != first.root or own_moving != moving {
      fail RequestError.different_pointers(first.text, path.text)
    }

    proof permutation_of_equal_maps(own_moving, moving)
  }

  // The first path needn't use an index that can only be 0.
  var strides = strides_of(first.text, first.levels)
  for name, _ in counts {
    invariant has_strides(first.levels, strides)

    if not strides.has(name) { strides[name] = 0 }
  }

  indexes_from(strides, counts)
}

fn shared_counts(paths: [AccessPath]) -> Map<Text, Size> {
  claim every values: IndexValues {
    are_below(values, result) == every path in paths { are_in_bounds(path.levels, values) }
  }

  var counts = Map<Text, Size>()
  for path in paths { limit_counts(edit counts, path.levels) }

  counts
}

fn indexes_from(strides: Map<Text, Size>, counts: Map<Text, Size>) -> List<Index> {
  proved require every name, _ in counts { strides.has(name) }
  claim every values: IndexValues {
    are_in_range(result, listed_values(result, values)) == are_below(values, counts)
  }

  claim every values: IndexValues {
    distance(result, listed_values(result, values)) == total_stride(strides, values)
  }

  var indexes = List<Index>()
  for name, stride in strides {
    invariant every at, index in indexes {
      index.name == strides.entry_list()[at].key
        and index.stride == strides.entry_list()[at].value
        and counts.get(index.name) == index.count
    }

    indexes.push(Index { name, stride, count: counts[name] })
  }

  prove every name, count in counts {
    any index in indexes { index.name == name and index.count == count }
  }

  prove every values: IndexValues {
    distance(indexes, listed_values(indexes, values)) == total_stride(strides, values)
  } by {
    distance_is_sum(indexes, values, indexes.size)
  }

  indexes
}

proof fn distance_is_sum(indexes: [Index], values: IndexValues, count: Int) {
  require 0 <= count <= indexes.size
  claim distance(indexes[..count], listed_values(indexes, values))
    == indexes[..count].sum(index => value_of(values, index.name) * index.stride)

  if count > 0 { distance_is_sum(indexes, values, count - 1) }
}

spec fn are_below(values: IndexValues, counts: Map<Text, Size>) -> Bool {
  every name, count in counts { value_of(values, name) < count }
}

fn limit_counts(edit counts: Map<Text, Size>, levels: [Level]) {
  claim every values: IndexValues {
    are_below(values, counts) == (are_below(values, old counts) and are_in_bounds(levels, values))
  }

  for at, level in levels {
    invariant every values: IndexValues {
      are_below(values, counts)
        == (are_below(values, old counts) and are_in_bounds(levels[..at], values))
    }

    name = level.index else continue
    edit count = counts.get_or_insert(name, level.count)
    count = min(count, level.count)
  }
}

spec fn total_stride(strides: Map<Text, Size>, values: IndexValues) -> Int {
  strides.entry_list().sum(entry => value_of(values, entry.key) * entry.value)
}

spec fn has_strides(levels: [Level], strides: Map<Text, Size>) -> Bool {
  every values: IndexValues {
    total_stride(strides, values) == displacement(levels, values)
  }
}

spec fn has_strides_below(
  levels: [Level],
  strides: Map<Text, Size>,
  counts: Map<Text, Size>,
) -> Bool {
  every values: IndexValues {
    if are_below(values, counts) {
      total_stride(strides, values) == displacement(levels, values)
    }
  }
}

// Leaves out each index that can only be 0, since its stride moves nothing.
fn moving_strides(path: AccessPath, counts: Map<Text, Size>) -> Map<Text, Size> {
  claim if succeeds { has_strides_below(path.levels, result, counts) }

  strides_of(path.text, path.levels.filter(level => level.index is some(name) and counts[name] > 1))
}

fn strides_of(path_text: Str, levels: [Level]) -> Map<Text, Size> {
  claim if succeeds { has_strides(levels, result) }

  var strides = Map<Text, Size>()
  for level in levels {
    name = level.index else continue
    earlier = strides.get(name) else 0
    stride = Size.of(earlier + level.stride) else fail RequestError.stride_too_large(path_text)
    strides[name] = stride
  }

  strides
}
