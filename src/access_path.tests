import ./indexing
import ./layout { Record }
import ./places { Term }

// record { before: foreign u8, bytes: u8[length], gap: u16, after: foreign u8 }
fn fenced_bytes(edit layouts: Layouts, length: Size) -> AccessPath {
  byte = layouts.add_number(Number { bits: 8, is_signed: false, order: :little })
  short = layouts.add_number(Number { bits: 16, is_signed: false, order: :little })
  bytes = layouts.add_array(byte, length)
  var record = Record()
  record.add_member(layouts, "before", byte, is_foreign: true)
  record.add_member(layouts, "bytes", bytes, is_foreign: false)
  record.add_member(layouts, "gap", short, is_foreign: false)
  record.add_member(layouts, "after", byte, is_foreign: true)
  AccessPath("r", layouts.add_record(record))
}

fn every_nth(scale: Size, first: Size) -> Subscript {
  Subscript { term: Term { index: "i", scale }, first }
}

test "a subscript gives an offset, a stride and the count of its values in bounds" {
  var layouts = Layouts()
  var path = fenced_bytes(edit layouts, 10)
  path.enter_member(layouts, "bytes")
  path.enter_element(layouts, every_nth(4, first: 1))
  expect path.text == "r.bytes[4*i+1]" and path.offset == 2
  expect path.levels.map(level => level.index) == [none, "i"]
  expect (path.levels[1].stride, path.levels[1].count) == (4, 3)
}

test "a foreign byte is found if any one index comes near it" {
  for length in 1..50 {
    for scale in 1..4 {
      for first in 0..min(length, 9) {
        var layouts = Layouts()
        var path = fenced_bytes(edit layouts, length)
        path.enter_member(layouts, "bytes")
        path.enter_element(layouts, every_nth(scale, first))
        indexes = indexing.shared_indexes([path])
        for from_field in -7..=7 {
          var expected = List<Size>()
          for element in first..length by scale {
            offset = 1 + element + from_field
            if offset == 0 or offset == length + 3 { expected.push(element - first) }
          }

          expect path.foreign_distances(layouts, indexes, from_field)
            == Remainders.modulo(8, expected)
        }
      }
    }
  }
}

test "a path that doesn't fit the layout is refused" {
  var layouts = Layouts()
  var path = fenced_bytes(edit layouts, 10)
  expect path.enter_member(layouts, "other") fails :no_such_field
  expect path.enter_element(layouts, Subscript {}) fails :not_an_array
  path.enter_member(layouts, "bytes")
  expect path.enter_member(layouts, "bytes") fails :not_a_record
  expect path.enter_element(layouts, Subscript { first: 10 }) fails :out_of_bounds
  expect path.number(layouts) is none
}
