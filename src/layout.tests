test "members are packed, and foreign bytes are found through arrays and records" {
  var layouts = Layouts(), cell = Record(), outer = Record()
  short = layouts.add_number(Number { bits: 16, is_signed: false, order: :little })
  byte = layouts.add_number(Number { bits: 8, is_signed: false, order: :little })
  cell.add_member(layouts, "value", short, is_foreign: false)
  cell.add_member(layouts, "lock", byte, is_foreign: true)
  cell_id = layouts.add_record(cell)
  cells = layouts.add_array(cell_id, 2)
  outer.add_member(layouts, "tag", byte, is_foreign: false)
  outer.add_member(layouts, "cells", cells, is_foreign: false)
  outer.add_member(layouts, "spare", cell_id, is_foreign: true)
  expect outer.member("spare")?.offset() == 7
  expect outer.member("value") is none

  outer_id = layouts.add_record(outer)
  var picture = ""
  for offset in 0..layouts.types[outer_id].size {
    picture.add(if layouts.is_foreign(outer_id, offset) { "#" } else { "." })
  }

  expect picture == "...#..####"
}

test "empty and oversized types, and repeated names, are refused" {
  var layouts = Layouts(), record = Record()
  long = layouts.add_number(Number { bits: 64, is_signed: true, order: :little })
  expect layouts.add_array(long, 0) fails :empty
  expect layouts.add_record(Record()) fails :empty

  largest = layouts.add_array(long, 1 << 53)
  expect layouts.add_array(largest, 1 << 53) fails :too_large
  record.add_member(layouts, "all", largest, is_foreign: false)
  expect record.add_member(layouts, "more", long, is_foreign: false) fails :too_large
  bit = layouts.add_number(Number { bits: 1, is_signed: false, order: :little })
  expect record.add_member(layouts, "more", bit, is_foreign: false) fails :too_large
  expect record.add_member(layouts, "all", long, is_foreign: false) fails :repeated_member
}
