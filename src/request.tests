import random
import ./job
import ./places { Subscript, Term }
import ./layout { Number, Record }
import ./random_jobs { RandomJob }
import ./samples { always_cleared }

// A request for cells of: record { cells: u8[3][5], lock: foreign u8 }
fn for_cells(direction: Direction, cells: [(Subscript, Subscript)]) -> Request {
  var layouts = Layouts(), record = Record()
  byte = layouts.add_number(Number { bits: 8, is_signed: false, order: :little })
  row = layouts.add_array(byte, 5)
  grid = layouts.add_array(row, 3)
  record.add_member(layouts, "cells", grid, is_foreign: false)
  record.add_member(layouts, "lock", byte, is_foreign: true)
  root = layouts.add_record(record)

  var paths = List<AccessPath>()
  for (down, across) in cells {
    var path = AccessPath("r", root)
    path.enter_member(layouts, "cells")
    path.enter_element(layouts, down)
    path.enter_element(layouts, across)
    paths.push(path)
  }

  Request(layouts, direction, Remainders.modulo(8, [0]), paths)
}

fn varying(index: Str, plus: Size = 0) -> Subscript {
  Subscript { term: Term { index, scale: 1 }, first: plus }
}

test "fields are sorted, and an index keeps every subscript in bounds" {
  request = for_cells(:load, [(varying("i"), varying("j", plus: 2)), (varying("i"), varying("j"))])
  expect request.fields.map(field => field.name) == ["r.cells[i][j]", "r.cells[i][j+2]"]
  expect request.pointer.indexes
    == [Index { name: "i", stride: 5, count: 3 }, Index { name: "j", stride: 1, count: 3 }]
}

test "an index that's used twice moves by both strides" {
  diagonal = for_cells(:load, [(varying("i"), varying("i"))])
  expect diagonal.pointer.indexes == [Index { name: "i", stride: 6, count: 3 }]
}

test "a store knows of a lock that only its last index comes near" {
  cleared = always_cleared(for_cells(:store, [(varying("i"), Subscript { first: 0 })]))
  expect cleared == Set.of([-7, -6, -5, -4, -3, -2, -1, 0, 1, 2, 3, 4, 6, 7])
}

test "a store ignores a lock that only an index which another path rules out comes near" {
  column = (varying("i"), Subscript { first: 4 })
  expect not always_cleared(for_cells(:store, [column])).has(5)

  // The second path stops i at 1, so the lock is never beside the first.
  pair = for_cells(:store, [column, (varying("i", plus: 1), Subscript { first: 4 })])
  expect always_cleared(pair).has(5) and not always_cleared(pair).has(10)
}

// Expects the store to have looked at each byte within seven of a field, and to suspect it at just
// the distances where it's another thread's. Running plans seldom shows a byte that was missed, and
// the claims would let a store avoid every neighbor, which is safe but makes its plans dearer.
fn check_suspects(model: RandomJob) {
  request = job.parse(model.text("")).entries[0].request
  first_indexes = model.index_choices()[0]
  for field in model.fields {
    first = model.locate(field, first_indexes) else panic("the indexes are in bounds")
    for offset in first - 7..first + field.size + 7 { expect request.suspected.has(offset) }
  }

  distances = model.distances()
  for offset, suspected in request.suspected {
    meeting = distances.filter(moved => model.is_foreign.get(moved + offset) == true)
    expect suspected == Remainders.matching(each => meeting.any(moved => moved % 8 == each))
  }
}

test "a store suspects a byte at just the distances where it's another thread's" (seed: u64) {
  set_time_limit(120s)
  var rng = random.new(seed)
  for _ in 0..10 { check_suspects(RandomJob.crowded(edit rng)) }
}

test "a store of several fields suspects just the foreign bytes near each" {
  set_time_limit(120s)
  var rng = random.new(1)
  for _ in 0..3000 {
    model = RandomJob(edit rng)
    if model.is_store { check_suspects(model) }
  }
}

test "a store of any one field suspects just the foreign bytes near it" (seed: u64) {
  var rng = random.new(seed)
  model = RandomJob(edit rng)
  field = model.fields[rng.below(model.fields.size)]
  if not field.is_foreign {
    check_suspects(RandomJob { ..model, is_store: true, fields: [field] })
  }
}

test "paths have to be distinct, and move together" {
  cell = (varying("i"), varying("j"))
  expect for_cells(:load, [cell, cell]) fails RequestError.repeated(_)
  expect for_cells(:load, [
    cell,
    (varying("j"), varying("i")),
  ]) fails RequestError.different_pointers(_, _)
}
