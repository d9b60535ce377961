import ./machine { Sequence }
import ./remainders { Alignment, Width }

// Each case is written as its remainder, its modulus and its count of branches.
fn accepts(cases: [(Remainder, Width, Int)]) -> Bool {
  are_counted_right(cases.map(((remainder, modulus, branches)) => {
    Case { when: Alignment { modulus, remainder }, branches, sequence: Sequence() }
  }))
}

test "a case counts just the branches that lead to it" {
  expect accepts([(0, 1, 0)])
  expect accepts([(0, 4, 2), (2, 4, 2), (1, 2, 1)])
  expect not accepts([(0, 4, 2), (2, 4, each(1, 3)), (1, 2, 1)])
  expect not accepts([(0, 4, 2), (2, 4, 2), (1, 2, each(0, 2))])
  expect not accepts([(0, 1, 1)])
}

test "a bit that's known needs no branch, but one branch can't choose among three cases" {
  expect accepts([(1, 8, 1), (5, 8, 1)])
  expect not accepts([(0, 4, 1), (1, 4, 1), (2, 4, 1)])
}

test "cases can't overlap" {
  expect not accepts([(0, 2, 1), (2, 4, 1)])
  expect not accepts([(0, 2, 0), (0, 2, 0)])
}
