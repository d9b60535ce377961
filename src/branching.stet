// Checks each case's count of branches, by building the branches and following them.
import ./plans { Case }
import ./remainders { Remainder }

// Code that tests one bit of the pointer at a time, and ends at a position in a plan's cases.
pub type Tests = run(position: Size) | test(bit: Bit, if_clear: Tests, if_set: Tests)

pub type Bit = Int where 0 <= it < 3

// The case at which a pointer ends up, and how many branches it met on the way.
pub data Route { position: Size, branches: Int }

pub fn Tests.follow(self, pointer: Remainder) -> Route {
  match self {
    :run(position) => Route { position, branches: 0 }
    :test(bit, if_clear, if_set) => {
      rest = if (pointer >> bit) & 1 == 0 {
        if_clear.follow(pointer)
      } else {
        if_set.follow(pointer)
      }

      Route { ..rest, branches: rest.branches + 1 }
    }
  }
}

// Whether a pointer that's aligned as a case says gets to that case, in just the branches it
// counts.
pub fn Tests.selects(self, cases: [Case]) -> Bool {
  every position, case in cases {
    every pointer in 0..8 {
      not case.when.has(pointer) or @follow(pointer) == Route { position, branches: case.branches }
    }
  }
}

pub fn are_counted_right(cases: [Case]) -> Bool {
  require cases.size >= 1
  claim if result {
    any tests: Tests { tests.selects(cases) }
  }

  // No pointer has two cases.
  claim every later in 0..cases.size {
    every earlier in 0..later {
      every pointer in 0..8 {
        not (result and cases[earlier].when.has(pointer) and cases[later].when.has(pointer))
      }
    }
  }

  tests_for(cases, List.filled_by(cases.size, position => position)).selects(cases)
}

// Tests the lowest bit that the cases at these positions disagree on, until they agree on all.
fn tests_for(cases: [Case], positions: [Size]) -> Tests {
  for bit in 0..3 {
    clear = positions.filter(position => (cases[position].when.remainder >> bit) & 1 == 0)
    if clear.is_empty() or clear.size == positions.size { continue }

    set = positions.filter(position => not clear.has(position))
    return :test(bit, tests_for(cases, clear), tests_for(cases, set))
  }

  :run(positions[0])
}
