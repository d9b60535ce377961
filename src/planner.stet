// Makes a request's plan. The searches only propose, and no plan leaves here without being checked.
import ./branching { Tests }
import ./loads
import ./machine { Machine, Sequence }
import ./pointer { Pointer }
import ./remainders { Alignment, Remainders, any_address }
import ./request { Field, Request }
import ./safety { is_aligned_as, is_harmless, is_permitted }
import ./stores
import ./symbolic

// A sequence that runs when the pointer is aligned as `when`. `branches` is how many tests of the
// pointer's bits it takes to find that out.
pub data Case { when: Alignment, branches: Int, sequence: Sequence }

pub data Plan { cases: List<Case> }

pub fn Case.cost(self, machine: Machine) -> Int {
  choosing = if @branches == 0 {
    0
  } else {
    @branches * (machine.branch else panic("it can branch"))
  }

  choosing + @sequence.cost(machine)
}

// A plan costs as much as its worst case.
pub fn Plan.cost(self, machine: Machine) -> Int {
  @cases.map(case => case.cost(machine)).max() else panic("a plan has a case")
}

pub fn plan(machine: Machine, request: Request) -> Plan {
  // Wherever the record starts, and whatever the indexes are, the plan has a case to run.
  claim every start: Int, values: [Int] {
    if is_permitted(request.pointer, start, values) {
      any case in result.cases { is_aligned_as(case.when, request.pointer, start, values) }
    }
  }

  // No case makes a misaligned access, leaves the record or, in a store, touches a foreign byte.
  claim every start: Int, values: [Int] {
    every case in result.cases {
      if is_permitted(request.pointer, start, values)
          and is_aligned_as(case.when, request.pointer, start, values) {
        every instruction in case.sequence.instructions {
          is_harmless(request, instruction, start, values)
        }
      }
    }
  }

  claim every case in result.cases {
    symbolic.fulfills(machine, request, case.sequence.instructions)
      and case.cost(machine) <= bytewise_cost(machine, request)
  }

  // Tests of one bit at a time can tell the cases apart, in just the branches that they pay for.
  claim any tests: Tests { tests.selects(result.cases) }

  remainders = request.pointer.remainders()
  cases = propose(machine, request, remainders)
  if not have_every_remainder(cases, remainders) { panic("a plan lacks a case") }
  if not branching.are_counted_right(cases) { panic("a plan miscounts its branches") }
  if not cases.all(case => safety.is_safe(request, case.when, case.sequence.instructions)) {
    panic("a plan is unsafe")
  }

  if not cases.all(case => symbolic.fulfills(machine, request, case.sequence.instructions)) {
    panic("a plan is wrong")
  }

  if not cases.all(case => case.cost(machine) <= bytewise_cost(machine, request)) {
    panic("a plan costs too much")
  }

  Plan { cases }
}

fn have_every_remainder(cases: [Case], remainders: Remainders) -> Bool {
  claim every remainder in 0..8 {
    if result and remainders.has(remainder) {
      any case in cases { case.when.has(remainder) }
    }
  }

  for remainder in 0..8 {
    if remainders.has(remainder) and not cases.any(case => case.when.has(remainder)) {
      return false
    }
  }

  true
}

fn propose(machine: Machine, request: Request, remainders: Remainders) -> List<Case> {
  var search = BranchSearch(machine, request)
  search.cheapest(remainders, any_address, branches: 0).leaves.map(leaf => {
    sequence = straight_line(machine, request, leaf.known)
    Case { when: leaf.when, branches: leaf.branches, sequence }
  })
}

// Decides which bits of the pointer are worth testing. It keeps the cost of the straight-line
// sequence for each alignment, since there are only 15 of those.
pub type BranchSearch { machine: Machine, request: read Request, costs: Map<Alignment, Int> }

// `known` may be stronger than `when`, since some remainders may be impossible.
data Leaf { when: Alignment, known: Alignment, branches: Int }

data Tree { leaves: List<Leaf>, cost: Int }

pub fn BranchSearch.new(machine: Machine, request: Request) -> BranchSearch {
  BranchSearch { machine, request, costs: Map() }
}

// What the request's plan would cost if its record started at these remainders.
pub fn BranchSearch.cost_from(edit self, start: Remainders) -> Int {
  moved = Pointer { ..@request.pointer, start }
  @cheapest(moved.remainders(), any_address, branches: 0).cost
}

// The best tree for those of the remainders that are aligned as `when`. Only the lowest unknown
// bit is worth a test, as higher ones don't help to align anything until it's known.
fn BranchSearch.cheapest(
  edit self,
  remainders: Remainders,
  when: Alignment,
  branches: Int,
) -> Tree {
  known = Remainders.matching(each => remainders.has(each) and when.has(each)).alignment()
  cost =
    @costs.get_or_insert_by(known, () => straight_line(@machine, @request, known).cost(@machine))
  unbranched = Tree { leaves: [Leaf { when, known, branches }], cost }
  branch_cost = @machine.branch else return unbranched
  (clear, set) = known.halves() else return unbranched

  if_clear = @cheapest(remainders, clear, branches + 1)
  if_set = @cheapest(remainders, set, branches + 1)
  branched = Tree {
    leaves: if_clear.leaves + if_set.leaves,
    cost: branch_cost + max(if_clear.cost, if_set.cost),
  }

  if branched.cost < unbranched.cost { branched } else { unbranched }
}

fn straight_line(machine: Machine, request: Request, alignment: Alignment) -> Sequence {
  match request.direction {
    :load => loads.cheapest(machine, request, alignment)
    :store => stores.cheapest(machine, request, alignment)
  }
}

// The cost of working one byte at a time.
pub fn bytewise_cost(machine: Machine, request: Request) -> Int {
  request.fields.sum(field => {
    later_bytes = field.size - 1
    match request.direction {
      :load => field.size * machine.loads.byte
        + later_bytes * machine.merge
        + (later_bytes + shifts_for_sign(machine, field)) * machine.shift
      :store => field.size * machine.stores.byte + later_bytes * machine.shift
    }
  })
}

// A signed field's top byte goes to the top of the register and back, which takes two shifts. In a
// field of several bytes, it needed one of them anyway.
fn shifts_for_sign(machine: Machine, field: Field) -> Int {
  if not field.is_signed or field.size == machine.register_size { return 0 }
  if field.size == 1 { 2 } else { 1 }
}
