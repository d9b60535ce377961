// Makes a request's plan. The searches only propose, and no plan leaves here without being checked.
import ./branch_search { BranchSearch, price, sequence_for }
import ./branching { Tests }
import ./bytewise { bytewise_cost }
import ./execution { Scene, moves_unsplit }
import ./machine { Machine }
import ./plans { Case, Plan }
import ./remainders { Remainders }
import ./request { Request }
import ./safety { is_aligned_as, is_harmless, is_permitted }
import ./symbolic

// The request has to be one that isn't refused.
pub fn plan(machine: Machine, request: Request) -> Plan {
  // Wherever the record starts, and whatever the indexes are, the plan has a case to run.
  claim every start: Int, values: [Int] {
    if is_permitted(request.pointer, start, values) {
      any case in result.cases { is_aligned_as(case.when, request.pointer, start, values) }
    }
  }

  // No case makes a misaligned access, leaves the record or, in a store, touches a foreign byte.
  claim every start: Int, values: [Int] {
    every case in result.cases {
      if is_permitted(request.pointer, start, values)
          and is_aligned_as(case.when, request.pointer, start, values) {
        every instruction in case.sequence.instructions {
          is_harmless(request, instruction, start, values)
        }
      }
    }
  }

  claim every case in result.cases {
    symbolic.fulfills(machine, request, case.sequence.instructions)
      and case.cost(machine) <= bytewise_cost(machine, request)
  }

  // No case of an unsplit request's plan lets any thread see a field half old and half new.
  claim every scene: Scene {
    every case in result.cases {
      if request.is_unsplit and scene.has_room_for_all(request.fields, case.sequence.instructions) {
        moves_unsplit(machine, scene, request, case.sequence.instructions)
      }
    }
  }

  // The advice is worked out from prices.
  claim if result.cost(machine) returns cost { cost == price(machine, request) }

  // Tests of one bit at a time can tell the cases apart, in just the branches that they pay for.
  claim any tests: Tests { tests.selects(result.cases) }

  remainders = request.pointer.remainders()
  Plan { cases } = propose(machine, request)
  if not have_every_remainder(cases, remainders) { panic("a plan lacks a case") }
  if not branching.are_counted_right(cases) { panic("a plan miscounts its branches") }
  if not cases.all(case => safety.is_safe(request, case.when, case.sequence.instructions)) {
    panic("a plan is unsafe")
  }

  if not cases.all(case => symbolic.fulfills(machine, request, case.sequence.instructions)) {
    panic("a plan is wrong")
  }

  if not cases.all(case => case.cost(machine) <= bytewise_cost(machine, request)) {
    panic("a plan costs too much")
  }

  if request.is_unsplit
      and not cases.all(case => symbolic.is_unsplit(machine, request, case.sequence.instructions)) {
    panic("a plan splits a field")
  }

  Plan { cases }
}

fn have_every_remainder(cases: [Case], remainders: Remainders) -> Bool {
  claim every remainder in 0..8 {
    if result and remainders.has(remainder) {
      any case in cases { case.when.has(remainder) }
    }
  }

  for remainder in 0..8 {
    if remainders.has(remainder) and not cases.any(case => case.when.has(remainder)) {
      return false
    }
  }

  true
}

fn propose(machine: Machine, request: Request) -> Plan {
  claim price(machine, request) is some(cost) and result.has_worst_case(machine, cost)

  var search = BranchSearch(machine, request)
  tree = search.tree_from(request.pointer.start) catch _ { panic("the request was accepted") }
  var cases = List<Case>()
  for at, leaf in tree.leaves {
    invariant cases.size == at and every done in 0..at {
      cases[done].price(machine) == tree.leaves[done].price(machine, search.request)
    }

    sequence = sequence_for(machine, search.request, leaf.known)
    cases.push(Case { when: leaf.when, branches: leaf.branches, sequence })
  }

  Plan { cases }
}
