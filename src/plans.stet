// What a plan is, and what it costs.
import ./machine { Machine, Sequence }
import ./remainders { Alignment }

// A sequence that runs when the pointer is aligned as `when`. `branches` is how many tests of the
// pointer's bits it takes to find that out.
pub data Case { when: Alignment, branches: Int, sequence: Sequence }

pub data Plan { cases: List<Case> }

pub spec fn Case.price(self, machine: Machine) -> Int {
  @branches * (machine.branch else 0) + @sequence.price(machine)
}

pub fn Case.cost(self, machine: Machine) -> Int {
  claim result == @price(machine)

  choosing = if @branches == 0 {
    0
  } else {
    @branches * (machine.branch else panic("it can branch"))
  }

  choosing + @sequence.cost(machine)
}

pub spec fn Plan.has_worst_case(self, machine: Machine, cost: Int) -> Bool {
  (every case in @cases { case.price(machine) <= cost })
    and any case in @cases { case.price(machine) == cost }
}

// A plan costs as much as its worst case.
pub fn Plan.cost(self, machine: Machine) -> Int {
  claim @has_worst_case(machine, result)

  @cases.map(case => case.cost(machine)).max() else panic("a plan has a case")
}
