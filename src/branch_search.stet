// Decides which bits of the pointer are worth testing. Plans and advice both get their costs here.
import ./loads
import ./machine { Machine, Sequence }
import ./pointer { Pointer }
import ./remainders { Alignment, Remainders, any_address, anywhere }
import ./request { Request }
import ./stores

// What the request's plan costs.
pub spec fn price(machine: Machine, request: Request) -> Int {
  price_when(machine, request.starting_at(anywhere), request.pointer.remainders(), any_address, 0)
}

// The worst cost for the remainders that are aligned as `when`, with the branches that lead there.
pub spec fn price_when(
  machine: Machine,
  request: Request,
  remainders: Remainders,
  when: Alignment,
  branches: Int,
) -> Int {
  decreases 3 - branches

  known = shared_alignment(remainders, when) else return 0
  unbranched = branches * (machine.branch else 0) + straight_price(machine, request, known)
  if machine.branch is none or branches >= 3 { return unbranched }

  (clear, set) = known.halves() else return unbranched
  min(
    unbranched,
    max(
      price_when(machine, request, remainders, clear, branches + 1),
      price_when(machine, request, remainders, set, branches + 1),
    ),
  )
}

pub spec fn straight_price(machine: Machine, request: Request, known: Alignment) -> Int {
  opaque

  sequence = straight_line(machine, request, known) else return 0
  sequence.price(machine)
}

// It keeps the cost of the straight-line sequence for each alignment, since there are only 15 of
// those. Its request may start anywhere, so those costs hold for every start that it's asked about.
pub type BranchSearch {
  pub readonly machine: Machine,
  pub readonly request: Request,
  costs: Map<Alignment, Int>,
}
  claim @request.pointer.start == anywhere
  claim every known, cost in @costs { straight_price(@machine, @request, known) == cost }

// `known` may be stronger than `when`, since some remainders may be impossible.
pub data Leaf { when: Alignment, known: Alignment, branches: Int }

pub data Tree { leaves: List<Leaf>, cost: Int }

pub spec fn Leaf.price(self, machine: Machine, request: Request) -> Int {
  @branches * (machine.branch else 0) + straight_price(machine, request, @known)
}

pub fn BranchSearch.new(machine: Machine, request: Request) -> BranchSearch {
  BranchSearch { machine, request: request.starting_at(anywhere), costs: Map() }
}

// The tree for the request's plan, if its record started at these remainders.
pub fn BranchSearch.tree_from(edit self, start: Remainders) -> Tree {
  claim @machine == old @machine and identical(@request, old @request)
  claim result.cost == price(@machine, @request.starting_at(start))
  claim result.is_priced(@machine, @request)

  remainders = Pointer { ..@request.pointer, start }.remainders()
  @cheapest(remainders, any_address, branches: 0)
}

// Whether the tree costs as much as its worst leaf.
pub spec fn Tree.is_priced(self, machine: Machine, request: Request) -> Bool {
  (every leaf in @leaves { leaf.price(machine, request) <= @cost })
    and any leaf in @leaves { leaf.price(machine, request) == @cost }
}

// The best tree for those of the remainders that are aligned as `when`. Only the lowest unknown
// bit is worth a test, as higher ones don't help to align anything until it's known.
fn BranchSearch.cheapest(
  edit self,
  remainders: Remainders,
  when: Alignment,
  branches: Int,
) -> Tree {
  claim @machine == old @machine and identical(@request, old @request)
  claim result.cost == price_when(@machine, @request, remainders, when, branches)
  claim result.is_priced(@machine, @request)

  known = shared_alignment(remainders, when) else panic("each half has a remainder")
  cost = @straight_cost(known)
  unbranched = Tree {
    leaves: [Leaf { when, known, branches }],
    cost: branches * (@machine.branch else 0) + cost,
  }

  if @machine.branch is none or branches >= 3 { return unbranched }
  (clear, set) = known.halves() else return unbranched

  if_clear = @cheapest(remainders, clear, branches + 1)
  if_set = @cheapest(remainders, set, branches + 1)
  branched = Tree { leaves: if_clear.leaves + if_set.leaves, cost: max(if_clear.cost, if_set.cost) }

  if branched.cost < unbranched.cost { branched } else { unbranched }
}

fn BranchSearch.straight_cost(edit self, known: Alignment) -> Int {
  claim @machine == old @machine and identical(@request, old @request)
  claim result == straight_price(@machine, @request, known)

  if @costs.get(known) is some(cost) { return cost }
  cost = sequence_for(@machine, @request, known).cost(@machine)
  @costs[known] = cost
  cost
}

pub fn sequence_for(machine: Machine, request: Request, known: Alignment) -> Sequence {
  claim result.price(machine) == straight_price(machine, request, known)

  straight_line(machine, request, known) else panic("the searches always give a sequence")
}

// This and `straight_line` are optional so that `price` can call them. To a proof, an optional is
// none where the call would panic.
fn shared_alignment(remainders: Remainders, when: Alignment) -> Alignment? {
  Remainders.matching(each => remainders.has(each) and when.has(each)).alignment()
}

fn straight_line(machine: Machine, request: Request, alignment: Alignment) -> Sequence? {
  match request.direction {
    :load => loads.cheapest(machine, request, alignment)
    :store => stores.cheapest(machine, request, alignment)
  }
}
