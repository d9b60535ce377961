// Decides which bits of the pointer are worth testing. Plans and advice both get their costs here.
import ./loads
import ./machine { Machine, Sequence }
import ./pointer { Pointer, distances_taking }
import ./remainders { Alignment, Remainders, any_address, anywhere }
import ./request { Request }
import ./site { Known }
import ./stores

// The remainders that a record may start at, and those that the pointer may then have.
pub data Addresses { start: Remainders, pointer: Remainders }

// What the request's plan costs.
pub spec fn price(machine: Machine, request: Request) -> Int {
  addresses = Addresses { start: request.pointer.start, pointer: request.pointer.remainders() }
  price_when(machine, request.starting_at(anywhere), addresses, any_address, 0)
}

// The worst cost for the pointers that are aligned as `when`, with the branches that lead there.
pub spec fn price_when(
  machine: Machine,
  request: Request,
  addresses: Addresses,
  when: Alignment,
  branches: Int,
) -> Int {
  decreases 3 - branches

  exact = known_when(addresses, when) else return 0
  known = exact.widened(site.obstacles(request, exact.alignment))
  unbranched = branches * (machine.branch else 0) + straight_price(machine, request, known)
  if branches >= 3 { return unbranched }

  (clear, set) = next_test(machine, known.alignment) else return unbranched
  min(
    unbranched,
    max(
      price_when(machine, request, addresses, clear, branches + 1),
      price_when(machine, request, addresses, set, branches + 1),
    ),
  )
}

pub spec fn straight_price(machine: Machine, request: Request, known: Known) -> Int {
  opaque

  sequence = straight_line(machine, request, known) else return 0
  sequence.price(machine)
}

// It keeps the cost of the straight-line sequence for each case that it has tried. Its request may
// start anywhere, so those costs hold for every start that it's asked about.
pub type BranchSearch {
  pub readonly machine: Machine,
  pub readonly request: Request,
  obstacles: Map<Alignment, List<Remainders>>,
  costs: Map<Known, Int>,
}
  claim @request.pointer.start == anywhere
  claim every alignment, found in @obstacles { site.obstacles(@request, alignment) == found }
  claim every known, cost in @costs { straight_price(@machine, @request, known) == cost }

// `known` may be stronger than `when`, since some remainders may be impossible.
pub data Leaf { when: Alignment, known: Known, branches: Int }

pub data Tree { leaves: List<Leaf>, cost: Int }

pub spec fn Leaf.price(self, machine: Machine, request: Request) -> Int {
  @branches * (machine.branch else 0) + straight_price(machine, request, @known)
}

pub fn BranchSearch.new(machine: Machine, request: Request) -> BranchSearch {
  BranchSearch { machine, request: request.starting_at(anywhere), obstacles: Map(), costs: Map() }
}

// The tree for the request's plan, if its record started at these remainders.
pub fn BranchSearch.tree_from(edit self, start: Remainders) -> Tree {
  claim @machine == old @machine and identical(@request, old @request)
  claim result.cost == price(@machine, @request.starting_at(start))
  claim result.is_priced(@machine, @request)

  addresses = Addresses { start, pointer: Pointer { ..@request.pointer, start }.remainders() }
  @cheapest(addresses, any_address, branches: 0)
}

// Whether the tree costs as much as its worst leaf.
pub spec fn Tree.is_priced(self, machine: Machine, request: Request) -> Bool {
  (every leaf in @leaves { leaf.price(machine, request) <= @cost })
    and any leaf in @leaves { leaf.price(machine, request) == @cost }
}

// The best tree for the pointers that are aligned as `when`. Only the lowest unknown
// bit is worth a test, as higher ones don't help to align anything until it's known.
fn BranchSearch.cheapest(edit self, addresses: Addresses, when: Alignment, branches: Int) -> Tree {
  claim @machine == old @machine and identical(@request, old @request)
  claim result.cost == price_when(@machine, @request, addresses, when, branches)
  claim result.is_priced(@machine, @request)

  known = @widened(known_when(addresses, when) else panic("each half has a remainder"))
  cost = @straight_cost(known)
  unbranched = Tree {
    leaves: [Leaf { when, known, branches }],
    cost: branches * (@machine.branch else 0) + cost,
  }

  if branches >= 3 { return unbranched }
  (clear, set) = next_test(@machine, known.alignment) else return unbranched

  if_clear = @cheapest(addresses, clear, branches + 1)
  if if_clear.cost >= unbranched.cost { return unbranched }

  if_set = @cheapest(addresses, set, branches + 1)
  branched = Tree { leaves: if_clear.leaves + if_set.leaves, cost: max(if_clear.cost, if_set.cost) }

  if branched.cost < unbranched.cost { branched } else { unbranched }
}

// The halves that a branch would tell apart, or none if there's to be no branch.
fn next_test(machine: Machine, known: Alignment) -> (Alignment, Alignment)? {
  if machine.branch is none or known.modulus >= machine.widest_access() { return none }
  known.halves()
}

// The advice tries over a hundred cases, but few of them differ in the accesses that they may use.
fn BranchSearch.widened(edit self, exact: Known) -> Known {
  claim @machine == old @machine and identical(@request, old @request)
  claim result == exact.widened(site.obstacles(@request, exact.alignment))

  if @obstacles.get(exact.alignment) is some(found) { return exact.widened(found) }
  found = site.obstacles(@request, exact.alignment)
  known = exact.widened(found)
  @obstacles[exact.alignment] = found
  known
}

fn BranchSearch.straight_cost(edit self, known: Known) -> Int {
  claim @machine == old @machine and identical(@request, old @request)
  claim result == straight_price(@machine, @request, known)

  if @costs.get(known) is some(cost) { return cost }
  cost = sequence_for(@machine, @request, known).cost(@machine)
  @costs[known] = cost
  cost
}

pub fn sequence_for(machine: Machine, request: Request, known: Known) -> Sequence {
  claim result.price(machine) == straight_price(machine, request, known)

  straight_line(machine, request, known) else panic("the searches always give a sequence")
}

// This and `straight_line` are optional so that `price` can call them. To a proof, an optional is
// none where the call would panic.
fn known_when(addresses: Addresses, when: Alignment) -> Known? {
  taking = Remainders.matching(each => addresses.pointer.has(each) and when.has(each))
  Known { alignment: taking.alignment(), distances: distances_taking(when, addresses.start) }
}

fn straight_line(machine: Machine, request: Request, known: Known) -> Sequence? {
  match request.direction {
    :load => loads.cheapest(machine, request, known)
    :store => stores.cheapest(machine, request, known)
  }
}
