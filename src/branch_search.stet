// Decides which bits of the pointer are worth testing. Plans and advice both get their costs here.
import ./bytewise { bytewise_cost }
import ./loads
import ./machine { Machine, Sequence }
import ./pointer { Pointer, distances_taking }
import ./remainders { Alignment, Remainders, any_address, anywhere }
import ./request { Request }
import ./site { Known }
import ./stores

// Each branch tests a new bit of the pointer, and a remainder by 8 has only three. `next_test` has
// no more tests by then, so this limit changes no plan. It shows the prover that the search ends.
const max_branches = 3

// The remainders that a record may start at, and those that the pointer may then have.
pub data Addresses { start: Remainders, pointer: Remainders }

// Why an unsplit request has no plan. Any other can be planned a byte at a time.
pub type Refusal = split | too_dear(cost: Int, limit: Int)

pub fn Refusal.message(self) -> Text {
  match self {
    :split => "this request can't be planned without splitting a field"
    :too_dear(cost, limit) =>
      "an unsplit plan would cost {cost}, which is more than one byte at a time ({limit})"
  }
}

// What the request's plan costs, or none if it's refused.
pub spec fn price(machine: Machine, request: Request) -> Int? {
  movable = request.starting_at(anywhere)
  addresses = Addresses { start: request.pointer.start, pointer: request.pointer.remainders() }
  cost = try price_when(machine, movable, addresses, any_address, 0)

  // No plan may cost more than working one byte at a time, even to keep its fields unsplit. A proof
  // needs `returns _` to know that the call didn't panic.
  if bytewise_cost(machine, movable) returns _ and cost <= bytewise_cost(machine, movable) {
    cost
  } else {
    none
  }
}

// The worst cost for the pointers that are aligned as `when`, with the branches that lead there.
// It's none if some of them would have a field split.
pub spec fn price_when(
  machine: Machine,
  request: Request,
  addresses: Addresses,
  when: Alignment,
  branches: Int,
) -> Int? {
  decreases max_branches - branches

  exact = try known_when(addresses, when)
  known = exact.widened(site.obstacles(request, exact.alignment))
  unbranched = Leaf { when, known, branches }.price(machine, request)
  if branches >= max_branches { return unbranched }

  (clear, set) = next_test(machine, known.alignment) else return unbranched
  if_clear = price_when(machine, request, addresses, clear, branches + 1) else return unbranched
  if_set = price_when(machine, request, addresses, set, branches + 1) else return unbranched
  branched = max(if_clear, if_set)
  if unbranched is some(cost) { min(cost, branched) } else { branched }
}

pub spec fn straight_price(machine: Machine, request: Request, known: Known) -> Int? {
  opaque

  sequence = try straight_line(machine, request, known)
  sequence.price(machine)
}

// It keeps the cost of the straight-line sequence for each case that it has tried. Its request may
// start anywhere, so those costs hold for every start that it's asked about.
pub type BranchSearch {
  pub readonly machine: Machine,
  pub readonly request: Request,
  limit: Int,
  obstacles: Map<Alignment, List<Remainders>>,
  costs: Map<Known, Int?>,
}
  claim @request.pointer.start == anywhere
  claim bytewise_cost(@machine, @request) returns _ and bytewise_cost(@machine, @request) == @limit
  claim every alignment, found in @obstacles { site.obstacles(@request, alignment) == found }
  claim every known, cost in @costs { straight_price(@machine, @request, known) == cost }

// `known` may be stronger than `when`, since some remainders may be impossible.
pub data Leaf { when: Alignment, known: Known, branches: Int }

pub data Tree { leaves: List<Leaf>, cost: Int }

pub spec fn Leaf.price(self, machine: Machine, request: Request) -> Int? {
  @branches * (machine.branch else 0) + try straight_price(machine, request, @known)
}

pub fn BranchSearch.new(machine: Machine, request: Request) -> BranchSearch {
  movable = request.starting_at(anywhere)
  limit = bytewise_cost(machine, movable)
  BranchSearch { machine, request: movable, limit, obstacles: Map(), costs: Map() }
}

// The tree for the request's plan, if its record started at these remainders.
pub fn BranchSearch.tree_from(edit self, start: Remainders) -> Tree {
  claim @machine == old @machine and identical(@request, old @request)
  claim fails == (price(@machine, @request.starting_at(start)) is none)
  claim if succeeds {
    result.cost == price(@machine, @request.starting_at(start))
      and result.is_priced(@machine, @request)
  }

  addresses = Addresses { start, pointer: Pointer { ..@request.pointer, start }.remainders() }
  tree = @cheapest(addresses, any_address, branches: 0) else fail Refusal.split
  if tree.cost > @limit { fail Refusal.too_dear(tree.cost, @limit) }
  tree
}

// Whether the tree costs as much as its worst leaf.
pub spec fn Tree.is_priced(self, machine: Machine, request: Request) -> Bool {
  (every leaf in @leaves { leaf.price(machine, request) is some(cost) and cost <= @cost })
    and any leaf in @leaves { leaf.price(machine, request) == @cost }
}

// The best tree for the pointers that are aligned as `when`. Only the lowest unknown
// bit is worth a test, as higher ones don't help to align anything until it's known.
fn BranchSearch.cheapest(edit self, addresses: Addresses, when: Alignment, branches: Int) -> Tree? {
  claim @machine == old @machine and identical(@request, old @request)
  claim result?.cost == price_when(@machine, @request, addresses, when, branches)
  claim if result is some(tree) { tree.is_priced(@machine, @request) }

  known = @widened(known_when(addresses, when) else panic("each half has a remainder"))
  unbranched = @straight_cost(known).map(cost => Tree {
    leaves: [Leaf { when, known, branches }],
    cost: branches * (@machine.branch else 0) + cost,
  })

  if branches >= max_branches { return unbranched }
  (clear, set) = next_test(@machine, known.alignment) else return unbranched

  if_clear = @cheapest(addresses, clear, branches + 1) else return unbranched
  if not if_clear.beats(unbranched) { return unbranched }

  if_set = @cheapest(addresses, set, branches + 1) else return unbranched
  branched = Tree { leaves: if_clear.leaves + if_set.leaves, cost: max(if_clear.cost, if_set.cost) }

  if branched.beats(unbranched) { branched } else { unbranched }
}

fn Tree.beats(self, other: Tree?) -> Bool {
  rival = other else return true
  @cost < rival.cost
}

// The halves that a branch would tell apart, or none if there's to be no branch.
fn next_test(machine: Machine, known: Alignment) -> (Alignment, Alignment)? {
  if machine.branch is none or known.modulus >= machine.widest_access() { return none }
  known.halves()
}

// The advice tries over a hundred cases, but few of them differ in the accesses that they may use.
fn BranchSearch.widened(edit self, exact: Known) -> Known {
  claim @machine == old @machine and identical(@request, old @request)
  claim result == exact.widened(site.obstacles(@request, exact.alignment))

  if @obstacles.get(exact.alignment) is some(found) { return exact.widened(found) }
  found = site.obstacles(@request, exact.alignment)
  known = exact.widened(found)
  @obstacles[exact.alignment] = found
  known
}

fn BranchSearch.straight_cost(edit self, known: Known) -> Int? {
  claim @machine == old @machine and identical(@request, old @request)
  claim result == straight_price(@machine, @request, known)

  if @costs.get(known) is some(cost) { return cost }
  cost = straight_line(@machine, @request, known)?.cost(@machine)
  @costs[known] = cost
  cost
}

pub fn sequence_for(machine: Machine, request: Request, known: Known) -> Sequence {
  claim result.price(machine) == straight_price(machine, request, known)

  straight_line(machine, request, known) else panic("a leaf has a sequence")
}

// It's optional so that `price` can call it. To a proof, an optional is none where it would panic.
fn known_when(addresses: Addresses, when: Alignment) -> Known? {
  taking = Remainders.matching(each => addresses.pointer.has(each) and when.has(each))
  Known { alignment: taking.alignment(), distances: distances_taking(when, addresses.start) }
}

fn straight_line(machine: Machine, request: Request, known: Known) -> Sequence? {
  match request.direction {
    :load => loads.cheapest(machine, request, known)
    :store => stores.cheapest(machine, request, known)
  }
}
