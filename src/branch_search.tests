// Compares plans with a plain model, which finds a case's reach by walking every start and index.
import random { Rng }
import ./job
import ./machine { AccessCosts }
import ./planned_jobs { PlannedJob }
import ./random_jobs { RandomJob }
import ./request { Field }
import ./samples { field_at, request_for, typical_machine, unsplit }

// A permitted start, and how far some indexes move the pointer from it.
data Visit { start: Int, moved: Int }

fn Visit.is_at(self, when: Alignment) -> Bool { (@start + @moved) % when.modulus == when.remainder }

// The strongest alignment that all of the visits' pointers have.
fn shared_by(visits: [Visit]) -> Alignment {
  var shared = any_address
  for modulus in [2, 4, 8] {
    stronger = Alignment { modulus, remainder: (visits[0].start + visits[0].moved) % modulus }
    if visits.all(visit => visit.is_at(stronger)) { shared = stronger }
  }

  shared
}

type Reach = own_indexes | every_index

data Walk { model: RandomJob, machine: Machine, request: Request, reach: Reach }

// Plans the fields without an index, in a record of the bytes that all of the visits can reach.
fn Walk.straight_cost(self, visits: [Visit]) -> Int? {
  if @reach is :every_index {
    return straight_line(@machine, @request, Known { alignment: shared_by(visits) })?.cost(@machine)
  }

  moves = Set.of(visits.map(visit => visit.moved)).keys().sorted()
  size = @model.is_foreign.size - (moves[moves.size - 1] - moves[0])
  foreign = List.filled_by(size, offset => offset).filter(offset => {
    moves.any(moved => @model.is_foreign[offset + moved - moves[0]])
  })

  fields = @request.fields.map(field => Field { ..field, offset: field.offset + moves[0] })
  var plain = request_for(@request.direction, fields, size, foreign: foreign)
  plain.is_unsplit = @model.is_unsplit
  alignment = shared_by(visits.map(visit => Visit { ..visit, moved: visit.moved - moves[0] }))
  straight_line(@machine, plain, Known { alignment })?.cost(@machine)
}

fn Walk.cost(self, visits: [Visit]) -> Int? {
  straight = @straight_cost(visits)
  branch = @machine.branch else return straight
  shared = shared_by(visits)
  if shared.modulus >= @machine.widest_access() { return straight }

  clear = Alignment { ..shared, modulus: 2 * shared.modulus }
  if_clear = @cost(visits.filter(visit => visit.is_at(clear))) else return straight
  if_set = @cost(visits.filter(visit => not visit.is_at(clear))) else return straight
  min(straight else refused, branch + max(if_clear, if_set))
}

// What a request with no plan is taken to cost.
const refused = Int.max_value()

fn Walk.planned_cost(self, visits: [Visit]) -> Int {
  cost = @cost(visits) else return refused
  if @model.is_unsplit and cost > bytewise_cost(@machine, @request) { refused } else { cost }
}

// Reach matters most where branches are cheap and bytes are dear.
fn job_for(edit rng: Rng) -> RandomJob {
  var model = RandomJob(edit rng)
  if rng.chance(0.7) {
    model.prices["branch"] = rng.below(2)
    for name in ["load8", "store8"] { model.prices[name] = 40 }
  }

  firsts = model.fields[0].firsts
  if rng.chance(0.7) { model.fields.retain(field => field.firsts == firsts) }
  model
}

fn check_cost_against_walk(edit rng: Rng, model: RandomJob) {
  modulus = [2, 4, 8, 8, 12][rng.below(5)]
  listed = List.filled_by(1 + rng.below(2), _ => rng.below(modulus))
  known = "at {listed.map(each => "{each}").join(", ")} mod {modulus}"
  parsed = job.parse(RandomJob { ..model, is_unsplit: false }.text(known))
  machine = parsed.machine
  request = Request { ..parsed.entries[0].request, is_unsplit: model.is_unsplit }

  distances = model.distances()
  var visits = List<Visit>()
  for start in 0..24 {
    if not listed.has(start % modulus) { continue }
    for moved in distances { visits.push(Visit { start, moved }) }
  }

  cost = PlannedJob(model, known).cost() catch e {
    expect e.message.contains("split")
    refused
  }

  exact = Walk { model, machine, request, reach: :own_indexes }.planned_cost(visits)
  cautious = Walk { model, machine, request, reach: :every_index }.planned_cost(visits)
  expect cost == exact and cost <= cautious
  if machine.branch is none or distances.size == 1 { expect cost == cautious }
}

test "each case reaches just as far as the starts and indexes that take it allow" (seed: u64) {
  set_time_limit(120s)
  var rng = random.new(seed)
  for _ in 0..10 {
    model = job_for(edit rng)
    check_cost_against_walk(edit rng, model)
  }
}

test "an unsplit request reaches as far, and is refused only if it has no plan" (seed: u64) {
  set_time_limit(120s)
  var rng = random.new(seed)
  for _ in 0..10 {
    model = job_for(edit rng).made_unsplit(edit rng)
    check_cost_against_walk(edit rng, model)
  }
}

fn crowded_job(edit rng: Rng) -> RandomJob {
  model = RandomJob.crowded(edit rng)
  if rng.chance(0.5) { model.made_unsplit(edit rng) } else { model }
}

test "a store among other threads' bytes avoids only those that it can meet" (seed: u64) {
  set_time_limit(120s)
  var rng = random.new(seed)
  for _ in 0..10 {
    model = crowded_job(edit rng)
    check_cost_against_walk(edit rng, model)
  }
}

// Tries every start that a job can give. Bit n of `permitted` stands for a remainder of n by 8.
fn check_narrowing(model: RandomJob) {
  parsed = job.parse(RandomJob { ..model, is_unsplit: false }.text(""))
  request = Request { ..parsed.entries[0].request, is_unsplit: model.is_unsplit }
  var search = BranchSearch(parsed.machine, request), costs = Map<Int, Int>()
  for permitted in 1..256 {
    start = Remainders.matching(remainder => (permitted >> remainder) & 1 == 1)
    costs[permitted] = search.tree_from(start).cost catch _ { refused }
    for dropped in 0..8 {
      narrower = permitted & ~(1 << dropped)
      if narrower != 0 { expect costs[narrower] <= costs[permitted] }
    }
  }
}

test "narrowing a start never makes a plan dearer, or gets it refused" (seed: u64) {
  set_time_limit(120s)
  var rng = random.new(seed)
  check_narrowing(job_for(edit rng))
  check_narrowing(job_for(edit rng).made_unsplit(edit rng))
  for _ in 0..10 { check_narrowing(crowded_job(edit rng)) }
}

// The branches that each case of the request's plan takes, and the plan's cost.
fn shape_of(machine: Machine, request: Request) -> (List<Int>, Int) {
  var search = BranchSearch(machine, request)
  tree = search.tree_from(request.pointer.start)
  (tree.leaves.map(leaf => leaf.branches), tree.cost)
}

const even = Alignment { modulus: 2, remainder: 0 }

const only_words = Machine {
  ..typical_machine,
  loads: AccessCosts { byte: 3, wider: [none, 3, none] },
}

test "a plan branches to keep a field unsplit, and is refused if the machine can't" {
  request = request_for(:load, [field_at(2, 2)], start: even)
  dear_branches = Machine { ..only_words, branch: 4 }
  expect shape_of(dear_branches, request) == ([0], 8)
  expect shape_of(dear_branches, unsplit(request)) == ([1, 1], 8)
  expect shape_of(only_words, unsplit(request)) fails Refusal.split
}

test "one remainder that splits a field is enough to refuse it" {
  request = request_for(:load, [field_at(8, 2)], record_size: 24, start: any_address)
  expect shape_of(Machine { ..typical_machine, branch: 0 }, unsplit(request)) fails Refusal.split
}

test "an unsplit plan may cost as much as one byte at a time, and no more" {
  request = unsplit(request_for(:load, [field_at(2, 2)], start: even))
  expect shape_of(Machine { ..only_words, branch: 4 }, request) == ([1, 1], 8)
  expect shape_of(Machine { ..only_words, branch: 5 }, request) fails Refusal.too_dear(9, 8)
}
