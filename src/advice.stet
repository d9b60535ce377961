// Finds where a stronger starting alignment would help most, by pricing every request again at each
// alignment that its record could be given.
import ./branch_search { BranchSearch, price }
import ./bytewise { bytewise_cost }
import ./job { Entry, Job }
import ./machine { Machine }
import ./remainders { Alignment, widths }

// What would be saved if the record named `root` started with this alignment. Costs count each
// request as many times as it runs, and the saving is net of any request that would cost more.
pub data Suggestion {
  root: Text,
  alignment: Alignment,
  saving: i128 = 0,
  latest: Gain? = none,  // A later request on the same line may still raise or lower this.
  largest_earlier: Gain? = none,
}

// What the requests on one line would save.
pub data Gain { line: Int, saving: i128 }

// `suggestions` has the largest saving first.
pub data Advice { total: i128, bytewise_total: i128, suggestions: List<Suggestion> }

// What these requests' plans cost in all.
pub spec fn total_price(machine: Machine, entries: [Entry]) -> Int {
  entries.sum(entry => (price(machine, entry.request) else 0) * entry.times)
}

// What a request's plans would save if its record were declared to start with this alignment.
pub spec fn saving_for(machine: Machine, entry: Entry, alignment: Alignment) -> Int {
  moved = entry.request.starting_at(alignment.remainders())
  ((price(machine, entry.request) else 0) - (price(machine, moved) else 0)) * entry.times
}

// Whether none of the record's requests is refused at this alignment, and they save just this much.
pub spec fn Suggestion.is_true_of(self, machine: Machine, entries: [Entry]) -> Bool {
  (every entry in entries {
    entry.root != @root
      or price(machine, entry.request.starting_at(@alignment.remainders())) is not none
  })
    and @saving == entries.sum(entry => if entry.root == @root {
      saving_for(machine, entry, @alignment)
    } else {
      0
    })
}

pub fn advise(job: Job) -> Advice {
  // `planner.plan` claims that each plan costs its request's price.
  claim result.total == total_price(job.machine, job.entries)
  claim every suggestion in result.suggestions {
    suggestion.saving > 0 and suggestion.is_true_of(job.machine, job.entries)
  }

  var advice = Advice { total: 0, bytewise_total: 0, suggestions: [] }
  var by_root = Map<Text, List<Suggestion>>()
  for at, entry in job.entries {
    invariant advice.total == total_price(job.machine, job.entries[..at])
      and advice.suggestions.is_empty()
    invariant every done in job.entries[..at] { by_root.has(done.root) }
    invariant every root, priced in by_root {
      are_true_of(priced, root, job.machine, job.entries[..at])
    }

    edit priced = by_root.get_or_insert_by(entry.root, () => candidates(job.machine, entry.root))
    cost = add_gains(edit priced, job.machine, entry, proof_only(job.entries[..at]))
    advice.total += i128(cost) * entry.times
    advice.bytewise_total += i128(bytewise_cost(job.machine, entry.request)) * entry.times
    prove job.entries[..at + 1] == job.entries[..at] + [entry]
  }

  prove job.entries[..job.entries.size] == job.entries
  for _, priced in by_root {
    invariant every suggestion in advice.suggestions {
      suggestion.saving > 0 and suggestion.is_true_of(job.machine, job.entries)
    }

    advice.suggestions.append(worth_suggesting(priced))
  }

  advice.suggestions.sort_with((one, other) => one.saving > other.saving)
  advice
}

spec fn are_true_of(priced: [Suggestion], root: Text, machine: Machine, entries: [Entry]) -> Bool {
  every candidate in priced {
    candidate.root == root and candidate.is_true_of(machine, entries)
  }
}

// Adds what each candidate would save on one more request, and returns what that costs now. Drops
// the candidates at which the request would be refused.
fn add_gains(
  edit priced: List<Suggestion>,
  machine: Machine,
  entry: Entry,
  earlier: ProofOnly<List<Entry>>,
) -> Int {
  proved require are_true_of(priced, entry.root, machine, earlier)
  claim are_true_of(priced, entry.root, machine, earlier + [entry])
  claim result == price(machine, entry.request)

  var search = BranchSearch(machine, entry.request)
  tree = search.tree_from(entry.request.pointer.start) catch _ { panic("the request was accepted") }
  for candidate in replace(edit priced, []) {
    moved = search.tree_from(candidate.alignment.remainders()) catch _ { continue }
    saving = i128(tree.cost - moved.cost) * entry.times
    var gained = candidate
    gained.add_gain(Gain { line: entry.line, saving })
    priced.push(gained)
  }

  tree.cost
}

// Every alignment that the machine can tell apart, from the easiest to provide to the hardest:
// plain multiples first, and then addresses that are some way past a multiple.
fn candidates(machine: Machine, root: Str) -> List<Suggestion> {
  claim every candidate in result { candidate.root == root and candidate.saving == 0 }

  var all = List<Suggestion>()
  for modulus in widths.filter(width => 1 < width <= machine.widest_access()) {
    for remainder in 0..modulus {
      all.push(Suggestion { root, alignment: Alignment { modulus, remainder } })
    }
  }

  all.sort_by(candidate => candidate.alignment.remainder != 0)
  all
}

// Gains have to come in the order of their lines.
fn Suggestion.add_gain(edit self, gain: Gain) {
  @saving += gain.saving
  if edit @latest is some(latest) and latest.line == gain.line {
    latest.saving += gain.saving
  } else {
    @largest_earlier = @largest()
    @latest = gain
  }
}

// The line that would save most, or the first of them.
pub fn Suggestion.largest(self) -> Gain? {
  latest = try @latest
  if @largest_earlier is some(earlier) and earlier.saving >= latest.saving {
    earlier
  } else {
    latest
  }
}

// Keeps the candidates that save more than every easier one.
fn worth_suggesting(priced: [Suggestion]) -> List<Suggestion> {
  claim every each in result { each.saving > 0 and priced.has(each) }

  var kept = List<Suggestion>(), to_beat = i128(0)
  for candidate in priced {
    if candidate.saving <= to_beat { continue }
    to_beat = candidate.saving
    kept.push(candidate)
  }

  kept
}
