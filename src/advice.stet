// Finds where a stronger starting alignment would help most, by pricing every request again at each
// alignment that its record could be given.
import ./job { Entry, Job }
import ./machine { Machine }
import ./planner { BranchSearch }
import ./remainders { Alignment, Remainders, widths }

// What would be saved if the record named `root` started with this alignment. Costs count each
// request as many times as it runs, and the saving is net of any request that would cost more.
pub data Suggestion { root: Text, alignment: Alignment, saving: i128 = 0, largest: Gain? = none }

// What the request on one line would save.
pub data Gain { line: Int, saving: i128 }

// `suggestions` has the largest saving first.
pub data Advice { total: i128, bytewise_total: i128, suggestions: List<Suggestion> }

pub fn advise(job: Job) -> Advice {
  var advice = Advice { total: 0, bytewise_total: 0, suggestions: [] }
  var by_root = Map<Text, List<Suggestion>>()
  for entry in job.entries {
    var search = BranchSearch(job.machine, entry.request)
    cost = search.cost_from(entry.request.pointer.start)
    advice.total += i128(cost) * entry.times
    advice.bytewise_total += i128(planner.bytewise_cost(job.machine, entry.request)) * entry.times

    for edit candidate in by_root.get_or_insert_by(
      entry.root,
      () => candidates(job.machine, entry.root),
    ) {
      start = Remainders.matching(remainder => candidate.alignment.has(remainder))
      candidate.add_gain(Gain {
        line: entry.line,
        saving: i128(cost - search.cost_from(start)) * entry.times,
      })
    }
  }

  for _, priced in by_root { advice.suggestions.append(worth_suggesting(priced)) }
  advice.suggestions.sort_with((one, other) => one.saving > other.saving)
  advice
}

// Every alignment that the machine can tell apart, from the easiest to provide to the hardest:
// plain multiples first, and then addresses that are some way past a multiple.
fn candidates(machine: Machine, root: Str) -> List<Suggestion> {
  var all = List<Suggestion>()
  for modulus in widths.filter(width => 1 < width <= machine.widest_access()) {
    for remainder in 0..modulus {
      all.push(Suggestion { root, alignment: Alignment { modulus, remainder } })
    }
  }

  all.sort_by(candidate => candidate.alignment.remainder != 0)
  all
}

fn Suggestion.add_gain(edit self, gain: Gain) {
  @saving += gain.saving
  if @largest is some(other) and other.saving >= gain.saving { return }
  @largest = gain
}

// Keeps the candidates that save more than every easier one.
fn worth_suggesting(priced: [Suggestion]) -> List<Suggestion> {
  var kept = List<Suggestion>(), to_beat = i128(0)
  for candidate in priced {
    if candidate.saving <= to_beat { continue }
    to_beat = candidate.saving
    kept.push(candidate)
  }

  kept
}
