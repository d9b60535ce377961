// The total is the sum of the plans, and following the advice saves what it says.
import random { Rng }
import ../emulator { number_in }
import ../job
import ../main { output_for }
import ../random_jobs { RandomJob }

// A job with several requests, of records that start as `starts` says. Some share a line.
data MixedJob { model: RandomJob, starts: Map<Text, Text>, requests: List<Text> }

fn MixedJob.new(edit rng: Rng) -> MixedJob {
  var mixed = MixedJob { model: RandomJob(edit rng), starts: Map(), requests: [] }
  for root in ["a", "b"] {
    mixed.starts[root] = ["", "align 2", "align 8", "at 1, 2 mod 4", "at 3 mod 12"][rng.below(5)]
  }

  for _ in 0..2 + rng.below(4) {
    fields = mixed.model.fields[rng.below(mixed.model.fields.size)..].first_items(3)
    is_store = rng.chance(0.5) and not fields.any(field => field.is_foreign)
    request = mixed.model.request(["a", "b"][rng.below(2)], is_store, fields)
    separator = if rng.chance(0.5) { "\n" } else { " " }
    mixed.requests.push("{request} times {rng.below(5)}{separator}")
  }

  mixed
}

// Adds a few unsplit requests for single fields, leaving out any that are refused.
fn MixedJob.with_unsplit(self, edit rng: Rng) -> MixedJob {
  var mixed = self
  for _ in 0..4 {
    field = @model.fields[rng.below(@model.fields.size)]
    is_store = rng.chance(0.5) and not field.is_foreign
    request = @model.request(["a", "b"][rng.below(2)], is_store, [field])
    mixed.requests.push("{request} unsplit times {rng.below(5)}\n")
    if mixed.is_refused() { _ = mixed.requests.pop() }
  }

  mixed
}

fn MixedJob.text(self) -> Text {
  starts = @starts.map((root, known) => @model.start(root, known))
  "{@model.declarations()}\n{starts.join("\n")}\n{@requests.join("")}"
}

fn MixedJob.is_refused(self) -> Bool {
  _ = job.parse(@text()) catch e {
    expect e.message.contains("split")
    return true
  }

  false
}

// What a report says. `costs` has the cost of each job line's plans, for all of their runs.
data Printed { costs: Map<Int, Int> = Map(), total: Int = 0, advice: List<PrintedAdvice> = [] }

data PrintedAdvice { root: Text, known: Text, saving: Int, line: Int, line_saving: Int }

// Reads the job's report, whose totals have to be the sums of the plans that it prints.
fn MixedJob.printed(self) -> Printed {
  var printed = Printed {}, line = 0, times = 1, plan_count = 0, bytewise_total = 0
  for row in output_for(@text()).lines() {
    words = row.words().list()
    match words[..] {
      ["line", number, ..] => {
        line = number_in(number)
        times = if words.last() == "times" { number_in(words[words.size - 2]) } else { 1 }
      }
      ["cost", cost, ..] => {
        plan_count += 1
        printed.costs.get_or_insert(line, 0) += number_in(cost) * times
        bytewise_total += number_in(words[words.size - 1]) * times
      }
      ["total", "cost", total, ..] => {
        printed.total = number_in(total)
        expect printed.total == printed.costs.values().sum()
        expect number_in(words[words.size - 1]) == bytewise_total
      }
      _ if words.find("saves") is some(at) => printed.advice.push(PrintedAdvice {
        root: words[0],
        known: words[1..at].join(" "),
        saving: number_in(words[at + 1]),
        line: number_in(words[at + 5]),
        line_saving: number_in(words[at + 2]),
      })
      else => {}
    }
  }

  expect plan_count == @requests.size
  printed
}

fn MixedJob.with_start(self, root: Str, known: Str) -> MixedJob {
  var changed = self
  changed.starts[root] = known
  changed
}

test "the total is that of the printed plans, and pasted advice saves what it says" (seed: u64) {
  set_time_limit(120s)
  var rng = random.new(seed)
  mixed = MixedJob(edit rng)
  best_saving = check_advice(mixed)
  expect mixed.saving_at(rng.below(8)) <= best_saving
}

test "with unsplit requests, pasted advice is never refused, and saves what it says" (seed: u64) {
  set_time_limit(120s)
  var rng = random.new(seed)
  mixed = MixedJob(edit rng).with_unsplit(edit rng)
  best_saving = check_advice(mixed)
  remainder = rng.below(8)
  if not mixed.with_start("a", "at {remainder} mod 8").is_refused() {
    expect mixed.saving_at(remainder) <= best_saving
  }
}

fn MixedJob.saving_at(self, remainder: Int) -> Int {
  @printed().total - @with_start("a", "at {remainder} mod 8").printed().total
}

// Pastes each piece of advice into the job. Returns the largest saving that's advised for `a`.
fn check_advice(mixed: MixedJob) -> Int {
  before = mixed.printed()
  expect before.advice.map(each => -each.saving).is_sorted()
  for advice in before.advice {
    after = mixed.with_start(advice.root, advice.known).printed()
    expect before.total - after.total == advice.saving
    expect before.costs[advice.line] - after.costs[advice.line] == advice.line_saving
    expect before.costs.all((line, cost) => cost - after.costs[line] <= advice.line_saving)
  }

  before.advice.first_where(each => each.root == "a")?.saving else 0
}
