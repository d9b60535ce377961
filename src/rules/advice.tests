// The total is the sum of the plans, and following the advice saves what it says.
import random { Rng }
import ../emulator { number_in }
import ../job
import ../main { output_for }
import ../random_jobs { RandomJob }
import ./jobs { Processor, report_for }

// A job with several requests, of records that start as `starts` says. Some share a line.
data MixedJob { model: RandomJob, starts: Map<Text, Text>, requests: List<Text> }

fn MixedJob.new(edit rng: Rng) -> MixedJob {
  var mixed = MixedJob { model: RandomJob(edit rng), starts: Map(), requests: [] }
  for root in ["a", "b"] {
    mixed.starts[root] = ["", "align 2", "align 8", "at 1, 2 mod 4", "at 3 mod 12"][rng.below(5)]
  }

  for _ in 0..2 + rng.below(4) {
    fields = mixed.model.fields[rng.below(mixed.model.fields.size)..].first_items(3)
    is_store = rng.chance(0.5) and not fields.any(field => field.is_foreign)
    request = mixed.model.request(["a", "b"][rng.below(2)], is_store, fields)
    separator = if rng.chance(0.5) { "\n" } else { " " }
    mixed.requests.push("{request} times {rng.below(5)}{separator}")
  }

  mixed
}

// Adds a few unsplit requests for single fields, leaving out any that are refused.
fn MixedJob.with_unsplit(self, edit rng: Rng) -> MixedJob {
  var mixed = self
  for _ in 0..4 {
    field = @model.fields[rng.below(@model.fields.size)]
    is_store = rng.chance(0.5) and not field.is_foreign
    request = @model.request(["a", "b"][rng.below(2)], is_store, [field])
    mixed.requests.push("{request} unsplit times {rng.below(5)}\n")
    if mixed.is_refused() { _ = mixed.requests.pop() }
  }

  mixed
}

fn MixedJob.text(self) -> Text {
  starts = @starts.map((root, known) => @model.start(root, known))
  "{@model.declarations()}\n{starts.join("\n")}\n{@requests.join("")}"
}

fn MixedJob.is_refused(self) -> Bool {
  _ = job.parse(@text()) catch e {
    expect e.message.contains("split")
    return true
  }

  false
}

// What a report says. `costs` has the cost of each job line's plans, for all of their runs.
data Printed { costs: Map<Int, Int> = Map(), total: Int = 0, advice: List<PrintedAdvice> = [] }

data PrintedAdvice { root: Text, known: Text, saving: Int, line: Int, line_saving: Int }

// Reads the job's report, whose totals have to be the sums of the plans that it prints.
fn MixedJob.printed(self) -> Printed {
  var printed = Printed {}, line = 0, times = 1, plan_count = 0, bytewise_total = 0
  for row in output_for(@text()).lines() {
    words = row.words().list()
    match words[..] {
      ["line", number, ..] => {
        line = number_in(number)
        times = if words.last() == "times" { number_in(words[words.size - 2]) } else { 1 }
      }
      ["cost", cost, ..] => {
        plan_count += 1
        printed.costs.get_or_insert(line, 0) += number_in(cost) * times
        bytewise_total += number_in(words[words.size - 1]) * times
      }
      ["total", "cost", total, ..] => {
        printed.total = number_in(total)
        expect printed.total == printed.costs.values().sum()
        expect number_in(words[words.size - 1]) == bytewise_total
      }
      _ if words.find("saves") is some(at) => printed.advice.push(PrintedAdvice {
        root: words[0],
        known: words[1..at].join(" "),
        saving: number_in(words[at + 1]),
        line: number_in(words[at + 5]),
        line_saving: number_in(words[at + 2]),
      })
      else => {}
    }
  }

  expect plan_count == @requests.size
  printed
}

fn MixedJob.with_start(self, root: Str, known: Str) -> MixedJob {
  var changed = self
  changed.starts[root] = known
  changed
}

test "the total is that of the printed plans, and pasted advice saves what it says" (seed: u64) {
  set_time_limit(120s)
  var rng = random.new(seed)
  mixed = MixedJob(edit rng)
  best_saving = check_advice(mixed)
  expect mixed.saving_at(rng.below(8)) <= best_saving
}

test "with unsplit requests, pasted advice is never refused, and saves what it says" (seed: u64) {
  set_time_limit(120s)
  var rng = random.new(seed)
  mixed = MixedJob(edit rng).with_unsplit(edit rng)
  best_saving = check_advice(mixed)
  remainder = rng.below(8)
  if not mixed.with_start("a", "at {remainder} mod 8").is_refused() {
    expect mixed.saving_at(remainder) <= best_saving
  }
}

fn MixedJob.saving_at(self, remainder: Int) -> Int {
  @printed().total - @with_start("a", "at {remainder} mod 8").printed().total
}

// Pastes each piece of advice into the job. Returns the largest saving that's advised for `a`.
fn check_advice(mixed: MixedJob) -> Int {
  before = mixed.printed()
  expect before.advice.map(each => -each.saving).is_sorted()
  for advice in before.advice {
    after = mixed.with_start(advice.root, advice.known).printed()
    expect before.total - after.total == advice.saving
    expect before.costs[advice.line] - after.costs[advice.line] == advice.line_saving
    expect before.costs.all((line, cost) => cost - after.costs[line] <= advice.line_saving)
  }

  before.advice.first_where(each => each.root == "a")?.saving else 0
}

test "advice weights each request by its times, even if that's 0" {
  rest = `
    start rare: u32
    start busy: u32 align 2
    load rare
    load busy times 10
    store busy times 3
    store rare times 0
    `

  expect report_for(Processor {}, rest) == `
    line 4: load 1 field
      p = rare   at 0, 1, 2, 3 mod 4
      cost 18 (one byte at a time: 18)
        r1 = load8 [p+0]
        r2 = load8 [p+1]
        r3 = shl r2, 8
        r4 = or r1, r3
        r5 = load8 [p+2]
        r6 = shl r5, 16
        r7 = or r4, r6
        r8 = load8 [p+3]
        r9 = shl r8, 24
        r10 = or r7, r9
        r10 is rare

    line 5: load 1 field, 10 times
      p = busy   at 0, 2 mod 4
      cost 8 (one byte at a time: 18)
        r1 = load16 [p+0]
        r2 = load16 [p+2]
        r3 = shl r2, 16
        r4 = or r1, r3
        r4 is busy

    line 6: store 1 field, 3 times
      p = busy   at 0, 2 mod 4
      cost 17 (one byte at a time: 35)
        r1 = new busy
        store16 [p+0], r1
        r2 = shr r1, 16
        store16 [p+2], r2

    line 7: store 1 field, 0 times
      p = rare   at 0, 1, 2, 3 mod 4
      cost 35 (one byte at a time: 35)
        r1 = new rare
        store8 [p+0], r1
        r2 = shr r1, 8
        store8 [p+1], r2
        r3 = shr r1, 16
        store8 [p+2], r3
        r4 = shr r1, 24
        store8 [p+3], r4

    total cost 149 (one byte at a time: 303)
    where starting alignment would help most:
      busy align 4 saves 77 (50 on line 5)
      rare align 4 saves 15 (15 on line 4)
      rare align 2 saves 10 (10 on line 4)
    `
}

test "advice passes over an alignment that would split an unsplit field" {
  rest = `
    record R { tag: u8, word: u32, rest: u8, count: u16 }
    start r: R align 4
    load r.word times 10
    load r.count unsplit
    `

  expect report_for(Processor {}, rest) == `
    line 4: load 1 field, 10 times
      p = r   at 0 mod 4
      cost 9 (one byte at a time: 18)
        r1 = load32 [p+0]
        r2 = shr r1, 8
        r3 = load8 [p+4]
        r4 = shl r3, 24
        r5 = or r2, r4
        r5 is r.word

    line 5: load 1 field, unsplit
      p = r   at 0 mod 4
      cost 3 (one byte at a time: 8)
        r1 = load16 [p+6]
        r1 is r.count

    total cost 93 (one byte at a time: 188)
    where starting alignment would help most:
      r at 2 mod 4 saves 10 (10 on line 4)
    `
}
