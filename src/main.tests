// These tests run the real main on a simulated machine.
import random { Rng }
import server/scenarios { CommandResult, run_command, write_file }
import ./emulator { number_in }
import ./random_jobs { RandomJob }

const example: [u8] = embed "../examples/log.job"
const example_report: Str = embed "../examples/log.out"

fn with_tool(scene: fn()) { scenarios.run(main, autostart: false, scene) }

test "the example, from a file or from standard input" with scenarios {
  with_tool(() => {
    write_file("log.job", example)
    expect run_command("log.job") == CommandResult { stdout: example_report }
    expect run_command(each("", "-"), input: example) == CommandResult { stdout: example_report }
  })
}

test "a mistake anywhere in a job is located, and no plan is printed" with scenarios {
  with_tool(() => {
    expect run_command("", input: concat([example, "load log.size"])) == CommandResult {
      exit_code: 1,
      stderr: "alignplan: line 20, column 10: the record has no field of this name\n",
    }

    expect run_command("", input: "") == CommandResult {
      exit_code: 1,
      stderr: "alignplan: line 1, column 1: a job begins with its machine\n",
    }
  })
}

test "a comment doesn't hide the lines that follow its carriage return" with scenarios {
  with_tool(() => {
    machine = "machine \{ registers: 8 endian: big load8: 1 store8: 5 shift: 1 and: 1 or: 1 }"
    printed = run_command("", input: "{machine}\rstart x: u8\rload x # first\rstore x\r").stdout
    expect printed.lines().filter(line => line.starts_with("line") or line.starts_with("total"))
      == ["line 3: load 1 field", "line 4: store 1 field", "total cost 6 (one byte at a time: 6)"]
  })
}

test "a job may begin with a byte-order mark" with scenarios {
  with_tool(() => {
    write_file("log.job", concat(["\u{feff}", example]))
    expect run_command("log.job") == CommandResult { stdout: example_report }
  })
}

test "input that can't be read" with scenarios {
  with_tool(() => {
    write_file("binary", [0xff])
    expect run_command("binary")
      == CommandResult { exit_code: 1, stderr: "alignplan: the job isn't UTF-8 text\n" }
    expect run_command("x")
      == CommandResult { exit_code: 2, stderr: "alignplan: \"x\": no such file or folder\n" }
  })
}

// A job with several requests, of records that start as `starts` says. Some share a line.
data MixedJob { model: RandomJob, starts: Map<Text, Text>, requests: List<Text> }

fn MixedJob.new(edit rng: Rng) -> MixedJob {
  var mixed = MixedJob { model: RandomJob(edit rng), starts: Map(), requests: [] }
  for root in ["a", "b"] {
    mixed.starts[root] = ["", "align 2", "align 8", "at 1, 2 mod 4", "at 3 mod 12"][rng.below(5)]
  }

  for _ in 0..2 + rng.below(4) {
    fields = mixed.model.fields[rng.below(mixed.model.fields.size)..].first_items(3)
    is_store = rng.chance(0.5) and not fields.any(field => field.is_foreign)
    request = mixed.model.request(["a", "b"][rng.below(2)], is_store, fields)
    separator = if rng.chance(0.5) { "\n" } else { " " }
    mixed.requests.push("{request} times {rng.below(5)}{separator}")
  }

  mixed
}

// What a report says. `costs` has the cost of each job line's plans, for all of their runs.
data Printed { costs: Map<Int, Int> = Map(), total: Int = 0, advice: List<PrintedAdvice> = [] }

data PrintedAdvice { root: Text, known: Text, saving: Int, line: Int, line_saving: Int }

// Reads the job's report, whose totals have to be the sums of the plans that it prints.
fn MixedJob.printed(self) -> Printed {
  starts = @starts.map((root, known) => @model.start(root, known))
  text = "{@model.declarations()}\n{starts.join("\n")}\n{@requests.join("")}"
  var output = List<u8>()
  print_report(job.parse(text), bytes => output.extend(bytes))

  var printed = Printed {}, line = 0, times = 1, plan_count = 0, bytewise_total = 0
  for row in output.utf8_lossy().lines() {
    words = row.words().list()
    match words[..] {
      ["line", number, ..] => {
        line = number_in(number)
        times = if words.size > 5 { number_in(words[5]) } else { 1 }
      }
      ["cost", cost, ..] => {
        plan_count += 1
        printed.costs.get_or_insert(line, 0) += number_in(cost) * times
        bytewise_total += number_in(words[words.size - 1]) * times
      }
      ["total", "cost", total, ..] => {
        printed.total = number_in(total)
        expect printed.total == printed.costs.values().sum()
        expect number_in(words[words.size - 1]) == bytewise_total
      }
      _ if words.find("saves") is some(at) => printed.advice.push(PrintedAdvice {
        root: words[0],
        known: words[1..at].join(" "),
        saving: number_in(words[at + 1]),
        line: number_in(words[at + 5]),
        line_saving: number_in(words[at + 2]),
      })
      else => {}
    }
  }

  expect plan_count == @requests.size
  printed
}

fn MixedJob.with_start(self, root: Str, known: Str) -> MixedJob {
  var changed = self
  changed.starts[root] = known
  changed
}

test "the total is that of the printed plans, and pasted advice saves what it says" (seed: u64) {
  set_time_limit(120s)
  var rng = random.new(seed)
  mixed = MixedJob(edit rng)
  before = mixed.printed()
  expect before.advice.map(each => -each.saving).is_sorted()
  for advice in before.advice {
    after = mixed.with_start(advice.root, advice.known).printed()
    expect before.total - after.total == advice.saving
    expect before.costs[advice.line] - after.costs[advice.line] == advice.line_saving
    expect before.costs.all((line, cost) => cost - after.costs[line] <= advice.line_saving)
  }

  best_saving = before.advice.first_where(each => each.root == "a")?.saving else 0
  expect before.total - mixed.with_start("a", "at {rng.below(8)} mod 8").printed().total
    <= best_saving
}
