// These tests run the real main on a simulated machine.
import random { Rng }
import server/scenarios { CommandResult, run_command, write_file }
import ./emulator { number_in }
import ./random_jobs { RandomJob }

const example: [u8] = embed "../examples/log.job"
const example_report: Str = embed "../examples/log.out"

fn with_tool(scene: fn()) { scenarios.run(main, autostart: false, scene) }

test "the example, from a file or from standard input" with scenarios {
  with_tool(() => {
    write_file("log.job", example)
    expect run_command("log.job") == CommandResult { stdout: example_report }
    expect run_command(each("", "-"), input: example) == CommandResult { stdout: example_report }
  })
}

test "a mistake anywhere in a job is located, and no plan is printed" with scenarios {
  with_tool(() => {
    expect run_command("", input: concat([example, "load log.size"])) == CommandResult {
      exit_code: 1,
      stderr: "alignplan: line 20, column 10: the record has no field of this name\n",
    }

    expect run_command("", input: "") == CommandResult {
      exit_code: 1,
      stderr: "alignplan: line 1, column 1: a job begins with its machine\n",
    }
  })
}

test "a comment doesn't hide the lines that follow its carriage return" with scenarios {
  with_tool(() => {
    machine = "machine \{ registers: 8 endian: big load8: 1 store8: 5 shift: 1 and: 1 or: 1 }"
    printed = run_command("", input: "{machine}\rstart x: u8\rload x # first\rstore x\r").stdout
    expect printed.lines().filter(line => line.starts_with("line") or line.starts_with("total"))
      == ["line 3: load 1 field", "line 4: store 1 field", "total cost 6 (one byte at a time: 6)"]
  })
}

test "a job may begin with a byte-order mark" with scenarios {
  with_tool(() => {
    write_file("log.job", concat(["\u{feff}", example]))
    expect run_command("log.job") == CommandResult { stdout: example_report }
  })
}

test "input that can't be read" with scenarios {
  with_tool(() => {
    write_file("binary", [0xff])
    expect run_command("binary")
      == CommandResult { exit_code: 1, stderr: "alignplan: the job isn't UTF-8 text\n" }
    expect run_command("x")
      == CommandResult { exit_code: 2, stderr: "alignplan: \"x\": no such file or folder\n" }
  })
}

// A job with several requests, of records that start as `starts` says. Some share a line.
data MixedJob { model: RandomJob, starts: Map<Text, Text>, requests: List<Text> }

fn MixedJob.new(edit rng: Rng) -> MixedJob {
  var mixed = MixedJob { model: RandomJob(edit rng), starts: Map(), requests: [] }
  for root in ["a", "b"] {
    mixed.starts[root] = ["", "align 2", "align 8", "at 1, 2 mod 4", "at 3 mod 12"][rng.below(5)]
  }

  for _ in 0..2 + rng.below(4) {
    fields = mixed.model.fields[rng.below(mixed.model.fields.size)..].first_items(3)
    is_store = rng.chance(0.5) and not fields.any(field => field.is_foreign)
    request = mixed.model.request(["a", "b"][rng.below(2)], is_store, fields)
    separator = if rng.chance(0.5) { "\n" } else { " " }
    mixed.requests.push("{request} times {rng.below(5)}{separator}")
  }

  mixed
}

// What a report says. `costs` has the cost of each job line's plans, for all of their runs.
data Printed { costs: Map<Int, Int> = Map(), total: Int = 0, advice: List<PrintedAdvice> = [] }

data PrintedAdvice { root: Text, known: Text, saving: Int, line: Int, line_saving: Int }

// Reads the job's report, whose totals have to be the sums of the plans that it prints.
fn MixedJob.printed(self) -> Printed {
  starts = @starts.map((root, known) => @model.start(root, known))
  text = "{@model.declarations()}\n{starts.join("\n")}\n{@requests.join("")}"
  var output = List<u8>()
  print_report(job.parse(text), bytes => output.extend(bytes))

  var printed = Printed {}, line = 0, times = 1, plan_count = 0, bytewise_total = 0
  for row in output.utf8_lossy().lines() {
    words = row.words().list()
    match words[..] {
      ["line", number, ..] => {
        line = number_in(number)
        times = if words.size > 5 { number_in(words[5]) } else { 1 }
      }
      ["cost", cost, ..] => {
        plan_count += 1
        printed.costs.get_or_insert(line, 0) += number_in(cost) * times
        bytewise_total += number_in(words[words.size - 1]) * times
      }
      ["total", "cost", total, ..] => {
        printed.total = number_in(total)
        expect printed.total == printed.costs.values().sum()
        expect number_in(words[words.size - 1]) == bytewise_total
      }
      _ if words.find("saves") is some(at) => printed.advice.push(PrintedAdvice {
        root: words[0],
        known: words[1..at].join(" "),
        saving: number_in(words[at + 1]),
        line: number_in(words[at + 5]),
        line_saving: number_in(words[at + 2]),
      })
      else => {}
    }
  }

  expect plan_count == @requests.size
  printed
}

fn MixedJob.with_start(self, root: Str, known: Str) -> MixedJob {
  var changed = self
  changed.starts[root] = known
  changed
}

test "the total is that of the printed plans, and pasted advice saves what it says" (seed: u64) {
  set_time_limit(120s)
  var rng = random.new(seed)
  mixed = MixedJob(edit rng)
  before = mixed.printed()
  expect before.advice.map(each => -each.saving).is_sorted()
  for advice in before.advice {
    after = mixed.with_start(advice.root, advice.known).printed()
    expect before.total - after.total == advice.saving
    expect before.costs[advice.line] - after.costs[advice.line] == advice.line_saving
    expect before.costs.all((line, cost) => cost - after.costs[line] <= advice.line_saving)
  }

  best_saving = before.advice.first_where(each => each.root == "a")?.saving else 0
  expect before.total - mixed.with_start("a", "at {rng.below(8)} mod 8").printed().total
    <= best_saving
}

// Bytes are dear here, and there's no access of 16 bits.
const word_machine = "machine \{ registers: 32, endian: little, load8: 10, load32: 3,"
  + " store8: 10, store32: 3, shift: 1, and: 1, or: 1, branch: 1 }"

// What's printed for a job, without its last line end.
fn report_for(machine: Str, rest: Str) -> Text {
  var output = List<u8>()
  print_report(job.parse("{machine}\n{rest}"), bytes => output.extend(bytes))
  expect output.pop() == '\n'
  output.utf8_lossy()
}

test "an element is reached through the word that holds it, which may begin before p" {
  rest = `
    record Table { a: u16[100] }
    start t: Table align 4
    load t.a[i]
    store t.a[i]
    `

  expect report_for(word_machine, rest) == `
    line 4: load 1 field
      p = t              at 0 mod 4
        + 2*i, i < 100   at 0, 2 mod 4
      cost 5 (one byte at a time: 22)
      when p is 0 mod 4: cost 5, with 1 branch
        r1 = load32 [p+0]
        r2 = and r1, 0xffff
        r2 is t.a[i]
      when p is 2 mod 4: cost 5, with 1 branch
        r1 = load32 [p-2]
        r2 = shr r1, 16
        r2 is t.a[i]

    line 5: store 1 field
      p = t              at 0 mod 4
        + 2*i, i < 100   at 0, 2 mod 4
      cost 10 (one byte at a time: 21)
      when p is 0 mod 4: cost 10, with 1 branch
        r1 = load32 [p+0]
        r2 = and r1, 0xffff0000
        r3 = new t.a[i]
        r4 = and r3, 0xffff
        r5 = or r2, r4
        store32 [p+0], r5
      when p is 2 mod 4: cost 10, with 1 branch
        r1 = load32 [p-2]
        r2 = and r1, 0xffff
        r3 = new t.a[i]
        r4 = shl r3, 16
        r5 = or r2, r4
        store32 [p-2], r5

    total cost 15 (one byte at a time: 43)
    no other starting alignment would cost less
    `
}

test "the last index that takes a case can forbid its word" {
  rest = `
    record Table { a: u16[101] }
    start t: Table align 4
    load t.a[i]
    store t.a[i]
    `

  expect report_for(word_machine, rest) == `
    line 4: load 1 field
      p = t              at 0 mod 4
        + 2*i, i < 101   at 0, 2 mod 4
      cost 22 (one byte at a time: 22)
        r1 = load8 [p+0]
        r2 = load8 [p+1]
        r3 = shl r2, 8
        r4 = or r1, r3
        r4 is t.a[i]

    line 5: store 1 field
      p = t              at 0 mod 4
        + 2*i, i < 101   at 0, 2 mod 4
      cost 21 (one byte at a time: 21)
        r1 = new t.a[i]
        store8 [p+0], r1
        r2 = shr r1, 8
        store8 [p+1], r2

    total cost 43 (one byte at a time: 43)
    no other starting alignment would cost less
    `
}

test "one permitted start can forbid a word, and advice prices the reach at another" {
  rest = `
    record Table { a: u16[100] }
    start t: Table align 2
    load t.a[i]
    store t.a[i]
    `

  expect report_for(word_machine, rest) == `
    line 4: load 1 field
      p = t              at 0, 2 mod 4
        + 2*i, i < 100   at 0, 2 mod 4
      cost 22 (one byte at a time: 22)
        r1 = load8 [p+0]
        r2 = load8 [p+1]
        r3 = shl r2, 8
        r4 = or r1, r3
        r4 is t.a[i]

    line 5: store 1 field
      p = t              at 0, 2 mod 4
        + 2*i, i < 100   at 0, 2 mod 4
      cost 21 (one byte at a time: 21)
        r1 = new t.a[i]
        store8 [p+0], r1
        r2 = shr r1, 8
        store8 [p+1], r2

    total cost 43 (one byte at a time: 43)
    where starting alignment would help most:
      t align 4 saves 28 (17 on line 4)
    `
}

test "fields that share loads reach as far as their case allows" {
  machine = "machine \{ registers: 64, endian: little, load8: 6, load32: 6, load64: 6,"
    + " store8: 6, store32: 6, store64: 6, shift: 1, and: 1, or: 1, branch: 1 }"
  rest = `
    record Frame { left: i24, right: i24 }
    record Sound { frames: Frame[64] }
    start sound: Sound align 8
    load sound.frames[i].left, sound.frames[i].right
    `

  expect report_for(machine, rest) == `
    line 5: load 2 fields
      p = sound         at 0 mod 8
        + 6*i, i < 64   at 0, 2, 4, 6 mod 8
      cost 19 (one byte at a time: 46)
      when p is 0 mod 4: cost 19, with 1 branch
        r1 = load32 [p+0]
        r2 = shl r1, 40
        r3 = sar r2, 40
        r3 is sound.frames[i].left
        r4 = shr r1, 24
        r5 = load32 [p+4]
        r6 = shl r5, 48
        r7 = sar r6, 40
        r8 = or r4, r7
        r8 is sound.frames[i].right
      when p is 2 mod 4: cost 19, with 1 branch
        r1 = load32 [p-2]
        r2 = shr r1, 16
        r3 = load32 [p+2]
        r4 = shl r3, 56
        r5 = sar r4, 40
        r6 = or r2, r5
        r6 is sound.frames[i].left
        r7 = shl r3, 32
        r8 = sar r7, 40
        r8 is sound.frames[i].right

    total cost 19 (one byte at a time: 46)
    no other starting alignment would cost less
    `
}

test "without a branch, an access has to fit at every index" {
  rest = `
    record Table { a: u16[100] }
    start t: Table align 4
    load t.a[i]
    `

  expect report_for(word_machine.replace(", branch: 1", ""), rest) == `
    line 4: load 1 field
      p = t              at 0 mod 4
        + 2*i, i < 100   at 0, 2 mod 4
      cost 22 (one byte at a time: 22)
        r1 = load8 [p+0]
        r2 = load8 [p+1]
        r3 = shl r2, 8
        r4 = or r1, r3
        r4 is t.a[i]

    total cost 22 (one byte at a time: 22)
    no other starting alignment would cost less
    `
}

// Testing p mod 8 would tell the first index from the last, and each could then use a word at its
// inner end.
test "branches test no more of p than the widest access needs" {
  rest = "record R \{ a: u32[2] } start r: R at 2 mod 8 load r.a[i]"
  expect report_for(word_machine, rest).lines()[3..5]
    == ["  cost 46 (one byte at a time: 46)", "    r1 = load8 [p+0]"]
}

test "a store uses whole words between foreign ones, however long the array is" {
  rest = `
    record Ring { head: foreign u32, a: u16[1000000000000], tail: foreign u32 }
    start ring: Ring align 4
    store ring.a[i]
    `

  expect report_for(word_machine, rest) == `
    line 4: store 1 field
      p = ring                     at 0 mod 4
        + 2*i, i < 1000000000000   at 0, 2 mod 4
      cost 10 (one byte at a time: 21)
      when p is 0 mod 4: cost 10, with 1 branch
        r1 = load32 [p+4]
        r2 = and r1, 0xffff0000
        r3 = new ring.a[i]
        r4 = and r3, 0xffff
        r5 = or r2, r4
        store32 [p+4], r5
      when p is 2 mod 4: cost 10, with 1 branch
        r1 = load32 [p+2]
        r2 = and r1, 0xffff
        r3 = new ring.a[i]
        r4 = shl r3, 16
        r5 = or r2, r4
        store32 [p+2], r5

    total cost 10 (one byte at a time: 21)
    no other starting alignment would cost less
    `
}

test "a foreign byte beside the first index that takes a case forbids its store" {
  rest = `
    record Ring { kind: u8, lock: foreign u8, a: u16[99] }
    start ring: Ring align 4
    load ring.a[i]
    store ring.a[i]
    `

  expect report_for(word_machine, rest) == `
    line 4: load 1 field
      p = ring          at 0 mod 4
        + 2*i, i < 99   at 0, 2 mod 4
      cost 5 (one byte at a time: 22)
      when p is 0 mod 4: cost 5, with 1 branch
        r1 = load32 [p+0]
        r2 = shr r1, 16
        r2 is ring.a[i]
      when p is 2 mod 4: cost 5, with 1 branch
        r1 = load32 [p+2]
        r2 = and r1, 0xffff
        r2 is ring.a[i]

    line 5: store 1 field
      p = ring          at 0 mod 4
        + 2*i, i < 99   at 0, 2 mod 4
      cost 21 (one byte at a time: 21)
        r1 = new ring.a[i]
        store8 [p+2], r1
        r2 = shr r1, 8
        store8 [p+3], r2

    total cost 26 (one byte at a time: 43)
    no other starting alignment would cost less
    `
}

test "each case has its own reach in nested arrays" {
  rest = `
    record Row { busy: foreign u32, pixels: u24[40] }
    record Image { rows: Row[30] }
    start image: Image align 4
    load image.rows[i].pixels[j]
    store image.rows[i].pixels[j]
    `

  expect report_for(word_machine.replace("little", "big"), rest) == `
    line 5: load 1 field
      p = image           at 0 mod 4
        + 124*i, i < 30   at 0 mod 4
        + 3*j, j < 40     at 0, 1, 2, 3 mod 4
      cost 12 (one byte at a time: 34)
      when p is 0 mod 4: cost 6, with 2 branches
        r1 = load32 [p+4]
        r2 = shr r1, 8
        r2 is image.rows[i].pixels[j]
      when p is 2 mod 4: cost 12, with 2 branches
        r1 = load32 [p+2]
        r2 = shl r1, 8
        r3 = and r2, 0xffff00
        r4 = load32 [p+6]
        r5 = shr r4, 24
        r6 = or r3, r5
        r6 is image.rows[i].pixels[j]
      when p is 1 mod 4: cost 6, with 2 branches
        r1 = load32 [p+3]
        r2 = and r1, 0xffffff
        r2 is image.rows[i].pixels[j]
      when p is 3 mod 4: cost 12, with 2 branches
        r1 = load32 [p+1]
        r2 = shl r1, 16
        r3 = and r2, 0xff0000
        r4 = load32 [p+5]
        r5 = shr r4, 16
        r6 = or r3, r5
        r6 is image.rows[i].pixels[j]

    line 6: store 1 field
      p = image           at 0 mod 4
        + 124*i, i < 30   at 0 mod 4
        + 3*j, j < 40     at 0, 1, 2, 3 mod 4
      cost 21 (one byte at a time: 32)
      when p is 0 mod 4: cost 11, with 2 branches
        r1 = load32 [p+4]
        r2 = and r1, 0xff
        r3 = new image.rows[i].pixels[j]
        r4 = shl r3, 8
        r5 = or r2, r4
        store32 [p+4], r5
      when p is 2 mod 4: cost 21, with 2 branches
        r1 = load32 [p+2]
        r2 = and r1, 0xffff0000
        r3 = new image.rows[i].pixels[j]
        r4 = shr r3, 8
        r5 = and r4, 0xffff
        r6 = or r2, r5
        store32 [p+2], r6
        r7 = load32 [p+6]
        r8 = and r7, 0xffffff
        r9 = shl r3, 24
        r10 = or r8, r9
        store32 [p+6], r10
      when p is 1 mod 4: cost 11, with 2 branches
        r1 = load32 [p+3]
        r2 = and r1, 0xff000000
        r3 = new image.rows[i].pixels[j]
        r4 = and r3, 0xffffff
        r5 = or r2, r4
        store32 [p+3], r5
      when p is 3 mod 4: cost 21, with 2 branches
        r1 = load32 [p+1]
        r2 = and r1, 0xffffff00
        r3 = new image.rows[i].pixels[j]
        r4 = shr r3, 16
        r5 = and r4, 0xff
        r6 = or r2, r5
        store32 [p+1], r6
        r7 = load32 [p+5]
        r8 = and r7, 0xffff
        r9 = shl r3, 16
        r10 = or r8, r9
        store32 [p+5], r10

    total cost 33 (one byte at a time: 66)
    no other starting alignment would cost less
    `
}
