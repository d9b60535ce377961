// These tests run the real main on a simulated machine.
import random { Rng }
import server/scenarios { CommandResult, run_command, write_file }
import ./emulator { number_in }
import ./random_jobs { RandomJob }
import ./rules/jobs { Processor, expect_mistake, graded_machine, report_for, word_machine }

const example: [u8] = embed "../examples/log.job"
const example_report: Str = embed "../examples/log.out"

pub fn with_tool(scene: fn()) { scenarios.run(main, autostart: false, scene) }

// What main prints for a job that has no mistake. This is quicker than running a command.
pub fn output_for(text: Str) -> Text {
  var output = List<u8>()
  print_report(job.parse(text), bytes => output.extend(bytes))
  output.utf8_lossy()
}

test "the example, from a file or from standard input" with scenarios {
  with_tool(() => {
    write_file("log.job", example)
    expect run_command("log.job") == CommandResult { stdout: example_report }
    expect run_command(each("", "-"), input: example) == CommandResult { stdout: example_report }
  })
}

test "a mistake anywhere in a job is located, and no plan is printed" with scenarios {
  with_tool(() => {
    expect run_command("", input: concat([example, "load log.size"])) == CommandResult {
      exit_code: 1,
      stderr: "alignplan: line 20, column 10: the record has no field of this name\n",
    }

    expect run_command("", input: "") == CommandResult {
      exit_code: 1,
      stderr: "alignplan: line 1, column 1: a job begins with its machine\n",
    }
  })
}

test "a comment doesn't hide the lines that follow its carriage return" with scenarios {
  with_tool(() => {
    machine = "machine \{ registers: 8 endian: big load8: 1 store8: 5 shift: 1 and: 1 or: 1 }"
    printed = run_command("", input: "{machine}\rstart x: u8\rload x # first\rstore x\r").stdout
    expect printed.lines().filter(line => line.starts_with("line") or line.starts_with("total"))
      == ["line 3: load 1 field", "line 4: store 1 field", "total cost 6 (one byte at a time: 6)"]
  })
}

test "a job may begin with a byte-order mark" with scenarios {
  with_tool(() => {
    write_file("log.job", concat(["\u{feff}", example]))
    expect run_command("log.job") == CommandResult { stdout: example_report }
  })
}

test "input that can't be read" with scenarios {
  with_tool(() => {
    write_file("binary", [0xff])
    expect run_command("binary")
      == CommandResult { exit_code: 1, stderr: "alignplan: the job isn't UTF-8 text\n" }
    expect run_command("x")
      == CommandResult { exit_code: 2, stderr: "alignplan: \"x\": no such file or folder\n" }
  })
}

// A job with several requests, of records that start as `starts` says. Some share a line.
data MixedJob { model: RandomJob, starts: Map<Text, Text>, requests: List<Text> }

fn MixedJob.new(edit rng: Rng) -> MixedJob {
  var mixed = MixedJob { model: RandomJob(edit rng), starts: Map(), requests: [] }
  for root in ["a", "b"] {
    mixed.starts[root] = ["", "align 2", "align 8", "at 1, 2 mod 4", "at 3 mod 12"][rng.below(5)]
  }

  for _ in 0..2 + rng.below(4) {
    fields = mixed.model.fields[rng.below(mixed.model.fields.size)..].first_items(3)
    is_store = rng.chance(0.5) and not fields.any(field => field.is_foreign)
    request = mixed.model.request(["a", "b"][rng.below(2)], is_store, fields)
    separator = if rng.chance(0.5) { "\n" } else { " " }
    mixed.requests.push("{request} times {rng.below(5)}{separator}")
  }

  mixed
}

// Adds a few unsplit requests for single fields, leaving out any that are refused.
fn MixedJob.with_unsplit(self, edit rng: Rng) -> MixedJob {
  var mixed = self
  for _ in 0..4 {
    field = @model.fields[rng.below(@model.fields.size)]
    is_store = rng.chance(0.5) and not field.is_foreign
    request = @model.request(["a", "b"][rng.below(2)], is_store, [field])
    mixed.requests.push("{request} unsplit times {rng.below(5)}\n")
    if mixed.is_refused() { _ = mixed.requests.pop() }
  }

  mixed
}

fn MixedJob.text(self) -> Text {
  starts = @starts.map((root, known) => @model.start(root, known))
  "{@model.declarations()}\n{starts.join("\n")}\n{@requests.join("")}"
}

fn MixedJob.is_refused(self) -> Bool {
  _ = job.parse(@text()) catch e {
    expect e.message.contains("split")
    return true
  }

  false
}

// What a report says. `costs` has the cost of each job line's plans, for all of their runs.
data Printed { costs: Map<Int, Int> = Map(), total: Int = 0, advice: List<PrintedAdvice> = [] }

data PrintedAdvice { root: Text, known: Text, saving: Int, line: Int, line_saving: Int }

// Reads the job's report, whose totals have to be the sums of the plans that it prints.
fn MixedJob.printed(self) -> Printed {
  var printed = Printed {}, line = 0, times = 1, plan_count = 0, bytewise_total = 0
  for row in output_for(@text()).lines() {
    words = row.words().list()
    match words[..] {
      ["line", number, ..] => {
        line = number_in(number)
        times = if words.last() == "times" { number_in(words[words.size - 2]) } else { 1 }
      }
      ["cost", cost, ..] => {
        plan_count += 1
        printed.costs.get_or_insert(line, 0) += number_in(cost) * times
        bytewise_total += number_in(words[words.size - 1]) * times
      }
      ["total", "cost", total, ..] => {
        printed.total = number_in(total)
        expect printed.total == printed.costs.values().sum()
        expect number_in(words[words.size - 1]) == bytewise_total
      }
      _ if words.find("saves") is some(at) => printed.advice.push(PrintedAdvice {
        root: words[0],
        known: words[1..at].join(" "),
        saving: number_in(words[at + 1]),
        line: number_in(words[at + 5]),
        line_saving: number_in(words[at + 2]),
      })
      else => {}
    }
  }

  expect plan_count == @requests.size
  printed
}

fn MixedJob.with_start(self, root: Str, known: Str) -> MixedJob {
  var changed = self
  changed.starts[root] = known
  changed
}

test "the total is that of the printed plans, and pasted advice saves what it says" (seed: u64) {
  set_time_limit(120s)
  var rng = random.new(seed)
  mixed = MixedJob(edit rng)
  best_saving = check_advice(mixed)
  expect mixed.saving_at(rng.below(8)) <= best_saving
}

test "with unsplit requests, pasted advice is never refused, and saves what it says" (seed: u64) {
  set_time_limit(120s)
  var rng = random.new(seed)
  mixed = MixedJob(edit rng).with_unsplit(edit rng)
  best_saving = check_advice(mixed)
  remainder = rng.below(8)
  if not mixed.with_start("a", "at {remainder} mod 8").is_refused() {
    expect mixed.saving_at(remainder) <= best_saving
  }
}

fn MixedJob.saving_at(self, remainder: Int) -> Int {
  @printed().total - @with_start("a", "at {remainder} mod 8").printed().total
}

// Pastes each piece of advice into the job. Returns the largest saving that's advised for `a`.
fn check_advice(mixed: MixedJob) -> Int {
  before = mixed.printed()
  expect before.advice.map(each => -each.saving).is_sorted()
  for advice in before.advice {
    after = mixed.with_start(advice.root, advice.known).printed()
    expect before.total - after.total == advice.saving
    expect before.costs[advice.line] - after.costs[advice.line] == advice.line_saving
    expect before.costs.all((line, cost) => cost - after.costs[line] <= advice.line_saving)
  }

  before.advice.first_where(each => each.root == "a")?.saving else 0
}

test "an element is reached through the word that holds it, which may begin before p" {
  rest = `
    record Table { a: u16[100] }
    start t: Table align 4
    load t.a[i]
    store t.a[i]
    `

  expect report_for(word_machine, rest) == `
    line 4: load 1 field
      p = t              at 0 mod 4
        + 2*i, i < 100   at 0, 2 mod 4
      cost 5 (one byte at a time: 22)
      when p is 0 mod 4: cost 5, with 1 branch
        r1 = load32 [p+0]
        r2 = and r1, 0xffff
        r2 is t.a[i]
      when p is 2 mod 4: cost 5, with 1 branch
        r1 = load32 [p-2]
        r2 = shr r1, 16
        r2 is t.a[i]

    line 5: store 1 field
      p = t              at 0 mod 4
        + 2*i, i < 100   at 0, 2 mod 4
      cost 10 (one byte at a time: 21)
      when p is 0 mod 4: cost 10, with 1 branch
        r1 = load32 [p+0]
        r2 = and r1, 0xffff0000
        r3 = new t.a[i]
        r4 = and r3, 0xffff
        r5 = or r2, r4
        store32 [p+0], r5
      when p is 2 mod 4: cost 10, with 1 branch
        r1 = load32 [p-2]
        r2 = and r1, 0xffff
        r3 = new t.a[i]
        r4 = shl r3, 16
        r5 = or r2, r4
        store32 [p-2], r5

    total cost 15 (one byte at a time: 43)
    no other starting alignment would cost less
    `
}

test "the last index that takes a case can forbid its word" {
  rest = `
    record Table { a: u16[101] }
    start t: Table align 4
    load t.a[i]
    store t.a[i]
    `

  expect report_for(word_machine, rest) == `
    line 4: load 1 field
      p = t              at 0 mod 4
        + 2*i, i < 101   at 0, 2 mod 4
      cost 22 (one byte at a time: 22)
        r1 = load8 [p+0]
        r2 = load8 [p+1]
        r3 = shl r2, 8
        r4 = or r1, r3
        r4 is t.a[i]

    line 5: store 1 field
      p = t              at 0 mod 4
        + 2*i, i < 101   at 0, 2 mod 4
      cost 21 (one byte at a time: 21)
        r1 = new t.a[i]
        store8 [p+0], r1
        r2 = shr r1, 8
        store8 [p+1], r2

    total cost 43 (one byte at a time: 43)
    no other starting alignment would cost less
    `
}

test "one permitted start can forbid a word, and advice prices the reach at another" {
  rest = `
    record Table { a: u16[100] }
    start t: Table align 2
    load t.a[i]
    store t.a[i]
    `

  expect report_for(word_machine, rest) == `
    line 4: load 1 field
      p = t              at 0, 2 mod 4
        + 2*i, i < 100   at 0, 2 mod 4
      cost 22 (one byte at a time: 22)
        r1 = load8 [p+0]
        r2 = load8 [p+1]
        r3 = shl r2, 8
        r4 = or r1, r3
        r4 is t.a[i]

    line 5: store 1 field
      p = t              at 0, 2 mod 4
        + 2*i, i < 100   at 0, 2 mod 4
      cost 21 (one byte at a time: 21)
        r1 = new t.a[i]
        store8 [p+0], r1
        r2 = shr r1, 8
        store8 [p+1], r2

    total cost 43 (one byte at a time: 43)
    where starting alignment would help most:
      t align 4 saves 28 (17 on line 4)
    `
}

test "fields that share loads reach as far as their case allows" {
  machine = Processor {
    registers: 64,
    load8: 6,
    load16: none,
    load32: 6,
    load64: 6,
    store8: 6,
    store16: none,
    store32: 6,
    store64: 6,
    branch: 1,
  }

  rest = `
    record Frame { left: i24, right: i24 }
    record Sound { frames: Frame[64] }
    start sound: Sound align 8
    load sound.frames[i].left, sound.frames[i].right
    `

  expect report_for(machine, rest) == `
    line 5: load 2 fields
      p = sound         at 0 mod 8
        + 6*i, i < 64   at 0, 2, 4, 6 mod 8
      cost 19 (one byte at a time: 46)
      when p is 0 mod 4: cost 19, with 1 branch
        r1 = load32 [p+0]
        r2 = shl r1, 40
        r3 = sar r2, 40
        r3 is sound.frames[i].left
        r4 = shr r1, 24
        r5 = load32 [p+4]
        r6 = shl r5, 48
        r7 = sar r6, 40
        r8 = or r4, r7
        r8 is sound.frames[i].right
      when p is 2 mod 4: cost 19, with 1 branch
        r1 = load32 [p-2]
        r2 = shr r1, 16
        r3 = load32 [p+2]
        r4 = shl r3, 56
        r5 = sar r4, 40
        r6 = or r2, r5
        r6 is sound.frames[i].left
        r7 = shl r3, 32
        r8 = sar r7, 40
        r8 is sound.frames[i].right

    total cost 19 (one byte at a time: 46)
    no other starting alignment would cost less
    `
}

test "without a branch, an access has to fit at every index" {
  rest = `
    record Table { a: u16[100] }
    start t: Table align 4
    load t.a[i]
    `

  expect report_for(Processor { ..word_machine, branch: none }, rest) == `
    line 4: load 1 field
      p = t              at 0 mod 4
        + 2*i, i < 100   at 0, 2 mod 4
      cost 22 (one byte at a time: 22)
        r1 = load8 [p+0]
        r2 = load8 [p+1]
        r3 = shl r2, 8
        r4 = or r1, r3
        r4 is t.a[i]

    total cost 22 (one byte at a time: 22)
    no other starting alignment would cost less
    `
}

// Testing p mod 8 would tell the first index from the last, and each could then use a word at its
// inner end.
test "branches test no more of p than the widest access needs" {
  rest = "record R \{ a: u32[2] } start r: R at 2 mod 8 load r.a[i]"
  expect report_for(word_machine, rest).lines()[3..5]
    == ["  cost 46 (one byte at a time: 46)", "    r1 = load8 [p+0]"]
}

test "a store uses whole words between foreign ones, however long the array is" {
  rest = `
    record Ring { head: foreign u32, a: u16[1000000000000], tail: foreign u32 }
    start ring: Ring align 4
    store ring.a[i]
    `

  expect report_for(word_machine, rest) == `
    line 4: store 1 field
      p = ring                     at 0 mod 4
        + 2*i, i < 1000000000000   at 0, 2 mod 4
      cost 10 (one byte at a time: 21)
      when p is 0 mod 4: cost 10, with 1 branch
        r1 = load32 [p+4]
        r2 = and r1, 0xffff0000
        r3 = new ring.a[i]
        r4 = and r3, 0xffff
        r5 = or r2, r4
        store32 [p+4], r5
      when p is 2 mod 4: cost 10, with 1 branch
        r1 = load32 [p+2]
        r2 = and r1, 0xffff
        r3 = new ring.a[i]
        r4 = shl r3, 16
        r5 = or r2, r4
        store32 [p+2], r5

    total cost 10 (one byte at a time: 21)
    no other starting alignment would cost less
    `
}

test "a foreign byte beside the first index that takes a case forbids its store" {
  rest = `
    record Ring { kind: u8, lock: foreign u8, a: u16[99] }
    start ring: Ring align 4
    load ring.a[i]
    store ring.a[i]
    `

  expect report_for(word_machine, rest) == `
    line 4: load 1 field
      p = ring          at 0 mod 4
        + 2*i, i < 99   at 0, 2 mod 4
      cost 5 (one byte at a time: 22)
      when p is 0 mod 4: cost 5, with 1 branch
        r1 = load32 [p+0]
        r2 = shr r1, 16
        r2 is ring.a[i]
      when p is 2 mod 4: cost 5, with 1 branch
        r1 = load32 [p+2]
        r2 = and r1, 0xffff
        r2 is ring.a[i]

    line 5: store 1 field
      p = ring          at 0 mod 4
        + 2*i, i < 99   at 0, 2 mod 4
      cost 21 (one byte at a time: 21)
        r1 = new ring.a[i]
        store8 [p+2], r1
        r2 = shr r1, 8
        store8 [p+3], r2

    total cost 26 (one byte at a time: 43)
    no other starting alignment would cost less
    `
}

test "each case has its own reach in nested arrays" {
  rest = `
    record Row { busy: foreign u32, pixels: u24[40] }
    record Image { rows: Row[30] }
    start image: Image align 4
    load image.rows[i].pixels[j]
    store image.rows[i].pixels[j]
    `

  expect report_for(Processor { ..word_machine, endian: :big }, rest) == `
    line 5: load 1 field
      p = image           at 0 mod 4
        + 124*i, i < 30   at 0 mod 4
        + 3*j, j < 40     at 0, 1, 2, 3 mod 4
      cost 12 (one byte at a time: 34)
      when p is 0 mod 4: cost 6, with 2 branches
        r1 = load32 [p+4]
        r2 = shr r1, 8
        r2 is image.rows[i].pixels[j]
      when p is 2 mod 4: cost 12, with 2 branches
        r1 = load32 [p+2]
        r2 = shl r1, 8
        r3 = and r2, 0xffff00
        r4 = load32 [p+6]
        r5 = shr r4, 24
        r6 = or r3, r5
        r6 is image.rows[i].pixels[j]
      when p is 1 mod 4: cost 6, with 2 branches
        r1 = load32 [p+3]
        r2 = and r1, 0xffffff
        r2 is image.rows[i].pixels[j]
      when p is 3 mod 4: cost 12, with 2 branches
        r1 = load32 [p+1]
        r2 = shl r1, 16
        r3 = and r2, 0xff0000
        r4 = load32 [p+5]
        r5 = shr r4, 16
        r6 = or r3, r5
        r6 is image.rows[i].pixels[j]

    line 6: store 1 field
      p = image           at 0 mod 4
        + 124*i, i < 30   at 0 mod 4
        + 3*j, j < 40     at 0, 1, 2, 3 mod 4
      cost 21 (one byte at a time: 32)
      when p is 0 mod 4: cost 11, with 2 branches
        r1 = load32 [p+4]
        r2 = and r1, 0xff
        r3 = new image.rows[i].pixels[j]
        r4 = shl r3, 8
        r5 = or r2, r4
        store32 [p+4], r5
      when p is 2 mod 4: cost 21, with 2 branches
        r1 = load32 [p+2]
        r2 = and r1, 0xffff0000
        r3 = new image.rows[i].pixels[j]
        r4 = shr r3, 8
        r5 = and r4, 0xffff
        r6 = or r2, r5
        store32 [p+2], r6
        r7 = load32 [p+6]
        r8 = and r7, 0xffffff
        r9 = shl r3, 24
        r10 = or r8, r9
        store32 [p+6], r10
      when p is 1 mod 4: cost 11, with 2 branches
        r1 = load32 [p+3]
        r2 = and r1, 0xff000000
        r3 = new image.rows[i].pixels[j]
        r4 = and r3, 0xffffff
        r5 = or r2, r4
        store32 [p+3], r5
      when p is 3 mod 4: cost 21, with 2 branches
        r1 = load32 [p+1]
        r2 = and r1, 0xffffff00
        r3 = new image.rows[i].pixels[j]
        r4 = shr r3, 16
        r5 = and r4, 0xff
        r6 = or r2, r5
        store32 [p+1], r6
        r7 = load32 [p+5]
        r8 = and r7, 0xffff
        r9 = shl r3, 16
        r10 = or r8, r9
        store32 [p+5], r10

    total cost 33 (one byte at a time: 66)
    no other starting alignment would cost less
    `
}

test "bit fields share a byte's load, and need none to fill its store" {
  rest = `
    record Ipv4 { version: u4, ihl: u4, dscp: u6, ecn: u2, length: u16, id: u16, flags: u3, offset: u13 }
    start h: Ipv4 align 4
    load h.version, h.ihl
    load h.flags, h.offset
    store h.flags
    store h.version, h.ihl
    `

  expect report_for(Processor { ..graded_machine, endian: :big }, rest) == `
    line 4: load 2 fields
      p = h   at 0 mod 4
      cost 5 (one byte at a time: 8)
        r1 = load8 [p+0]
        r2 = shr r1, 4
        r2 is h.version
        r3 = and r1, 0xf
        r3 is h.ihl

    line 5: load 2 fields
      p = h   at 0 mod 4
      cost 6 (one byte at a time: 13)
        r1 = load16 [p+6]
        r2 = shr r1, 13
        r2 is h.flags
        r3 = and r1, 0x1fff
        r3 is h.offset

    line 6: store 1 field
      p = h   at 0 mod 4
      cost 14 (one byte at a time: 14)
        r1 = load8 [p+6]
        r2 = and r1, 0x1f
        r3 = new h.flags
        r4 = shl r3, 5
        r5 = or r2, r4
        store8 [p+6], r5

    line 7: store 2 fields
      p = h   at 0 mod 4
      cost 11 (one byte at a time: 28)
        r1 = new h.version
        r2 = shl r1, 4
        r3 = new h.ihl
        r4 = and r3, 0xf
        r5 = or r2, r4
        store8 [p+0], r5

    total cost 36 (one byte at a time: 63)
    no other starting alignment would cost less
    `
}

test "a pixel's fields cross a byte, at every index" {
  rest = `
    record Pixel { blue: u5, green: u6, red: u5 }
    record Row { pixels: Pixel[320] }
    start row: Row align 2
    load row.pixels[i].green times 320
    store row.pixels[i].green
    store row.pixels[i].blue, row.pixels[i].green, row.pixels[i].red
    `

  expect report_for(graded_machine, rest) == `
    line 5: load 1 field, 320 times
      p = row            at 0, 2 mod 4
        + 2*i, i < 320   at 0, 2 mod 4
      cost 6 (one byte at a time: 10)
        r1 = load16 [p+0]
        r2 = shr r1, 5
        r3 = and r2, 0x3f
        r3 is row.pixels[i].green

    line 6: store 1 field
      p = row            at 0, 2 mod 4
        + 2*i, i < 320   at 0, 2 mod 4
      cost 17 (one byte at a time: 29)
        r1 = load16 [p+0]
        r2 = and r1, 0xf81f
        r3 = new row.pixels[i].green
        r4 = shl r3, 5
        r5 = and r4, 0x7e0
        r6 = or r2, r5
        store16 [p+0], r6

    line 7: store 3 fields
      p = row            at 0, 2 mod 4
        + 2*i, i < 320   at 0, 2 mod 4
      cost 15 (one byte at a time: 57)
        r1 = new row.pixels[i].blue
        r2 = and r1, 0x1f
        r3 = new row.pixels[i].green
        r4 = shl r3, 5
        r5 = and r4, 0x7e0
        r6 = or r2, r5
        r7 = new row.pixels[i].red
        r8 = shl r7, 11
        r9 = or r6, r8
        store16 [p+0], r9

    total cost 1952 (one byte at a time: 3286)
    no other starting alignment would cost less
    `
}

test "each byte is a piece where a record's order isn't the machine's" {
  rest = `
    record Ipv4 big { version: u4, ihl: u4, dscp: u6, ecn: u2, length: u16, id: u16, flags: u3, offset: u13 }
    start h: Ipv4 align 2
    load h.length
    load h.flags, h.offset
    store h.offset
    `

  expect report_for(Processor { ..graded_machine, load8: 5 }, rest) == `
    line 4: load 1 field
      p = h   at 0, 2 mod 4
      cost 8 (one byte at a time: 12)
        r1 = load16 [p+2]
        r2 = shl r1, 8
        r3 = and r2, 0xff00
        r4 = shr r1, 8
        r5 = or r3, r4
        r5 is h.length

    line 5: load 2 fields
      p = h   at 0, 2 mod 4
      cost 10 (one byte at a time: 19)
        r1 = load16 [p+6]
        r2 = shr r1, 5
        r3 = and r2, 0x7
        r3 is h.flags
        r4 = shl r1, 8
        r5 = and r4, 0x1f00
        r6 = shr r1, 8
        r7 = or r5, r6
        r7 is h.offset

    line 6: store 1 field
      p = h   at 0, 2 mod 4
      cost 19 (one byte at a time: 25)
        r1 = load16 [p+6]
        r2 = and r1, 0xe0
        r3 = new h.offset
        r4 = shr r3, 8
        r5 = and r4, 0x1f
        r6 = or r2, r5
        r7 = shl r3, 8
        r8 = or r6, r7
        store16 [p+6], r8

    total cost 37 (one byte at a time: 56)
    no other starting alignment would cost less
    `
}

test "signed samples of 12 bits get branches and advice" {
  machine = Processor { load8: 4, load16: 5, load32: none, store16: 9, store32: none, branch: 1 }
  rest = `
    record Pair { left: i12, right: i12 }
    record Track { pairs: Pair[100] }
    start t: Track align 2
    start last: Pair
    load t.pairs[i].left, t.pairs[i].right times 100
    load last.left times 10
    `

  expect report_for(machine, rest) == `
    line 6: load 2 fields, 100 times
      p = t              at 0 mod 2
        + 3*i, i < 100   at 0, 1 mod 2
      cost 16 (one byte at a time: 23)
      when p is 0 mod 2: cost 16, with 1 branch
        r1 = load16 [p+0]
        r2 = shl r1, 20
        r3 = sar r2, 20
        r3 is t.pairs[i].left
        r4 = shr r1, 12
        r5 = load8 [p+2]
        r6 = shl r5, 24
        r7 = sar r6, 20
        r8 = or r4, r7
        r8 is t.pairs[i].right
      when p is 1 mod 2: cost 15, with 1 branch
        r1 = load8 [p+0]
        r2 = load16 [p+1]
        r3 = shl r2, 28
        r4 = sar r3, 20
        r5 = or r1, r4
        r5 is t.pairs[i].left
        r6 = shl r2, 16
        r7 = sar r6, 20
        r7 is t.pairs[i].right

    line 7: load 1 field, 10 times
      p = last   at 0, 1 mod 2
      cost 11 (one byte at a time: 11)
        r1 = load8 [p+0]
        r2 = load8 [p+1]
        r3 = shl r2, 28
        r4 = sar r3, 20
        r5 = or r1, r4
        r5 is last.left

    total cost 1710 (one byte at a time: 2410)
    where starting alignment would help most:
      last align 2 saves 40 (40 on line 7)
    `
}

test "a word may touch five bytes, and a nested record has its own order" {
  machine = Processor { load16: none, load32: none, store16: none, store32: none }
  rest = `
    record Inner { low: u4, high: u4 }
    record Outer big { tag: u4, stamp: u32, spare: u4, inner: Inner, words: u16[2] }
    start o: Outer
    load o.stamp
    load o.inner.low
    load o.words[1]
    `

  expect report_for(machine, rest) == `
    line 5: load 1 field
      p = o   at 0 mod 1
      cost 24 (one byte at a time: 24)
        r1 = load8 [p+0]
        r2 = shl r1, 28
        r3 = load8 [p+1]
        r4 = shl r3, 20
        r5 = or r2, r4
        r6 = load8 [p+2]
        r7 = shl r6, 12
        r8 = or r5, r7
        r9 = load8 [p+3]
        r10 = shl r9, 4
        r11 = or r8, r10
        r12 = load8 [p+4]
        r13 = shr r12, 4
        r14 = or r11, r13
        r14 is o.stamp

    line 6: load 1 field
      p = o   at 0 mod 1
      cost 4 (one byte at a time: 4)
        r1 = load8 [p+5]
        r2 = and r1, 0xf
        r2 is o.inner.low

    line 7: load 1 field
      p = o   at 0 mod 1
      cost 8 (one byte at a time: 8)
        r1 = load8 [p+8]
        r2 = shl r1, 8
        r3 = load8 [p+9]
        r4 = or r2, r3
        r4 is o.words[1]

    total cost 36 (one byte at a time: 36)
    no other starting alignment would cost less
    `
}

test "a field in another thread's byte is loaded, and stores keep off that byte" {
  rest = `
    record Queue { lock: foreign u1, state: u7, head: u12, tail: u12 }
    start q: Queue align 4
    load q.state
    store q.head, q.tail
    `

  expect report_for(graded_machine, rest) == `
    line 4: load 1 field
      p = q   at 0 mod 4
      cost 4 (one byte at a time: 4)
        r1 = load8 [p+0]
        r2 = shr r1, 1
        r2 is q.state

    line 5: store 2 fields
      p = q   at 0 mod 4
      cost 21 (one byte at a time: 46)
        r1 = new q.head
        store8 [p+1], r1
        r2 = shr r1, 8
        r3 = and r2, 0xf
        r4 = new q.tail
        r5 = shl r4, 4
        r6 = or r3, r5
        store16 [p+2], r6

    total cost 25 (one byte at a time: 50)
    no other starting alignment would cost less
    `
}

test "storing a field in another thread's byte is a mistake" with scenarios {
  rest = `
    record Queue { lock: foreign u1, state: u7, head: u12, tail: u12 }
    start q: Queue align 4
    load q.state
    store q.state
    `

  expect_mistake(
    graded_machine,
    rest,
    "line 5, column 7: q.state shares a byte with another thread's field, so it can't be stored",
  )
}

test "a record that ends inside a byte is a mistake" with scenarios {
  rest = `
    record Flags { ready: u1, mode: u3, count: u8 }
    start f: Flags
    load f.mode
    `

  expect_mistake(
    graded_machine,
    rest,
    "line 2, column 8: a record has to be a whole number of bytes",
  )
}

test "an unsplit load takes one access, where two would be cheaper" {
  machine = Processor { load16: 5, load32: 10 }
  rest = `
    record Queue { kind: u8, head: foreign u24, size: u32 }
    start q: Queue align 4
    load q.head
    load q.head unsplit times 50
    load q.size times 100
    `

  expect report_for(machine, rest) == `
    line 4: load 1 field
      p = q   at 0 mod 4
      cost 10 (one byte at a time: 13)
        r1 = load8 [p+1]
        r2 = load16 [p+2]
        r3 = shl r2, 8
        r4 = or r1, r3
        r4 is q.head

    line 5: load 1 field, unsplit, 50 times
      p = q   at 0 mod 4
      cost 11 (one byte at a time: 13)
        r1 = load32 [p+0]
        r2 = shr r1, 8
        r2 is q.head

    line 6: load 1 field, 100 times
      p = q   at 0 mod 4
      cost 10 (one byte at a time: 18)
        r1 = load32 [p+4]
        r1 is q.size

    total cost 1560 (one byte at a time: 2463)
    no other starting alignment would cost less
    `
}

test "an unsplit store may need a load" {
  machine = Processor { load8: 8, load16: 9, load32: 10 }
  rest = `
    record Queue { kind: u8, tail: u24, size: u32 }
    start q: Queue align 4
    store q.tail
    store q.tail unsplit
    store q.size unsplit
    `

  expect report_for(machine, rest) == `
    line 4: store 1 field
      p = q   at 0 mod 4
      cost 17 (one byte at a time: 26)
        r1 = new q.tail
        store8 [p+1], r1
        r2 = shr r1, 8
        store16 [p+2], r2

    line 5: store 1 field, unsplit
      p = q   at 0 mod 4
      cost 18 (one byte at a time: 26)
        r1 = load8 [p+0]
        r2 = new q.tail
        r3 = shl r2, 8
        r4 = or r1, r3
        store32 [p+0], r4

    line 6: store 1 field, unsplit
      p = q   at 0 mod 4
      cost 8 (one byte at a time: 35)
        r1 = new q.size
        store32 [p+4], r1

    total cost 43 (one byte at a time: 87)
    no other starting alignment would cost less
    `
}

test "a plan branches to load an element unsplit" {
  machine = Processor { load16: none, load32: 4, store16: none, branch: 3 }
  rest = `
    record Table { counts: u16[100] }
    start t: Table align 4
    load t.counts[i]
    load t.counts[i] unsplit
    `

  expect report_for(machine, rest) == `
    line 4: load 1 field
      p = t              at 0 mod 4
        + 2*i, i < 100   at 0, 2 mod 4
      cost 8 (one byte at a time: 8)
        r1 = load8 [p+0]
        r2 = load8 [p+1]
        r3 = shl r2, 8
        r4 = or r1, r3
        r4 is t.counts[i]

    line 5: load 1 field, unsplit
      p = t              at 0 mod 4
        + 2*i, i < 100   at 0, 2 mod 4
      cost 8 (one byte at a time: 8)
      when p is 0 mod 4: cost 8, with 1 branch
        r1 = load32 [p+0]
        r2 = and r1, 0xffff
        r2 is t.counts[i]
      when p is 2 mod 4: cost 8, with 1 branch
        r1 = load32 [p-2]
        r2 = shr r1, 16
        r2 is t.counts[i]

    total cost 16 (one byte at a time: 16)
    no other starting alignment would cost less
    `
}

test "each listed field is unsplit by itself, in either order" {
  machine = Processor { load32: 8 }
  rest = `
    record Status big { state: u4, level: i20, code: u8, low: u16, high: u16 }
    start s: Status align 4
    load s.state, s.level, s.low unsplit
    store s.low, s.high unsplit times 2
    `

  expect report_for(machine, rest) == `
    line 4: load 3 fields, unsplit
      p = s   at 0 mod 4
      cost 24 (one byte at a time: 26)
        r1 = load32 [p+0]
        r2 = shr r1, 4
        r3 = and r2, 0xf
        r3 is s.state
        r4 = shl r1, 28
        r5 = sar r4, 12
        r6 = and r1, 0xff00
        r7 = or r5, r6
        r8 = shr r1, 16
        r9 = and r8, 0xff
        r10 = or r7, r9
        r10 is s.level
        r11 = load16 [p+4]
        r12 = shl r11, 8
        r13 = and r12, 0xff00
        r14 = shr r11, 8
        r15 = or r13, r14
        r15 is s.low

    line 5: store 2 fields, unsplit, 2 times
      p = s   at 0 mod 4
      cost 18 (one byte at a time: 34)
        r1 = new s.low
        r2 = shr r1, 8
        r3 = and r2, 0xff
        r4 = shl r1, 8
        r5 = and r4, 0xff00
        r6 = or r3, r5
        r7 = new s.high
        r8 = shl r7, 8
        r9 = and r8, 0xff0000
        r10 = or r6, r9
        r11 = shl r7, 24
        r12 = or r10, r11
        store32 [p+4], r12

    total cost 60 (one byte at a time: 94)
    no other starting alignment would cost less
    `
}

test "unsplit is still a name, and advice prices unsplit plans" {
  machine = Processor { endian: :big, load16: none, load32: 4, store16: none, branch: 2 }
  rest = `
    record Pair { tag: u16, unsplit: u16, rest: u16 }
    start unsplit: Pair align 2
    load unsplit.unsplit unsplit times 10
    `

  expect report_for(machine, rest) == `
    line 4: load 1 field, unsplit, 10 times
      p = unsplit   at 0, 2 mod 4
      cost 7 (one byte at a time: 8)
      when p is 0 mod 4: cost 7, with 1 branch
        r1 = load32 [p+0]
        r2 = and r1, 0xffff
        r2 is unsplit.unsplit
      when p is 2 mod 4: cost 7, with 1 branch
        r1 = load32 [p+2]
        r2 = shr r1, 16
        r2 is unsplit.unsplit

    total cost 70 (one byte at a time: 80)
    where starting alignment would help most:
      unsplit align 4 saves 20 (20 on line 4)
    `
}

test "one index that splits a field is a mistake" with scenarios {
  machine = Processor { branch: 1 }
  rest = `
    record Table { counts: u24[8] }
    start t: Table align 4
    load t.counts[0] unsplit
    load t.counts[i] unsplit
    `

  expect_mistake(
    machine,
    rest,
    "line 5, column 6: this request can't be planned without splitting a field",
  )
}

test "a field that's wider than every store can't be stored unsplit" with scenarios {
  machine = Processor { store32: none }
  rest = `
    record Clock { ticks: u32 }
    start c: Clock align 4
    load c.ticks unsplit
    store c.ticks unsplit
    `

  expect_mistake(
    machine,
    rest,
    "line 5, column 7: this request can't be planned without splitting a field",
  )
}

test "an unsplit plan that's dearer than one byte at a time is a mistake" with scenarios {
  machine = Processor { ..graded_machine, load32: 19 }
  rest = `
    start x: u32 align 4
    load x
    load x unsplit
    `

  expect_mistake(
    machine,
    rest,
    "line 4, column 6: an unsplit plan would cost 19, which is more than one byte at a time (18)",
  )
}

// Stores are dear here, and there's none of 64 bits.
const cheap_loads_machine = Processor {
  registers: 64,
  load8: 1,
  load16: 1,
  load32: 1,
  load64: 1,
  branch: 2,
}

test "a store on a diagonal avoids no lock that it can't meet" {
  rest = `
    record Row { a: u24[4], lock: foreign u8 }
    start m: Row[2] align 8
    store m[i].a[i]
    store m[i].a[i] unsplit
    `

  expect report_for(cheap_loads_machine, rest) == `
    line 4: store 1 field
      p = m             at 0 mod 8
        + 16*i, i < 2   at 0 mod 8
      cost 12 (one byte at a time: 26)
        r1 = load8 [p+3]
        r2 = shl r1, 24
        r3 = new m[i].a[i]
        r4 = and r3, 0xffffff
        r5 = or r2, r4
        store32 [p+0], r5

    line 5: store 1 field, unsplit
      p = m             at 0 mod 8
        + 16*i, i < 2   at 0 mod 8
      cost 12 (one byte at a time: 26)
        r1 = load8 [p+3]
        r2 = shl r1, 24
        r3 = new m[i].a[i]
        r4 = and r3, 0xffffff
        r5 = or r2, r4
        store32 [p+0], r5

    total cost 24 (one byte at a time: 52)
    no other starting alignment would cost less
    `
}

test "a weaker alignment gets that store the same plan, with no branch" {
  rest = `
    record Row { a: u24[4], lock: foreign u8 }
    start m: Row[2] align 4
    store m[i].a[i]
    `

  expect report_for(cheap_loads_machine, rest) == `
    line 4: store 1 field
      p = m             at 0, 4 mod 8
        + 16*i, i < 2   at 0, 4 mod 8
      cost 12 (one byte at a time: 26)
        r1 = load8 [p+3]
        r2 = shl r1, 24
        r3 = new m[i].a[i]
        r4 = and r3, 0xffffff
        r5 = or r2, r4
        store32 [p+0], r5

    total cost 12 (one byte at a time: 26)
    no other starting alignment would cost less
    `
}

test "an unsplit store on a diagonal that ends before the lock is planned" {
  rest = `
    record Row { a: u16[5], lock: foreign u16 }
    start m: Row[2] align 4
    store m[i].a[i] unsplit
    `

  expect report_for(word_machine, rest) == `
    line 4: store 1 field, unsplit
      p = m             at 0 mod 4
        + 14*i, i < 2   at 0, 2 mod 4
      cost 10 (one byte at a time: 21)
      when p is 0 mod 4: cost 10, with 1 branch
        r1 = load32 [p+0]
        r2 = and r1, 0xffff0000
        r3 = new m[i].a[i]
        r4 = and r3, 0xffff
        r5 = or r2, r4
        store32 [p+0], r5
      when p is 2 mod 4: cost 10, with 1 branch
        r1 = load32 [p-2]
        r2 = and r1, 0xffff
        r3 = new m[i].a[i]
        r4 = shl r3, 16
        r5 = or r2, r4
        store32 [p-2], r5

    total cost 10 (one byte at a time: 21)
    no other starting alignment would cost less
    `
}

test "an unsplit store on a diagonal that ends beside the lock is a mistake" with scenarios {
  rest = `
    record Row { a: u16[5], lock: foreign u16 }
    start m: Row[5] align 4
    store m[i].a[i] unsplit
    `

  expect_mistake(
    word_machine,
    rest,
    "line 4, column 7: this request can't be planned without splitting a field",
  )
}

// It has a store of 16 bits, and no load of that width.
const no_load16_machine = Processor { load16: none, store32: none }

test "a store keeps its other bits by a wider load, unsplit or not" {
  rest = `
    record Q { a: u2, x: u12, b: u2, c: u16 }
    start q: Q align 4
    store q.x unsplit
    store q.x
    `

  expect report_for(no_load16_machine, rest) == `
    line 4: store 1 field, unsplit
      p = q   at 0 mod 4
      cost 15 (one byte at a time: 29)
        r1 = load32 [p+0]
        r2 = and r1, 0xc003
        r3 = new q.x
        r4 = shl r3, 2
        r5 = and r4, 0x3ffc
        r6 = or r2, r5
        store16 [p+0], r6

    line 5: store 1 field
      p = q   at 0 mod 4
      cost 15 (one byte at a time: 29)
        r1 = load32 [p+0]
        r2 = and r1, 0xc003
        r3 = new q.x
        r4 = shl r3, 2
        r5 = and r4, 0x3ffc
        r6 = or r2, r5
        store16 [p+0], r6

    total cost 30 (one byte at a time: 58)
    no other starting alignment would cost less
    `
}

test "a store keeps its other bits by two loads, if a wider one would read a foreign byte" {
  rest = `
    record Q { a: u2, x: u12, b: u2, c: foreign u16 }
    start q: Q align 4
    store q.x unsplit
    `

  expect report_for(no_load16_machine, rest) == `
    line 4: store 1 field, unsplit
      p = q   at 0 mod 4
      cost 21 (one byte at a time: 29)
        r1 = load8 [p+0]
        r2 = and r1, 0x3
        r3 = load8 [p+1]
        r4 = and r3, 0xc0
        r5 = shl r4, 8
        r6 = or r2, r5
        r7 = new q.x
        r8 = shl r7, 2
        r9 = and r8, 0x3ffc
        r10 = or r6, r9
        store16 [p+0], r10

    total cost 21 (one byte at a time: 29)
    no other starting alignment would cost less
    `
}

test "a store keeps its other bits on a big-endian machine, and advice prices that" {
  machine = Processor { ..no_load16_machine, endian: :big }
  rest = `
    record Q { a: u2, x: u12, b: u2, c: u16 }
    start q: Q align 4
    start r: Q align 2
    store q.x unsplit
    store r.x unsplit
    `

  expect report_for(machine, rest) == `
    line 5: store 1 field, unsplit
      p = q   at 0 mod 4
      cost 16 (one byte at a time: 29)
        r1 = load32 [p+0]
        r2 = and r1, 0xc0030000
        r3 = shr r2, 16
        r4 = new q.x
        r5 = shl r4, 2
        r6 = and r5, 0x3ffc
        r7 = or r3, r6
        store16 [p+0], r7

    line 6: store 1 field, unsplit
      p = r   at 0, 2 mod 4
      cost 21 (one byte at a time: 29)
        r1 = load8 [p+0]
        r2 = and r1, 0xc0
        r3 = shl r2, 8
        r4 = load8 [p+1]
        r5 = and r4, 0x3
        r6 = or r3, r5
        r7 = new r.x
        r8 = shl r7, 2
        r9 = and r8, 0x3ffc
        r10 = or r6, r9
        store16 [p+0], r10

    total cost 37 (one byte at a time: 58)
    where starting alignment would help most:
      r align 4 saves 5 (5 on line 6)
    `
}

test "fields aren't stored in their listed order, and a start of one element is never left" {
  machine = Processor { load16: none }
  rest = `
    record Slot { ready: u32, value: u32 }
    start s: Slot align 4
    start count: u16 align 2
    store s.value, s.ready unsplit
    store s.value unsplit
    store s.ready unsplit
    store count unsplit
    `

  expect report_for(machine, rest) == `
    line 5: store 2 fields, unsplit
      p = s   at 0 mod 4
      cost 16 (one byte at a time: 70)
        r1 = new s.ready
        store32 [p+0], r1
        r2 = new s.value
        store32 [p+4], r2

    line 6: store 1 field, unsplit
      p = s   at 0 mod 4
      cost 8 (one byte at a time: 35)
        r1 = new s.value
        store32 [p+4], r1

    line 7: store 1 field, unsplit
      p = s   at 0 mod 4
      cost 8 (one byte at a time: 35)
        r1 = new s.ready
        store32 [p+0], r1

    line 8: store 1 field, unsplit
      p = count   at 0, 2 mod 4
      cost 8 (one byte at a time: 17)
        r1 = new count
        store16 [p+0], r1

    total cost 40 (one byte at a time: 157)
    no other starting alignment would cost less
    `
}
