import random
import ./planned_jobs { PlannedJob }
import ./random_jobs { RandomJob }
import ./report

fn advice_for(rest: Str) -> List<Text> {
  machine = "machine \{ registers: 32 endian: little load8: 3 load16: 3 load32: 3 store8: 3"
  parsed = job.parse("{machine} shift: 1 and: 1 or: 1 }\n{rest}")
  report.advice_text(advise(parsed)).lines().map(line => "{line.trim()}")
}

test "starts are ranked by what they'd save, counting how often each request runs" {
  expect advice_for("start rare: u32\nstart busy: u32 align 2\nload rare\nload busy times 10") == [
    "total cost 98 (one byte at a time: 198)",
    "where starting alignment would help most:",
    "busy align 4 saves 50 (50 on line 5)",
    "rare align 4 saves 15 (15 on line 4)",
    "rare align 2 saves 10 (10 on line 4)",
  ]
}

test "a record may do best some way past a multiple" {
  expect advice_for("record R \{ tag: u8, word: u32 }\nstart r: R align 4\nload r.word")[2..]
    == ["r at 3 mod 4 saves 6 (6 on line 4)", "r at 1 mod 2 saves 1 (1 on line 4)"]
}

test "a line's saving counts all of the requests on it" {
  expect advice_for("start a: u32 align 2\nload a times 2 load a times 2\nload a times 3")[2..]
    == ["a align 4 saves 35 (20 on line 3)"]
}

test "there may be nothing to gain" {
  expect advice_for(each("", "start x: u32 align 4 load x"))[1..]
    == ["no other starting alignment would cost less"]
}

test "advice leaves out an alignment that would split a field, even for a request that never runs" {
  busy = "record R \{ tag: u8, word: u32, rest: u8, count: u16 }\nstart r: R align 4\nload r.word"
  expect advice_for("{busy}\nload r.count times 0")[2..]
    == ["r at 3 mod 4 saves 6 (6 on line 4)", "r at 1 mod 2 saves 1 (1 on line 4)"]

  // This one no longer has to beat those two.
  expect advice_for("{busy}\nload r.count unsplit times 0")[2..]
    == ["r at 2 mod 4 saves 1 (1 on line 4)"]
}

// At 0 mod 4, `busy` takes a load16, and `count` takes a load32, a shift and a mask.
fn advised_with_load32_at(cost: Int) -> List<Alignment> {
  machine = "machine \{ registers: 32 endian: little load8: 3 load16: 3 load32: {cost} store8: 3"
  start = "record R \{ tag: u8, count: u16, pad: u8, busy: u16 } start r: R at 3 mod 4"
  requests = "load r.count unsplit load r.busy times 10"
  parsed = job.parse("{machine} shift: 1 and: 1 or: 1 } {start} {requests}")
  advise(parsed).suggestions.map(suggestion => suggestion.alignment)
}

test "advice leaves out an alignment at which an unsplit plan would be too dear" {
  expect advised_with_load32_at(6) == [Alignment { modulus: 4, remainder: 0 }]
  expect advised_with_load32_at(7) == []
}

test "following advice saves what it says, and no alignment saves more than the first" (seed: u64) {
  var rng = random.new(seed)
  model = RandomJob(edit rng)
  known = ["", "align 2", "align 8", "at 1, 2 mod 4", "at 3 mod 4"][rng.below(5)]
  advice = advise(job.parse(model.text(known)))
  expect advice.total == PlannedJob(model, known).cost()
  for suggestion in advice.suggestions {
    Alignment { modulus, remainder } = suggestion.alignment
    expect PlannedJob(model, "at {remainder} mod {modulus}").cost()
      == advice.total - suggestion.saving
  }

  best_saving = advice.suggestions.first()?.saving else 0
  for remainder in 0..8 {
    expect PlannedJob(model, "at {remainder} mod 8").cost() >= advice.total - best_saving
  }
}
