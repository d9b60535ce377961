// What the tests in this folder share. Each other file here has one topic's rules, and checks all
// that's printed for whole jobs.
import server/scenarios { CommandResult, run_command }
import ../machine { ByteOrder }
import ../main { output_for, with_tool }

// A job's machine. A test names only what differs from these defaults, and none is an instruction
// that the machine lacks. A shift, a mask and an `or` always cost 1.
pub data Processor {
  registers: Int = 32,
  endian: ByteOrder = :little,
  load8: Int = 3,
  load16: Int? = 3,
  load32: Int? = 3,
  load64: Int? = none,
  store8: Int = 8,
  store16: Int? = 8,
  store32: Int? = 8,
  store64: Int? = none,
  branch: Int? = none,
}

// Bytes are dear here, and there's no access of 16 bits.
pub const word_machine = Processor {
  load8: 10,
  load16: none,
  store8: 10,
  store16: none,
  store32: 3,
  branch: 1,
}

// Each access costs a little more than the next narrower one.
pub const graded_machine = Processor { load16: 4, load32: 5, store16: 9, store32: 10 }

// The machine is line 1 of the job.
fn Processor.job(self, rest: Str) -> Text {
  costs: List<(Str, Int?)> = [
    ("load8", @load8),
    ("load16", @load16),
    ("load32", @load32),
    ("load64", @load64),
    ("store8", @store8),
    ("store16", @store16),
    ("store32", @store32),
    ("store64", @store64),
    ("shift", 1),
    ("and", 1),
    ("or", 1),
    ("branch", @branch),
  ]

  listed = costs.filter_map(((name, cost)) => "{name}: {try cost}").join(", ")
  "machine \{ registers: {@registers}, endian: {@endian.name}, {listed} }\n{rest}"
}

// What's printed for a job, without its last line end.
pub fn report_for(machine: Processor, rest: Str) -> Text {
  var output = output_for(machine.job(rest))
  expect output.pop() == '\n'
  output
}

// Expects the real main to exit with 1, and to print this message and nothing else.
pub fn expect_mistake(machine: Processor, rest: Str, message: Str) {
  with_tool(() => {
    expect run_command("", input: machine.job(rest))
      == CommandResult { exit_code: 1, stderr: "alignplan: {message}\n" }
  })
}
