// These tests run the real main on a simulated machine, to check how it reads a job and reports a
// mistake. The tests of what it plans are in rules/, filed by topic.
import server/scenarios { CommandResult, run_command, write_file }

const example: [u8] = embed "../examples/log.job"
const example_report: Str = embed "../examples/log.out"

pub fn with_tool(scene: fn()) { scenarios.run(main, autostart: false, scene) }

// What main prints for a job that has no mistake. This is quicker than running a command.
pub fn output_for(text: Str) -> Text {
  var output = List<u8>()
  print_report(job.parse(text), bytes => output.extend(bytes))
  output.utf8_lossy()
}

test "the example, from a file or from standard input" with scenarios {
  with_tool(() => {
    write_file("log.job", example)
    expect run_command("log.job") == CommandResult { stdout: example_report }
    expect run_command(each("", "-"), input: example) == CommandResult { stdout: example_report }
  })
}

test "a mistake anywhere in a job is located, and no plan is printed" with scenarios {
  with_tool(() => {
    expect run_command("", input: concat([example, "load log.size"])) == CommandResult {
      exit_code: 1,
      stderr: "alignplan: line 20, column 10: the record has no field of this name\n",
    }

    expect run_command("", input: "") == CommandResult {
      exit_code: 1,
      stderr: "alignplan: line 1, column 1: a job begins with its machine\n",
    }
  })
}

test "a comment doesn't hide the lines that follow its carriage return" with scenarios {
  with_tool(() => {
    machine = "machine \{ registers: 8 endian: big load8: 1 store8: 5 shift: 1 and: 1 or: 1 }"
    printed = run_command("", input: "{machine}\rstart x: u8\rload x # first\rstore x\r").stdout
    expect printed.lines().filter(line => line.starts_with("line") or line.starts_with("total"))
      == ["line 3: load 1 field", "line 4: store 1 field", "total cost 6 (one byte at a time: 6)"]
  })
}

test "a job may begin with a byte-order mark" with scenarios {
  with_tool(() => {
    write_file("log.job", concat(["\u{feff}", example]))
    expect run_command("log.job") == CommandResult { stdout: example_report }
  })
}

test "input that can't be read" with scenarios {
  with_tool(() => {
    write_file("binary", [0xff])
    expect run_command("binary")
      == CommandResult { exit_code: 1, stderr: "alignplan: the job isn't UTF-8 text\n" }
    expect run_command("x")
      == CommandResult { exit_code: 2, stderr: "alignplan: \"x\": no such file or folder\n" }
  })
}
