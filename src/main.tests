// These tests run the real main on a simulated machine.
import server/scenarios { CommandResult, run_command, write_file }

const example: [u8] = embed "../examples/log.job"
const example_report: Str = embed "../examples/log.out"

fn with_tool(scene: fn()) { scenarios.run(main, autostart: false, scene) }

test "the example, from a file or from standard input" with scenarios {
  with_tool(() => {
    write_file("log.job", example)
    expect run_command("log.job") == CommandResult { stdout: example_report }
    expect run_command(each("", "-"), input: example) == CommandResult { stdout: example_report }
  })
}

test "a mistake anywhere in a job is located, and no plan is printed" with scenarios {
  with_tool(() => {
    expect run_command("", input: concat([example, "load log.size"])) == CommandResult {
      exit_code: 1,
      stderr: "alignplan: line 20, column 10: the record has no field of this name\n",
    }

    expect run_command("", input: "") == CommandResult {
      exit_code: 1,
      stderr: "alignplan: line 1, column 1: a job begins with its machine\n",
    }
  })
}

test "input that can't be read" with scenarios {
  with_tool(() => {
    write_file("binary", [0xff])
    expect run_command("binary")
      == CommandResult { exit_code: 1, stderr: "alignplan: the job isn't UTF-8 text\n" }
    expect run_command("x")
      == CommandResult { exit_code: 2, stderr: "alignplan: \"x\": no such file or folder\n" }
  })
}
