// These tests run the real main on a simulated machine, to check how it reads a job and reports a
// mistake. The tests of what it plans are in rules/, filed by topic.
import server/scenarios { CommandResult, run_command, write_file }

const example: [u8] = embed "../examples/log.job"
const example_report: Str = embed "../examples/log.out"

pub fn with_tool(scene: fn()) { scenarios.run(main, autostart: false, scene) }

// What main prints for a job that has no mistake. This is quicker than running a command.
pub fn output_for(text: Str) -> Text {
  var output = List<u8>()
  print_report(job.parse(text), bytes => output.extend(bytes))
  output.utf8_lossy()
}

test "the example, from a file or from standard input" with scenarios {
  with_tool(() => {
    write_file("log.job", example)
    expect run_command("log.job") == CommandResult { stdout: example_report }
    expect run_command(each("", "-"), input: example) == CommandResult { stdout: example_report }
  })
}

test "a mistake anywhere in a job is located, and no plan is printed" with scenarios {
  with_tool(() => {
    expect run_command("", input: concat([example, "load log.size"])) == CommandResult {
      exit_code: 1,
      stderr: "alignplan: line 20, column 10: the record has no field of this name\n",
    }

    expect run_command("", input: "") == CommandResult {
      exit_code: 1,
      stderr: "alignplan: line 1, column 1: a job begins with its machine\n",
    }
  })
}

test "a comment doesn't hide the lines that follow its carriage return" with scenarios {
  with_tool(() => {
    machine = "machine \{ registers: 8 endian: big load8: 1 store8: 5 shift: 1 and: 1 or: 1 }"
    printed = run_command("", input: "{machine}\rstart x: u8\rload x # first\rstore x\r").stdout
    expect printed.lines().filter(line => line.starts_with("line") or line.starts_with("total"))
      == ["line 3: load 1 field", "line 4: store 1 field", "total cost 6 (one byte at a time: 6)"]
  })
}

test "a job may begin with a byte-order mark" with scenarios {
  with_tool(() => {
    write_file("log.job", concat(["\u{feff}", example]))
    expect run_command("log.job") == CommandResult { stdout: example_report }
  })
}

test "a file with a byte-order mark, CR LF and a comment is planned as any other" with scenarios {
  text = `
    machine { registers: 32, endian: little, load8: 3, load16: 3, load32: 3, store8: 8, store16: 8, store32: 8, shift: 1, and: 1, or: 1 }
    record Part { status: u8, first: u24, kind: u8, last: u24, lba: u32, sectors: u32 }
    record Mbr { code: u8[446], parts: Part[4], magic: u16 }
    start mbr: Mbr align 512  # load mbr.magic
    load mbr.parts[i].{sectors, lba} times 4
    `

  expected = `
    line 5: load 2 fields, 4 times
      p = mbr           at 0 mod 4
        + 16*i, i < 4   at 0 mod 4
      cost 14 (one byte at a time: 36)
        r1 = load16 [p+454]
        r2 = load32 [p+456]
        r3 = shl r2, 16
        r4 = or r1, r3
        r4 is mbr.parts[i].lba
        r5 = shr r2, 16
        r6 = load16 [p+460]
        r7 = shl r6, 16
        r8 = or r5, r7
        r8 is mbr.parts[i].sectors

    total cost 56 (one byte at a time: 144)
    where starting alignment would help most:
      mbr at 2 mod 4 saves 32 (32 on line 5)
    `

  with_tool(() => {
    write_file("mbr.job", "\u{feff}{text}\n".replace("\n", "\r\n"))
    expect run_command("mbr.job") == CommandResult { stdout: "{expected}\n" }
  })
}

test "input that can't be read" with scenarios {
  with_tool(() => {
    write_file("binary", [0xff])
    expect run_command("binary")
      == CommandResult { exit_code: 1, stderr: "alignplan: the job isn't UTF-8 text\n" }

    name = each("x", "missing.job")
    expect run_command("{name}")
      == CommandResult { exit_code: 2, stderr: "alignplan: \"{name}\": no such file or folder\n" }
  })
}

const readme: Str = embed "../README.md"
const examples = embed "../examples/"

// test/run.sh checks that each of these jobs prints its .out file.
test "README.md shows each example's job and output just as they are" {
  expect examples.size >= 2
  for (_, contents) in examples { expect readme.contains("```\n{contents.utf8_lossy()}```") }
}
