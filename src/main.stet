// alignplan [FILE]
import cli
import io
import system
import ./advice
import ./job { Job }
import ./planner
import ./report

// Plans aligned loads, shifts and stores for the packed fields in a job. It reads standard input if
// there's no FILE. README.md describes a job.
data Options { file: cli.FileOrDash? }

Options is cli.Cli { file as "FILE" }

const invalid_job: u8 = 1
const unreadable_input: u8 = 2
const lost_output: u8 = 3

fn print_report(job: Job, print: fn([u8]) fails io.Error) {
  // A plan is printed just as the planner returned it, beside the request that it's for.
  claim before report.plan_text(_, shown, plan) {
    last planner.plan(machine, request) returned made
      and identical(made, plan)
      and machine == job.machine
      and identical(request, shown.request)
  }

  for entry in job.entries {
    print(report.plan_text(job.machine, entry, planner.plan(job.machine, entry.request)))
  }

  print(report.advice_text(advice.advise(job)))
}

fn report_error(exit_code: u8, message: Str) -> u8 {
  io.report(exit_code, "alignplan: {system.unquoted_line(message)}")
}

fn main() -> u8 {
  options = cli.read<Options>("alignplan") catch e { return cli.report(e) }
  input = io.reader_or_stdin(options.file?.path()).read_all() catch e {
    return report_error(unreadable_input, "{e}")
  }

  text = input.utf8() else return report_error(invalid_job, "the job isn't UTF-8 text")
  parsed = job.parse(text) catch e {
    return report_error(invalid_job, "line {e.line}, column {e.column}: {e.message}")
  }

  io.with_stdout(print => print_report(parsed, print)) catch e {
    return report_error(lost_output, "the output is incomplete: {e}")
  }

  0
}
