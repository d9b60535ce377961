// Runs the planner on a random job. It's apart from random_jobs.tests, whose model uses none of the
// planner's code.
import ./job { Entry }
import ./machine { Machine }
import ./planner
import ./plans { Plan }
import ./random_jobs { RandomJob }
import ./report

pub data PlannedJob { machine: Machine, entry: Entry, plan: Plan }

// Reads the job's text and plans its request. `known` says where the record starts, as in
// "align 4". It fails if the request is refused.
pub fn PlannedJob.new(model: RandomJob, known: Str) -> PlannedJob {
  parsed = job.parse(model.text(known))
  entry = parsed.entries[0]
  PlannedJob { machine: parsed.machine, entry, plan: planner.plan(parsed.machine, entry.request) }
}

pub fn PlannedJob.cost(self) -> Int { @plan.cost(@machine) }

pub fn PlannedJob.printed(self) -> Text { report.plan_text(@machine, @entry, @plan) }
