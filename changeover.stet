// Picks the cleaning or setup steps needed between consecutive jobs, from rules about what each
// leaves behind and what later ones can't tolerate.

pub module

import ./src/gap
import ./src/line { Line }
import ./src/rules
import ./src/timeline { Timeline }

pub type Amount = rules.Amount
pub type ChosenStep = gap.ChosenStep
pub type Conflict = gap.Conflict
pub type Cost = rules.Cost
pub type Deposit = rules.Deposit
pub type Gap = gap.Gap
pub type InvalidRules = rules.InvalidRules
pub type Job = timeline.Job
pub type JobCount = rules.JobCount
pub type JobRef = gap.JobRef
pub type Kind = rules.Kind
pub type Linger = rules.Linger
pub type Rules = rules.Rules
pub type Span = rules.Span
pub type Step = rules.Step
pub type Tolerance = rules.Tolerance

// `gaps[n]` is what to do before `jobs[n]`. The line starts clean, so the first has no steps.
pub data Plan { gaps: List<Gap> }

pub type PlanError =
  | invalid_rules(InvalidRules)
  | unknown_kind(job: JobRef, kind: Text)
  // Each conflict that no step can clear, for the first job that has any.
  | unremovable(List<Conflict>)

pub PlanError is Shown {
  fn text(self) -> Text {
    match self {
      :invalid_rules(mistake) => "{mistake}"
      :unknown_kind(job, kind) => "the job {job.name} has an unknown kind, {kind}"
      :unremovable(conflicts) =>
        "no step removes enough: " + conflicts.map(conflict => "{conflict}").join("; ")
    }
  }
}

// Picks the cheapest sufficient steps for each gap, given those that were picked for the gaps
// before it.
pub fn plan(rules: Rules, jobs: [Job]) -> Plan fails PlanError {
  check_input(rules, jobs)
  times = Timeline(jobs)
  var line = Line.clean(), gaps = List<Gap>()
  for position, job in jobs {
    conflicts = line.conflicts(rules, jobs, position)
    stuck = conflicts.filter(conflict => not conflict.can_be_cleared(rules.steps))
    if not stuck.is_empty() { fail :unremovable(stuck) }

    gap = Gap.clearing(conflicts, rules.steps)
    line.carry_out(gap, rules.steps)
    line.run_job(position, rules.kinds[job.kind].leaves, times)
    line.fade_to(position + 1)
    gaps.push(gap)
  }

  Plan { gaps }
}

pub fn Plan.cost(self) -> i128 { @gaps.sum(gap => gap.cost()) }

fn check_input(rules: Rules, jobs: [Job]) fails PlanError {
  rules.validate() catch mistake { fail :invalid_rules(mistake) }
  for position, job in jobs {
    if not rules.kinds.has(job.kind) {
      fail :unknown_kind(JobRef { position, name: job.name }, job.kind)
    }
  }
}
