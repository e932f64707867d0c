// What the worked examples share.

import changeover { Amount, Deposit, Job, Kind, Linger, Rules, Span, plan }

// A kind that leaves one deposit, and tolerates anything.
pub fn leaving(residue: Str, amount: Amount = 1, lingers: Linger = :until_removed) -> Kind {
  Kind { leaves: [Deposit { residue, amount, lingers }], tolerates_others: :unlimited }
}

// A job for each word, which is its kind and its name. Only the last job has a gap.
pub fn jobs_of(kinds: Str, last_gap: Span = 0m, duration: Span = 1h) -> List<Job> {
  var jobs = kinds.words().map(kind => Job { name: kind, kind, duration })
  if edit jobs.last() is some(last) { last.gap_before = last_gap }
  jobs
}

// Lists each reason for a step in the plan as "STEP EARLIER>LATER AMOUNT/LIMIT".
pub fn step_reasons(rules: Rules, jobs: [Job]) -> List<Text> {
  plan(rules, jobs).gaps.flat_map(gap => gap.steps).flat_map(step => {
    step.reasons.map(reason => {
      "{step.name} {reason.earlier_job.position}>{reason.later_job.position}"
        + " {reason.amount}/{reason.limit}"
    })
  })
}

// Returns the sentence that the jobs are refused with, or none if they get a plan.
pub fn refusal(rules: Rules, jobs: [Job]) -> Text? {
  _ = plan(rules, jobs) catch problem { return "{problem}" }
  none
}
