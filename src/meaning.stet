// What the rules mean, stated with no thought for speed. The package's claims are written in terms
// of these definitions, which share no code with the planner.
//
// `done` is always the gaps whose jobs have already run, so the next job is `jobs[done.size]`.

import ./choice { price_of }
import ./gap { Conflict, Gap, JobRef }
import ./rules { Deposit, Kind, Rules, Step, Tolerance }
import ./timeline { Job, reaches }

pub spec fn is_valid_input(rules: Rules, jobs: [Job]) -> Bool {
  rules.are_valid() and jobs.all(job => rules.kinds.has(job.kind))
}

// The job is the first whose kind the rules don't have.
pub spec fn is_first_unknown(rules: Rules, jobs: [Job], job: JobRef, kind: Str) -> Bool {
  is_named_rightly(jobs, job)
    and jobs[job.position].kind == kind
    and not rules.kinds.has(kind)
    and is_valid_input(rules, jobs[..job.position])
}

// Whether every job could start, with these gaps.
pub spec fn is_safe(rules: Rules, jobs: [Job], gaps: [Gap]) -> Bool {
  gaps.size == jobs.size
    and every at, gap in gaps { is_enough(rules, jobs, gaps[..at], gap.positions()) }
}

pub spec fn is_right(rules: Rules, jobs: [Job], done: [Gap], gap: Gap) -> Bool {
  is_enough(rules, jobs, done, gap.positions())
    and needs_every_step(rules, jobs, done, gap.positions())
    and is_cheapest(rules, jobs, done, gap.positions())
    and is_explained(rules, jobs, done, gap)
    and omits_no_reason(rules, jobs, done, gap)
    and gap.is_in_order()
}

// Whether the next job could start after the steps at these positions.
pub spec fn is_enough(rules: Rules, jobs: [Job], done: [Gap], steps: [Size]) -> Bool {
  every residue: Text { is_tolerated(rules, jobs, done, steps, residue) }
}

pub spec fn needs_every_step(rules: Rules, jobs: [Job], done: [Gap], steps: [Size]) -> Bool {
  every at in 0..steps.size { not is_enough(rules, jobs, done, steps.without(at)) }
}

// Nothing that would be enough costs less, or costs the same with fewer steps.
pub spec fn is_cheapest(rules: Rules, jobs: [Job], done: [Gap], steps: [Size]) -> Bool {
  every rival: [Size] {
    if is_enough(rules, jobs, done, rival) {
      (price_of(steps, rules.steps), steps.size) <= (price_of(rival, rules.steps), rival.size)
    }
  }
}

// Every step has a reason, and each reason is a real conflict that the other steps wouldn't clear.
pub spec fn is_explained(rules: Rules, jobs: [Job], done: [Gap], gap: Gap) -> Bool {
  every at, chosen in gap.steps {
    chosen.is_from(rules.steps) and chosen.reasons.size > 0 and every reason in chosen.reasons {
      is_real(rules, jobs, done, reason)
        and not is_tolerated(rules, jobs, done, gap.positions().without(at), reason.residue)
    }
  }
}

// Each step has a reason for every residue that there would be too much of without it.
pub spec fn omits_no_reason(rules: Rules, jobs: [Job], done: [Gap], gap: Gap) -> Bool {
  every at, chosen in gap.steps {
    every residue: Text {
      is_tolerated(rules, jobs, done, gap.positions().without(at), residue)
        or chosen.reasons.any(reason => reason.residue == residue)
    }
  }
}

// Whether the next job would tolerate what these steps leave of one residue.
pub spec fn is_tolerated(
  rules: Rules,
  jobs: [Job],
  done: [Gap],
  steps: [Size],
  residue: Str,
) -> Bool {
  :up_to(limit) = tolerance(rules, jobs, done.size, residue) else return true
  after_steps(rules.steps, steps, residue, carried(rules, jobs, done, residue, done.size)) <= limit
}

// How much of a residue the jobs so far would pass on to the job at `later`, with no more cleaning.
pub spec fn carried(rules: Rules, jobs: [Job], done: [Gap], residue: Str, later: Int) -> Int {
  gap = done.last() else return 0
  latest = done.size - 1
  older = carried(rules, jobs, done[..latest], residue, later)
  after_steps(rules.steps, gap.positions(), residue, older)
    + left_by(rules, jobs, latest, residue, later)
}

// The same, with the same steps, if no job but the one at `source` had left any.
pub spec fn carried_alone(
  rules: Rules,
  jobs: [Job],
  done: [Gap],
  source: Int,
  residue: Str,
  later: Int,
) -> Int {
  gap = done.last() else return 0
  latest = done.size - 1
  older = carried_alone(rules, jobs, done[..latest], source, residue, later)
  after_steps(rules.steps, gap.positions(), residue, older)
    + if latest == source { left_by(rules, jobs, latest, residue, later) } else { 0 }
}

// How much of a residue from the job at `source` would reach the job at `later`, with no cleaning.
pub spec fn left_by(rules: Rules, jobs: [Job], source: Int, residue: Str, later: Int) -> Int {
  kind = kind_at(rules, jobs, source) else return 0
  lingering(kind.leaves, jobs, source, residue, later)
}

pub spec fn lingering(
  deposits: [Deposit],
  jobs: [Job],
  source: Int,
  residue: Str,
  later: Int,
) -> Int {
  claim result >= 0

  deposits.sum(deposit => {
    if deposit.residue == residue and reaches(jobs, source, deposit.lingers, later) {
      deposit.amount
    } else {
      0
    }
  })
}

// What the steps at these positions leave of an amount.
pub spec fn after_steps(steps: [Step], positions: [Size], residue: Str, amount: Int) -> Int {
  claim result <= amount

  last = positions.last() else return amount
  before = after_steps(steps, positions[..positions.size - 1], residue, amount)
  if last < steps.size { after_step(steps[last], residue, before) } else { before }
}

pub spec fn after_step(step: Step, residue: Str, amount: Int) -> Int {
  if step.reduces_to.get(residue) is some(limit) { min(amount, limit) } else { amount }
}

pub spec fn tolerance(rules: Rules, jobs: [Job], position: Int, residue: Str) -> Tolerance {
  kind = kind_at(rules, jobs, position) else return :up_to(0)
  kind.tolerates.get(residue) else kind.tolerates_others
}

pub spec fn kind_at(rules: Rules, jobs: [Job], position: Int) -> Kind? {
  rules.kinds.get((try jobs.get(position)).kind)
}

// Whether the next job really has this conflict, with these amounts, from the job that it names.
pub spec fn is_real(rules: Rules, jobs: [Job], done: [Gap], conflict: Conflict) -> Bool {
  residue = conflict.residue
  is_named_rightly(jobs, conflict.earlier_job)
    and is_named_rightly(jobs, conflict.later_job)
    and conflict.later_job.position == done.size
    and is_source(rules, jobs, done, conflict.earlier_job.position, residue, done.size)
    and is_main_source(rules, jobs, done, conflict.earlier_job.position, residue)
    and is_to_blame(rules, jobs, done, conflict)
    and tolerance(rules, jobs, done.size, residue) == :up_to(conflict.limit)
    and conflict.amount == carried(rules, jobs, done, residue, done.size)
    and conflict.amount > conflict.limit
}

// The job at `source` has left some of the residue that lingers until `later`, and no step since
// then has removed all of that residue.
pub spec fn is_source(
  rules: Rules,
  jobs: [Job],
  done: [Gap],
  source: Int,
  residue: Str,
  later: Int,
) -> Bool {
  0 <= source < done.size
    and left_by(rules, jobs, source, residue, later) > 0
    and every at in source + 1..done.size {
      after_steps(rules.steps, done[at].positions(), residue, 1) > 0
    }
}

// The job at `source` would leave the most by itself, or is the latest of those that tie.
pub spec fn is_main_source(
  rules: Rules,
  jobs: [Job],
  done: [Gap],
  source: Int,
  residue: Str,
) -> Bool {
  most = carried_alone(rules, jobs, done, source, residue, done.size)
  most > 0 and every other in 0..done.size {
    (carried_alone(rules, jobs, done, other, residue, done.size), other) <= (most, source)
  }
}

// If any one job would leave too much by itself, so would the named job. The same goes for leaving
// as much as the amount is over the limit. Where there's been no partial cleaning, that's what it
// takes for the rest to be tolerated without that job.
pub spec fn is_to_blame(rules: Rules, jobs: [Job], done: [Gap], conflict: Conflict) -> Bool {
  residue = conflict.residue
  named = carried_alone(rules, jobs, done, conflict.earlier_job.position, residue, done.size)
  excess = conflict.amount - conflict.limit
  every other in 0..done.size {
    theirs = carried_alone(rules, jobs, done, other, residue, done.size)
    (theirs <= conflict.limit or named > conflict.limit) and (theirs < excess or named >= excess)
  }
}

// The report has one real conflict for each residue that no steps would clear for the next job, and
// nothing else.
pub spec fn is_full_report(rules: Rules, jobs: [Job], done: [Gap], reported: [Conflict]) -> Bool {
  reported.all(conflict => is_real(rules, jobs, done, conflict))
    and reported.all_distinct(conflict => conflict.residue)
    and every residue: Text {
      reported.any(conflict => conflict.residue == residue)
        != is_removable(rules, jobs, done, residue)
    }
}

pub spec fn is_removable(rules: Rules, jobs: [Job], done: [Gap], residue: Str) -> Bool {
  any steps: [Size] { is_tolerated(rules, jobs, done, steps, residue) }
}

// Whether the later job would have too much of the residue, whatever was done in every gap.
pub spec fn is_unavoidable(rules: Rules, jobs: [Job], conflict: Conflict) -> Bool {
  every done: [Gap] {
    if done.size == conflict.later_job.position {
      is_source(rules, jobs, done, conflict.earlier_job.position, conflict.residue, done.size)
        and every steps: [Size] { not is_tolerated(rules, jobs, done, steps, conflict.residue) }
    }
  }
}

pub spec fn is_named_rightly(jobs: [Job], job: JobRef) -> Bool {
  job.position < jobs.size and jobs[job.position].name == job.name
}
