// What the rules mean, stated with no thought for speed. The package's claims are written in terms
// of these definitions, which share no code with the planner.
//
// `done` is always the gaps whose jobs have already run, so the next job is `jobs[done.size]`.
// `start` is a time at which a job might start, in microseconds from the start of the first gap.

import ./gap { Conflict, Gap, JobRef }
import ./rules { Deposit, Kind, Rules, Step, Tolerance, cost_of, time_of }
import ./slot { Slot, is_whole, periods_begun, price_of_delay }
import ./timeline { Job, Micros, end_of_time, reaches }

pub spec fn is_valid_input(rules: Rules, jobs: [Job]) -> Bool {
  rules.are_valid() and jobs.all(job => rules.kinds.has(job.kind))
}

// The job is the first whose kind the rules don't have.
pub spec fn is_first_unknown(rules: Rules, jobs: [Job], job: JobRef, kind: Str) -> Bool {
  is_named_rightly(jobs, job)
    and jobs[job.position].kind == kind
    and not rules.kinds.has(kind)
    and is_valid_input(rules, jobs[..job.position])
}

// When the job at this position ended, or 0 if there's no such job.
pub spec fn end_of(jobs: [Job], done: [Gap], position: Int) -> Int {
  if not 0 <= position < min(done.size, jobs.size) { return 0 }
  done[position].start + jobs[position].duration.micros()
}

// When the next job would start, with no delay of its own.
pub spec fn due(jobs: [Job], done: [Gap]) -> Int {
  end_of(jobs, done, done.size - 1) + (jobs.get(done.size)?.gap_before.micros() else 0)
}

pub spec fn is_slot_of(rules: Rules, jobs: [Job], done: [Gap], slot: Slot) -> Bool {
  slot.opens == end_of(jobs, done, done.size - 1)
    and slot.due == due(jobs, done)
    and slot.price == rules.delay_price
    and slot.block == rules.delay_block
}

// No gap is ever shortened, and with no price none is made longer.
pub spec fn may_start(rules: Rules, jobs: [Job], done: [Gap], start: Int) -> Bool {
  start == due(jobs, done) or (rules.delay_price is not none and start > due(jobs, done))
}

pub spec fn is_on_schedule(rules: Rules, jobs: [Job], done: [Gap]) -> Bool {
  every at, gap in done { may_start(rules, jobs, done[..at], gap.start) }
}

// When the next job would start after the steps at these positions, with no wait.
pub spec fn ready(rules: Rules, jobs: [Job], done: [Gap], steps: [Size]) -> Int {
  max(due(jobs, done), end_of(jobs, done, done.size - 1) + time_of(steps, rules.steps))
}

// Whether the steps fit before this start, any delay is in whole blocks, and the next job could
// start then.
pub spec fn works(rules: Rules, jobs: [Job], done: [Gap], steps: [Size], start: Int) -> Bool {
  may_start(rules, jobs, done, start)
    and is_whole(rules.delay_block, start - due(jobs, done))
    and start >= ready(rules, jobs, done, steps)
    and is_enough(rules, jobs, done, steps, start)
}

// Whether every job could start, with these gaps.
pub spec fn is_safe(rules: Rules, jobs: [Job], gaps: [Gap]) -> Bool {
  gaps.size == jobs.size
    and every at, gap in gaps { works(rules, jobs, gaps[..at], gap.positions(), gap.start) }
}

pub spec fn is_right(rules: Rules, jobs: [Job], done: [Gap], gap: Gap) -> Bool {
  works(rules, jobs, done, gap.positions(), gap.start)
    and needs_every_step(rules, jobs, done, gap.positions(), gap.start)
    and is_soonest(rules, jobs, done, gap.positions(), gap.start)
    and is_cheapest(rules, jobs, done, gap.positions(), gap.start)
    and has_true_delay(rules, jobs, done, gap)
    and is_explained(rules, jobs, done, gap)
    and omits_no_reason(rules, jobs, done, gap)
    and is_wait_explained(rules, jobs, done, gap)
    and gap.is_in_order()
}

// Whether the next job would tolerate what the steps at these positions leave.
pub spec fn is_enough(rules: Rules, jobs: [Job], done: [Gap], steps: [Size], start: Int) -> Bool {
  every residue: Text { is_tolerated(rules, jobs, done, steps, start, residue) }
}

pub spec fn needs_every_step(
  rules: Rules,
  jobs: [Job],
  done: [Gap],
  steps: [Size],
  start: Int,
) -> Bool {
  every at in 0..steps.size { not is_enough(rules, jobs, done, steps.without(at), start) }
}

pub spec fn is_soonest(rules: Rules, jobs: [Job], done: [Gap], steps: [Size], start: Int) -> Bool {
  every sooner: Micros {
    sooner >= start or not works(rules, jobs, done, steps, sooner)
  }
}

// Nothing else that works has a lower cost, or else a shorter delay, or else fewer steps.
pub spec fn is_cheapest(rules: Rules, jobs: [Job], done: [Gap], steps: [Size], start: Int) -> Bool {
  every rival: [Size] {
    every other: Micros {
      if works(rules, jobs, done, rival, other) {
        (gap_cost(rules, jobs, done, steps, start), start, steps.size)
          <= (gap_cost(rules, jobs, done, rival, other), other, rival.size)
      }
    }
  }
}

pub spec fn gap_cost(rules: Rules, jobs: [Job], done: [Gap], steps: [Size], start: Int) -> Int {
  cost_of(steps, rules.steps) + price_of_delay(rules.delay_price, start - due(jobs, done))
}

// The gap's delay, wait and charge are what its steps and its job's start make them.
pub spec fn has_true_delay(rules: Rules, jobs: [Job], done: [Gap], gap: Gap) -> Bool {
  gap.delay == gap.start - due(jobs, done)
    and gap.wait == gap.start - ready(rules, jobs, done, gap.positions())
    and gap.periods == periods_begun(rules.delay_price, gap.delay)
    and gap.period_cost == (rules.delay_price?.cost else 0)
}

// The wait has one real conflict for each residue that there would be too much of without it, and
// nothing else.
pub spec fn is_wait_explained(rules: Rules, jobs: [Job], done: [Gap], gap: Gap) -> Bool {
  sooner = gap.start - gap.wait
  gap.wait_reasons.all(reason => is_real(rules, jobs, done, sooner, reason))
    and gap.wait_reasons.all_distinct(reason => reason.residue)
    and every residue: Text {
      gap.wait_reasons.any(reason => reason.residue == residue)
        != is_tolerated(rules, jobs, done, gap.positions(), sooner, residue)
    }
}

// Every step has a reason, and each reason is a real conflict that the other steps wouldn't clear.
pub spec fn is_explained(rules: Rules, jobs: [Job], done: [Gap], gap: Gap) -> Bool {
  every at, chosen in gap.steps {
    chosen.is_from(rules.steps) and chosen.reasons.size > 0 and every reason in chosen.reasons {
      is_real(rules, jobs, done, gap.start, reason)
        and not is_tolerated(
          rules,
          jobs,
          done,
          gap.positions().without(at),
          gap.start,
          reason.residue,
        )
    }
  }
}

// Each step has a reason for every residue that there would be too much of without it.
pub spec fn omits_no_reason(rules: Rules, jobs: [Job], done: [Gap], gap: Gap) -> Bool {
  every at, chosen in gap.steps {
    every residue: Text {
      is_tolerated(rules, jobs, done, gap.positions().without(at), gap.start, residue)
        or chosen.reasons.any(reason => reason.residue == residue)
    }
  }
}

// Whether the next job would tolerate what these steps leave of one residue.
pub spec fn is_tolerated(
  rules: Rules,
  jobs: [Job],
  done: [Gap],
  steps: [Size],
  start: Int,
  residue: Str,
) -> Bool {
  :up_to(limit) = tolerance(rules, jobs, done.size, residue) else return true
  after_steps(rules.steps, steps, residue, carried(rules, jobs, done, residue, done.size, start))
    <= limit
}

// How much of a residue the jobs so far would pass on to the job at `later`, with no more cleaning.
pub spec fn carried(
  rules: Rules,
  jobs: [Job],
  done: [Gap],
  residue: Str,
  later: Int,
  start: Int,
) -> Int {
  gap = done.last() else return 0
  latest = done.size - 1
  older = carried(rules, jobs, done[..latest], residue, later, start)
  after_steps(rules.steps, gap.positions(), residue, older)
    + left_by(rules, jobs, done, latest, residue, later, start)
}

// The same, with the same steps, if no job but the one at `source` had left any.
pub spec fn carried_alone(
  rules: Rules,
  jobs: [Job],
  done: [Gap],
  source: Int,
  residue: Str,
  later: Int,
  start: Int,
) -> Int {
  gap = done.last() else return 0
  latest = done.size - 1
  older = carried_alone(rules, jobs, done[..latest], source, residue, later, start)
  after_steps(rules.steps, gap.positions(), residue, older)
    + if latest == source { left_by(rules, jobs, done, latest, residue, later, start) } else { 0 }
}

// How much of a residue from the job at `source` would reach the job at `later`, with no cleaning.
pub spec fn left_by(
  rules: Rules,
  jobs: [Job],
  done: [Gap],
  source: Int,
  residue: Str,
  later: Int,
  start: Int,
) -> Int {
  kind = kind_at(rules, jobs, source) else return 0
  lingering(kind.leaves, residue, later - source, start - end_of(jobs, done, source))
}

pub spec fn lingering(deposits: [Deposit], residue: Str, jobs_since: Int, time_since: Int) -> Int {
  claim result >= 0

  deposits.sum(deposit => {
    if deposit.residue == residue and reaches(deposit.lingers, jobs_since, time_since) {
      deposit.amount
    } else {
      0
    }
  })
}

// What the steps at these positions leave of an amount.
pub spec fn after_steps(steps: [Step], positions: [Size], residue: Str, amount: Int) -> Int {
  claim result <= amount

  last = positions.last() else return amount
  before = after_steps(steps, positions[..positions.size - 1], residue, amount)
  if last < steps.size { after_step(steps[last], residue, before) } else { before }
}

pub spec fn after_step(step: Step, residue: Str, amount: Int) -> Int {
  if step.reduces_to.get(residue) is some(limit) { min(amount, limit) } else { amount }
}

pub spec fn tolerance(rules: Rules, jobs: [Job], position: Int, residue: Str) -> Tolerance {
  kind = kind_at(rules, jobs, position) else return :up_to(0)
  kind.tolerates.get(residue) else kind.tolerates_others
}

pub spec fn kind_at(rules: Rules, jobs: [Job], position: Int) -> Kind? {
  rules.kinds.get((try jobs.get(position)).kind)
}

// Whether the next job really has this conflict, with these amounts, from the job that it names.
pub spec fn is_real(
  rules: Rules,
  jobs: [Job],
  done: [Gap],
  start: Int,
  conflict: Conflict,
) -> Bool {
  residue = conflict.residue
  is_named_rightly(jobs, conflict.earlier_job)
    and is_named_rightly(jobs, conflict.later_job)
    and conflict.later_job.position == done.size
    and is_source(rules, jobs, done, conflict.earlier_job.position, residue, done.size, start)
    and is_main_source(rules, jobs, done, start, conflict.earlier_job.position, residue)
    and is_to_blame(rules, jobs, done, start, conflict)
    and tolerance(rules, jobs, done.size, residue) == :up_to(conflict.limit)
    and conflict.amount == carried(rules, jobs, done, residue, done.size, start)
    and conflict.amount > conflict.limit
}

// The job at `source` has left some of the residue that lingers until `later`, and no step since
// then has removed all of that residue.
pub spec fn is_source(
  rules: Rules,
  jobs: [Job],
  done: [Gap],
  source: Int,
  residue: Str,
  later: Int,
  start: Int,
) -> Bool {
  0 <= source < done.size
    and left_by(rules, jobs, done, source, residue, later, start) > 0
    and every at in source + 1..done.size {
      after_steps(rules.steps, done[at].positions(), residue, 1) > 0
    }
}

// The job at `source` would leave the most by itself, or is the latest of those that tie.
pub spec fn is_main_source(
  rules: Rules,
  jobs: [Job],
  done: [Gap],
  start: Int,
  source: Int,
  residue: Str,
) -> Bool {
  most = carried_alone(rules, jobs, done, source, residue, done.size, start)
  most > 0 and every other in 0..done.size {
    (carried_alone(rules, jobs, done, other, residue, done.size, start), other) <= (most, source)
  }
}

// If any one job would leave too much by itself, so would the named job. The same goes for leaving
// as much as the amount is over the limit. Where there's been no partial cleaning, that's what it
// takes for the rest to be tolerated without that job.
pub spec fn is_to_blame(
  rules: Rules,
  jobs: [Job],
  done: [Gap],
  start: Int,
  conflict: Conflict,
) -> Bool {
  residue = conflict.residue
  named = carried_alone(rules, jobs, done, conflict.earlier_job.position, residue, done.size, start)
  excess = conflict.amount - conflict.limit
  every other in 0..done.size {
    theirs = carried_alone(rules, jobs, done, other, residue, done.size, start)
    (theirs <= conflict.limit or named > conflict.limit) and (theirs < excess or named >= excess)
  }
}

// The next job can't be run, and the report says why. With a price, it's for when all that fades
// with time has gone.
pub spec fn is_refusal(rules: Rules, jobs: [Job], done: [Gap], reported: [Conflict]) -> Bool {
  reported.size > 0
    and is_full_report(rules, jobs, done, last_chance(rules, jobs, done), reported)
    and reported.all(conflict => is_unavoidable(rules, jobs, conflict))
}

pub spec fn last_chance(rules: Rules, jobs: [Job], done: [Gap]) -> Int {
  if rules.delay_price is none { due(jobs, done) } else { end_of_time }
}

// The report has one real conflict for each residue that no steps would clear for the next job, and
// nothing else.
pub spec fn is_full_report(
  rules: Rules,
  jobs: [Job],
  done: [Gap],
  start: Int,
  reported: [Conflict],
) -> Bool {
  reported.all(conflict => is_real(rules, jobs, done, start, conflict))
    and reported.all_distinct(conflict => conflict.residue)
    and every residue: Text {
      reported.any(conflict => conflict.residue == residue)
        != is_removable(rules, jobs, done, start, residue)
    }
}

pub spec fn is_removable(rules: Rules, jobs: [Job], done: [Gap], start: Int, residue: Str) -> Bool {
  any steps: [Size] { is_tolerated(rules, jobs, done, steps, start, residue) }
}

// Whether the later job would have too much of the residue, and some from the earlier job, whatever
// steps and delays every gap had.
pub spec fn is_unavoidable(rules: Rules, jobs: [Job], conflict: Conflict) -> Bool {
  every done: [Gap] {
    every start: Micros {
      if done.size == conflict.later_job.position
          and is_on_schedule(rules, jobs, done)
          and may_start(rules, jobs, done, start) {
        is_in_the_way(rules, jobs, done, start, conflict)
      }
    }
  }
}

pub spec fn is_in_the_way(
  rules: Rules,
  jobs: [Job],
  done: [Gap],
  start: Int,
  conflict: Conflict,
) -> Bool {
  is_source(rules, jobs, done, conflict.earlier_job.position, conflict.residue, done.size, start)
    and every steps: [Size] {
      not is_tolerated(rules, jobs, done, steps, start, conflict.residue)
    }
}

pub spec fn is_named_rightly(jobs: [Job], job: JobRef) -> Bool {
  job.position < jobs.size and jobs[job.position].name == job.name
}
