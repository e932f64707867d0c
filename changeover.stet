// Picks the cleaning or setup steps needed between consecutive jobs, from rules about what each
// leaves behind and what later ones can't tolerate.

pub module

import ./src/gap
import ./src/lemmas/plan as lemmas
import ./src/lemmas/schedule { unpriced_jobs_are_on_time }
import ./src/line { Line }
import ./src/meaning {
  end_of, has_true_delay, is_cheapest, is_explained, is_first_unknown, is_named_rightly,
  is_on_schedule, is_refusal, is_right, is_safe, is_soonest, is_unavoidable, is_valid_input,
  is_wait_explained, needs_every_step, omits_no_reason, works,
}
import ./src/overflow { sum_is_too_large }
import ./src/rules
import ./src/settle { settle }
import ./src/slot { Slot, time_after }
import ./src/timeline { Timeline, time_taken }

pub type Amount = rules.Amount
pub type ChosenStep = gap.ChosenStep
pub type Conflict = gap.Conflict
pub type Cost = rules.Cost
pub type DelayPrice = rules.DelayPrice
pub type Deposit = rules.Deposit
pub type Gap = gap.Gap
pub type InvalidRules = rules.InvalidRules
pub type Job = timeline.Job
pub type JobCount = rules.JobCount
pub type JobRef = gap.JobRef
pub type Kind = rules.Kind
pub type Linger = rules.Linger
pub type Micros = timeline.Micros
pub type Rules = rules.Rules
pub type Span = rules.Span
pub type Step = rules.Step
pub type Tolerance = rules.Tolerance

// `gaps[n]` is what to do before `jobs[n]`. The line starts clean, so the first has no steps.
pub data Plan { gaps: List<Gap> }

pub type PlanError =
  | invalid_rules(InvalidRules)
  | unknown_kind(job: JobRef, kind: Text)
  // Each conflict that no step can clear, for the first job that has any.
  | unremovable(List<Conflict>)
  // The same if delay has a price, as they'd be once all that fades with time has gone.
  | unremovable_despite_waiting(List<Conflict>)

pub PlanError is Shown {
  fn text(self) -> Text {
    match self {
      :invalid_rules(mistake) => "{mistake}"
      :unknown_kind(job, kind) => "the job {job.name} has an unknown kind, {kind}"
      :unremovable(conflicts) => "no step removes enough: {listed(conflicts)}"
      :unremovable_despite_waiting(conflicts) =>
        "no step or wait removes enough: {listed(conflicts)}"
    }
  }
}

fn listed(conflicts: [Conflict]) -> Text { conflicts.map(conflict => "{conflict}").join("; ") }

// Returns what can't be removed, with or without a price, or none for a mistake in the input.
pub fn PlanError.conflicts(self) -> [Conflict]? {
  claim if self is :unremovable(conflicts) | :unremovable_despite_waiting(conflicts) {
    result is some(returned) and returned == conflicts
  } else {
    result is none
  }

  match self {
    :unremovable(conflicts) | :unremovable_despite_waiting(conflicts) => conflicts[..]
    :invalid_rules(_) | :unknown_kind(_, _) => none
  }
}

// Picks the cheapest sufficient steps and delay for each gap, given those that were picked for the
// gaps before it.
pub fn plan(rules: Rules, jobs: [Job]) -> Plan fails PlanError {
  claim terminates

  // The search recurses, so a gap with tens of thousands of linked conflicts could run out of
  // stack. A SortedMap panics at 2^48 entries, which no memory holds, and a sum at more still.
  claim never panics except ["deep recursion", sorted.SortedMap.count_one_more, sum_is_too_large]

  // With no price for delay, no sum is ever too large.
  claim before sum_is_too_large() { rules.delay_price is not none }

  // No sequence that could be run safely is turned away.
  claim every safe: [Gap] {
    if is_valid_input(rules, jobs) and is_safe(rules, jobs, safe) { succeeds }
  }

  claim (succeeds or fails :unremovable(_) or fails :unremovable_despite_waiting(_))
    == is_valid_input(rules, jobs)
  claim if fails :unremovable(_) { rules.delay_price is none }
  claim if fails :unremovable_despite_waiting(_) { rules.delay_price is not none }
  claim if fails :invalid_rules(mistake) { rules.have_mistake(mistake) }
  claim if fails :unknown_kind(job, kind) { is_first_unknown(rules, jobs, job, kind) }
  claim if succeeds {
    result.gaps.size == jobs.size and every at, gap in result.gaps {
      works(rules, jobs, result.gaps[..at], gap.positions(), gap.start)
        and needs_every_step(rules, jobs, result.gaps[..at], gap.positions(), gap.start)
        and is_soonest(rules, jobs, result.gaps[..at], gap.positions(), gap.start)
        and is_cheapest(rules, jobs, result.gaps[..at], gap.positions(), gap.start)
        and has_true_delay(rules, jobs, result.gaps[..at], gap)
        and is_explained(rules, jobs, result.gaps[..at], gap)
        and omits_no_reason(rules, jobs, result.gaps[..at], gap)
        and is_wait_explained(rules, jobs, result.gaps[..at], gap)
        and gap.is_in_order()
    }
  }

  // No delay takes the later jobs off the marks that they're booked on.
  claim if succeeds and rules.delay_block > 0s {
    result.gaps.all(gap => gap.delay % rules.delay_block.micros() == 0)
  }

  claim if fails problem and problem.conflicts() is some(reported) {
    reported.size > 0 and every conflict in reported {
      is_unavoidable(rules, jobs, conflict)
        and is_named_rightly(jobs, conflict.earlier_job)
        and is_named_rightly(jobs, conflict.later_job)
    }
  }

  // The jobs before the refused one have a plan, and the report is of what that plan would leave.
  claim if fails problem and problem.conflicts() is some(reported) {
    any done: [Gap] {
      is_refusal(rules, jobs, done, reported)
        and every at, gap in done { is_right(rules, jobs, done[..at], gap) }
    }
  }

  check_input(rules, jobs)
  times = Timeline(jobs)
  var line = Line.clean(), gaps = List<Gap>(), ended: Micros = 0
  for position, job in jobs {
    invariant gaps.size == position and line.follows(rules, jobs, gaps, ended)
    invariant every at, gap in gaps { is_right(rules, jobs, gaps[..at], gap) }
    invariant 0 <= ended == end_of(jobs, gaps, position - 1) and is_on_schedule(rules, jobs, gaps)
    invariant rules.can_delay() or ended == time_taken(jobs[..position])

    due = time_after(ended, job.gap_before)
    slot = Slot { opens: ended, due, price: rules.delay_price, block: rules.delay_block }
    gap = settle(edit line, rules, jobs, gaps, slot) catch stuck {
      proof lemmas.nothing_is_safe(rules, jobs, stuck.conflicts[0])
      if rules.can_delay() { fail :unremovable_despite_waiting(stuck.conflicts) }
      fail :unremovable(stuck.conflicts)
    }

    spec dirty = line
    line.carry_out(gap, rules.steps, position)
    spec cleaned = line
    ended = time_after(gap.start, job.duration)
    proof unpriced_jobs_are_on_time(rules, jobs, gaps + [gap], position + 1)
    line.run_job(position, ended, rules.kinds[job.kind].leaves, times, rules.can_delay())
    proof lemmas.line_still_follows(rules, jobs, gaps, gap, dirty, cleaned, line)
    gaps.push(gap)
  }

  Plan { gaps }
}

pub fn Plan.cost(self) -> i128 {
  claim result == @gaps.sum(gap => gap.steps.sum(step => step.cost) + gap.periods * gap.period_cost)

  @gaps.sum(gap => gap.cost())
}

fn check_input(rules: Rules, jobs: [Job]) fails PlanError {
  claim succeeds == is_valid_input(rules, jobs)
  claim never fails :unremovable(_)
  claim never fails :unremovable_despite_waiting(_)
  claim if fails :invalid_rules(mistake) { rules.have_mistake(mistake) }
  claim if fails :unknown_kind(job, kind) { is_first_unknown(rules, jobs, job, kind) }

  rules.validate() catch mistake { fail :invalid_rules(mistake) }
  for position, job in jobs {
    if not rules.kinds.has(job.kind) {
      fail :unknown_kind(JobRef { position, name: job.name }, job.kind)
    }
  }
}
