// Settles one gap: its steps, its delay, and the reasons for them.

import ./choice { Choice, Obstacle, best_choice }
import ./gap { Conflict, Gap, explain_steps, steps_that_clear, uncleared }
import ./lemmas/plan as lemmas
import ./lemmas/schedule { unpriced_jobs_are_on_time }
import ./lemmas/obstacles {
  best_is_cheapest, cheapest_wastes_nothing, every_step_clears_something, is_obstacle_on,
  line_knows_when_gone, stands_for, stuck_is_refusal, wait_is_explained,
}
import ./lemmas/sources { line_has_sources }
import ./line { Line }
import ./meaning {
  is_cheapest, is_on_schedule, is_refusal, is_right, is_slot_of, is_valid_input, may_start, works,
}
import ./needs { is_well_formed }
import ./overflow { sum_is_too_large }
import ./rules { Rules, max_steps }
import ./slot { Slot }
import ./timeline { Job, Micros, Start, end_of_time }

// The conflicts that neither steps nor any wait that's allowed would clear.
pub data Stuck { conflicts: List<Conflict> }

// Plans the gap before `jobs[done.size]`, and fades the line until that job starts. It doesn't
// carry out the steps.
pub fn settle(edit line: Line, rules: Rules, jobs: [Job], done: [Gap], slot: Slot) -> Gap
    fails Stuck {
  proved require is_under_way(rules, jobs, done), is_slot_of(rules, jobs, done, slot)
  proved require line.follows(rules, jobs, done, slot.opens)
  claim before sum_is_too_large() { rules.can_delay() }
  claim if succeeds {
    is_right(rules, jobs, done, result) and line.follows(rules, jobs, done, result.start)
  }

  claim if fails stuck { is_refusal(rules, jobs, done, stuck.conflicts) }

  var conflicts = conflicts_at(edit line, rules, jobs, done, slot.due)
  choice = choose(edit line, rules, jobs, done, slot, conflicts)
  proof cheapest_wastes_nothing(rules, jobs, done, choice.steps, choice.start)
  ready = slot.ready_after(choice.time_taken(rules.steps))
  if ready > slot.due {
    conflicts = conflicts_at(edit line, rules, jobs, done, ready)
  }

  spec when_ready = conflicts
  var wait_reasons = List<Conflict>()
  if choice.start > ready {
    wait_reasons = uncleared(choice.steps, conflicts, rules.steps)
    conflicts = conflicts_at(edit line, rules, jobs, done, choice.start)
  }

  proof every_step_clears_something(rules, jobs, done, conflicts, choice.steps, choice.start)
  gap = Gap {
    steps: explain_steps(choice.steps, conflicts, rules.steps),
    start: choice.start,
    delay: choice.start - slot.due,
    wait: choice.start - ready,
    wait_reasons,
    periods: slot.periods_until(choice.start),
    period_cost: slot.period_cost(),
  }

  proof lemmas.steps_are_explained(rules, jobs, done, conflicts, gap)
  proof wait_is_explained(rules, jobs, done, when_ready, gap)
  gap
}

// Returns the best way past the conflicts that the next job has when it's due. It only fades the
// line if it fails.
fn choose(
  edit line: Line,
  rules: Rules,
  jobs: [Job],
  done: [Gap],
  slot: Slot,
  conflicts: [Conflict],
) -> Choice fails Stuck {
  proved require is_under_way(rules, jobs, done), is_slot_of(rules, jobs, done, slot)
  proved require line.is_at(rules, jobs, done, Start { position: done.size, time: slot.due })
  proved require lemmas.are_exact(rules, jobs, done, slot.due, conflicts)
  claim before sum_is_too_large() { rules.can_delay() }
  claim if succeeds {
    identical(line, old line)
      and result.steps.is_sorted()
      and result.steps.all(step => step < rules.steps.size)
      and works(rules, jobs, done, result.steps, result.start)
      and is_cheapest(rules, jobs, done, result.steps, result.start)
  }

  claim if fails stuck { is_refusal(rules, jobs, done, stuck.conflicts) }

  obstacles = conflicts.map(conflict => obstacle_for(conflict, line, rules, slot))
  prove every at, obstacle in obstacles {
    stands_for(rules, jobs, done, obstacle, conflicts[at])
  } by {
    line_knows_when_gone(rules, jobs, done, line, slot, obstacle, conflicts[at])
  }

  if not obstacles.all(obstacle => obstacle.can_be_passed()) {
    // A job whose deposits could be waited out isn't in the way, so it mustn't be named.
    last = if rules.can_delay() { end_of_time } else { slot.due }
    remaining = conflicts_at(edit line, rules, jobs, done, last)
    proof stuck_is_refusal(rules, jobs, done, conflicts, obstacles, last, remaining)
    fail Stuck { conflicts: remaining.filter(conflict => not conflict.can_be_cleared(rules.steps)) }
  }

  choice = best_choice(rules.steps, obstacles, slot)
  proof best_is_cheapest(rules, jobs, done, conflicts, obstacles, slot, choice)
  choice
}

fn obstacle_for(conflict: Conflict, line: Line, rules: Rules, slot: Slot) -> Obstacle {
  proved require conflict.limit < line.buildup(conflict.residue).level.total
  claim before sum_is_too_large() { rules.can_delay() }
  claim is_obstacle_on(line, rules, slot, result, conflict)
  claim if result.gone_at is some(time) { slot.allows(time) }
  claim result.steps.size == 0 or is_well_formed(result.steps, rules.steps.size)

  fades_at = if rules.can_delay() { line.falls_to(conflict.residue, conflict.limit) } else { none }
  Obstacle {
    steps: steps_that_clear(conflict, rules.steps),
    gone_at: fades_at.map(time => slot.first_start_from(time)),
  }
}

// Fades the line until this time, and returns what would stop the next job from starting then.
fn conflicts_at(
  edit line: Line,
  rules: Rules,
  jobs: [Job],
  done: [Gap],
  time: Micros,
) -> List<Conflict> {
  proved require is_under_way(rules, jobs, done), may_start(rules, jobs, done, time)
  proved require line.follows(rules, jobs, done, time)
  claim line.is_at(rules, jobs, done, Start { position: done.size, time })
  claim lemmas.are_exact(rules, jobs, done, time, result)

  now = Start { position: done.size, time }
  line.fade_to(now)
  proof unpriced_jobs_are_on_time(rules, jobs, done, done.size)
  proof lemmas.fading_keeps_up(rules, jobs, done, old line, time, line, now)
  proof line_has_sources(rules, jobs, done, line, now)
  conflicts = line.conflicts(rules, jobs, done.size)
  proof lemmas.conflicts_are_exact(rules, jobs, done, line, now, conflicts)
  conflicts
}

// The input is valid, and there's a job still to run after these gaps.
pub spec fn is_under_way(rules: Rules, jobs: [Job], done: [Gap]) -> Bool {
  is_valid_input(rules, jobs)
    and rules.steps.size <= max_steps
    and done.size < jobs.size
    and is_on_schedule(rules, jobs, done)
}
