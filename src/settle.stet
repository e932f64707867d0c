// Settles one gap: its steps, its delay, and the reasons for them.

import ./choice { Choice, Obstacle, best_choice, time_of }
import ./gap { Conflict, Gap, explain_steps, steps_that_clear }
import ./lemmas/plan as lemmas
import ./lemmas/sources { line_has_sources }
import ./line { Line }
import ./meaning { is_on_schedule, is_refusal, is_right, is_slot_of, is_valid_input, may_start }
import ./rules { Rules, max_steps }
import ./slot { Slot }
import ./timeline { Job, Micros, Start, end_of_time }

// The conflicts that neither steps nor any wait that's allowed would clear.
pub data Stuck { conflicts: List<Conflict> }

// Plans the gap before `jobs[done.size]`, and fades the line until that job starts. It doesn't
// carry out the steps.
pub fn settle(edit line: Line, rules: Rules, jobs: [Job], done: [Gap], slot: Slot) -> Gap
    fails Stuck {
  proved require is_under_way(rules, jobs, done), is_slot_of(rules, jobs, done, slot)
  proved require line.follows(rules, jobs, done, slot.opens)
  claim if succeeds {
    is_right(rules, jobs, done, result) and line.follows(rules, jobs, done, result.start)
  }

  claim if fails stuck { is_refusal(rules, jobs, done, stuck.conflicts) }

  var conflicts = conflicts_at(edit line, rules, jobs, done, slot.due)
  if conflicts.is_empty() {
    return Gap { start: slot.due, period_cost: slot.period_cost() }
  }

  obstacles = conflicts.map(conflict => Obstacle {
    steps: steps_that_clear(conflict, rules.steps),
    gone_at: if rules.can_delay() { line.falls_to(conflict.residue, conflict.limit) } else { none },
  })

  if not obstacles.all(obstacle => obstacle.can_be_passed()) {
    // A job whose deposits could be waited out isn't in the way, so it mustn't be named.
    if rules.can_delay() {
      conflicts = conflicts_at(edit line, rules, jobs, done, end_of_time)
    }

    fail Stuck { conflicts: conflicts.filter(conflict => not conflict.can_be_cleared(rules.steps)) }
  }

  choice = best_choice(rules.steps, obstacles, slot)
  ready = slot.ready_after(choice.time_taken(rules.steps))
  if ready > slot.due {
    conflicts = conflicts_at(edit line, rules, jobs, done, ready)
  }

  var wait_reasons = List<Conflict>()
  if choice.start > ready {
    wait_reasons =
      conflicts.filter(conflict => not conflict.is_cleared_by_any(choice.steps, rules.steps))
    conflicts = conflicts_at(edit line, rules, jobs, done, choice.start)
  }

  Gap {
    steps: explain_steps(choice.steps, conflicts, rules.steps),
    start: choice.start,
    delay: choice.start - slot.due,
    wait: choice.start - ready,
    wait_reasons,
    periods: slot.periods_until(choice.start),
    period_cost: slot.period_cost(),
  }
}

// Fades the line until this time, and returns what would stop the next job from starting then.
fn conflicts_at(
  edit line: Line,
  rules: Rules,
  jobs: [Job],
  done: [Gap],
  time: Micros,
) -> List<Conflict> {
  proved require is_under_way(rules, jobs, done), may_start(rules, jobs, done, time)
  proved require line.follows(rules, jobs, done, time)
  claim line.is_at(rules, jobs, done, Start { position: done.size, time })
  claim lemmas.are_exact(rules, jobs, done, time, result)

  now = Start { position: done.size, time }
  line.fade_to(now)
  proof lemmas.fading_keeps_up(rules, jobs, done, old line, time, line, now)
  proof line_has_sources(rules, jobs, done, line, now)
  conflicts = line.conflicts(rules, jobs, done.size)
  proof lemmas.conflicts_are_exact(rules, jobs, done, line, now, conflicts)
  conflicts
}

// The input is valid, and there's a job still to run after these gaps.
pub spec fn is_under_way(rules: Rules, jobs: [Job], done: [Gap]) -> Bool {
  is_valid_input(rules, jobs)
    and rules.steps.size <= max_steps
    and done.size < jobs.size
    and is_on_schedule(rules, jobs, done)
}
