// Why the planner's answers are right by the definitions in meaning.stet.

import ./schedule { last_chance_meets_least }
import ./sources { alone_is_part_of_all, main_source_is_right, steps_keep_order }
import ../gap { Conflict, Gap, clear, clear_all }
import ../line { Line, is_ahead, is_right_at }
import ../meaning {
  after_steps, carried, carried_alone, due, end_of, is_in_the_way, is_on_schedule, last_chance,
  may_start, is_enough, is_explained, is_full_report, is_real, is_removable, is_safe, is_tolerated,
  is_unavoidable, kind_at, left_by, omits_no_reason,
}
import ../rules { Rules, Step }
import ../sizes { max_size }
import ../timeline { Job, Micros, Start, is_repeated, latest_time }

// Each of these conflicts is real, and the next job has no others.
pub spec fn are_exact(
  rules: Rules,
  jobs: [Job],
  done: [Gap],
  start: Int,
  conflicts: [Conflict],
) -> Bool {
  conflicts.all(conflict => is_real(rules, jobs, done, start, conflict))
    and every residue: Text {
      is_tolerated(rules, jobs, done, [], start, residue)
        or conflicts.any(conflict => conflict.residue == residue)
    }
    and conflicts.all_distinct(conflict => conflict.residue)
}

pub proof fn conflicts_are_exact(
  rules: Rules,
  jobs: [Job],
  done: [Gap],
  line: Line,
  now: Start,
  conflicts: [Conflict],
) {
  require done.size < jobs.size <= max_size, line.is_at(rules, jobs, done, now)
  require conflicts.all_distinct(conflict => conflict.residue)
  require every conflict in conflicts { line.has_conflict(rules, jobs, done.size, conflict) }
  require every residue: Text {
    if line.has_too_much(rules, jobs, done.size, residue) {
      conflicts.any(conflict => conflict.residue == residue)
    }
  }

  claim are_exact(rules, jobs, done, now.time, conflicts)

  prove every conflict in conflicts { is_real(rules, jobs, done, now.time, conflict) } by {
    main_source_is_right(
      rules, jobs, done, line, now, conflict.earlier_job.position, conflict.residue,
    )
  }
}

pub proof fn steps_are_explained(
  rules: Rules,
  jobs: [Job],
  done: [Gap],
  conflicts: [Conflict],
  gap: Gap,
) {
  require are_exact(rules, jobs, done, gap.start, conflicts),
    gap.has_true_reasons(conflicts, rules.steps)
  require gap.has_every_reason(conflicts, rules.steps)
  claim is_explained(rules, jobs, done, gap) and omits_no_reason(rules, jobs, done, gap)

  prove every at, chosen in gap.steps {
    every residue: Text {
      is_tolerated(rules, jobs, done, gap.positions().without(at), gap.start, residue)
        or chosen.reasons.any(reason => reason.residue == residue)
    }
  } by {
    enough_means_clearing(rules, jobs, done, gap.start, conflicts, gap.positions().without(at))
  }
}

pub proof fn enough_means_clearing(
  rules: Rules,
  jobs: [Job],
  done: [Gap],
  start: Int,
  conflicts: [Conflict],
  steps: [Size],
) {
  require are_exact(rules, jobs, done, start, conflicts)
  claim is_enough(rules, jobs, done, steps, start) == clear_all(steps, conflicts, rules.steps)
  claim every conflict in conflicts {
    is_tolerated(rules, jobs, done, steps, start, conflict.residue)
      == clear(steps, conflict, rules.steps)
  }

  prove every conflict in conflicts {
    is_tolerated(rules, jobs, done, steps, start, conflict.residue)
      == clear(steps, conflict, rules.steps)
  } by {
    one_step_clears(rules.steps, steps, conflict, conflict.amount)
  }
}

// Steps that are each too weak for a conflict are too weak together.
pub proof fn one_step_clears(steps: [Step], positions: [Size], conflict: Conflict, amount: Int) {
  claim (after_steps(steps, positions, conflict.residue, amount) <= conflict.limit)
    == (amount <= conflict.limit or clear(positions, conflict, steps))

  if positions.size > 0 {
    one_step_clears(steps, positions[..positions.size - 1], conflict, amount)
  }
}

pub proof fn fading_keeps_up(
  rules: Rules,
  jobs: [Job],
  done: [Gap],
  before: Line,
  since: Int,
  after: Line,
  now: Start,
) {
  require before.follows(rules, jobs, done, since), is_on_schedule(rules, jobs, done)
  require now.position == done.size, is_ahead(rules, jobs, done.size, since, now)
  require every residue: Text {
    after.buildup(residue).is_faded(before.buildup(residue), now)
  }

  claim after.is_at(rules, jobs, done, now)

  prove every residue: Text {
    every later: Start {
      if is_ahead(rules, jobs, done.size, now.time, later) {
        is_right_at(after.buildup(residue), rules, jobs, done, residue, later)
      }
    }
  } by {
    prove every source: Size {
      0
        <= carried_alone(rules, jobs, done, source, residue, later.position, later.time)
        <= carried(rules, jobs, done, residue, later.position, later.time)
    } by {
      alone_is_part_of_all(rules, jobs, done, source, residue, later.position, later.time)
    }
  }
}

pub proof fn line_still_follows(
  rules: Rules,
  jobs: [Job],
  done: [Gap],
  gap: Gap,
  dirty: Line,
  cleaned: Line,
  used: Line,
) {
  spec ended = end_of(jobs, done + [gap], done.size)

  require dirty.follows(rules, jobs, done, gap.start)
  require cleaned.is_cleaned(dirty, rules.steps, gap.positions())
  require kind_at(rules, jobs, done.size) is some(kind)
    and used.has_gained(cleaned, kind.leaves, jobs, done.size, ended, rules.can_delay())

  require used.is_from_before(done.size + 1), jobs.size <= max_size

  claim used.follows(rules, jobs, done + [gap], ended)

  prove every residue: Text {
    every later: Start {
      if is_ahead(rules, jobs, done.size + 1, ended, later) {
        is_right_at(used.buildup(residue), rules, jobs, done + [gap], residue, later)
      }
    }
  } by {
    prove is_right_at(dirty.buildup(residue), rules, jobs, done, residue, later)
    prove every source: Size {
      share = used.buildup(residue).share_at(source, later)
      alone = carried_alone(rules, jobs, done + [gap], source, residue, later.position, later.time)
      share == alone or (is_repeated(jobs, source, later.position) and 0 <= share < alone)
    } by {
      steps_keep_order(
        rules.steps,
        gap.positions(),
        residue,
        dirty.buildup(residue).share_at(source, later),
        carried_alone(rules, jobs, done, source, residue, later.position, later.time),
      )
    }
  }
}

pub proof fn stuck_is_unavoidable(rules: Rules, jobs: [Job], done: [Gap], conflict: Conflict) {
  require done.size < jobs.size, is_on_schedule(rules, jobs, done), due(jobs, done) <= latest_time
  require is_real(rules, jobs, done, last_chance(rules, jobs, done), conflict)
  require not conflict.can_be_cleared(rules.steps)
  claim is_unavoidable(rules, jobs, conflict)

  last = last_chance(rules, jobs, done)
  prove every other: [Gap] {
    every start: Micros {
      if other.size == done.size
          and is_on_schedule(rules, jobs, other)
          and may_start(rules, jobs, other, start) {
        is_in_the_way(rules, jobs, other, start, conflict)
      }
    }
  } by {
    prove every source in 0..done.size {
      left_by(rules, jobs, done, source, conflict.residue, done.size, last)
        <= left_by(rules, jobs, other, source, conflict.residue, done.size, start)
    } by {
      last_chance_meets_least(rules, jobs, done, other, start, source, conflict.residue)
    }

    no_plan_helps(rules, jobs, done, last, other, start, conflict)
    prove every gap in other {
      after_steps(rules.steps, gap.positions(), conflict.residue, 1) > 0
    } by {
      no_steps_help(rules, gap.positions(), conflict, 1)
    }
  }
}

pub proof fn nothing_is_safe(rules: Rules, jobs: [Job], conflict: Conflict) {
  require is_unavoidable(rules, jobs, conflict), conflict.later_job.position < jobs.size
  claim every gaps: [Gap] { not is_safe(rules, jobs, gaps) }

  later = conflict.later_job.position
  prove every gaps: [Gap] {
    if gaps.size == jobs.size { not is_safe(rules, jobs, gaps) }
  } by {
    if is_safe(rules, jobs, gaps) { prove is_on_schedule(rules, jobs, gaps[..later]) }
  }
}

pub proof fn stuck_is_full_report(
  rules: Rules,
  jobs: [Job],
  done: [Gap],
  start: Int,
  conflicts: [Conflict],
) {
  spec stuck = conflicts.filter(conflict => not conflict.can_be_cleared(rules.steps))

  require are_exact(rules, jobs, done, start, conflicts)

  claim is_full_report(rules, jobs, done, start, stuck)

  prove every conflict in conflicts {
    is_removable(rules, jobs, done, start, conflict.residue) == conflict.can_be_cleared(rules.steps)
  } by {
    prove every steps: [Size] {
      is_tolerated(rules, jobs, done, steps, start, conflict.residue)
        == clear(steps, conflict, rules.steps)
    } by {
      one_step_clears(rules.steps, steps, conflict, conflict.amount)
    }

    if rules.steps.find_where(step => conflict.is_cleared_by(step)) is some(position) {
      prove is_tolerated(rules, jobs, done, [position], start, conflict.residue)
    }
  }
}

// Steps that can't get down to the limit only change an amount that's over it, and leave it over.
proof fn no_steps_help(rules: Rules, positions: [Size], conflict: Conflict, amount: Int) {
  require not conflict.can_be_cleared(rules.steps)

  spec left = after_steps(rules.steps, positions, conflict.residue, amount)
  claim left == amount or min(left, amount) > conflict.limit

  if positions.size > 0 {
    no_steps_help(rules, positions[..positions.size - 1], conflict, amount)
  }
}

// So if no less lingers in another plan, it leaves no less, unless it still leaves too much.
proof fn no_plan_helps(
  rules: Rules,
  jobs: [Job],
  done: [Gap],
  start: Int,
  other: [Gap],
  other_start: Int,
  conflict: Conflict,
) {
  spec residue = conflict.residue
  spec later = conflict.later_job.position
  spec theirs = carried(rules, jobs, other, residue, later, other_start)

  require not conflict.can_be_cleared(rules.steps), other.size == done.size
  require every source in 0..done.size {
    left_by(rules, jobs, done, source, residue, later, start)
      <= left_by(rules, jobs, other, source, residue, later, other_start)
  }

  claim theirs >= carried(rules, jobs, done, residue, later, start) or theirs > conflict.limit

  if done.size == 0 { return }
  last = done.size - 1

  no_plan_helps(rules, jobs, done[..last], start, other[..last], other_start, conflict)
  theirs_before = carried(rules, jobs, other[..last], residue, later, other_start)

  // The other plan's last gap can't help either.
  no_steps_help(rules, other[last].positions(), conflict, theirs_before)
}
