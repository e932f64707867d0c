// Why the best way past a gap's obstacles is right by the definitions in meaning.stet.

import ./plan {
  are_exact, enough_means_clearing, one_step_clears, stuck_is_full_report, stuck_is_unavoidable,
}
import ./schedule { waiting_adds_nothing }
import ../choice { Choice, Obstacle, is_best, is_possible }
import ../gap { Conflict, Gap, clear, clear_all, lists_steps_for }
import ../line { Line }
import ../meaning {
  carried, due, is_cheapest, is_enough, is_on_schedule, is_refusal, is_slot_of, is_soonest,
  is_tolerated, is_unavoidable, is_wait_explained, last_chance, may_start, needs_every_step, works,
}
import ../rules { Rules }
import ../sizes { max_size }
import ../slot { Slot, is_whole }
import ../timeline { Job, Micros, Start, latest_time }

// The obstacle says just which steps clear the conflict, and just which starts in whole blocks
// avoid it. If none does, nor does any other start.
pub spec fn stands_for(
  rules: Rules,
  jobs: [Job],
  done: [Gap],
  obstacle: Obstacle,
  conflict: Conflict,
) -> Bool {
  lists_steps_for(obstacle.steps, conflict, rules.steps) and every start: Micros {
    if may_start(rules, jobs, done, start)
        and (is_whole(rules.delay_block, start - due(jobs, done)) or obstacle.gone_at is none) {
      (carried(rules, jobs, done, conflict.residue, done.size, start) <= conflict.limit)
        == (obstacle.gone_at is some(time) and time <= start)
    }
  }
}

// The same, by what the line holds.
pub spec fn is_obstacle_on(
  line: Line,
  rules: Rules,
  slot: Slot,
  obstacle: Obstacle,
  conflict: Conflict,
) -> Bool {
  level = line.buildup(conflict.residue).level
  lists_steps_for(obstacle.steps, conflict, rules.steps)
    and if rules.can_delay() {
      every later: Start {
        if level.is_at(later.position) and (slot.allows(later.time) or obstacle.gone_at is none) {
          (level.amount_at(later) <= conflict.limit)
            == (obstacle.gone_at is some(time) and time <= later.time)
        }
      }
    } else {
      obstacle.gone_at is none
    }
}

pub proof fn line_knows_when_gone(
  rules: Rules,
  jobs: [Job],
  done: [Gap],
  line: Line,
  slot: Slot,
  obstacle: Obstacle,
  conflict: Conflict,
) {
  require done.size < jobs.size <= max_size, is_slot_of(rules, jobs, done, slot)
  require line.is_at(rules, jobs, done, Start { position: done.size, time: slot.due })
  require meaning.is_real(rules, jobs, done, slot.due, conflict),
    is_obstacle_on(line, rules, slot, obstacle, conflict)
  claim stands_for(rules, jobs, done, obstacle, conflict)
}

// These are the conflicts that the next job has when it's due, and an obstacle for each.
pub spec fn are_obstacles(
  rules: Rules,
  jobs: [Job],
  done: [Gap],
  conflicts: [Conflict],
  obstacles: [Obstacle],
) -> Bool {
  are_exact(rules, jobs, done, due(jobs, done), conflicts)
    and obstacles.size == conflicts.size
    and every at, obstacle in obstacles { stands_for(rules, jobs, done, obstacle, conflicts[at]) }
}

proof fn enough_means_passing(
  rules: Rules,
  jobs: [Job],
  done: [Gap],
  conflicts: [Conflict],
  obstacles: [Obstacle],
  steps: [Size],
  start: Micros,
) {
  require are_obstacles(rules, jobs, done, conflicts, obstacles),
    may_start(rules, jobs, done, start)
  require is_whole(rules.delay_block, start - due(jobs, done))
  claim is_enough(rules, jobs, done, steps, start)
    == every obstacle in obstacles { obstacle.is_passed(steps, start) }

  prove every at, obstacle in obstacles {
    obstacle.is_passed(steps, start)
      == is_tolerated(rules, jobs, done, steps, start, conflicts[at].residue)
  } by {
    conflict = conflicts[at]
    one_step_clears(
      rules.steps,
      steps,
      conflict,
      carried(rules, jobs, done, conflict.residue, done.size, start),
    )
  }

  prove every residue: Text {
    is_tolerated(rules, jobs, done, steps, start, residue)
      or conflicts.any(conflict => conflict.residue == residue)
  } by {
    waiting_adds_nothing(rules, jobs, done, residue, done.size, due(jobs, done), start)
  }
}

pub proof fn best_is_cheapest(
  rules: Rules,
  jobs: [Job],
  done: [Gap],
  conflicts: [Conflict],
  obstacles: [Obstacle],
  slot: Slot,
  choice: Choice,
) {
  require are_obstacles(rules, jobs, done, conflicts, obstacles),
    is_slot_of(rules, jobs, done, slot)
  require is_best(rules.steps, obstacles, slot, choice.steps, choice.start),
    may_start(rules, jobs, done, choice.start)
  claim works(rules, jobs, done, choice.steps, choice.start)
  claim is_cheapest(rules, jobs, done, choice.steps, choice.start)

  enough_means_passing(rules, jobs, done, conflicts, obstacles, choice.steps, choice.start)
  prove every rival: [Size] {
    every other: Micros {
      if works(rules, jobs, done, rival, other) {
        is_possible(rules.steps, obstacles, slot, rival, other)
      }
    }
  } by {
    enough_means_passing(rules, jobs, done, conflicts, obstacles, rival, other)
  }
}

// Dropping a step or starting sooner would cost no more, so neither can work.
pub proof fn cheapest_wastes_nothing(
  rules: Rules,
  jobs: [Job],
  done: [Gap],
  steps: [Size],
  start: Micros,
) {
  require works(rules, jobs, done, steps, start), is_cheapest(rules, jobs, done, steps, start)
  require steps.size <= max_size
  claim needs_every_step(rules, jobs, done, steps, start)
  claim is_soonest(rules, jobs, done, steps, start)
}

pub proof fn every_step_clears_something(
  rules: Rules,
  jobs: [Job],
  done: [Gap],
  conflicts: [Conflict],
  steps: [Size],
  start: Int,
) {
  require are_exact(rules, jobs, done, start, conflicts)
  require is_enough(rules, jobs, done, steps, start),
    needs_every_step(rules, jobs, done, steps, start)
  claim clear_all(steps, conflicts, rules.steps)
  claim every at in 0..steps.size { not clear_all(steps.without(at), conflicts, rules.steps) }

  enough_means_clearing(rules, jobs, done, start, conflicts, steps)
  prove every at in 0..steps.size { not clear_all(steps.without(at), conflicts, rules.steps) } by {
    enough_means_clearing(rules, jobs, done, start, conflicts, steps.without(at))
  }
}

// The conflicts are those that the job would have without the wait.
pub proof fn wait_is_explained(
  rules: Rules,
  jobs: [Job],
  done: [Gap],
  conflicts: [Conflict],
  gap: Gap,
) {
  require are_exact(rules, jobs, done, gap.start - gap.wait, conflicts)
  require is_enough(rules, jobs, done, gap.positions(), gap.start)
  require gap.wait_reasons.all_distinct(reason => reason.residue)
  require every reason in gap.wait_reasons {
    conflicts.has(reason) and not clear(gap.positions(), reason, rules.steps)
  }

  require gap.wait == 0 or every conflict in conflicts {
    gap.wait_reasons.has(conflict) or clear(gap.positions(), conflict, rules.steps)
  }

  claim is_wait_explained(rules, jobs, done, gap)

  enough_means_clearing(rules, jobs, done, gap.start - gap.wait, conflicts, gap.positions())
}

// A conflict that nothing gets past is still there at the job's last chance.
pub proof fn stuck_is_refusal(
  rules: Rules,
  jobs: [Job],
  done: [Gap],
  when_due: [Conflict],
  obstacles: [Obstacle],
  last: Micros,
  conflicts: [Conflict],
) {
  spec stuck = conflicts.filter(conflict => not conflict.can_be_cleared(rules.steps))

  require done.size < jobs.size, is_on_schedule(rules, jobs, done), due(jobs, done) <= latest_time
  require are_obstacles(rules, jobs, done, when_due, obstacles)
  require not obstacles.all(obstacle => obstacle.can_be_passed())
  require last == last_chance(rules, jobs, done), are_exact(rules, jobs, done, last, conflicts)

  claim is_refusal(rules, jobs, done, stuck)

  stuck_is_full_report(rules, jobs, done, last, conflicts)
  prove every conflict in stuck { is_unavoidable(rules, jobs, conflict) } by {
    stuck_is_unavoidable(rules, jobs, done, conflict)
  }

  at = obstacles.find_where(obstacle => not obstacle.can_be_passed()) else return
  prove stands_for(rules, jobs, done, obstacles[at], when_due[at])
  prove not is_tolerated(rules, jobs, done, [], last, when_due[at].residue)
  same = conflicts.find_where(conflict => conflict.residue == when_due[at].residue) else return
  prove not conflicts[same].can_be_cleared(rules.steps)
}
