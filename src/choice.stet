// Chooses a gap's steps and its job's start together.

part lemmas/choice

import ./branching { OrderedNeeds }
import ./cover { cheapest_cover }
import ./lemmas/schedule { longer_costs_no_less }
import ./needs { Need, are_well_formed, covers, is_well_formed, weight_of }
import ./rules { Step, cost_of, max_steps, time_of }
import ./slot { Outcome, Slot }
import ./timeline { Micros }
import ./tradeoffs { Effort, Goal, Menu, Selection }

// What would get a job past one conflict: any one of these steps, or starting once it's `gone_at`.
pub data Obstacle { steps: Need, gone_at: Micros? }

// The steps' positions are in ascending order.
pub data Choice { steps: List<Size>, start: Micros }

data Candidate { steps: List<Size>, outcome: Outcome }

// No choice that only waits for what's gone by `earliest` has a better outcome than `at_best`.
data Prospect { earliest: Micros, at_best: Outcome }

pub fn Obstacle.can_be_passed(self) -> Bool { @steps.size > 0 or @gone_at is not none }

pub fn Choice.time_taken(self, steps: [Step]) -> Micros {
  proved require @steps.all(position => position < steps.size)
  claim never panics
  claim result == time_of(@steps, steps)

  @steps.sum(position => i128(steps[position].duration.micros()))
}

// Picks the least cost, then the shortest delay, and then the fewest steps.
pub fn best_choice(steps: [Step], obstacles: [Obstacle], slot: Slot) -> Choice {
  proved require are_passable(obstacles, steps.size), steps.size <= max_steps
  proved require slot.price is not none or takes_no_time(steps, obstacles)
  proved require go_at_allowed_starts(obstacles, slot)
  claim never panics except ["deep recursion"]
  claim result.steps.is_sorted() and result.steps.all(step => step < steps.size)
  claim is_best(steps, obstacles, slot, result.steps, result.start)
  claim slot.price is not none or result.start == slot.due

  if obstacles.is_empty() { return Choice { steps: [], start: slot.due } }
  if slot.price is none {
    needs = OrderedNeeds(steps.size, needs_at(obstacles, slot.due))
    return Choice { steps: cheapest_cover(steps, needs), start: slot.due }
  }

  menu = Menu(steps)
  prospects = prospects_for(menu, obstacles, slot)
  var best: Candidate? = none
  for at, prospect in prospects {
    invariant if best is some(leader) {
      leader.is_sound(menu, obstacles, slot)
        and prospects[..at].all(tried => leader.is_unbeaten(menu, obstacles, slot, tried.earliest))
    } else {
      at == 0
    }

    if best is some(leader) and slot.prefers(leader.outcome, prospect.at_best) { continue }
    best = best_from(prospect.earliest, best, steps, menu, obstacles, slot)
  }

  chosen = best else panic("every obstacle can be passed")
  choice = Choice { steps: chosen.steps.sorted(), start: chosen.outcome.start }
  proof unbeaten_is_best(steps, menu, obstacles, slot, prospects, chosen, choice)
  choice
}

// Returns the best choice in which the job waits until `earliest`, unless `best` is as good.
fn best_from(
  earliest: Micros,
  take best: Candidate?,
  steps: [Step],
  menu: Menu,
  obstacles: [Obstacle],
  slot: Slot,
) -> Candidate {
  proved require menu.is_for(steps), steps.size <= max_steps
  proved require are_passable_at(obstacles, steps.size, earliest), slot.allows(earliest)
  proved require if best is some(given) { given.is_sound(menu, obstacles, slot) }
  claim never panics except ["deep recursion"]
  claim result.is_sound(menu, obstacles, slot)
  claim result.is_unbeaten(menu, obstacles, slot, earliest)
  claim if old best is some(given) { result.rank(slot) <= given.rank(slot) }

  needs = OrderedNeeds(steps.size, needs_at(obstacles, earliest))
  cheapest = menu.select(cheapest_cover(steps, needs))
  var leader = Candidate.of(cheapest, slot, earliest)
  prove leader.is_sound(menu, obstacles, slot)
  if take best is some(given) and not leader.beats(given, slot) { leader = given }

  // Dearer steps can only pay if the cheapest would hold the job up.
  if slot.ready_after(cheapest.effort.time) <= earliest {
    proof prompt_and_cheapest_is_unbeaten(steps, menu, obstacles, slot, earliest, cheapest, leader)
    return leader
  }

  goal = Goal { slot, earliest, best: leader.outcome }
  found = menu.tradeoffs(needs, goal)
  for at, selection in found {
    // The leader works, and is as good as each selection so far.
    invariant leader.is_sound(menu, obstacles, slot) and leader.matches_all(found[..at], goal)
    invariant if old best is some(given) { leader.rank(slot) <= given.rank(slot) }

    rival = Candidate.of(selection, slot, earliest)
    prove rival.is_sound(menu, obstacles, slot)
    if rival.beats(leader, slot) { leader = rival }
  }

  proof best_tradeoff_is_unbeaten(menu, obstacles, needs.list, goal, found, leader)
  leader
}

// Returns each moment that's worth waiting until. The most promising come first, so that the others
// can often be skipped.
fn prospects_for(menu: Menu, obstacles: [Obstacle], slot: Slot) -> List<Prospect> {
  proved require are_passable(obstacles, menu.costs.size), go_at_allowed_starts(obstacles, slot)
  claim never panics
  claim result.size > 0 and result.all(prospect => prospect.is_sound(menu, obstacles, slot))
  claim misses_no_moment(result, obstacles, menu.costs.size, slot.due)

  var moments: List<Micros> = [slot.due]
  for at, obstacle in obstacles {
    invariant every moment: Micros {
      moments.has(moment) or not is_moment(obstacles[..at], slot.due, moment)
    }

    if obstacle.gone_at is some(moment) and not moments.has(moment) { moments.push(moment) }
  }

  var prospects = List<Prospect>()
  for at, earliest in moments {
    invariant prospects.all(prospect => prospect.is_sound(menu, obstacles, slot))
    invariant every moment in moments[..at] {
      if are_passable_at(obstacles, menu.costs.size, moment) {
        prospects.any(prospect => prospect.earliest == moment)
      }
    }

    if obstacles.any(obstacle => obstacle.steps.is_empty() and not obstacle.is_gone_by(earliest)) {
      continue
    }

    prospects.push(Prospect.of(earliest, menu, obstacles, slot))
  }

  prove are_passable_at(
    obstacles,
    menu.costs.size,
    last_moment(obstacles, slot.due, i128.max_value()),
  )
  prospects.sort_with((a, b) => slot.prefers(a.at_best, b.at_best))
  prospects
}

fn Prospect.of(earliest: Micros, menu: Menu, obstacles: [Obstacle], slot: Slot) -> Prospect {
  proved require are_passable_at(obstacles, menu.costs.size, earliest), slot.allows(earliest)
  claim never panics
  claim result.earliest == earliest and result.is_sound(menu, obstacles, slot)

  least = menu.least_effort(needs_at(obstacles, earliest))
  Prospect { earliest, at_best: least.outcome(slot, earliest) }
}

// Returns what steps have to do for a job that starts at this moment.
fn needs_at(obstacles: [Obstacle], moment: Micros) -> List<Need> {
  claim every positions: [Size] {
    covers(positions, result) == pass_all(positions, obstacles, moment)
  }

  claim every count: Size {
    are_well_formed(result, count) or not are_passable_at(obstacles, count, moment)
  }

  obstacles.filter(obstacle => not obstacle.is_gone_by(moment)).map(obstacle => obstacle.steps)
}

fn Obstacle.is_gone_by(self, moment: Micros) -> Bool { @gone_at is some(time) and time <= moment }

// The job starts as soon as it can after these steps, from `earliest` on.
fn Candidate.of(selection: Selection, slot: Slot, earliest: Micros) -> Candidate {
  Candidate { steps: selection.steps, outcome: selection.effort.outcome(slot, earliest) }
}

fn Candidate.beats(self, other: Candidate, slot: Slot) -> Bool {
  claim result == (@rank(slot) < other.rank(slot))

  slot.prefers(@outcome, other.outcome)
    or (@outcome == other.outcome and @steps.size < other.steps.size)
}

// The claims above are written in terms of these definitions.

pub spec fn are_passable(obstacles: [Obstacle], step_count: Int) -> Bool {
  every obstacle in obstacles {
    is_well_formed(obstacle.steps, step_count)
      or (obstacle.steps.size == 0 and obstacle.gone_at is not none)
  }
}

pub spec fn go_at_allowed_starts(obstacles: [Obstacle], slot: Slot) -> Bool {
  every obstacle in obstacles {
    if obstacle.gone_at is some(time) { slot.allows(time) }
  }
}

pub spec fn takes_no_time(steps: [Step], obstacles: [Obstacle]) -> Bool {
  steps.all(step => step.duration == 0s) and obstacles.all(obstacle => obstacle.gone_at is none)
}

pub spec fn is_best(
  steps: [Step],
  obstacles: [Obstacle],
  slot: Slot,
  positions: [Size],
  start: Int,
) -> Bool {
  is_possible(steps, obstacles, slot, positions, start) and every rival: [Size] {
    every other: Micros {
      if is_possible(steps, obstacles, slot, rival, other) {
        rank_of(steps, slot, positions, start) <= rank_of(steps, slot, rival, other)
      }
    }
  }
}

pub spec fn is_possible(
  steps: [Step],
  obstacles: [Obstacle],
  slot: Slot,
  positions: [Size],
  start: Int,
) -> Bool {
  slot.allows(start)
    and start >= slot.opens + time_of(positions, steps)
    and pass_all(positions, obstacles, start)
}

pub spec fn pass_all(positions: [Size], obstacles: [Obstacle], start: Int) -> Bool {
  every obstacle in obstacles { obstacle.is_passed(positions, start) }
}

pub spec fn Obstacle.is_passed(self, positions: [Size], start: Int) -> Bool {
  (@gone_at is some(time) and time <= start) or any position in positions { @steps.has(position) }
}

// A lower rank is better.
pub spec fn rank_of(steps: [Step], slot: Slot, positions: [Size], start: Int) -> ((Int, Int), Int) {
  (slot.rank(cost_of(positions, steps), start), positions.size)
}
