// Why trying each moment at which an obstacle goes never misses a better choice.

part of choice

spec fn are_passable_at(obstacles: [Obstacle], step_count: Int, moment: Int) -> Bool {
  every obstacle in obstacles {
    is_well_formed(obstacle.steps, step_count)
      or (obstacle.gone_at is some(time) and time <= moment)
  }
}

spec fn is_moment(obstacles: [Obstacle], due: Micros, moment: Micros) -> Bool {
  moment == due or any obstacle in obstacles { obstacle.gone_at == moment }
}

spec fn misses_no_moment(
  prospects: [Prospect],
  obstacles: [Obstacle],
  step_count: Int,
  due: Micros,
) -> Bool {
  every moment: Micros {
    if is_moment(obstacles, due, moment) and are_passable_at(obstacles, step_count, moment) {
      prospects.any(prospect => prospect.earliest == moment)
    }
  }
}

// The last moment up to `start` at which an obstacle goes, or `due` if that's later.
spec fn last_moment(obstacles: [Obstacle], due: Micros, start: Micros) -> Micros {
  claim is_moment(obstacles, due, result) and result <= max(due, start)
  claim every obstacle in obstacles {
    if obstacle.gone_at is some(time) and time <= start { time <= result }
  }

  last = obstacles.last() else return due
  before = last_moment(obstacles[..obstacles.size - 1], due, start)
  if last.gone_at is some(time) and before < time <= start { time } else { before }
}

spec fn rank_from(earliest: Int, steps: [Size], menu: Menu, slot: Slot) -> ((Int, Int), Int) {
  (
    slot.rank_after(weight_of(menu.costs, steps), weight_of(menu.times, steps), earliest),
    steps.size,
  )
}

spec fn Prospect.is_sound(self, menu: Menu, obstacles: [Obstacle], slot: Slot) -> Bool {
  slot.allows(@earliest)
    and are_passable_at(obstacles, menu.costs.size, @earliest)
    and every rival: [Size] {
      if pass_all(rival, obstacles, @earliest) {
        slot.rank(@at_best.step_cost, @at_best.start) <= rank_from(@earliest, rival, menu, slot).0
      }
    }
}

spec fn Candidate.rank(self, slot: Slot) -> ((Int, Int), Int) {
  (slot.rank(@outcome.step_cost, @outcome.start), @steps.size)
}

spec fn Candidate.is_sound(self, menu: Menu, obstacles: [Obstacle], slot: Slot) -> Bool {
  @steps.all(step => step < menu.costs.size)
    and @outcome.step_cost == weight_of(menu.costs, @steps)
    and slot.allows(@outcome.start)
    and @outcome.start >= slot.opens + weight_of(menu.times, @steps)
    and pass_all(@steps, obstacles, @outcome.start)
}

// No choice that only waits for what's gone by `earliest` is better.
spec fn Candidate.is_unbeaten(
  self,
  menu: Menu,
  obstacles: [Obstacle],
  slot: Slot,
  earliest: Int,
) -> Bool {
  every rival: [Size] {
    if pass_all(rival, obstacles, earliest) {
      @rank(slot) <= rank_from(earliest, rival, menu, slot)
    }
  }
}

spec fn Candidate.matches_all(self, found: [Selection], goal: Goal) -> Bool {
  slot = goal.slot
  @rank(slot).0 <= slot.rank(goal.best.step_cost, goal.best.start) and every other in found {
    @rank(slot)
      <= (slot.rank_after(other.effort.cost, other.effort.time, goal.earliest), other.steps.size)
  }
}

proof fn menu_adds_up(steps: [Step], menu: Menu, positions: [Size]) {
  require menu.is_for(steps)
  claim weight_of(menu.costs, positions) == cost_of(positions, steps)
  claim weight_of(menu.times, positions) == time_of(positions, steps)
}

proof fn prompt_and_cheapest_is_unbeaten(
  steps: [Step],
  menu: Menu,
  obstacles: [Obstacle],
  slot: Slot,
  earliest: Micros,
  cheapest: Selection,
  leader: Candidate,
) {
  require menu.is_for(steps), menu.has_tallied(cheapest)
  require leader.rank(slot) <= (slot.rank(cheapest.effort.cost, earliest), cheapest.steps.size)
  require every rival: [Size] {
    if pass_all(rival, obstacles, earliest) {
      (cost_of(cheapest.steps, steps), cheapest.steps.size) <= (cost_of(rival, steps), rival.size)
    }
  }

  claim leader.is_unbeaten(menu, obstacles, slot, earliest)
}

proof fn best_tradeoff_is_unbeaten(
  menu: Menu,
  obstacles: [Obstacle],
  needs: [Need],
  goal: Goal,
  found: [Selection],
  leader: Candidate,
) {
  require every rival: [Size] {
    covers(rival, needs) == pass_all(rival, obstacles, goal.earliest)
  }

  require menu.misses_none(found, needs, Effort {}, goal), leader.matches_all(found, goal)
  claim leader.is_unbeaten(menu, obstacles, goal.slot, goal.earliest)

  prove every rival: [Size] {
    if pass_all(rival, obstacles, goal.earliest) {
      leader.rank(goal.slot) <= rank_from(goal.earliest, rival, menu, goal.slot)
    }
  } by {
    prove covers(rival, needs)
  }
}

proof fn unbeaten_is_best(
  steps: [Step],
  menu: Menu,
  obstacles: [Obstacle],
  slot: Slot,
  prospects: [Prospect],
  chosen: Candidate,
  choice: Choice,
) {
  require menu.is_for(steps), are_passable(obstacles, steps.size)
  require misses_no_moment(prospects, obstacles, steps.size, slot.due)
  require chosen.is_sound(menu, obstacles, slot)
  require prospects.all(tried => chosen.is_unbeaten(menu, obstacles, slot, tried.earliest))
  require is_permutation(choice.steps, chosen.steps), choice.start == chosen.outcome.start
  claim is_best(steps, obstacles, slot, choice.steps, choice.start)

  menu_adds_up(steps, menu, chosen.steps)
  prove cost_of(choice.steps, steps) == cost_of(chosen.steps, steps)
  prove time_of(choice.steps, steps) == time_of(chosen.steps, steps)
  prove every rival: [Size] {
    every other: Micros {
      if is_possible(steps, obstacles, slot, rival, other) {
        chosen.rank(slot) <= rank_of(steps, slot, rival, other)
      }
    }
  } by {
    // The rival gains nothing by waiting past the last moment at which something goes.
    earliest = last_moment(obstacles, slot.due, other)
    prove are_passable_at(obstacles, steps.size, earliest)
    ((_, start), _) = rank_from(earliest, rival, menu, slot)
    longer_costs_no_less(slot.price, start - slot.due, other - slot.due)
  }
}
