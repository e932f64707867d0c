// Chooses a gap's steps and its job's start together.

import ./cover { Need, cheapest_cover, is_well_formed }
import ./rules { Step, max_steps }
import ./slot { Outcome, Slot }
import ./timeline { Micros }
import ./tradeoffs { Effort, Goal, Menu, Selection }

// What would get a job past one conflict: any one of these steps, or starting once it's `gone_at`.
pub data Obstacle { steps: Need, gone_at: Micros? }

// The steps' positions are in ascending order.
pub data Choice { steps: List<Size>, start: Micros }

data Candidate { steps: List<Size>, outcome: Outcome }

pub fn Obstacle.can_be_passed(self) -> Bool { @steps.size > 0 or @gone_at is not none }

pub fn Choice.time_taken(self, steps: [Step]) -> Micros {
  proved require @steps.all(position => position < steps.size)
  claim never panics
  claim result == time_of(@steps, steps)

  @steps.sum(position => i128(steps[position].duration.micros()))
}

// Picks the least cost, then the shortest delay, and then the fewest steps.
pub fn best_choice(steps: [Step], obstacles: [Obstacle], slot: Slot) -> Choice {
  proved require are_passable(obstacles, steps.size), steps.size <= max_steps
  proved require slot.price is not none or takes_no_time(steps, obstacles)
  claim never panics except ["deep recursion"]
  claim result.steps.is_sorted() and result.steps.all(step => step < steps.size)
  claim is_possible(steps, obstacles, slot, result.steps, result.start)
  claim every rival: Choice {
    if is_possible(steps, obstacles, slot, rival.steps, rival.start) {
      rank_of(steps, slot, result.steps, result.start)
        <= rank_of(steps, slot, rival.steps, rival.start)
    }
  }

  if slot.price is none {
    needs = obstacles.map(obstacle => obstacle.steps)
    return Choice { steps: cheapest_cover(steps.map(step => step.cost), needs), start: slot.due }
  }

  menu = Menu(steps)
  var best: Candidate? = none
  for (earliest, hoped) in moments_to_try(menu, obstacles, slot) {
    if best is some(found) and slot.prefers(found.outcome, hoped) { continue }
    needs = needs_at(obstacles, earliest)
    cheapest = menu.select(cheapest_cover(steps.map(step => step.cost), needs))
    var leader = better(best, cheapest, slot, earliest)

    // Dearer steps can only pay if the cheapest would hold the job up.
    if slot.ready_after(cheapest.effort.time) > earliest {
      goal = Goal { slot, earliest, best: leader.outcome }
      for selection in menu.tradeoffs(needs, Effort {}, goal) {
        leader = better(leader, selection, slot, earliest)
      }
    }

    best = leader
  }

  chosen = best else panic("every obstacle can be passed")
  Choice { steps: chosen.steps.sorted(), start: chosen.outcome.start }
}

// Returns each moment that's worth waiting until, with the best outcome that it could lead to. The
// most promising come first, so that the others can often be skipped.
fn moments_to_try(menu: Menu, obstacles: [Obstacle], slot: Slot) -> List<(Micros, Outcome)> {
  var moments = Set.of([slot.due])
  for obstacle in obstacles {
    if obstacle.gone_at is some(moment) { moments.add(moment) }
  }

  var found = List<(Micros, Outcome)>()
  for moment in moments {
    needs = needs_at(obstacles, moment)
    if needs.any(need => need.is_empty()) { continue }
    found.push((moment, menu.least_effort(needs).outcome(slot, moment)))
  }

  found.sort_with((a, b) => slot.prefers(a.1, b.1))
  found
}

// Returns what steps have to do for a job that starts at this moment.
fn needs_at(obstacles: [Obstacle], moment: Micros) -> List<Need> {
  obstacles.filter(obstacle => not obstacle.is_gone_by(moment)).map(obstacle => obstacle.steps)
}

fn Obstacle.is_gone_by(self, moment: Micros) -> Bool { @gone_at is some(time) and time <= moment }

// Returns the selection, starting as soon as it can from `earliest` on, unless `best` is as good.
fn better(take best: Candidate?, selection: Selection, slot: Slot, earliest: Micros) -> Candidate {
  outcome = selection.effort.outcome(slot, earliest)
  if take best is some(leader) {
    is_beaten = slot.prefers(outcome, leader.outcome)
      or (outcome == leader.outcome and selection.steps.size < leader.steps.size)

    if not is_beaten { return leader }
  }

  Candidate { steps: selection.steps, outcome }
}

// The claims above are written in terms of these definitions.

pub spec fn are_passable(obstacles: [Obstacle], step_count: Int) -> Bool {
  every obstacle in obstacles {
    is_well_formed(obstacle.steps, step_count)
      or (obstacle.steps.size == 0 and obstacle.gone_at is not none)
  }
}

pub spec fn takes_no_time(steps: [Step], obstacles: [Obstacle]) -> Bool {
  steps.all(step => step.duration == 0s) and obstacles.all(obstacle => obstacle.gone_at is none)
}

pub spec fn is_possible(
  steps: [Step],
  obstacles: [Obstacle],
  slot: Slot,
  positions: [Size],
  start: Int,
) -> Bool {
  start >= max(slot.due, slot.opens + time_of(positions, steps))
    and every obstacle in obstacles { obstacle.is_passed(positions, start) }
}

pub spec fn Obstacle.is_passed(self, positions: [Size], start: Int) -> Bool {
  (@gone_at is some(time) and time <= start) or any position in positions { @steps.has(position) }
}

// A lower rank is better.
pub spec fn rank_of(steps: [Step], slot: Slot, positions: [Size], start: Int) -> ((Int, Int), Int) {
  (slot.rank(price_of(positions, steps), start), positions.size)
}

pub spec fn price_of(positions: [Size], steps: [Step]) -> Int {
  positions.sum(position => steps.get(position)?.cost else 0)
}

pub spec fn time_of(positions: [Size], steps: [Step]) -> Int {
  positions.sum(position => steps.get(position)?.duration.micros() else 0)
}
