// Finds the sets of steps that meet every need, and that no other beats in both cost and time.
//
// Steps that fit in the gap delay nothing, and a delay is charged by whole periods, so a step's
// time has no fixed price that could be added to its cost.

import ./cover { Need, are_well_formed, covers, lower_bound, none_lighter, split_in_two, weight_of }
import ./rules { Step, max_steps }
import ./slot { Outcome, Slot }
import ./timeline { Micros }

// No one step costs as much as this, or takes as many microseconds.
const step_limit: i128 = i128(1) << 63

// What each step costs and how long it takes, by its position in the rules.
pub type Menu { pub readonly costs: List<i128>, pub readonly times: List<Micros> }
  claim @costs.size == @times.size
  claim @costs.all(cost => 0 <= cost < step_limit) and @costs.sum() < i128.max_value()
  claim @times.all(time => 0 <= time < step_limit) and @times.sum() < i128.max_value()

// What some steps cost and take together.
pub data Effort { cost: i128 = 0, time: Micros = 0 } where cost >= 0 and time >= 0

pub data Selection { steps: List<Size> = [], effort: Effort = Effort {} }

// The job can't start before `earliest`, and steps are only of use if they could match `best`.
pub data Goal { slot: Slot, earliest: Micros, best: Outcome }

pub fn Menu.new(steps: [Step]) -> Menu {
  proved require steps.size <= max_steps
  claim result.is_for(steps)

  costs = steps.map(step => i128(step.cost))
  times = steps.map(step => i128(step.duration.micros()))
  proof sum_bounds(costs, cost => cost, 0, step_limit)
  proof sum_bounds(times, time => time, 0, step_limit)
  Menu { costs, times }
}

// The steps for other needs will take at least `spent`.
// allow(deep-input): each call has fewer needs than its caller, so the rules limit the depth.
pub fn Menu.tradeoffs(self, needs: [Need], spent: Effort, goal: Goal) -> List<Selection> {
  proved require are_well_formed(needs, @costs.size), spent.is_within((1 << 56) - needs.size)
  decreases needs.size
  claim terminates
  claim never panics except ["deep recursion"]
  claim @are_covers(result, needs) and @misses_none(result, needs, spent, goal)

  if not goal.allows(spent.plus(@least_effort(needs))) { return [] }
  shortest = needs.min_by(need => need.size) else return [Selection {}]

  // Groups that share no step are solved apart, or the work on each would multiply.
  (lower, upper) = split_in_two(@costs.size, needs)
  if not upper.is_empty() {
    firsts = @tradeoffs(lower, spent.plus(@least_effort(upper)), goal)
    if firsts.is_empty() { return [] }
    seconds = @tradeoffs(upper, spent.plus(@least_effort(lower)), goal)
    return combinations(firsts, seconds)
  }

  // Each pass finds the selections that have this step, and none of those before it.
  var found = List<Selection>()
  for at, step in shortest {
    rest = needs_after(needs, step, shortest[..at])
    if rest.any(need => need.is_empty()) { continue }
    taken = @select([step])
    found += @tradeoffs(rest, spent.plus(taken.effort), goal).map(others => others.joined(taken))
  }

  unbeaten(found)
}

pub fn Menu.select(self, take steps: List<Size>) -> Selection {
  proved require steps.all(step => step < @costs.size)
  claim never panics
  claim result.steps == steps and @has_tallied(result)

  var effort = Effort {}
  for at, step in steps {
    invariant effort.is_within(at)
    invariant effort.cost == weight_of(@costs, steps[..at])
    invariant effort.time == weight_of(@times, steps[..at])

    effort = effort.plus(Effort { cost: @costs[step], time: @times[step] })
  }

  Selection { steps, effort }
}

// No steps that meet the needs cost less than this, and none take less time.
pub fn Menu.least_effort(self, needs: [Need]) -> Effort {
  proved require are_well_formed(needs, @costs.size)
  claim never panics
  claim result.is_within(needs.size)
  claim none_lighter(result.cost, @costs, needs) and none_lighter(result.time, @times, needs)

  if needs.is_empty() { return Effort {} }
  Effort { cost: lower_bound(@costs, needs), time: lower_bound(@times, needs) }
}

pub fn Effort.outcome(self, slot: Slot, earliest: Micros) -> Outcome {
  Outcome { step_cost: @cost, start: max(earliest, slot.ready_after(@time)) }
}

pub fn Goal.allows(self, effort: Effort) -> Bool {
  proved require effort.is_within(1 << 56)
  claim never panics
  claim result == @is_matched_by(effort.cost, effort.time)

  not @slot.prefers(@best, effort.outcome(@slot, @earliest))
}

fn Effort.plus(self, other: Effort) -> Effort {
  Effort { cost: @cost + other.cost, time: @time + other.time }
}

fn Selection.joined(self, other: Selection) -> Selection {
  Selection { steps: @steps + other.steps, effort: @effort.plus(other.effort) }
}

// Returns the needs that `step` doesn't meet, without the steps that have been ruled out.
fn needs_after(needs: [Need], step: Size, ruled_out: [Size]) -> List<Need> {
  needs
    .filter(need => not need.has(step))
    .map(need => need.filter(other => not ruled_out.has(other)))
}

fn combinations(firsts: [Selection], seconds: [Selection]) -> List<Selection> {
  var found = List<Selection>()
  for first in firsts {
    found = unbeaten(found + seconds.map(second => first.joined(second)))
  }

  found
}

// Drops each selection that another matches in time, and in cost and then number of steps.
fn unbeaten(take selections: List<Selection>) -> List<Selection> {
  selections.sort_by(
    selection => (selection.effort.cost, selection.steps.size, selection.effort.time)
  )
  var kept = List<Selection>()
  for selection in take selections {
    if kept.last() is some(last) and last.effort.time <= selection.effort.time { continue }
    kept.push(selection)
  }

  kept
}

// The claims above are written in terms of these definitions.

pub spec fn Menu.is_for(self, steps: [Step]) -> Bool {
  @costs.size == steps.size and every position, step in steps {
    @costs[position] == step.cost and @times[position] == step.duration.micros()
  }
}

// Whether this many steps could come to so much, which is why the sums fit in an i128.
pub spec fn Effort.is_within(self, step_count: Int) -> Bool {
  @cost <= step_count * step_limit and @time <= step_count * step_limit
}

pub spec fn Menu.has_tallied(self, selection: Selection) -> Bool {
  selection.steps.all(step => step < @costs.size)
    and selection.effort.cost == weight_of(@costs, selection.steps)
    and selection.effort.time == weight_of(@times, selection.steps)
    and selection.effort.is_within(selection.steps.size)
}

pub spec fn Menu.are_covers(self, found: [Selection], needs: [Need]) -> Bool {
  every selection in found { covers(selection.steps, needs) and @has_tallied(selection) }
}

// For any steps that could match the goal, one that's as good has been found.
pub spec fn Menu.misses_none(
  self,
  found: [Selection],
  needs: [Need],
  spent: Effort,
  goal: Goal,
) -> Bool {
  every rival: [Size] {
    if covers(rival, needs) and @is_of_use(rival, spent, goal) {
      has_as_good(found, weight_of(@costs, rival), rival.size, weight_of(@times, rival))
    }
  }
}

pub spec fn Menu.is_of_use(self, steps: [Size], spent: Effort, goal: Goal) -> Bool {
  goal.is_matched_by(spent.cost + weight_of(@costs, steps), spent.time + weight_of(@times, steps))
}

pub spec fn Goal.is_matched_by(self, cost: Int, time: Int) -> Bool {
  start = max(@earliest, max(@slot.due, @slot.opens + time))
  @slot.rank(cost, start) <= @slot.rank(@best.step_cost, @best.start)
}

pub spec fn has_as_good(found: [Selection], cost: Int, step_count: Int, time: Int) -> Bool {
  any selection in found {
    (selection.effort.cost, selection.steps.size) <= (cost, step_count)
      and selection.effort.time <= time
  }
}
