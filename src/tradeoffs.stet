// Finds the sets of steps that meet every need, and that no other beats in both cost and time.
//
// Steps that fit in the gap delay nothing, and a delay is charged by whole periods, so a step's
// time has no fixed price that could be added to its cost.

part lemmas/tradeoffs

import ./branching { OrderedNeeds, bridges_or_shortest_need }
import ./needs {
  Need, are_well_formed, covers, has_any, is_in_some_need, is_well_formed, lower_bound, narrowed,
  none_lighter, share_no_step, split_in_two, total_size, weight_of,
}
import ./rules { Step, max_steps }
import ./sizes { max_size }
import ./slot { Outcome, Slot }
import ./timeline { Micros }

// No one step costs as much as this, or takes as many microseconds.
const step_limit: i128 = i128(1) << 63

// What each step costs and how long it takes, by its position in the rules.
pub type Menu { pub readonly costs: List<i128>, pub readonly times: List<Micros> }
  claim @costs.size == @times.size
  claim @costs.all(cost => 0 <= cost < step_limit) and @costs.sum() < i128.max_value()
  claim @times.all(time => 0 <= time < step_limit) and @times.sum() < i128.max_value()

// What some steps cost and take together.
pub data Effort { cost: i128 = 0, time: Micros = 0 } where cost >= 0 and time >= 0

pub data Selection { steps: List<Size> = [], effort: Effort = Effort {} }

// The job can't start before `earliest`, and steps are only of use if they could match `best`.
pub data Goal { slot: Slot, earliest: Micros, best: Outcome }

pub fn Menu.new(steps: [Step]) -> Menu {
  proved require steps.size <= max_steps
  claim result.is_for(steps)

  costs = steps.map(step => i128(step.cost))
  times = steps.map(step => i128(step.duration.micros()))
  proof sum_bounds(costs, cost => cost, 0, step_limit)
  proof sum_bounds(times, time => time, 0, step_limit)
  Menu { costs, times }
}

// Returns selections that each meet all the needs. For any steps that meet them and could match the
// goal, one of these is as good: it takes no longer, and it costs less, or the same with no more
// steps. That would hold with the needs in any order, but the search could take exponentially
// longer.
pub fn Menu.tradeoffs(self, needs: OrderedNeeds, goal: Goal) -> List<Selection> {
  proved require are_well_formed(needs.list, @costs.size)
  claim terminates
  claim never panics except ["deep recursion"]
  claim @are_covers(result, needs.list) and @misses_none(result, needs.list, Effort {}, goal)

  @search(needs.list, Effort {}, goal)
}

// Returns the tradeoffs for some of the needs, if the steps for the others take at least `spent`.
// allow(deep-input): each call has fewer steps than its caller, so the rules limit the depth.
fn Menu.search(self, needs: [Need], spent: Effort, goal: Goal) -> List<Selection> {
  proved require are_well_formed(needs, @costs.size), spent.leaves_room_for(needs)
  decreases (needs.size, total_size(needs), 1)
  claim terminates
  claim never panics except ["deep recursion"]
  claim @are_covers(result, needs) and @misses_none(result, needs, spent, goal)

  least = @least_effort(needs)
  if not goal.allows(spent.plus(least)) {
    proof none_is_of_use(self, needs, spent, least, goal)
    return []
  }

  if needs.is_empty() { return [Selection {}] }

  // Groups that share no step are solved apart, or the work on each would multiply.
  (lower, upper) = split_in_two(@costs.size, needs)
  if not upper.is_empty() {
    return @search_apart(lower, upper, proof_only(needs), spent, goal)
  }

  // Every selection has one of these steps, or none of them.
  tried = bridges_or_shortest_need(@costs.size, needs)
  unbeaten(@search_with(tried, needs, spent, goal) + @search_without(tried, needs, spent, goal))
}

// Searches two parts of the needs that share no step, and combines what it finds.
fn Menu.search_apart(
  self,
  lower: [Need],
  upper: [Need],
  needs: ProofOnly<List<Need>>,
  spent: Effort,
  goal: Goal,
) -> List<Selection> {
  proved require is_permutation(lower + upper, needs), lower.size > 0, upper.size > 0
  proved require are_well_formed(lower, @costs.size), are_well_formed(upper, @costs.size)
  proved require share_no_step(lower, upper), spent.leaves_room_for(needs)
  decreases (needs.size, total_size(needs), 0)
  claim never panics except ["deep recursion"]
  claim @are_covers(result, needs) and @misses_none(result, needs, spent, goal)

  (for_lower, for_upper) = (@least_effort(lower), @least_effort(upper))
  firsts = @search(lower, spent.plus(for_upper), goal)
  seconds = if firsts.is_empty() { [] } else { @search(upper, spent.plus(for_lower), goal) }
  proof pairs_cover_both(self, needs, lower, upper, firsts, seconds)
  combined = @combinations(firsts, seconds, needs)
  proof parts_miss_none(
    self, needs, lower, upper, for_lower, for_upper, firsts, seconds, combined, spent, goal,
  )

  combined
}

// Finds the selections that have at least one of the `tried` steps.
fn Menu.search_with(
  self,
  tried: [Size],
  needs: [Need],
  spent: Effort,
  goal: Goal,
) -> List<Selection> {
  proved require are_well_formed(needs, @costs.size), spent.leaves_room_for(needs)
  proved require tried.all(step => is_in_some_need(step, needs))
  decreases (needs.size, total_size(needs), 0)
  claim never panics except ["deep recursion"]
  claim @are_covers(result, needs) and @misses_none_with(tried, result, needs, spent, goal)

  // Each pass finds those that have this step, and none of the steps before it.
  var found = List<Selection>()
  for at, step in tried {
    // All that's been found meets the needs, and nothing with an earlier step has been missed.
    invariant @are_covers(found, needs)
      and @misses_none_with(tried[..at], found, needs, spent, goal)

    rest = needs_after(needs, step, tried[..at])
    taken = @select([step])
    others = if rest.any(need => need.is_empty()) {
      []
    } else {
      @search(rest, spent.plus(taken.effort), goal)
    }

    spec before = found
    found += @each_joined(taken, others, proof_only(needs))
    proof branch_misses_none(
      self, needs, tried, at, rest, taken, others, before, found, spent, goal,
    )
  }

  found
}

// Finds the selections that have none of the `tried` steps.
fn Menu.search_without(
  self,
  tried: [Size],
  needs: [Need],
  spent: Effort,
  goal: Goal,
) -> List<Selection> {
  proved require are_well_formed(needs, @costs.size), spent.leaves_room_for(needs)
  proved require tried.size > 0, is_in_some_need(tried[0], needs)
  decreases (needs.size, total_size(needs), 0)
  claim never panics except ["deep recursion"]
  claim @are_covers(result, needs) and @misses_none_without(tried, result, needs, spent, goal)

  if needs.any(need => need.all(step => tried.has(step))) { return [] }
  @search(narrowed(needs, tried), spent, goal)
}

pub fn Menu.select(self, take steps: List<Size>) -> Selection {
  proved require steps.all(step => step < @costs.size)
  claim never panics
  claim result.steps == steps and @has_tallied(result)

  var effort = Effort {}
  for at, step in steps {
    invariant effort.is_within(at)

    effort = effort.plus(Effort { cost: @costs[step], time: @times[step] })
  }

  Selection { steps, effort }
}

// No steps that meet the needs cost less than this, and none take less time.
pub fn Menu.least_effort(self, needs: [Need]) -> Effort {
  proved require are_well_formed(needs, @costs.size)
  claim never panics
  claim result.is_within(needs.size)
  claim none_lighter(result.cost, @costs, needs) and none_lighter(result.time, @times, needs)

  if needs.is_empty() { return Effort {} }
  prove covers(first_of_each(self, needs), needs)
  Effort { cost: lower_bound(@costs, needs), time: lower_bound(@times, needs) }
}

pub fn Effort.outcome(self, slot: Slot, earliest: Micros) -> Outcome {
  Outcome { step_cost: @cost, start: max(earliest, slot.first_start_from(slot.ready_after(@time))) }
}

pub fn Goal.allows(self, effort: Effort) -> Bool {
  proved require effort.is_within(max_size)
  claim never panics
  claim result == @is_matched_by(effort.cost, effort.time)

  not @slot.prefers(@best, effort.outcome(@slot, @earliest))
}

fn Effort.plus(self, other: Effort) -> Effort {
  Effort { cost: @cost + other.cost, time: @time + other.time }
}

// Returns the needs that `step` doesn't meet, without the steps that have been ruled out.
fn needs_after(needs: [Need], step: Size, ruled_out: [Size]) -> List<Need> {
  claim result.size < needs.size or not needs.any(need => need.has(step))
  claim are_left_after(needs, step, ruled_out, result)
  claim every count: Size {
    if are_well_formed(needs, count) {
      result.all(need => need.is_empty() or is_well_formed(need, count))
    }
  }

  narrowed(needs.filter(need => not need.has(step)), ruled_out)
}

// Each pair of selections has to meet the needs together.
fn Menu.combinations(
  self,
  firsts: [Selection],
  seconds: [Selection],
  needs: ProofOnly<List<Need>>,
) -> List<Selection> {
  proved require firsts.all(first => @all_complete(first, seconds, needs))
  claim never panics
  claim @are_covers(result, needs) and firsts.all(first => has_each_pair(result, first, seconds))

  var found = List<Selection>()
  for at, first in firsts {
    invariant firsts[..at].all(done => has_each_pair(found, done, seconds))

    all = found + @each_joined(first, seconds, needs)
    prove firsts[..at + 1].all(done => has_each_pair(all, done, seconds))
    found = unbeaten(all)
  }

  found
}

fn Menu.each_joined(
  self,
  first: Selection,
  seconds: [Selection],
  needs: ProofOnly<List<Need>>,
) -> List<Selection> {
  proved require @all_complete(first, seconds, needs)
  claim never panics
  claim @are_covers(result, needs) and has_each_pair(result, first, seconds)

  seconds.map(second => Selection {
    steps: first.steps + second.steps,
    effort: first.effort.plus(second.effort),
  })
}

// Drops each selection that another matches in time, and in cost and then number of steps.
fn unbeaten(take selections: List<Selection>) -> List<Selection> {
  claim never panics
  claim are_best_of(result, old selections)

  selections.sort_by(
    selection => (selection.effort.cost, selection.steps.size, selection.effort.time)
  )
  var kept = List<Selection>()
  spec in_order = selections
  for at, selection in take selections {
    invariant are_best_of(kept, in_order[..at])

    if kept.last() is some(last) and last.effort.time <= selection.effort.time { continue }
    kept.push(selection)
  }

  kept
}

// The claims above are written in terms of these definitions.

pub spec fn Menu.is_for(self, steps: [Step]) -> Bool {
  @costs.size == steps.size and every position, step in steps {
    @costs[position] == step.cost and @times[position] == step.duration.micros()
  }
}

// Whether this many steps could come to so much, which is why the sums fit in an i128.
pub spec fn Effort.is_within(self, step_count: Int) -> Bool {
  @cost <= step_count * step_limit and @time <= step_count * step_limit
}

// Whether a step for each of these needs could be added, and the sums would still fit.
spec fn Effort.leaves_room_for(self, needs: [Need]) -> Bool { @is_within(max_size - needs.size) }

pub spec fn Menu.has_tallied(self, selection: Selection) -> Bool {
  selection.steps.all(step => step < @costs.size)
    and selection.effort.cost == weight_of(@costs, selection.steps)
    and selection.effort.time == weight_of(@times, selection.steps)
    and selection.effort.is_within(selection.steps.size)
}

pub spec fn Menu.are_covers(self, found: [Selection], needs: [Need]) -> Bool {
  every selection in found { covers(selection.steps, needs) and @has_tallied(selection) }
}

// For any steps that could match the goal, one that's as good has been found.
pub spec fn Menu.misses_none(
  self,
  found: [Selection],
  needs: [Need],
  spent: Effort,
  goal: Goal,
) -> Bool {
  every rival: [Size] {
    if covers(rival, needs) and @is_of_use(rival, spent, goal) {
      has_as_good(found, weight_of(@costs, rival), rival.size, weight_of(@times, rival))
    }
  }
}

pub spec fn Menu.is_of_use(self, steps: [Size], spent: Effort, goal: Goal) -> Bool {
  goal.is_matched_by(spent.cost + weight_of(@costs, steps), spent.time + weight_of(@times, steps))
}

pub spec fn Goal.is_matched_by(self, cost: Int, time: Int) -> Bool {
  @slot.rank_after(cost, time, @earliest) <= @slot.rank(@best.step_cost, @best.start)
}

pub spec fn has_as_good(found: [Selection], cost: Int, step_count: Int, time: Int) -> Bool {
  any selection in found { selection.is_as_good(cost, step_count, time) }
}

pub spec fn Selection.is_as_good(self, cost: Int, step_count: Int, time: Int) -> Bool {
  (@effort.cost, @steps.size) <= (cost, step_count) and @effort.time <= time
}
