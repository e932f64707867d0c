// Finds the cheapest set of steps that meets every need. This is weighted set cover, which is
// NP-hard, and it's solved exactly by branch and bound.

part lemmas/cover

import ./branching { step_to_try }
import ./rules { Cost, max_steps }

// The positions of some steps, any one of which would be enough.
pub type Need = List<Size>

data Cover { steps: List<Size>, weight: i128 }

// Returns the steps' positions in ascending order. Of the covers that cost the least, it's one with
// the fewest steps.
pub fn cheapest_cover(costs: [Cost], needs: [Need]) -> List<Size> {
  proved require are_well_formed(needs, costs.size), costs.size <= max_steps
  claim never panics except ["deep recursion"]
  claim covers(result, needs) and result.all(step => step < costs.size)
  claim result.is_sorted()
  claim every at in 0..result.size { not covers(result.without(at), needs) }
  claim every rival: [Size] {
    if covers(rival, needs) { is_no_worse(costs, result, rival) }
  }

  // Each step weighs a little extra, so that even a free one is only taken if it's needed. All the
  // extras together weigh less than one unit of cost.
  weights = costs.map(cost => i128(cost) * (costs.size + 1) + 1)
  proof total_weight_fits(costs, weights)
  proof all_steps_cover(weights, needs)
  cover = lightest_under(weights.sum() + 1, weights, needs)
    else panic("all the steps together meet every need")

  proof lightest_is_cheapest(costs, weights, needs, cover.steps)
  cover.steps.sorted()
}

// Returns the lightest cover, or none if it would weigh `budget` or more.
// allow(deep-input): each call has fewer steps than its caller, so the rules limit the depth.
fn lightest_under(budget: i128, weights: [i128], needs: [Need]) -> Cover? {
  proved require are_well_formed(needs, weights.size), weights.all(weight => weight >= 0)
  proved require weights.sum() < i128.max_value()
  decreases total_size(needs)
  claim terminates
  claim never panics except ["deep recursion"]
  claim if result is some(cover) {
    covers(cover.steps, needs)
      and cover.steps.all(step => step < weights.size)
      and cover.weight == weight_of(weights, cover.steps)
      and cover.weight < budget
  }

  claim none_lighter(result?.weight else budget, weights, needs)

  if lower_bound(weights, needs) >= budget { return none }
  if needs.is_empty() { return Cover { steps: [], weight: 0 } }

  // Groups that share no step are solved apart, or the work on each would multiply.
  (lower, upper) = split_in_two(weights.size, needs)
  if not upper.is_empty() {
    proof parts_are_smaller(needs, lower, upper)
    reserved = lower_bound(weights, upper)
    proof bounds_add_up(budget - reserved, reserved, weights, needs, lower, upper)
    first = try lightest_under(budget - reserved, weights, lower)
    remaining = budget - first.weight
    second = lightest_under(remaining, weights, upper)
    proof bounds_add_up(first.weight, second?.weight else remaining, weights, needs, lower, upper)
    return first.joined(try second)
  }

  step = step_to_try(weights, needs)
  still_unmet = needs.filter(need => not need.has(step))
  with_step = lightest_under(budget - weights[step], weights, still_unmet)
    .map(others => others.joined(Cover { steps: [step], weight: weights[step] }))

  narrowed = needs.map(need => need.filter(other => other != step))
  proof branches_are_smaller(needs, step, weights.size)
  prove total_size(narrowed) < total_size(needs)
  without_step = if narrowed.any(need => need.is_empty()) {
    none
  } else {
    lightest_under(with_step?.weight else budget, weights, narrowed)
  }

  best = without_step else with_step
  proof both_branches_bound(best?.weight else budget, weights, needs, step)
  best
}

inline fn Cover.joined(self, other: Cover) -> Cover {
  Cover { steps: @steps + other.steps, weight: @weight + other.weight }
}

// No cover weighs less than this. Each need in turn is given the highest price that all of its
// steps can still pay out of their weights, and a cover has to pay for every need at least once.
pub fn lower_bound(weights: [i128], needs: [Need]) -> i128 {
  proved require are_well_formed(needs, weights.size), weights.all(weight => weight >= 0)
  proved require weights.sum() < i128.max_value()
  claim never panics
  claim result >= 0 and none_lighter(result, weights, needs)

  var unspent = copy weights, bound: i128 = 0

  // Needs with few steps go first, since they leave the most for the others.
  for need in needs.sorted_by(need => need.size) {
    invariant unspent.size == weights.size and bound + unspent.sum() <= weights.sum()
    invariant every rival: [Size] {
      if covers(rival, needs) {
        bound + weight_of(unspent, rival) <= weight_of(weights, rival)
      }
    }

    bound += charge(edit unspent, need)
  }

  bound
}

// Takes from each of the need's steps the most that all of them can pay, and returns that price.
fn charge(edit unspent: [i128], need: Need) -> i128 {
  proved require is_well_formed(need, unspent.size), unspent.all(weight => weight >= 0)
  claim result >= 0 and unspent.all(weight => weight >= 0)
  claim is_charged(old unspent, unspent, need, result)
  claim 0 <= unspent.sum() <= (old unspent).sum() - result

  var price = unspent[need[0]]
  for step in need { price = min(price, unspent[step]) }
  for step in need { unspent[step] -= price }

  // Without this step, it takes a long search to show that nothing is overdrawn.
  prove is_charged(old unspent, unspent, need, price)
  price
}

// Divides the needs into two parts that share no step. The second is empty if they're all linked.
pub fn split_in_two(step_count: Size, needs: [Need]) -> (List<Need>, List<Need>) {
  proved require are_well_formed(needs, step_count), needs.size > 0
  claim terminates
  claim never panics
  claim is_permutation(result.0 + result.1, needs) and result.0.size > 0
  claim are_well_formed(result.0, step_count) and are_well_formed(result.1, step_count)
  claim share_no_step(result.0, result.1)

  group_of = number_groups(step_count, needs)
  groups = needs.map(need => group_of[need[0]])
  (some(lowest), some(highest)) = (groups.min(), groups.max()) else panic("there's a need")

  // Each level of the search holds a copy of its needs. Halving the range of groups keeps the
  // levels few, where taking off one group at a time would need memory with the square of their
  // number.
  middle = (lowest + highest) / 2
  (
    needs.filter(need => group_of[need[0]] <= middle),
    needs.filter(need => group_of[need[0]] > middle),
  )
}

// Returns each step's group, which is the first step that a chain of needs links it to.
fn number_groups(step_count: Size, needs: [Need]) -> List<Size> {
  proved require are_well_formed(needs, step_count)
  claim terminates
  claim never panics
  claim result.size == step_count and not needs.any(need => spans_groups(need, result))

  var group_of = List.filled_by(step_count, step => Size(step))
  while needs.any(need => spans_groups(need, group_of)) {
    decreases group_of.sum()

    spec before = group_of
    for at, need in needs {
      invariant group_of.sum() < before.sum()
        or (group_of == before and not needs[..at].any(done => spans_groups(done, before)))

      if spans_groups(need, group_of) { link(need, edit group_of) }
    }
  }

  group_of
}

fn spans_groups(need: Need, group_of: [Size]) -> Bool {
  proved require is_well_formed(need, group_of.size)
  claim never panics

  need.any(step => group_of[step] != group_of[need[0]])
}

// Moves all of the need's steps into the lowest of their groups.
fn link(need: Need, edit group_of: [Size]) {
  proved require is_well_formed(need, group_of.size), spans_groups(need, group_of)
  claim group_of.sum() < (old group_of).sum()

  var lowest = group_of[need[0]]
  for step in need { lowest = min(lowest, group_of[step]) }

  for at, step in need {
    invariant need.all(other => lowest <= group_of[other])
    invariant group_of.sum() < (old group_of).sum()
      or (group_of == old group_of and need[..at].all(done => group_of[done] == lowest))

    group_of[step] = lowest
  }
}

// The claims above are written in terms of these definitions.

pub spec fn are_well_formed(needs: [Need], step_count: Int) -> Bool {
  every need in needs { is_well_formed(need, step_count) }
}

pub spec fn is_well_formed(need: [Size], step_count: Int) -> Bool {
  need.size > 0 and every i, step in need {
    step < step_count and every j in 0..i { need[j] < step }
  }
}

pub spec fn covers(steps: [Size], needs: [Need]) -> Bool {
  every need in needs {
    any step in steps { need.has(step) }
  }
}

pub spec fn cost_of(costs: [Cost], steps: [Size]) -> Int {
  steps.sum(step => costs.get(step) else 0)
}

pub spec fn is_no_worse(costs: [Cost], steps: [Size], rival: [Size]) -> Bool {
  (cost_of(costs, steps), steps.size) <= (cost_of(costs, rival), rival.size)
}

pub spec fn weight_of(weights: [i128], steps: [Size]) -> Int {
  steps.sum(step => weights.get(step) else 0)
}

pub spec fn none_lighter(bound: Int, weights: [i128], needs: [Need]) -> Bool {
  every rival: [Size] {
    if covers(rival, needs) { weight_of(weights, rival) >= bound }
  }
}

pub spec fn share_no_step(group: [Need], rest: [Need]) -> Bool {
  every need in group {
    every other in rest {
      every step in need { not other.has(step) }
    }
  }
}

spec fn is_charged(before: [i128], after: [i128], steps: [Size], price: Int) -> Bool {
  after.size == before.size and every step, weight in before {
    after[step] == if steps.has(step) { weight - price } else { weight }
  }
}

pub spec fn total_size(needs: [Need]) -> Int { needs.sum(need => need.size) }
