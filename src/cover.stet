// Finds the cheapest set of steps that meets every need. This is weighted set cover, which is
// NP-hard, and it's solved exactly by branch and bound.

part lemmas/cover

import ./branching { OrderedNeeds, bridge_or_most_useful_step }
import ./needs {
  Need, are_narrowed, are_well_formed, covers, lower_bound, narrowed, none_lighter, share_no_step,
  split_in_two, total_size, weight_of,
}
import ./rules { Step, cost_of, max_steps }

data Cover { steps: List<Size>, weight: i128 }

// Returns the steps' positions in ascending order. Of the covers that cost the least, it's one with
// the fewest steps. It would be as cheap with the needs in any order, but the search could take
// exponentially longer.
pub fn cheapest_cover(steps: [Step], needs: OrderedNeeds) -> List<Size> {
  proved require are_well_formed(needs.list, steps.size), steps.size <= max_steps
  claim never panics except ["deep recursion"]
  claim covers(result, needs.list) and result.all(step => step < steps.size)
  claim result.is_sorted()
  claim every rival: [Size] {
    if covers(rival, needs.list) { is_no_worse(steps, result, rival) }
  }

  // Each step weighs a little extra, so that even a free one is only taken if it's needed. All the
  // extras together weigh less than one unit of cost.
  weights = steps.map(step => i128(step.cost) * (steps.size + 1) + 1)
  proof total_weight_fits(steps, weights)
  proof all_steps_cover(weights, needs.list)
  cover = lightest_under(weights.sum() + 1, weights, needs.list)
    else panic("all the steps together meet every need")

  proof lightest_is_cheapest(steps, weights, needs.list, cover.steps)
  cover.steps.sorted()
}

// Returns the lightest cover, or none if it would weigh `budget` or more.
// allow(deep-input): each call has fewer steps than its caller, so the rules limit the depth.
fn lightest_under(budget: i128, weights: [i128], needs: [Need]) -> Cover? {
  proved require are_well_formed(needs, weights.size), weights.all(weight => weight >= 0)
  proved require weights.sum() < i128.max_value()
  decreases total_size(needs)
  claim terminates
  claim never panics except ["deep recursion"]
  claim if result is some(cover) {
    covers(cover.steps, needs)
      and cover.steps.all(step => step < weights.size)
      and cover.weight == weight_of(weights, cover.steps)
      and cover.weight < budget
  }

  claim none_lighter(result?.weight else budget, weights, needs)

  if lower_bound(weights, needs) >= budget { return none }
  if needs.is_empty() { return Cover { steps: [], weight: 0 } }

  // Groups that share no step are solved apart, or the work on each would multiply.
  (lower, upper) = split_in_two(weights.size, needs)
  if not upper.is_empty() {
    proof parts_are_smaller(needs, lower, upper)
    reserved = lower_bound(weights, upper)
    proof bounds_add_up(budget - reserved, reserved, weights, needs, lower, upper)
    first = try lightest_under(budget - reserved, weights, lower)
    remaining = budget - first.weight
    second = lightest_under(remaining, weights, upper)
    proof bounds_add_up(first.weight, second?.weight else remaining, weights, needs, lower, upper)
    return first.joined(try second)
  }

  step = bridge_or_most_useful_step(weights, needs)
  still_unmet = needs.filter(need => not need.has(step))
  with_step = lightest_under(budget - weights[step], weights, still_unmet)
    .map(others => others.joined(Cover { steps: [step], weight: weights[step] }))

  rest = narrowed(needs, [step])
  without_step = if rest.any(need => need.is_empty()) {
    none
  } else {
    lightest_under(with_step?.weight else budget, weights, rest)
  }

  best = without_step else with_step
  proof both_branches_bound(best?.weight else budget, weights, needs, step, rest)
  best
}

inline fn Cover.joined(self, other: Cover) -> Cover {
  Cover { steps: @steps + other.steps, weight: @weight + other.weight }
}

// The claims above are written in terms of this definition.

pub spec fn is_no_worse(steps: [Step], chosen: [Size], rival: [Size]) -> Bool {
  (cost_of(chosen, steps), chosen.size) <= (cost_of(rival, steps), rival.size)
}
