// Why the search's shortcuts never miss a lighter cover.

part of cover

// A cover divides into the steps that serve the group, and the others, which cover the rest.
proof fn bounds_add_up(
  first: Int,
  second: Int,
  weights: [i128],
  needs: [Need],
  group: [Need],
  rest: [Need],
) {
  require is_permutation(group + rest, needs), share_no_step(group, rest)
  claim if none_lighter(first, weights, group) and none_lighter(second, weights, rest) {
    none_lighter(first + second, weights, needs)
  }

  if not (none_lighter(first, weights, group) and none_lighter(second, weights, rest)) { return }
  prove every rival: [Size] {
    if covers(rival, needs) { weight_of(weights, rival) >= first + second }
  } by {
    inside = rival.filter(step => group.any(need => need.has(step)))
    outside = rival.filter(step => not group.any(need => need.has(step)))
    prove covers(rival, group + rest)
    prove covers(inside, group)
    prove covers(outside, rest)
  }
}

// A cover either has the step, or does without it.
proof fn both_branches_bound(bound: Int, weights: [i128], needs: [Need], step: Size, rest: [Need]) {
  spec still_unmet = needs.filter(need => not need.has(step))

  require step < weights.size, are_narrowed(needs, [step], rest)
  require none_lighter(bound - weights[step], weights, still_unmet),
    none_lighter(bound, weights, rest)

  claim none_lighter(bound, weights, needs)

  prove every rival: [Size] {
    if covers(rival, needs) { weight_of(weights, rival) >= bound }
  } by {
    if rival.find(step) is some(at) {
      prove covers(rival.without(at), still_unmet)
    } else {
      // It meets each need with some other step.
      prove covers(rival, rest)
    }
  }
}

proof fn parts_are_smaller(needs: [Need], group: [Need], rest: [Need]) {
  require is_permutation(group + rest, needs)
  require group.size > 0, rest.size > 0, group[0].size > 0, rest[0].size > 0
  claim 0 <= total_size(group) < total_size(needs)
  claim 0 <= total_size(rest) < total_size(needs)
}

// Once its repeats are dropped, a rival has too few steps for their extras to outweigh a lower
// cost.
proof fn lightest_is_cheapest(steps: [Step], weights: [i128], needs: [Need], best: [Size]) {
  require are_weights_for(steps, weights), best.all(step => step < steps.size)
  require are_well_formed(needs, steps.size), none_lighter(weight_of(weights, best), weights, needs)
  claim every rival: [Size] {
    if covers(rival, needs) { is_no_worse(steps, best, rival) }
  }

  prove every rival: [Size] {
    if covers(rival, needs) { is_no_worse(steps, best, rival) }
  } by {
    trimmed = without_repeats(steps, rival)
    pigeonhole_in_range(trimmed, step => step, 0, steps.size)
    weight_in_terms_of_cost(steps, weights, trimmed)
    prove covers(trimmed, needs)
  }
}

spec fn are_weights_for(steps: [Step], weights: [i128]) -> Bool {
  weights.size == steps.size
    and every position, step in steps { weights[position] == step.cost * (steps.size + 1) + 1 }
}

proof fn weight_in_terms_of_cost(steps: [Step], weights: [i128], chosen: [Size]) {
  require are_weights_for(steps, weights), chosen.all(step => step < steps.size)
  claim weight_of(weights, chosen) == cost_of(chosen, steps) * (steps.size + 1) + chosen.size

  if chosen.size > 0 {
    weight_in_terms_of_cost(steps, weights, chosen[..chosen.size - 1])
  }
}

spec fn without_repeats(steps: [Step], chosen: [Size]) -> [Size] {
  claim result.size <= chosen.size and result.all_distinct(step => step)
  claim result.all(step => step < steps.size)
  claim every step in chosen { step >= steps.size or result.has(step) }
  claim cost_of(result, steps) <= cost_of(chosen, steps)

  last = chosen.last() else return []
  before = without_repeats(steps, chosen[..chosen.size - 1])
  if last >= steps.size or before.has(last) { before } else { before + [last] }
}

// These show that the search's sums don't overflow, and that it always finds a cover.

proof fn total_weight_fits(steps: [Step], weights: [i128]) {
  require are_weights_for(steps, weights), steps.size <= max_steps
  claim 0 <= weights.sum() < i128.max_value()

  heaviest = Int.max_value() * (max_steps + 1) + 1
  sum_bounds(weights, weight => weight, 0, heaviest)
}

proof fn all_steps_cover(weights: [i128], needs: [Need]) {
  require are_well_formed(needs, weights.size), weights.size <= max_steps
  claim not none_lighter(weights.sum() + 1, weights, needs)

  all = first_steps(weights, weights.size)
  prove every need in needs { all.has(need[0]) and need.has(need[0]) }
  prove covers(all, needs)
}

spec fn first_steps(weights: [i128], count: Int) -> [Size] {
  require 0 <= count <= weights.size <= max_steps
  claim weight_of(weights, result) == weights[..count].sum()
  claim every step: Size { result.has(step) == (step < count) }

  if count == 0 { [] } else { first_steps(weights, count - 1) + [Size(count - 1)] }
}
