// Finds the cheapest set of steps that meets every need. This is weighted set cover, which is
// NP-hard, and it's solved exactly by branch and bound.

import ./rules { Cost }

// The positions of some steps, any one of which would be enough.
pub type Need = List<Size>

data Cover { steps: List<Size>, weight: i128 }

// Returns the steps' positions in ascending order. Of the covers that cost the least, it's one with
// the fewest steps.
pub fn cheapest_cover(costs: [Cost], needs: [Need]) -> List<Size> {
  require every need in needs {
    need.size > 0 and every step in need { step < costs.size }
  }

  if needs.is_empty() { return [] }

  // Each step weighs a little extra, so that even a free one is only taken if it's needed. All the
  // extras together weigh less than one unit of cost.
  weights = costs.map(cost => i128(cost) * (costs.size + 1) + 1)
  cover = lightest_under(weights.sum() + 1, weights, needs)
    else panic("all the steps together meet every need")

  cover.steps.sorted()
}

// Returns the lightest cover, or none if it would weigh `budget` or more.
fn lightest_under(budget: i128, weights: [i128], needs: [Need]) -> Cover? {
  if lower_bound(weights, needs) >= budget { return none }
  if needs.is_empty() { return Cover { steps: [], weight: 0 } }

  // Groups that share no step are solved apart, or the work on each would multiply.
  (group, rest) = split_off_group(weights.size, needs)
  if not rest.is_empty() {
    first = try lightest_under(budget - lower_bound(weights, rest), weights, group)
    second = try lightest_under(budget - first.weight, weights, rest)
    return Cover { steps: first.steps + second.steps, weight: first.weight + second.weight }
  }

  step = most_useful_step(weights, needs)
  still_unmet = needs.filter(need => not need.has(step))
  with_step = lightest_under(budget - weights[step], weights, still_unmet)
    .map(others => Cover { steps: others.steps + [step], weight: others.weight + weights[step] })

  narrowed = needs.map(need => need.filter(other => other != step))
  if narrowed.any(need => need.is_empty()) { return with_step }
  lightest_under(with_step?.weight else budget, weights, narrowed) else with_step
}

// No cover weighs less than this. Each need in turn is given the highest price that all of its
// steps can still pay out of their weights, and a cover has to pay for every need at least once.
fn lower_bound(weights: [i128], needs: [Need]) -> i128 {
  var unspent = copy weights, bound: i128 = 0

  // Needs with few steps go first, since they leave the most for the others.
  for need in needs.sorted_by(need => need.size) {
    var price = unspent[need[0]]
    for step in need { price = min(price, unspent[step]) }
    for step in need { unspent[step] -= price }
    bound += price
  }

  bound
}

// Returns the needs that a chain of shared steps links to the first one, and then the rest.
fn split_off_group(step_count: Size, needs: [Need]) -> (List<Need>, List<Need>) {
  var is_linked = List.filled(step_count, false), has_grown = true
  is_linked[needs[0][0]] = true
  while has_grown {
    has_grown = false
    for need in needs {
      if need.any(step => is_linked[step]) and not need.all(step => is_linked[step]) {
        for step in need { is_linked[step] = true }
        has_grown = true
      }
    }
  }

  (needs.filter(need => is_linked[need[0]]), needs.filter(need => not is_linked[need[0]]))
}

// Returns the step that meets the most needs. A tie goes to the lightest, and then to the first.
fn most_useful_step(weights: [i128], needs: [Need]) -> Size {
  var needs_met = List.filled(weights.size, 0), best = needs[0][0]
  for need in needs {
    for step in need {
      needs_met[step] += 1
      if (-needs_met[step], weights[step], step) < (-needs_met[best], weights[best], best) {
        best = step
      }
    }
  }

  best
}
