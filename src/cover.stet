// Finds the cheapest set of steps that meets every need. This is weighted set cover, which is
// NP-hard, and it's solved exactly by branch and bound.

import ./rules { Cost }

// The positions of some steps, any one of which would be enough.
pub type Need = List<Size>

data Cover { steps: List<Size>, weight: i128 }

// Returns the steps' positions in ascending order. Of the covers that cost the least, it's one with
// the fewest steps.
pub fn cheapest_cover(costs: [Cost], needs: [Need]) -> List<Size> {
  require every need in needs {
    need.size > 0 and every step in need { step < costs.size }
  }

  if needs.is_empty() { return [] }

  // Each step weighs a little extra, so that even a free one is only taken if it's needed. All the
  // extras together weigh less than one unit of cost.
  weights = costs.map(cost => i128(cost) * (costs.size + 1) + 1)
  cover = lightest_under(weights.sum() + 1, weights, needs)
    else panic("all the steps together meet every need")

  cover.steps.sorted()
}

// Returns the lightest cover, or none if it would weigh `budget` or more.
fn lightest_under(budget: i128, weights: [i128], needs: [Need]) -> Cover? {
  if budget <= 0 { return none }
  if needs.is_empty() { return Cover { steps: [], weight: 0 } }

  step = most_useful_step(weights, needs)
  still_unmet = needs.filter(need => not need.has(step))
  with_step = lightest_under(budget - weights[step], weights, still_unmet)
    .map(rest => Cover { steps: rest.steps + [step], weight: rest.weight + weights[step] })

  narrowed = needs.map(need => need.filter(other => other != step))
  if narrowed.any(need => need.is_empty()) { return with_step }
  lightest_under(with_step?.weight else budget, weights, narrowed) else with_step
}

// Returns the step that meets the most needs. A tie goes to the lightest, and then to the first.
fn most_useful_step(weights: [i128], needs: [Need]) -> Size {
  var needs_met = List.filled(weights.size, 0), best = needs[0][0]
  for need in needs {
    for step in need {
      needs_met[step] += 1
      if (-needs_met[step], weights[step], step) < (-needs_met[best], weights[best], best) {
        best = step
      }
    }
  }

  best
}
