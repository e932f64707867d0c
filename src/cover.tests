import random
import tasks

import ./branching { as_listed }
import ./rules { Cost }

fn cheapest(costs: [Cost], needs: [Need]) -> List<Size> {
  cheapest_cover(costs.map(cost => Step { name: "", cost, reduces_to: Map() }), as_listed(needs))
}

test "no needs take no steps" { expect cheapest([0, 1], []) == [] }

test "one broad step is chosen only if it's no dearer than the narrow ones" {
  needs: List<Need> = [[0, 2], [1, 2]]
  expect cheapest([3, 4, 6], needs) == [2]
  expect cheapest([3, 4, 7], needs) == [2]
  expect cheapest([3, 4, 8], needs) == [0, 1]
}

test "the step that's the best value for money may be no part of the cheapest cover" {
  expect cheapest([10, 9, 9], [[0, 1], [0, 1], [0, 2], [0, 2], [1], [2]]) == [1, 2]
}

test "a free step is left out unless it's needed" { expect cheapest([0, 5], [[0, 1], [1]]) == [1] }

test "the first of two equal steps is chosen" { expect cheapest([2, 2], [[0, 1]]) == [0] }

test "costs are compared exactly, however large" {
  most = Int.max_value()
  expect cheapest([most, most, most - 1], [[0], [1, 2]]) == [0, 2]
}

fn meets_all(steps: [Size], needs: [Need]) -> Bool {
  needs.all(need => need.any(step => steps.has(step)))
}

fn cost_and_count(costs: [Cost], steps: [Size]) -> (Int, Int) {
  (steps.sum(step => Int(costs[step])), steps.size)
}

fn set_bits(mask: Int) -> List<Size> {
  var positions = List<Size>()
  for position in 0..16 {
    if (mask >> position) % 2 == 1 { positions.push(position) }
  }

  positions
}

test "the search agrees with trying every set of steps" {
  var rng = random.new(1)
  for _ in 0..2_000 {
    costs: List<Cost> = List.filled_by(1 + rng.below(8), _ => Cost(rng.below(6)))
    set_count = 1 << costs.size

    // Two masks are combined so that needs are often small, and share no step.
    needs = List
      .filled_by(rng.below(12), _ => set_bits(rng.below(set_count) & rng.below(set_count)))
      .filter(need => not need.is_empty())

    best = List
      .filled_by(set_count, mask => set_bits(mask))
      .filter(steps => meets_all(steps, needs))
      .map(steps => cost_and_count(costs, steps))
      .min()

    found = cheapest(costs, needs)
    expect meets_all(found, needs)
    expect cost_and_count(costs, found) == best
  }
}

test "needs that only share one broad step are solved apart" {
  // Each of 60 groups needs two of its three steps, unless the last step is taken.
  var needs = List<Need>()
  for first in 0..180 by 3 {
    for (a, b) in [(0, 1), (0, 2), (1, 2)] { needs.push([first + a, first + b, 180]) }
  }

  var costs = List.filled(181, Cost(1))
  costs[180] = 121
  expect cheapest(costs, needs).size == 120
  costs[180] = 120
  expect cheapest(costs, needs) == [180]
}

test "a search that only the lower bound can cut short finishes" {
  // Each of 20 needs has a step of its own, and each pair of them shares a step that costs more
  // than their two.
  var costs = List.filled(20, Cost(1)), needs: List<Need> = List.filled_by(20, step => [Size(step)])
  for second in 0..20 {
    for first in 0..second {
      needs[first].push(costs.size)
      needs[second].push(costs.size)
      costs.push(3)
    }
  }

  expect cheapest(costs, needs) == List.filled_by(20, step => Size(step))
}

test "unrelated groups of needs take memory in proportion, however they're mixed" {
  group_count = 1_000
  var rng = random.new(each(0..3))

  // Each group has up to four needs, and three steps from anywhere in the list.
  var steps = List.filled_by(group_count * 3, step => Size(step))
  rng.shuffle(edit steps)
  var costs = steps.map(_ => Cost(rng.below(6))), needs = List<Need>(), expected = List<Size>()
  for three in steps.chunks(3) {
    own = three.sorted()
    group = List.filled_by(1 + rng.below(4), _ => set_bits(1 + rng.below(7)))
    expected += cheapest(own.map(step => costs[step]), group).map(at => own[at])
    needs += group.map(need => need.map(at => own[at]))
  }

  rng.shuffle(edit needs)

  // A broad step may link them all, until the search finds that it's too dear.
  if each(false, true) {
    for edit need in needs { need.push(costs.size) }
    costs.push(1_000_000)
  }

  limits = tasks.Limits { memory: group_count * 10_000 }
  expect tasks.isolated(limits, () => cheapest(costs, needs)) == expected.sorted()
}
