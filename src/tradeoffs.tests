import random

import ./branching { as_listed }
import ./rules { DelayPrice }

// Each pair is a step's cost and its time.
fn menu_of(steps: [(Int, Int)]) -> Menu {
  Menu(steps.map(((cost, time)) => Step {
    name: "",
    cost,
    reduces_to: Map(),
    duration: 1us * time,
  }))
}

// There's no gap, delay costs 1 a microsecond, and steps and delay may cost `budget` together.
fn goal_of(budget: Int) -> Goal {
  slot = Slot { opens: 0, due: 0, price: DelayPrice { cost: 1, period: 1us } }
  Goal { slot, earliest: 0, best: Outcome { step_cost: 0, start: budget } }
}

fn Menu.found(self, needs: [Need], budget: Int) -> List<List<Size>> {
  @tradeoffs(as_listed(needs), goal_of(budget)).map(selection => selection.steps.sorted())
}

test "a step is only kept if every cheaper one is slower" {
  expect menu_of([(1, 9), (2, 9), (3, 4), (3, 5), (8, 0)]).found([[0, 1, 2, 3, 4]], 99)
    == [[0], [2], [4]]
}

test "a step is left out if it can't match the goal" {
  expect menu_of([(1, 9), (3, 4), (8, 0)]).found([[0, 1, 2]], 8) == [[1], [2]]
}

test "at one cost, both the fewest steps and the quickest are kept" {
  expect menu_of([(1, 1), (1, 1), (2, 5)]).found([[0, 2], [1, 2]], 99) == [[2], [0, 1]]
}

test "needs that share no step don't multiply the work" {
  menu = menu_of(List.filled_by(120, step => if step % 2 == 0 { (1, 2) } else { (2, 1) }))
  needs: List<Need> = List.filled_by(60, need => [Size(need * 2), Size(need * 2 + 1)])
  expect menu.found(needs, 999).size == 61
}

test "no set of steps beats all those that are found" {
  var rng = random.new(1)
  for _ in 0..500 {
    menu = menu_of(List.filled_by(6, _ => (rng.below(6), rng.below(6))))
    var sets: List<List<Size>> = [[]]
    for step in 0..6 { sets += sets.map(set => set + [Size(step)]) }
    needs = List
      .filled_by(rng.below(7), _ => sets[rng.below(64) & rng.below(64)])
      .filter(need => not need.is_empty())

    budget = rng.below(30)
    found = menu.found(needs, budget).map(steps => menu.select(steps))
    rivals = sets
      .filter(set => needs.all(need => need.any(step => set.has(step))))
      .map(steps => menu.select(steps))
      .filter(rival => rival.effort.cost + rival.effort.time <= budget)

    expect found.all(selection => rivals.has(selection))
    expect rivals.all(rival => found.any(selection => {
      (selection.effort.cost, selection.steps.size) <= (rival.effort.cost, rival.steps.size)
        and selection.effort.time <= rival.effort.time
    }))
  }
}
