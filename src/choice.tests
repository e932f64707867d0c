import ./rules { DelayPrice }

// Each pair is a step's cost and its time. The gap is 10 long, and delay costs 10 for each 10.
fn choose(steps: [(Int, Int)], obstacles: [Obstacle]) -> (List<Size>, Micros) {
  choice = best_choice(
    steps.map(((cost, time)) => Step { name: "", cost, reduces_to: Map(), duration: 1us * time }),
    obstacles,
    Slot { opens: 90, due: 100, price: DelayPrice { cost: 10, period: 10us } },
  )

  (choice.steps, choice.start)
}

fn needing(take steps: Need, gone_at: Micros? = none) -> Obstacle { Obstacle { steps, gone_at } }

test "a job waits only if that's cheaper than a step, or as cheap and sooner" {
  expect choose([(21, 0)], [needing([0], 115)]) == ([], 115)
  expect choose([(20, 0)], [needing([0], 115)]) == ([0], 100)
  expect choose([(0, 26)], [needing([0], 115)]) == ([], 115)
  expect choose([(0, 24)], [needing([0], 115)]) == ([0], 114)
}

test "of choices that tie in cost and delay, the one with fewer steps is chosen" {
  expect choose([(0, 25)], [needing([0], 115)]) == ([], 115)
  expect choose([(1, 0), (1, 0), (2, 10)], [needing([0, 2]), needing([1, 2])]) == ([2], 100)
}

test "more steps are chosen if they cost the same and the job starts sooner" {
  expect choose([(1, 6), (1, 6), (2, 13)], [needing([0, 2]), needing([1, 2])]) == ([0, 1], 102)
}

test "unrelated conflicts compete for the gap's time" {
  expect choose([(1, 10), (5, 0), (1, 10), (3, 0)], [needing([0, 1]), needing([2, 3])])
    == ([0, 3], 100)
}

test "a wait that can't be avoided makes room for a slow, cheap step" {
  expect choose([(1, 40), (5, 0)], [needing([0, 1])]) == ([1], 100)
  expect choose([(1, 40), (5, 0)], [needing([0, 1]), needing([], 130)]) == ([0], 130)
  expect choose([(1, 40), (5, 0)], [needing([0, 1]), needing([], 121)]) == ([0], 130)
}

test "a job can wait for one conflict, and have a step for another" {
  expect choose([(15, 0), (15, 0)], [needing([0], 200), needing([1], 110)]) == ([0], 110)
}
