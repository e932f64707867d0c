import random

// Each pair is the time that an amount is gone at, and that amount.
fn pile_of(parts: [(Int, Int)]) -> TimePile {
  var pile = TimePile()
  for (gone_at, amount) in parts { pile.add(gone_at, amount) }
  pile
}

fn TimePile.height(self) -> Int {
  node = @root else return 0
  1 + max(node.sooner.height(), node.later.height())
}

test "each amount is gone at its own time" {
  var pile = pile_of([(9, 1), (4, 20), (6, 300), (4, 4_000)])
  for (now, total) in [(3, 4_321), (4, 301), (8, 1), (9, 0)] {
    pile.fade_to(now)
    expect pile.total == total
  }
}

test "a pile falls to a limit as soon as enough has gone" {
  pile = pile_of([(9, 1), (4, 20), (6, 300)])
  expect [320, 301, 300, 1, 0].map(limit => pile.falls_to(limit)) == [4, 4, 6, 6, 9]
}

test "a pile agrees with a sorted list of single units" {
  var rng = random.new(1), pile = TimePile(), units = List<Int>()
  for now in 0..3_000 {
    (gone_at, amount) = (now + rng.below(100), 1 + rng.below(5))
    pile.add(gone_at, amount)
    units.grow_by(amount, gone_at)
    units.sort_by(time => -time)

    pile.fade_to(now)
    units.retain(time => time > now)

    limit = rng.below(200)
    if limit < units.size { expect pile.falls_to(limit) == units[limit] }
    if rng.below(20) == 0 {
      pile.reduce_to(limit)
      units.truncate(limit)
    }

    expect pile.total == units.size
  }
}

test "the tree stays shallow, in whatever order amounts come and go" {
  var rng = random.new(2), pile = TimePile()
  (order, limit) = (each(0..4), each(1_000, 10_000))
  for count in 0..4_095 {
    zigzag = (count % 2 * 2 - 1) * (5_000 - count)
    pile.add([count, -count, zigzag, rng.below(1_000_000)][order], 1)
    pile.reduce_to(limit)
  }

  expect pile.height() <= 24
}
