// Each pair is an amount and the position that it's gone by. The nth comes from the nth job.
fn left_by_jobs(deposits: [(Amount, Size)]) -> Buildup {
  var buildup = Buildup()
  for source, (amount, gone_by) in deposits {
    lifespan = Lifespan { gone_by, tier: 1, end: gone_by }
    buildup.add(Remnant { source, listed_at: 0, lifespan, amount })
  }

  buildup
}

test "deposits add up, and each fades in its own time" {
  var buildup = left_by_jobs([(1, 9), (20, 4), (300, 6)])
  for (position, total) in [(3, 321), (4, 301), (8, 1), (9, 0)] {
    buildup.fade_to(position)
    expect buildup.total == total
  }
}

test "a cleaning leaves its limit, or what was there if that's less" {
  var buildup = left_by_jobs([(3, 9), (4, 5)])
  limit = each(0..10)
  buildup.reduce_to(limit)
  expect buildup.total == min(7, limit)
}

test "a partial cleaning leaves what would linger longest" {
  var buildup = left_by_jobs([(10, 9), (50, 4)])
  buildup.reduce_to(12)
  buildup.fade_to(4)
  expect buildup.total == 10
}

test "the main source left the most, or is the latest of those that did" {
  expect left_by_jobs([(50, 9), (1, 9)]).main_source() == 0
  expect left_by_jobs([(50, 9), (50, 5), (1, 9)]).main_source() == 1
}

test "a job whose deposit was cleaned away is no longer a source" {
  var buildup = left_by_jobs([(50, 9), (5, 9)])
  buildup.reduce_to(5)
  expect buildup.main_source() == 1
}

test "after a partial cleaning, the main source follows what's added and what fades" {
  var buildup = left_by_jobs([(50, 4), (7, 5), (1, 9)])
  buildup.reduce_to(14)
  expect buildup.main_source() == 1
  lifespan = Lifespan { gone_by: 6, tier: 1, end: 6 }
  buildup.add(Remnant { source: 3, listed_at: 0, lifespan, amount: 8 })
  expect buildup.main_source() == 3
  buildup.fade_to(6)
  expect buildup.main_source() == 2
}

test "a total can be larger than any one amount" {
  most = Int.max_value()
  var buildup = left_by_jobs([(most, 9), (most, 9), (most, 9)])
  expect buildup.total == i128(most) * 3
  buildup.reduce_to(most - 1)
  expect buildup.total == most - 1
}
