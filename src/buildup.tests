// Each pair is an amount and the position that it's gone by. The nth comes from the nth job.
fn left_by_jobs(deposits: [(Amount, Size)]) -> Buildup {
  var buildup = Buildup()
  for source, (amount, gone_by) in deposits {
    buildup.add(source, amount, :at_position(gone_by), 9)
  }

  buildup
}

test "deposits add up, and each fades in its own time" {
  var buildup = left_by_jobs([(1, 9), (20, 4), (300, 6)])
  for (position, total) in [(3, 321), (4, 301), (8, 1), (9, 0)] {
    buildup.fade_to(Start { position, time: 0 })
    expect buildup.level.total == total
  }
}

test "a cleaning leaves its limit, or what was there if that's less" {
  var buildup = left_by_jobs([(3, 9), (4, 5)])
  limit = each(0..10)
  buildup.reduce_to(limit, 2)
  expect buildup.level.total == min(7, limit)
}

test "a partial cleaning leaves what would linger longest" {
  var buildup = left_by_jobs([(10, 9), (50, 4)])
  buildup.reduce_to(12, 2)
  buildup.fade_to(Start { position: 4, time: 0 })
  expect buildup.level.total == 10
}

test "the main source left the most, or is the latest of those that did" {
  expect left_by_jobs([(50, 9), (1, 9)]).main_source() == 0
  expect left_by_jobs([(50, 9), (50, 5), (1, 9)]).main_source() == 1
}

test "a job is the main source even if a cleaning is taken to leave only another's deposit" {
  var buildup = left_by_jobs([(50, 4), (5, 9)])
  limit = each(1..10)
  buildup.reduce_to(limit, 2)
  expect buildup.main_source() == if limit > 5 { 0 } else { 1 }
}

test "after a partial cleaning, the main source follows what's added and what fades" {
  var buildup = left_by_jobs([(50, 4), (7, 5), (1, 9)])
  buildup.reduce_to(14, 3)
  expect buildup.main_source() == 0
  buildup.add(3, 8, :at_position(6), 9)
  expect buildup.main_source() == 0
  buildup.fade_to(Start { position: 4, time: 0 })
  expect buildup.main_source() == 3
  buildup.fade_to(Start { position: 6, time: 0 })
  expect buildup.main_source() == 2
}

test "a job that a cleaning capped counts for less once it has faded below the cap" {
  var buildup = left_by_jobs([(8, 9), (50, 4)])
  buildup.add(1, 5, :at_position(9), 9)
  buildup.reduce_to(10, 2)
  expect buildup.main_source() == 1
  buildup.fade_to(Start { position: 4, time: 0 })
  expect buildup.main_source() == 0
}

test "a job that's forgotten still counts toward the total" {
  var buildup = left_by_jobs([(5, 9)])
  buildup.add(1, 50, :at_position(9), 4)
  buildup.fade_to(Start { position: 3, time: 0 })
  expect (buildup.level.total, buildup.main_source()) == (55, 1)
  buildup.fade_to(Start { position: 4, time: 0 })
  expect (buildup.level.total, buildup.main_source()) == (55, 0)
}

test "a total can be larger than any one amount" {
  most = Int.max_value()
  var buildup = left_by_jobs([(most, 9), (most, 9), (most, 9)])
  expect buildup.level.total == i128(most) * 3
  buildup.reduce_to(most - 1, 3)
  expect buildup.level.total == most - 1
}

test "the main source changes as time passes within one gap" {
  var buildup = left_by_jobs([(5, 9)])
  buildup.add(1, 50, :at_time(100), 9)
  buildup.fade_to(Start { position: 2, time: 99 })
  expect (buildup.level.total, buildup.main_source()) == (55, 1)
  buildup.fade_to(Start { position: 2, time: 100 })
  expect (buildup.level.total, buildup.main_source()) == (5, 0)
}
