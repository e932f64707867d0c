fn level_of(deposits: [(Amount, Expiry)]) -> Level {
  var level = Level()
  for (amount, expiry) in deposits { level.add(amount, expiry) }
  level
}

fn Level.total_at(take self, position: Size, time: Micros) -> i128 {
  @fade_to(Start { position, time })
  @total
}

test "waiting only takes away what fades with time" {
  level = level_of([(1, :stays), (20, :at_position(5)), (300, :at_time(70)), (50, :at_time(60))])
  expect level.falls_to(321) == 60
  expect level.falls_to(each(320, 21)) == 70
  expect level.falls_to(20) is none
}

test "a partial cleaning leaves whichever sort of deposit turns out to last" {
  var level = level_of([(80, :at_time(600)), (15, :at_position(4))])
  level.reduce_to(20)
  expect level.total_at(each(3, 4), 599) == 20
  expect level.total_at(3, 600) == 15
  expect level.total_at(4, 600) == 0
  expect level.falls_to(15) == 600
  expect level.falls_to(14) is none
}

test "after a partial cleaning, a job may only have to wait for what came since" {
  var level = level_of([(80, :at_time(600)), (15, :at_position(4))])
  level.reduce_to(20)
  level.add(7, :at_time(100))
  expect level.total == 27
  expect level.falls_to(20) == 100
  expect level.falls_to(19) == 600
}

test "bounds don't pile up, however many cleanings there are" {
  var level = Level()
  is_mixed = each(false, true)
  for count in 0..100 {
    level.add(50, :at_time(1_000 + count))
    if is_mixed { level.add(50, :at_position(1_000 + count)) }
    level.reduce_to([10, 20, 30][count % 3])
    expect level.bounds.size <= if is_mixed { 4 } else { 1 }
  }
}

test "more can stay than an Int holds, and it outlasts what fades" {
  most = Int.max_value()
  var level = level_of([(most, :stays), (most, :stays), (7, :stays), (1, :at_position(3))])
  expect level.total_at(2, 0) == i128(most) * 2 + 8
  expect level.total_at(Size.largest(), i128.max_value()) == i128(most) * 2 + 7
  expect level.falls_to(most) is none

  level.reduce_to(20)
  expect level.total_at(Size.largest(), i128.max_value()) == 20
}
