fn limits_since(cleanings: Cleanings, job_count: Size) -> List<Amount?> {
  List.filled_by(job_count, source => cleanings.limit_since(source))
}

test "a cleaning only limits the jobs before it" {
  var cleanings = Cleanings()
  cleanings.record(1, 5)
  cleanings.record(3, 20)
  expect limits_since(cleanings, 4) == [5, 20, 20, none]
}

test "a stricter cleaning takes the place of earlier ones" {
  var cleanings = Cleanings()
  for (position, limit) in [(1, 5), (2, 10), (3, 20), (4, 10)] { cleanings.record(position, limit) }
  expect limits_since(cleanings, 5) == [5, 10, 10, 10, none]
  expect cleanings.history.size == 2
}

test "of two cleanings in one gap, the stricter counts" {
  var cleanings = Cleanings()
  for limit in each([5, 20], [20, 5]) { cleanings.record(1, limit) }
  expect limits_since(cleanings, 2) == [5, none]
}
