fn job(gap_before: Span, duration: Span) -> Job { Job { name: "", kind: "", gap_before, duration } }

// The jobs run from hour 0 to 1, from 2 to 5, from 5 to 6 and from 8 to 9.
const day_of_jobs: List<Job> = [job(0h, 1h), job(1h, 3h), job(0h, 1h), job(2h, 1h)]

fn one_day() -> Timeline { Timeline(day_of_jobs) }

test "a deposit that stays until it's removed reaches every later job" {
  expect one_day().gone_by(each(0..4), :until_removed) == 4
}

test "a deposit reaches as many jobs as it lingers for" {
  expect one_day().gone_by(0, :for_jobs(0)) == 1
  expect one_day().gone_by(0, :for_jobs(2)) == 3
  expect one_day().gone_by(1, :for_jobs(Int.max_value())) == 4
}

test "time counts from the source's end, through gaps and jobs alike" {
  expect one_day().gone_by(0, :for_time(2h)) == 2
  expect one_day().gone_by(0, :for_time(6h)) == 3
  expect one_day().gone_by(0, :for_time(8h)) == 4
}

test "a deposit is gone at the very moment that its time is up" {
  expect one_day().gone_by(0, :for_time(4h)) == 2
  expect one_day().gone_by(0, :for_time(4h + 1us)) == 3
  expect one_day().gone_by(1, :for_time(0s)) == 2
}

test "nothing fades between jobs that have no times" {
  expect Timeline(List.filled(3, job(0s, 0s))).gone_by(0, :for_time(1us)) == 3
}

test "times stay exact when they add up to more than a Duration holds" {
  longest = Duration.from_seconds(Int.max_value())
  timeline = Timeline([job(longest, longest), job(longest, 1h), job(1h, 1h), job(1h, 1h)])
  expect timeline.gone_by(1, :for_time(2h)) == 3
}

test "a job is repeated once the next of its kind has run" {
  jobs = "a b a a c b".words().map(kind => Job { name: "", kind })
  timeline = Timeline(jobs)
  expect List.filled_by(6, source => timeline.repeated_by(source)) == [3, 6, 4, 7, 7, 7]
}
