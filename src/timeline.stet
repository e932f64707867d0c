// A fixed sequence of jobs, and how far along it a deposit reaches.

import ./rules { Linger, Span }

// If the two times are left out, no time passes unless the plan delays a job.
pub data Job {
  // What a plan calls this job. It needn't be unique, since a plan also gives its position.
  name: Text,
  // A key of `Rules.kinds`.
  kind: Text,
  // The time from the end of the previous job to the start of this one, including any steps. A
  // plan can make it longer, if delay has a price.
  gap_before: Span = 0s,
  duration: Span = 0s,
}

// A length of time, or a time counted from the start of the first gap, in microseconds. It isn't a
// Duration, whose sums are clamped.
pub type Micros = i128

// No job starts or ends later than this, which leaves room in an i128 to add any gap's steps.
pub const latest_time: Micros = i128(1) << 126

// By now, all that fades with time has gone.
pub const end_of_time: Micros = i128.max_value()

// The job at a position, starting at a certain time.
pub data Start { position: Size, time: Micros }

// When a deposit goes, if no step removes it.
pub type Expiry = stays | at_position(Size) | at_time(Micros)

// When each job would start and end, if none were delayed.
pub type Timeline {
  pub readonly jobs: [Job],
  starts: List<i128>,
  ends: List<i128>,
  // For each job, the position of the next one of its kind, or the number of jobs if it's the last.
  repeats: List<Size>,
}
  claim @repeats.size == @jobs.size
  claim every source, next in @repeats { is_next_of_kind(@jobs, source, next) }
  claim are_times_of(@jobs, @starts, @ends)
  claim @ends.all(end => 0 <= end < 1 << 120)

pub fn Timeline.new(jobs: [Job]) -> Timeline {
  claim result.jobs == jobs

  var starts = List<i128>(), ends = List<i128>(), now: i128 = 0
  for job in jobs {
    now += job.gap_before.micros()
    starts.push(now)
    now += job.duration.micros()
    ends.push(now)
  }

  Timeline { jobs, starts, ends, repeats: find_repeats(jobs) }
}

fn find_repeats(jobs: [Job]) -> List<Size> {
  claim result.size == jobs.size
  claim every source, next in result { is_next_of_kind(jobs, source, next) }

  var repeats = List<Size>.filled(jobs.size, jobs.size), next_of = Map<Str, Size>()
  for position, job in reverse jobs {
    invariant every kind: Text {
      is_first_of_kind(jobs, position, kind, next_of.get(kind) else jobs.size)
    }

    repeats[position] = next_of.put(job.kind, position) else jobs.size
  }

  repeats
}

// Returns the first position by which another job of the same kind has run since `source`.
pub fn Timeline.repeated_by(self, source: Size) -> Size {
  require source < @jobs.size
  claim every later in source + 1..@jobs.size {
    (later >= result) == is_repeated(@jobs, source, later)
  }

  @repeats[source] + 1
}

// Returns the position of the first job after `source` that its deposit doesn't reach, or the
// number of jobs if it reaches them all.
pub fn Timeline.gone_by(self, source: Size, lingers: Linger) -> Size {
  require source < @jobs.size
  claim source < result <= @jobs.size
  claim every later in source + 1..@jobs.size {
    time_since = given_start(@jobs, later) - time_taken(@jobs[..source + 1])
    (later < result) == reaches(lingers, later - source, time_since)
  }

  next = source + 1
  match lingers {
    :until_removed => @starts.size
    :for_jobs(count) => next + min(count, @starts.size - next)
    :for_time(span) => {
      fades_at = @ends[source] + span.micros()
      next + @starts[next..].partition_point(start => start < fades_at)
    }
  }
}

// Returns when a deposit from the job at `source` goes, given when that job ended. If no job can be
// delayed, it's already known which jobs a time reaches, and cleanings are quicker by position.
pub fn Timeline.expiry(
  self,
  source: Size,
  ended: Micros,
  lingers: Linger,
  can_delay: Bool,
) -> Expiry {
  proved require source < @jobs.size, can_delay or ended == time_taken(@jobs[..source + 1])
  proved require ended <= latest_time
  claim can_delay or result is not :at_time(_)
  claim every later: Start {
    if source < later.position and could_happen(@jobs, later, can_delay) {
      result.is_after(later) == reaches(lingers, later.position - source, later.time - ended)
    }
  }

  match lingers {
    :until_removed => :stays
    :for_time(span) if can_delay => :at_time(ended + span.micros())
    else => {
      // Deposits that stay are only added up, where those that go each take memory.
      position = @gone_by(source, lingers)
      if position < @jobs.size { :at_position(position) } else { :stays }
    }
  }
}

// Whether this is no sooner than `now`, in position or in time.
pub spec fn Start.is_from(self, now: Start) -> Bool {
  @position >= now.position and @time >= now.time
}

pub spec fn Expiry.is_after(self, start: Start) -> Bool {
  match self {
    :stays => true
    :at_position(position) => start.position < position
    :at_time(time) => start.time < time
  }
}

// Whether a deposit reaches a job that's this many after its own, and starts this long after its
// own ended.
pub spec fn reaches(lingers: Linger, jobs_since: Int, time_since: Int) -> Bool {
  match lingers {
    :until_removed => true
    :for_jobs(count) => jobs_since <= count
    :for_time(span) => time_since < span.micros()
  }
}

pub spec fn could_happen(jobs: [Job], start: Start, can_delay: Bool) -> Bool {
  start.position < jobs.size and (can_delay or start.time == given_start(jobs, start.position))
}

// When the job at this position would start, if none were delayed.
pub spec fn given_start(jobs: [Job], position: Int) -> Int {
  job = jobs.get(position) else return 0
  time_taken(jobs[..position]) + job.gap_before.micros()
}

// Whether another job of the same kind comes between those at `source` and `later`.
pub spec fn is_repeated(jobs: [Job], source: Int, later: Int) -> Bool {
  any between in source + 1..later {
    0 <= source and between < jobs.size and jobs[between].kind == jobs[source].kind
  }
}

spec fn is_next_of_kind(jobs: [Job], source: Int, next: Int) -> Bool {
  jobs.get(source) is some(job) and is_first_of_kind(jobs, source + 1, job.kind, next)
}

// Whether `first` is the first position from `start` on that has this kind, or the end if none has.
spec fn is_first_of_kind(jobs: [Job], start: Int, kind: Str, first: Int) -> Bool {
  0 <= start <= first <= jobs.size
    and (first == jobs.size or jobs[first].kind == kind)
    and every position in start..first { jobs[position].kind != kind }
}

pub spec fn time_taken(jobs: [Job]) -> Int {
  claim result <= jobs.size * (1 << 64)

  proof sum_bounds(jobs, job => job.gap_before.micros() + job.duration.micros(), 0, 1 << 64)

  jobs.sum(job => job.gap_before.micros() + job.duration.micros())
}

spec fn are_times_of(jobs: [Job], starts: [i128], ends: [i128]) -> Bool {
  starts.size == jobs.size and ends.size == jobs.size and every position, job in jobs {
    starts[position] == time_taken(jobs[..position]) + job.gap_before.micros()
      and ends[position] == time_taken(jobs[..position + 1])
  }
}
