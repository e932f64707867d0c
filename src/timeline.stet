// A fixed sequence of jobs, and how far along it a deposit reaches.

import ./rules { Linger, Span }

// The two times only matter to deposits that linger `for_time`. If they're left out, no time
// passes, so such a deposit never fades.
pub data Job {
  // What a plan calls this job. It needn't be unique, since a plan also gives its position.
  name: Text,
  // A key of `Rules.kinds`.
  kind: Text,
  // The time from the end of the previous job to the start of this one, including any steps.
  gap_before: Span = 0s,
  duration: Span = 0s,
}

// When each job starts and ends, in microseconds. These aren't Durations, whose sums are clamped.
pub type Timeline { starts: List<i128>, ends: List<i128> }

pub fn Timeline.new(jobs: [Job]) -> Timeline {
  var starts = List<i128>(), ends = List<i128>(), now: i128 = 0
  for job in jobs {
    now += job.gap_before.micros()
    starts.push(now)
    now += job.duration.micros()
    ends.push(now)
  }

  Timeline { starts, ends }
}

// Returns the position of the first job after `source` that its deposit doesn't reach, or the
// number of jobs if it reaches them all.
pub fn Timeline.gone_by(self, source: Size, lingers: Linger) -> Size {
  require source < @ends.size

  next = source + 1
  match lingers {
    :until_removed => @starts.size
    :for_jobs(count) => next + min(count, @starts.size - next)
    :for_time(span) => {
      fades_at = @ends[source] + span.micros()
      next + @starts[next..].partition_point(start => start < fades_at)
    }
  }
}
