// The order in which a partial cleaning takes deposits, for claims to use. It shares no code with
// the planner.

import ./rules { Linger }
import ./timeline { Job, reaches, time_taken }

// Each deposit of each job has a rank of its own. Ranks are compared field by field, and a partial
// cleaning leaves the highest.
pub spec data Rank { gone_by: Int, tier: Int, end: Int, source: Int, listed_at: Int }

// The rank of the deposit at `leaves[listed_at]` of the job at `source`.
pub spec fn rank_of(jobs: [Job], source: Int, listed_at: Int, lingers: Linger) -> Rank {
  next = source + 1
  gone_by = next + range_list(next, jobs.size).count(later => reaches(jobs, source, lingers, later))
  ended = if 0 <= source < jobs.size { time_taken(jobs[..next]) } else { 0 }
  match lingers {
    :for_time(span) => Rank { gone_by, tier: 0, end: ended + span.micros(), source, listed_at }
    :for_jobs(count) => Rank { gone_by, tier: 1, end: next + count, source, listed_at }
    :until_removed => Rank { gone_by, tier: 2, end: 0, source, listed_at }
  }
}

pub spec fn Rank.is_at_least(self, other: Rank) -> Bool {
  (@gone_by, @tier, @end, @source, @listed_at)
    >= (other.gone_by, other.tier, other.end, other.source, other.listed_at)
}

// The lowest rank above this one.
pub spec fn Rank.next(self) -> Rank { Rank { ..self, listed_at: @listed_at + 1 } }
