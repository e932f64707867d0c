// All the residues that are on the line between two jobs.

import ./buildup { Buildup }
import ./gap { Conflict, Gap, JobRef }
import ./meaning { after_steps, carried, carried_alone, lingering, tolerance }
import ./overflow { sum_is_too_large }
import ./rules { Amount, Deposit, Rules, Step }
import ./timeline {
  Job, Micros, Start, Timeline, could_happen, is_repeated, latest_time, time_taken,
}

pub type Line { buildups: Map<Text, Buildup> }

pub fn Line.clean() -> Line { Line { buildups: Map() } }

// Adds what the job at `position` leaves behind, as it ends.
pub fn Line.run_job(
  edit self,
  position: Size,
  ended: Micros,
  leaves: [Deposit],
  times: Timeline,
  can_delay: Bool,
) {
  proved require position < times.jobs.size, @is_from_before(position)
  proved require ended <= latest_time, can_delay or ended == time_taken(times.jobs[..position + 1])
  claim before sum_is_too_large() { can_delay }
  claim @is_from_before(position + 1)
  claim @has_gained(old self, leaves, times.jobs, position, ended, can_delay)

  // A later job of the same kind would leave at least as much by itself, so once one has run, this
  // one can't be named. Forgetting it then keeps the shares from growing with the sequence.
  forgotten_by = times.repeated_by(position)
  for at, deposit in leaves {
    invariant every residue: Text { @buildup(residue).is_open_to(position) }
    invariant @has_gained(old self, leaves[..at], times.jobs, position, ended, can_delay)

    expiry = times.expiry(position, ended, deposit.lingers, can_delay)
    edit buildup = @buildups.get_or_insert(deposit.residue, Buildup())
    buildup.add(position, deposit.amount, expiry, forgotten_by)
  }
}

// Drops what's gone by `now`.
pub fn Line.fade_to(edit self, now: Start) {
  claim every residue: Text { @buildup(residue).is_faded((old self).buildup(residue), now) }

  // Every later job and step looks through the line, so it holds no residue that's gone.
  claim every _, buildup in @buildups { buildup.level.total > 0 }

  for _, edit buildup in @buildups { buildup.fade_to(now) }
  @buildups.retain((_, buildup) => buildup.level.total > 0)
}

// Carries out the gap before the job at `position`.
pub fn Line.carry_out(edit self, gap: Gap, steps: [Step], position: Size) {
  proved require gap.steps.all(chosen => chosen.position < steps.size), @is_from_before(position)
  claim @is_cleaned(old self, steps, gap.positions()) and @is_from_before(position)

  for at, chosen in gap.steps {
    invariant @is_cleaned(old self, steps, gap.positions()[..at]) and @is_from_before(position)

    @apply(steps[chosen.position], position)
  }
}

fn Line.apply(edit self, step: Step, position: Size) {
  proved require @is_from_before(position)
  claim @is_from_before(position)
  claim every residue: Text {
    is_applied(step, residue, (old self).buildup(residue), @buildup(residue))
  }

  // Either the line or the step may have far more residues, so this goes through the smaller.
  if @buildups.size < step.reduces_to.size {
    for residue, edit buildup in @buildups {
      if step.reduces_to.get(residue) is some(limit) { buildup.reduce_to(limit, position) }
    }

    return
  }

  for residue, limit in step.reduces_to {
    invariant @is_from_before(position)
    invariant every other: Text {
      if _rest.has(other) {
        identical(@buildup(other), (old self).buildup(other))
      } else {
        is_applied(step, other, (old self).buildup(other), @buildup(other))
      }
    }

    if edit @buildups.get(residue) is some(buildup) { buildup.reduce_to(limit, position) }
  }
}

// Returns what would stop the job at `later` from starting now.
pub fn Line.conflicts(self, rules: Rules, jobs: [Job], later: Size) -> List<Conflict> {
  proved require later < jobs.size, rules.kinds.has(jobs[later].kind), @is_from_before(later)
  proved require @has_sources()
  claim result.all_distinct(conflict => conflict.residue)
  claim every conflict in result { @has_conflict(rules, jobs, later, conflict) }
  claim every residue: Text {
    if @has_too_much(rules, jobs, later, residue) {
      result.any(conflict => conflict.residue == residue)
    }
  }

  kind = rules.kinds[jobs[later].kind]
  var conflicts = List<Conflict>()
  for residue, buildup in @buildups {
    invariant conflicts.all_distinct(conflict => conflict.residue)
    invariant conflicts.all(conflict => not _rest.has(conflict.residue))
    invariant every other: Text {
      if @has_too_much(rules, jobs, later, other) {
        _rest.has(other) or conflicts.any(conflict => conflict.residue == other)
      }
    }

    if kind.tolerance_of(residue) is :up_to(limit) and buildup.level.total > limit {
      conflicts.push(Conflict {
        residue,
        earlier_job: job_ref(jobs, buildup.main_source()),
        later_job: job_ref(jobs, later),
        amount: buildup.level.total,
        limit,
      })
    }
  }

  conflicts
}

// Returns the first time at which the next job would meet no more than `limit` of a residue, or
// none if no wait would be enough.
pub fn Line.falls_to(self, residue: Str, limit: Amount) -> Micros? {
  proved require limit < @buildup(residue).level.total
  claim @buildup(residue).level.reaches_limit_at(limit, result)

  @buildups[residue].level.falls_to(limit)
}

fn job_ref(jobs: [Job], position: Size) -> JobRef { JobRef { position, name: jobs[position].name } }

// The claims above are written in terms of these definitions.

pub spec fn Line.buildup(self, residue: Str) -> Buildup { @buildups.get(residue) else Buildup() }

pub spec fn Line.is_from_before(self, position: Int) -> Bool {
  every residue: Text { @buildup(residue).is_from_before(position) }
}

pub spec fn Line.has_sources(self) -> Bool {
  every residue: Text {
    @buildup(residue).level.total == 0 or @buildup(residue).has_source()
  }
}

pub spec fn Line.has_gained(
  self,
  before: Line,
  leaves: [Deposit],
  jobs: [Job],
  position: Int,
  ended: Int,
  can_delay: Bool,
) -> Bool {
  every residue: Text {
    every later: Start {
      if position < later.position and could_happen(jobs, later, can_delay) {
        @buildup(residue).has_gained(
          before.buildup(residue),
          later,
          position,
          lingering(leaves, residue, later.position - position, later.time - ended),
          is_repeated(jobs, position, later.position),
        )
      }
    }
  }
}

pub spec fn Line.is_cleaned(self, before: Line, steps: [Step], positions: [Size]) -> Bool {
  every residue: Text {
    every later: Start {
      @buildup(residue).amount_at(later)
          == after_steps(steps, positions, residue, before.buildup(residue).amount_at(later))
        and every source: Size {
          @buildup(residue).share_at(source, later) == after_steps(
            steps,
            positions,
            residue,
            before.buildup(residue).share_at(source, later),
          )
        }
    }
  }
}

spec fn is_applied(step: Step, residue: Str, before: Buildup, after: Buildup) -> Bool {
  limit = step.reduces_to.get(residue) else return identical(after, before)
  after.is_reduced(before, limit)
}

pub spec fn Line.has_too_much(self, rules: Rules, jobs: [Job], later: Int, residue: Str) -> Bool {
  tolerance(rules, jobs, later, residue) is :up_to(limit) and @buildup(residue).level.total > limit
}

pub spec fn Line.has_conflict(
  self,
  rules: Rules,
  jobs: [Job],
  later: Int,
  conflict: Conflict,
) -> Bool {
  buildup = @buildup(conflict.residue)
  meaning.is_named_rightly(jobs, conflict.earlier_job)
    and meaning.is_named_rightly(jobs, conflict.later_job)
    and conflict.later_job.position == later
    and buildup.is_main_source(conflict.earlier_job.position)
    and tolerance(rules, jobs, later, conflict.residue) == :up_to(conflict.limit)
    and conflict.amount == buildup.level.total
    and conflict.amount > conflict.limit
}

// Whether the line holds just what the next job would meet, if it started now.
pub spec fn Line.is_at(self, rules: Rules, jobs: [Job], done: [Gap], now: Start) -> Bool {
  now.position == done.size
    and meaning.is_on_schedule(rules, jobs, done)
    and could_happen(jobs, now, rules.can_delay())
    and @follows(rules, jobs, done, now.time)
    and every residue: Text { @buildup(residue).is_current(now) }
}

// Whether the line holds just what the rules say that it does, after these gaps and their jobs, for
// any start from the time `now` on.
pub spec fn Line.follows(self, rules: Rules, jobs: [Job], done: [Gap], now: Int) -> Bool {
  @is_from_before(done.size) and every residue: Text {
    every later: Start {
      if is_ahead(rules, jobs, done.size, now, later) {
        is_right_at(@buildup(residue), rules, jobs, done, residue, later)
      }
    }
  }
}

pub spec fn is_ahead(rules: Rules, jobs: [Job], next: Int, now: Int, later: Start) -> Bool {
  later.position >= next and later.time >= now and could_happen(jobs, later, rules.can_delay())
}

pub spec fn is_right_at(
  buildup: Buildup,
  rules: Rules,
  jobs: [Job],
  done: [Gap],
  residue: Str,
  later: Start,
) -> Bool {
  buildup.amount_at(later) == carried(rules, jobs, done, residue, later.position, later.time)
    and every source: Size {
      share = buildup.share_at(source, later)
      alone = carried_alone(rules, jobs, done, source, residue, later.position, later.time)
      share == alone or (is_repeated(jobs, source, later.position) and 0 <= share < alone)
    }
}
