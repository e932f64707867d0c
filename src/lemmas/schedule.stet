// What follows from jobs starting no sooner than they're due, and from time passing.

import ./sources { steps_keep_order }
import ../gap { Gap }
import ../meaning { carried, due, end_of, is_on_schedule, last_chance, left_by, may_start }
import ../rules { DelayPrice, Rules }
import ../slot { price_of_delay }
import ../timeline { Job, latest_time, time_taken }

pub proof fn unpriced_jobs_are_on_time(rules: Rules, jobs: [Job], done: [Gap], count: Int) {
  require 0 <= count <= done.size <= jobs.size, is_on_schedule(rules, jobs, done)
  decreases count
  claim rules.delay_price is not none or end_of(jobs, done, count - 1) == time_taken(jobs[..count])

  if count == 0 { return }
  unpriced_jobs_are_on_time(rules, jobs, done, count - 1)
}

pub proof fn jobs_end_in_order(rules: Rules, jobs: [Job], done: [Gap], first: Int, second: Int) {
  require 0 <= first <= second < done.size <= jobs.size, is_on_schedule(rules, jobs, done)
  decreases second
  claim end_of(jobs, done, first) <= end_of(jobs, done, second)

  if first == second { return }
  jobs_end_in_order(rules, jobs, done, first, second - 1)
}

pub proof fn waiting_adds_nothing(
  rules: Rules,
  jobs: [Job],
  done: [Gap],
  residue: Str,
  later: Int,
  sooner: Int,
  start: Int,
) {
  require sooner <= start
  claim 0
    <= carried(rules, jobs, done, residue, later, start)
    <= carried(rules, jobs, done, residue, later, sooner)

  if done.size == 0 { return }
  last = done.size - 1
  waiting_adds_nothing(rules, jobs, done[..last], residue, later, sooner, start)
  steps_keep_order(
    rules.steps,
    done[last].positions(),
    residue,
    carried(rules, jobs, done[..last], residue, later, start),
    carried(rules, jobs, done[..last], residue, later, sooner),
  )
}

// What lingers until a job's last chance would reach it on any schedule.
pub proof fn last_chance_meets_least(
  rules: Rules,
  jobs: [Job],
  done: [Gap],
  other: [Gap],
  start: Int,
  source: Int,
  residue: Str,
) {
  require 0 <= source < done.size < jobs.size, other.size == done.size
  require is_on_schedule(rules, jobs, done), due(jobs, done) <= latest_time
  require is_on_schedule(rules, jobs, other), may_start(rules, jobs, other, start)
  claim left_by(rules, jobs, done, source, residue, done.size, last_chance(rules, jobs, done))
    <= left_by(rules, jobs, other, source, residue, done.size, start)

  if rules.delay_price is none {
    unpriced_jobs_are_on_time(rules, jobs, done, source + 1)
    unpriced_jobs_are_on_time(rules, jobs, other, source + 1)
    unpriced_jobs_are_on_time(rules, jobs, done, done.size)
    unpriced_jobs_are_on_time(rules, jobs, other, done.size)
  } else {
    jobs_end_in_order(rules, jobs, done, source, done.size - 1)
  }
}

pub proof fn longer_costs_no_less(price: DelayPrice?, shorter: Int, longer: Int) {
  claim if shorter <= longer {
    price_of_delay(price, shorter) <= price_of_delay(price, longer)
  }
}
