// Why the job with the largest share on the line is the main source that meaning.stet defines.

import ./schedule { jobs_end_in_order }
import ../gap { Gap }
import ../line { Line }
import ../meaning {
  after_steps, carried, carried_alone, is_main_source, is_on_schedule, is_source, left_by,
}
import ../rules { Rules, Step }
import ../sizes { max_size }
import ../timeline { Job, Start, is_repeated }

pub proof fn line_has_sources(rules: Rules, jobs: [Job], done: [Gap], line: Line, now: Start) {
  require done.size < jobs.size <= max_size, line.is_at(rules, jobs, done, now)
  claim line.has_sources()

  prove every residue: Text {
    if line.buildup(residue).level.total != 0 { line.buildup(residue).has_source() }
  } by {
    residue_has_source(rules, jobs, done, line, now, residue)
  }
}

proof fn residue_has_source(
  rules: Rules,
  jobs: [Job],
  done: [Gap],
  line: Line,
  now: Start,
  residue: Text,
) {
  require done.size < jobs.size <= max_size, line.is_at(rules, jobs, done, now)
  require line.buildup(residue).level.total != 0, residue.size <= max_size
  claim line.buildup(residue).has_source()

  last_source_leaves_some(rules, jobs, done, residue, done.size, now.time)
  source = last_source(rules, jobs, done, residue, done.size, now.time)
  last_of_kind_stands_in(rules, jobs, done, line, now, source, residue)
}

pub proof fn main_source_is_right(
  rules: Rules,
  jobs: [Job],
  done: [Gap],
  line: Line,
  now: Start,
  source: Size,
  residue: Text,
) {
  spec buildup = line.buildup(residue)

  require done.size < jobs.size <= max_size, line.is_at(rules, jobs, done, now)
  require buildup.is_main_source(source), residue.size <= max_size

  claim is_main_source(rules, jobs, done, now.time, source, residue)
  claim is_source(rules, jobs, done, source, residue, done.size, now.time)

  alone_is_part_of_all(rules, jobs, done, source, residue, done.size, now.time)
  prove every other in 0..done.size {
    (carried_alone(rules, jobs, done, other, residue, done.size, now.time), other)
      <= (buildup.share(source), Int(source))
  } by {
    last_of_kind_stands_in(rules, jobs, done, line, now, other, residue)
  }
}

pub proof fn alone_is_part_of_all(
  rules: Rules,
  jobs: [Job],
  done: [Gap],
  source: Int,
  residue: Str,
  later: Int,
  start: Int,
) {
  spec alone = carried_alone(rules, jobs, done, source, residue, later, start)

  claim 0 <= alone <= carried(rules, jobs, done, residue, later, start)
  claim alone <= left_by(rules, jobs, done, source, residue, later, start)
  claim if alone > 0 { is_source(rules, jobs, done, source, residue, later, start) }

  if done.size == 0 { return }
  last = done.size - 1
  alone_is_part_of_all(rules, jobs, done[..last], source, residue, later, start)
  steps_keep_order(
    rules.steps,
    done[last].positions(),
    residue,
    carried_alone(rules, jobs, done[..last], source, residue, later, start),
    carried(rules, jobs, done[..last], residue, later, start),
  )
}

// The latest job whose deposits of the residue would linger until `later`, or -1 if there's none.
spec fn last_source(
  rules: Rules,
  jobs: [Job],
  done: [Gap],
  residue: Str,
  later: Int,
  start: Int,
) -> Int {
  if done.size == 0 { return -1 }
  last = done.size - 1
  if left_by(rules, jobs, done, last, residue, later, start) > 0 { return last }
  last_source(rules, jobs, done[..last], residue, later, start)
}

proof fn last_source_leaves_some(
  rules: Rules,
  jobs: [Job],
  done: [Gap],
  residue: Str,
  later: Int,
  start: Int,
) {
  spec all = carried(rules, jobs, done, residue, later, start)
  spec source = last_source(rules, jobs, done, residue, later, start)

  claim all >= 0
  claim if all > 0 {
    0 <= source < done.size and carried_alone(rules, jobs, done, source, residue, later, start) > 0
  }

  if done.size == 0 { return }
  last = done.size - 1
  last_source_leaves_some(rules, jobs, done[..last], residue, later, start)
  alone_is_part_of_all(rules, jobs, done[..last], source, residue, later, start)
  steps_keep_order(
    rules.steps,
    done[last].positions(),
    residue,
    carried_alone(rules, jobs, done[..last], source, residue, later, start),
    carried(rules, jobs, done[..last], residue, later, start),
  )
}

// The latest job before `end` that has the same kind as the one at `source`.
spec fn last_of_kind(jobs: [Job], source: Int, end: Int) -> Int {
  decreases end - source

  last = end - 1
  if not 0 <= source < last < jobs.size { return source }
  if jobs[last].kind == jobs[source].kind { last } else { last_of_kind(jobs, source, last) }
}

proof fn last_of_kind_is_last(jobs: [Job], source: Int, end: Int) {
  spec last = last_of_kind(jobs, source, end)

  require 0 <= source < end <= jobs.size
  decreases end - source

  claim source <= last < end and jobs[last].kind == jobs[source].kind
  claim not is_repeated(jobs, last, end)

  if source < end - 1 { last_of_kind_is_last(jobs, source, end - 1) }
}

// The line may have forgotten a job, but it has one that's as late and would leave as much.
proof fn last_of_kind_stands_in(
  rules: Rules,
  jobs: [Job],
  done: [Gap],
  line: Line,
  now: Start,
  source: Int,
  residue: Text,
) {
  spec last = last_of_kind(jobs, source, done.size)

  require 0 <= source < done.size < jobs.size <= max_size, line.is_at(rules, jobs, done, now)
  require residue.size <= max_size

  claim source <= last < done.size
  claim carried_alone(rules, jobs, done, source, residue, done.size, now.time)
    <= line.buildup(residue).share(last)

  last_of_kind_is_last(jobs, source, done.size)
  if source < last {
    repeat_leaves_as_much(rules, jobs, done, source, last, residue, done.size, now.time)
  }
}

// The later of two jobs of one kind has faded no more, and has been through no more cleanings.
proof fn repeat_leaves_as_much(
  rules: Rules,
  jobs: [Job],
  done: [Gap],
  first: Int,
  second: Int,
  residue: Str,
  later: Int,
  start: Int,
) {
  require 0 <= first < second < done.size <= later < jobs.size
  require jobs[first].kind == jobs[second].kind, is_on_schedule(rules, jobs, done)
  claim carried_alone(rules, jobs, done, first, residue, later, start)
    <= carried_alone(rules, jobs, done, second, residue, later, start)

  last = done.size - 1
  alone_is_part_of_all(rules, jobs, done[..last], first, residue, later, start)
  alone_is_part_of_all(rules, jobs, done[..last], second, residue, later, start)
  of_first = carried_alone(rules, jobs, done[..last], first, residue, later, start)
  of_second = carried_alone(rules, jobs, done[..last], second, residue, later, start)
  if second < last {
    repeat_leaves_as_much(rules, jobs, done[..last], first, second, residue, later, start)
    steps_keep_order(rules.steps, done[last].positions(), residue, of_first, of_second)
  } else {
    jobs_end_in_order(rules, jobs, done, first, second)
    steps_keep_order(rules.steps, done[last].positions(), residue, 0, of_second)
  }
}

pub proof fn steps_keep_order(
  steps: [Step],
  positions: [Size],
  residue: Str,
  less: Int,
  more: Int,
) {
  spec left = after_steps(steps, positions, residue, less)
  spec leaves_some = after_steps(steps, positions, residue, 1) > 0

  require 0 <= less <= more

  claim 0 <= left <= after_steps(steps, positions, residue, more)
  claim (left > 0) == (less > 0 and leaves_some)
  claim (after_steps(steps, positions, residue, more) > 0) == (more > 0 and leaves_some)

  if positions.size > 0 {
    steps_keep_order(steps, positions[..positions.size - 1], residue, less, more)
  }
}

// After the same steps, the main source is the same whatever jobs come after the next one.
pub proof fn later_jobs_change_no_source(
  rules: Rules,
  jobs: [Job],
  done: [Gap],
  start: Int,
  source: Int,
  residue: Str,
) {
  require done.size < jobs.size
  claim is_main_source(rules, jobs, done, start, source, residue)
    == is_main_source(rules, jobs[..done.size + 1], done, start, source, residue)
}
