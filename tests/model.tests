// A slow model of the rules, which checks the planner's answers. It keeps no state between jobs and
// tries every set of steps with every delay. It's written from the spec, and must share no code
// with the planner or with src/meaning.stet.

import changeover { Conflict, Job, Linger, Rules, Step, Tolerance, plan }

// This is longer than any deposit in random_rules.tests lingers, and than all its steps take.
const long_delay = 16h

// `done[n]` is the steps that were carried out before `jobs[n]`. The next job is `jobs[done.size]`.
// To delay a job, the model makes its `gap_before` longer.
pub data Model { rules: Rules, jobs: List<Job>, done: List<List<Step>> = [] }

fn Model.reaches(self, source: Int, lingers: Linger, later: Int) -> Bool {
  between = @jobs[source + 1..later]
  match lingers {
    :until_removed => true
    :for_jobs(count) => between.size < count
    :for_time(span) => time_taken(between) + @jobs[later].gap_before < span
  }
}

fn time_taken(jobs: [Job]) -> Duration { jobs.sum(job => job.gap_before + job.duration) }

// How much of what this job left would reach the next job, if nothing were ever cleaned.
fn Model.left_by(self, source: Int, residue: Str) -> Int {
  @rules.kinds[@jobs[source].kind].leaves.sum(deposit => {
    is_still_there = @reaches(source, deposit.lingers, @done.size)
    if is_still_there and deposit.residue == residue { Int(deposit.amount) } else { 0 }
  })
}

fn cleaned(amount: Int, residue: Str, steps: [Step]) -> Int {
  var left = amount
  for step in steps { left = min(left, step.reduces_to.get(residue) else left) }
  left
}

fn Model.amount(self, residue: Str) -> Int {
  var amount = 0
  for source, steps in @done {
    amount = cleaned(amount, residue, steps) + @left_by(source, residue)
  }

  amount
}

// How much would reach the next job if no other job had left any. This follows each unit through
// the gaps since, and a partial cleaning takes those that would go first.
fn Model.left_alone(self, source: Int, residue: Str) -> Int {
  var units = List<Linger>()
  for deposit in @rules.kinds[@jobs[source].kind].leaves {
    if deposit.residue == residue { units.grow_by(deposit.amount, deposit.lingers) }
  }

  units.sort_by(lingers => @gone_by(source, lingers))
  for position in source + 1..@done.size {
    units.retain(lingers => @reaches(source, lingers, position))
    units.remove_range(0, units.size - cleaned(units.size, residue, @done[position]))
  }

  units.count(lingers => @reaches(source, lingers, @done.size))
}

fn Model.main_source(self, residue: Str) -> Int? {
  List.filled_by(@done.size, source => (@left_alone(source, residue), source)).max()?.1
}

fn Model.gone_by(self, source: Int, lingers: Linger) -> Int {
  var later = source + 1
  while later < @jobs.size and @reaches(source, lingers, later) { later += 1 }
  later
}

fn Model.tolerance(self, residue: Str) -> Tolerance {
  kind = @rules.kinds[@jobs[@done.size].kind]
  if kind.tolerates.has(residue) { kind.tolerates[residue] } else { kind.tolerates_others }
}

// The residues that the next job would have too much of, after these steps.
fn Model.too_much_after(self, steps: [Step]) -> List<Text> {
  @rules.residues.sorted().filter(
    residue => @tolerance(residue) is :up_to(limit)
      and cleaned(@amount(residue), residue, steps) > limit
  )
}

fn Model.delay_next_job(edit self, delay: Duration) { @jobs[@done.size].gap_before += delay }

fn Model.fits(self, steps: [Step]) -> Bool {
  steps.sum(step => step.duration) <= @jobs[@done.size].gap_before
}

fn Model.delay_cost(self, delay: Duration) -> Int {
  price = @rules.delay_price else return 0
  var periods = 0
  while price.period * periods < delay { periods += 1 }
  periods * price.cost
}

// The least cost, delay and number of steps for the next gap. With no block, all of the random
// times are whole hours, so no other delay could be better.
fn Model.best(self) -> (i128, Duration, Size)? {
  var found = List<(i128, Duration, Size)>(), later = copy self, untried = subsets(@rules.steps)
  unit = if @rules.delay_block > 0s { @rules.delay_block } else { 1h }
  for count in 0..=if @rules.delay_price is none { 0 } else { long_delay / unit + 1 } {
    delay = unit * count

    // Once some steps work, a longer delay could only make them worse.
    untried.retain(steps => {
      if not later.fits(steps) or later.too_much_after(steps).size > 0 { return true }
      found.push((steps.sum(step => i128(step.cost)) + @delay_cost(delay), delay, steps.size))
      false
    })

    later.delay_next_job(unit)
  }

  found.min()
}

fn Model.check_conflicts(self, conflicts: [Conflict], expected_residues: [Text]) {
  expect conflicts.size > 0
  expect conflicts.map(conflict => conflict.residue).sorted() == expected_residues
  for conflict in conflicts {
    residue = conflict.residue
    source = conflict.earlier_job.position
    expect conflict.later_job.position == @done.size
    expect conflict.later_job.name == @jobs[@done.size].name
    expect conflict.earlier_job.name == @jobs[source].name
    expect cleaned(@left_by(source, residue), residue, @done[source + 1..].flat_map(steps => steps))
      > 0
    expect source == @main_source(residue)
    for other in 0..@done.size {
      if @left_alone(other, residue) > conflict.limit {
        expect @left_alone(source, residue) > conflict.limit
      }
    }

    expect conflict.amount == @amount(residue)
    expect @tolerance(residue) == :up_to(conflict.limit)
  }
}

fn subsets(steps: [Step]) -> List<List<Step>> {
  var found: List<List<Step>> = [[]]
  for step in steps { found += found.map(subset => subset + [step]) }
  found
}

// Checks the plan, and carries it out.
fn Model.check_plan(edit self) {
  gaps = plan(@rules, @jobs).gaps
  expect gaps.size == @jobs.size
  for gap in gaps {
    steps = gap.steps.map(chosen => @rules.steps[chosen.position])
    (delay, wait) = (1us * Int(gap.delay), 1us * Int(gap.wait))
    expect gap.steps.map(chosen => chosen.position).is_sorted()
    expect (gap.cost(), delay, steps.size) == @best()
    expect gap.delay_cost() == @delay_cost(delay)
    expect delay - wait == max(0s, steps.sum(step => step.duration) - @jobs[@done.size].gap_before)

    @delay_next_job(delay - wait)
    if @too_much_after(steps).size > 0 {
      @check_conflicts(gap.wait_reasons, @too_much_after(steps))
    } else {
      // Such a wait can only be there to fill out a block.
      expect gap.wait_reasons == [] and (wait == 0s or wait < @rules.delay_block)
    }

    @delay_next_job(wait)
    expect gap.start == (time_taken(@jobs[..@done.size]) + @jobs[@done.size].gap_before).micros()
    expect @fits(steps) and @too_much_after(steps) == []
    for chosen in gap.steps {
      others = steps.filter(step => step.name != chosen.name)
      @check_conflicts(chosen.reasons, @too_much_after(others))
    }

    @done.push(steps)
  }
}

fn Model.check_refusal(edit self, conflicts: [Conflict]) {
  var earlier = Model { rules: @rules, jobs: @jobs[..conflicts[0].later_job.position] }
  earlier.check_plan()
  @done = earlier.done
  @jobs = earlier.jobs + @jobs[@done.size..]
  if @rules.delay_price is not none { @delay_next_job(long_delay) }
  @check_conflicts(conflicts, @too_much_after(@rules.steps))

  // Not even every step in every gap would have been enough.
  @done = List.filled(@done.size, @rules.steps)
  expect @too_much_after(@rules.steps).size == conflicts.size
}

// Checks the plan or the refusal, and returns whether there was a plan.
pub fn Model.check(edit self) -> Bool {
  @check_plan() catch problem {
    expect (problem is :unremovable(_)) == (@rules.delay_price is none)
    @check_refusal(problem.conflicts() else fail problem)
    return false
  }

  true
}
