// Checks plans for random rules against a slow model, which keeps no state between jobs and tries
// every set of steps with every delay.

import random { Rng }

import changeover {
  Amount, Conflict, Cost, DelayPrice, Deposit, Gap, Job, Kind, Linger, Rules, Step, Tolerance, plan,
}

const residues: List<Text> = ["red", "oil", "dust"]
const kind_names: List<Text> = ["a", "b", "c", "d"]

// This is longer than any random deposit lingers, and than all the random steps take.
const long_delay = 16h

// `done[n]` is the steps that were carried out before `jobs[n]`. The next job is `jobs[done.size]`.
// To delay a job, the model makes its `gap_before` longer.
data Model { rules: Rules, jobs: List<Job>, done: List<List<Step>> = [] }

fn Model.reaches(self, source: Int, lingers: Linger, later: Int) -> Bool {
  between = @jobs[source + 1..later]
  match lingers {
    :until_removed => true
    :for_jobs(count) => between.size < count
    :for_time(span) => time_taken(between) + @jobs[later].gap_before < span
  }
}

fn time_taken(jobs: [Job]) -> Duration { jobs.sum(job => job.gap_before + job.duration) }

// How much of what this job left would reach the next job, if nothing were ever cleaned.
fn Model.left_by(self, source: Int, residue: Str) -> Int {
  @rules.kinds[@jobs[source].kind].leaves.sum(deposit => {
    is_still_there = @reaches(source, deposit.lingers, @done.size)
    if is_still_there and deposit.residue == residue { Int(deposit.amount) } else { 0 }
  })
}

fn cleaned(amount: Int, residue: Str, steps: [Step]) -> Int {
  var left = amount
  for step in steps { left = min(left, step.reduces_to.get(residue) else left) }
  left
}

fn Model.amount(self, residue: Str) -> Int {
  var amount = 0
  for source, steps in @done {
    amount = cleaned(amount, residue, steps) + @left_by(source, residue)
  }

  amount
}

// How much would reach the next job if no other job had left any. This follows each unit through
// the gaps since, and a partial cleaning takes those that would go first.
fn Model.left_alone(self, source: Int, residue: Str) -> Int {
  var units = List<Linger>()
  for deposit in @rules.kinds[@jobs[source].kind].leaves {
    if deposit.residue == residue { units.grow_by(deposit.amount, deposit.lingers) }
  }

  units.sort_by(lingers => @gone_by(source, lingers))
  for position in source + 1..@done.size {
    units.retain(lingers => @reaches(source, lingers, position))
    units.remove_range(0, units.size - cleaned(units.size, residue, @done[position]))
  }

  units.count(lingers => @reaches(source, lingers, @done.size))
}

fn Model.main_source(self, residue: Str) -> Int? {
  List.filled_by(@done.size, source => (@left_alone(source, residue), source)).max()?.1
}

fn Model.gone_by(self, source: Int, lingers: Linger) -> Int {
  var later = source + 1
  while later < @jobs.size and @reaches(source, lingers, later) { later += 1 }
  later
}

fn Model.tolerance(self, residue: Str) -> Tolerance {
  kind = @rules.kinds[@jobs[@done.size].kind]
  if kind.tolerates.has(residue) { kind.tolerates[residue] } else { kind.tolerates_others }
}

// The residues that the next job would have too much of, after these steps.
fn Model.too_much_after(self, steps: [Step]) -> List<Text> {
  residues.sorted().filter(
    residue => @tolerance(residue) is :up_to(limit)
      and cleaned(@amount(residue), residue, steps) > limit
  )
}

fn Model.delay_next_job(edit self, delay: Duration) { @jobs[@done.size].gap_before += delay }

fn Model.fits(self, steps: [Step]) -> Bool {
  steps.sum(step => step.duration) <= @jobs[@done.size].gap_before
}

fn Model.delay_cost(self, delay: Duration) -> Int {
  price = @rules.delay_price else return 0
  var periods = 0
  while price.period * periods < delay { periods += 1 }
  periods * price.cost
}

// The least cost, delay and number of steps for the next gap. With no block, all of the random
// times are whole hours, so no other delay could be better.
fn Model.best(self) -> (i128, Duration, Size)? {
  var found = List<(i128, Duration, Size)>(), later = copy self, untried = subsets(@rules.steps)
  unit = if @rules.delay_block > 0s { @rules.delay_block } else { 1h }
  for count in 0..=if @rules.delay_price is none { 0 } else { long_delay / unit + 1 } {
    delay = unit * count

    // Once some steps work, a longer delay could only make them worse.
    untried.retain(steps => {
      if not later.fits(steps) or later.too_much_after(steps).size > 0 { return true }
      found.push((steps.sum(step => i128(step.cost)) + @delay_cost(delay), delay, steps.size))
      false
    })

    later.delay_next_job(unit)
  }

  found.min()
}

fn Model.check_conflicts(self, conflicts: [Conflict], expected_residues: [Text]) {
  expect conflicts.size > 0
  expect conflicts.map(conflict => conflict.residue).sorted() == expected_residues
  for conflict in conflicts {
    residue = conflict.residue
    source = conflict.earlier_job.position
    expect conflict.later_job.position == @done.size
    expect conflict.later_job.name == @jobs[@done.size].name
    expect conflict.earlier_job.name == @jobs[source].name
    expect cleaned(@left_by(source, residue), residue, @done[source + 1..].flat_map(steps => steps))
      > 0
    expect source == @main_source(residue)
    for other in 0..@done.size {
      if @left_alone(other, residue) > conflict.limit {
        expect @left_alone(source, residue) > conflict.limit
      }
    }

    expect conflict.amount == @amount(residue)
    expect @tolerance(residue) == :up_to(conflict.limit)
  }
}

fn subsets(steps: [Step]) -> List<List<Step>> {
  var found: List<List<Step>> = [[]]
  for step in steps { found += found.map(subset => subset + [step]) }
  found
}

// Checks the plan, and carries it out.
fn Model.check_plan(edit self) {
  gaps = plan(@rules, @jobs).gaps
  expect gaps.size == @jobs.size
  for gap in gaps {
    steps = gap.steps.map(chosen => @rules.steps[chosen.position])
    (delay, wait) = (1us * Int(gap.delay), 1us * Int(gap.wait))
    expect gap.steps.map(chosen => chosen.position).is_sorted()
    expect (gap.cost(), delay, steps.size) == @best()
    expect gap.delay_cost() == @delay_cost(delay)
    expect delay - wait == max(0s, steps.sum(step => step.duration) - @jobs[@done.size].gap_before)

    @delay_next_job(delay - wait)
    if @too_much_after(steps).size > 0 {
      @check_conflicts(gap.wait_reasons, @too_much_after(steps))
    } else {
      // Such a wait can only be there to fill out a block.
      expect gap.wait_reasons == [] and (wait == 0s or wait < @rules.delay_block)
    }

    @delay_next_job(wait)
    expect gap.start == (time_taken(@jobs[..@done.size]) + @jobs[@done.size].gap_before).micros()
    expect @fits(steps) and @too_much_after(steps) == []
    for chosen in gap.steps {
      others = steps.filter(step => step.name != chosen.name)
      @check_conflicts(chosen.reasons, @too_much_after(others))
    }

    @done.push(steps)
  }
}

fn Model.check_refusal(edit self, conflicts: [Conflict]) {
  var earlier = Model { rules: @rules, jobs: @jobs[..conflicts[0].later_job.position] }
  earlier.check_plan()
  @done = earlier.done
  @jobs = earlier.jobs + @jobs[@done.size..]
  if @rules.delay_price is not none { @delay_next_job(long_delay) }
  @check_conflicts(conflicts, @too_much_after(@rules.steps))

  // Not even every step in every gap would have been enough.
  @done = List.filled(@done.size, @rules.steps)
  expect @too_much_after(@rules.steps).size == conflicts.size
}

fn random_tolerance(edit rng: Rng) -> Tolerance {
  if rng.below(3) == 0 { :unlimited } else { :up_to(rng.below(8)) }
}

fn random_deposit(edit rng: Rng) -> Deposit {
  lingers: Linger = match rng.below(3) {
    0 => :until_removed
    1 => :for_jobs(rng.below(5))
    else => :for_time(1h * rng.below(8))
  }

  Deposit { residue: residues[rng.below(residues.size)], amount: rng.below(8), lingers }
}

fn random_model(edit rng: Rng, has_price: Bool) -> Model {
  var rules = Rules { residues }
  for name in kind_names {
    var kind = Kind { tolerates_others: random_tolerance(edit rng) }
    kind.leaves = List.filled_by(rng.below(5), _ => random_deposit(edit rng))
    for residue in residues {
      if rng.below(2) == 0 { kind.tolerates[residue] = random_tolerance(edit rng) }
    }

    rules.kinds[name] = kind
  }

  for number in 0..rng.below(6) {
    var step = Step { name: "step {number}", cost: rng.below(5), reduces_to: Map() }
    for residue in residues {
      if rng.below(2) == 0 { step.reduces_to[residue] = rng.below(2) * rng.below(6) }
    }

    rules.steps.push(step)
  }

  jobs = List.filled_by(rng.below(14), number => Job {
    name: "job {number}",
    kind: kind_names[rng.below(kind_names.size)],
    gap_before: 1h * rng.below(3),
    duration: 1h * rng.below(3),
  })

  if has_price {
    rules.delay_price = DelayPrice { cost: rng.below(4), period: 30m * (1 + rng.below(6)) }
    for edit step in rules.steps { step.duration = 1h * rng.below(4) }
  }

  Model { rules, jobs }
}

// A long run of one residue, which fades both ways and can only be partly cleaned.
fn random_wiping(edit rng: Rng) -> Model {
  var rules = Rules { residues, delay_price: DelayPrice { cost: 1 + rng.below(3), period: 1h } }
  for name in kind_names {
    rules.kinds[name] = Kind {
      leaves: [
        Deposit { residue: "oil", amount: rng.below(4), lingers: :for_jobs(rng.below(6)) },
        Deposit { residue: "oil", amount: rng.below(12), lingers: :for_time(1h * rng.below(12)) },
      ],
      tolerates_others: :up_to(4 + rng.below(16)),
    }
  }

  rules.steps = List.filled_by(3, number => Step {
    name: "wipe {number}",
    cost: (3 - number) * 2,
    reduces_to: Map.of_pairs([("oil", 3 + number * 5 + rng.below(4))]),
    duration: 1h * rng.below(2),
  })

  jobs = List.filled_by(25, number => Job {
    name: "job {number}",
    kind: kind_names[rng.below(kind_names.size)],
    duration: 1h * rng.below(2),
  })

  Model { rules, jobs }
}

// Checks the plan or the refusal, and returns whether there was a plan.
fn Model.check(edit self) -> Bool {
  @check_plan() catch problem {
    expect (problem is :unremovable(_)) == (@rules.delay_price is none)
    @check_refusal(problem.conflicts() else fail problem)
    return false
  }

  true
}

test "plans and refusals agree with the model" {
  var rng = random.new(1), cleaned_count = 0, refused_count = 0
  has_price = each(false, true)
  for _ in 0..3_000 {
    var model = random_model(edit rng, has_price)
    if not model.check() { refused_count += 1 }
    cleaned_count += model.done.count(steps => steps.size > 0)
  }

  // The random rules have to lead to both outcomes.
  expect cleaned_count > 1_000 and refused_count > 500
}

test "waits between partial cleanings agree with the model" {
  var rng = random.new(4), gaps = List<Gap>()
  for _ in 0..300 {
    given = random_wiping(edit rng)
    var model = copy given
    if model.check() { gaps += plan(given.rules, given.jobs).gaps }
  }

  expect gaps.count(gap => gap.wait > 0) > 500 and gaps.count(gap => gap.steps.size > 0) > 500
}

// Some blocks are whole hours, like the other times, and most aren't.
fn random_block(edit rng: Rng) -> Duration { 20m * (1 + rng.below(12)) }

test "plans and refusals with blocks agree with the model" {
  var rng = random.new(5), waits = List<Gap>()
  is_wiping = each(false, true)
  for _ in 0..if is_wiping { 200 } else { 3_000 } {
    var given = if is_wiping { random_wiping(edit rng) } else { random_model(edit rng, true) }
    given.rules.delay_block = random_block(edit rng)
    var model = copy given
    if model.check() {
      waits += plan(given.rules, given.jobs).gaps.filter(gap => gap.wait > 0)
    }
  }

  expect waits.count(gap => gap.wait_reasons.is_empty()) > 100
  expect waits.count(gap => not gap.wait_reasons.is_empty()) > 100
}

// The gaps of a plan for the first `count` jobs.
fn Model.first_gaps(self, count: Int) -> List<Gap> { plan(@rules, @jobs[..count]).gaps }

// The conflicts that the first `count` jobs are refused for, if they are.
fn Model.first_refusal(self, count: Int) -> List<Conflict> {
  _ = @first_gaps(count) catch problem { return problem.conflicts() else fail problem }
  []
}

test "jobs that are added at the end change nothing about the gaps before them" {
  var rng = random.new(2), compared_count = 0
  (has_price, block) = each((false, 0m), (true, 0m), (true, 100m))
  for _ in 0..3_000 {
    var model = random_model(edit rng, has_price)
    model.rules.delay_block = block
    whole = model.first_gaps(model.jobs.size) catch problem {
      conflicts = problem.conflicts() else fail problem
      refused = conflicts[0].later_job.position
      expect model.first_refusal(refused + 1) == conflicts
      continue
    }

    for count in 0..model.jobs.size { expect model.first_gaps(count) == whole[..count] }
    compared_count += whole.count(gap => gap.steps.size > 0 or gap.wait > 0)
  }

  expect compared_count > 900
}

test "with no price, a block changes no plan or refusal" {
  var rng = random.new(6)
  for _ in 0..1_000 {
    given = random_model(edit rng, false)
    booked = Model { ..given, rules: Rules { ..given.rules, delay_block: random_block(edit rng) } }
    count = given.jobs.size
    expect booked.first_refusal(count) == given.first_refusal(count)
    if given.first_refusal(count) == [] {
      expect booked.first_gaps(count) == given.first_gaps(count)
    }
  }
}

// The same rules, with each deposit listed in parts of random sizes.
fn in_parts(take rules: Rules, edit rng: Rng) -> Rules {
  for _, edit kind in rules.kinds {
    var parts = List<Deposit>()
    for deposit in kind.leaves {
      var left = deposit.amount
      while left > 0 {
        amount = 1 + rng.below(left)
        parts.push(Deposit { ..deposit, amount })
        left -= amount
      }
    }

    kind.leaves = parts
  }

  rules
}

// All the conflicts that a plan or a refusal gives. They're sorted, since no order of residues is
// promised.
fn conflicts_of(rules: Rules, jobs: [Job]) -> List<Conflict> {
  var conflicts = List<Conflict>()
  gaps = plan(rules, jobs).gaps catch problem {
    conflicts.extend(problem.conflicts() else fail problem)
    []
  }

  for gap in gaps {
    conflicts += gap.steps.flat_map(step => step.reasons) + gap.wait_reasons
  }

  conflicts.sorted_by(conflict => conflict.residue[..])
}

test "listing a deposit in parts changes no conflict" {
  var rng = random.new(3), compared_count = 0
  has_price = each(false, true)
  for _ in 0..1_000 {
    model = random_model(edit rng, has_price)
    whole = conflicts_of(model.rules, model.jobs)
    expect conflicts_of(in_parts(model.rules, edit rng), model.jobs) == whole
    compared_count += whole.size
  }

  expect compared_count > 1_000
}
