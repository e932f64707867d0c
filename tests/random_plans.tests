// Plans for random rules, checked against the slow model and against each other.

import random

import changeover { Conflict, Gap, Job, Rules, plan }
import ./model { Model }
import ./random_rules { in_parts, random_block, random_model, random_wiping }

test "plans and refusals agree with the model" {
  var rng = random.new(1), cleaned_count = 0, refused_count = 0
  has_price = each(false, true)
  for _ in 0..3_000 {
    var model = random_model(edit rng, has_price)
    if not model.check() { refused_count += 1 }
    cleaned_count += model.done.count(steps => steps.size > 0)
  }

  // The random rules have to lead to both outcomes.
  expect cleaned_count > 1_000 and refused_count > 500
}

test "waits between partial cleanings agree with the model" {
  var rng = random.new(4), gaps = List<Gap>()
  for _ in 0..300 {
    given = random_wiping(edit rng)
    var model = copy given
    if model.check() { gaps += plan(given.rules, given.jobs).gaps }
  }

  expect gaps.count(gap => gap.wait > 0) > 500 and gaps.count(gap => gap.steps.size > 0) > 500
}

test "plans and refusals with blocks agree with the model" {
  var rng = random.new(5), waits = List<Gap>()
  is_wiping = each(false, true)
  for _ in 0..if is_wiping { 200 } else { 3_000 } {
    var given = if is_wiping { random_wiping(edit rng) } else { random_model(edit rng, true) }
    given.rules.delay_block = random_block(edit rng)
    var model = copy given
    if model.check() {
      waits += plan(given.rules, given.jobs).gaps.filter(gap => gap.wait > 0)
    }
  }

  expect waits.count(gap => gap.wait_reasons.is_empty()) > 100
  expect waits.count(gap => not gap.wait_reasons.is_empty()) > 100
}

// The gaps of a plan for the first `count` jobs.
fn Model.first_gaps(self, count: Int) -> List<Gap> { plan(@rules, @jobs[..count]).gaps }

// The conflicts that the first `count` jobs are refused for, if they are.
fn Model.first_refusal(self, count: Int) -> List<Conflict> {
  _ = @first_gaps(count) catch problem { return problem.conflicts() else fail problem }
  []
}

test "jobs that are added at the end change nothing about the gaps before them" {
  var rng = random.new(2), compared_count = 0
  (has_price, block) = each((false, 0m), (true, 0m), (true, 100m))
  for _ in 0..3_000 {
    var model = random_model(edit rng, has_price)
    model.rules.delay_block = block
    whole = model.first_gaps(model.jobs.size) catch problem {
      conflicts = problem.conflicts() else fail problem
      refused = conflicts[0].later_job.position
      expect model.first_refusal(refused + 1) == conflicts
      continue
    }

    for count in 0..model.jobs.size { expect model.first_gaps(count) == whole[..count] }
    compared_count += whole.count(gap => gap.steps.size > 0 or gap.wait > 0)
  }

  expect compared_count > 900
}

test "with no price, a block changes no plan or refusal" {
  var rng = random.new(6)
  for _ in 0..1_000 {
    given = random_model(edit rng, false)
    booked = Model { ..given, rules: Rules { ..given.rules, delay_block: random_block(edit rng) } }
    count = given.jobs.size
    expect booked.first_refusal(count) == given.first_refusal(count)
    if given.first_refusal(count) == [] {
      expect booked.first_gaps(count) == given.first_gaps(count)
    }
  }
}

// All the conflicts that a plan or a refusal gives. They're sorted, since no order of residues is
// promised.
fn conflicts_of(rules: Rules, jobs: [Job]) -> List<Conflict> {
  var conflicts = List<Conflict>()
  gaps = plan(rules, jobs).gaps catch problem {
    conflicts.extend(problem.conflicts() else fail problem)
    []
  }

  for gap in gaps {
    conflicts += gap.steps.flat_map(step => step.reasons) + gap.wait_reasons
  }

  conflicts.sorted_by(conflict => conflict.residue[..])
}

test "listing a deposit in parts changes no conflict" {
  var rng = random.new(3), compared_count = 0
  has_price = each(false, true)
  for _ in 0..1_000 {
    model = random_model(edit rng, has_price)
    whole = conflicts_of(model.rules, model.jobs)
    expect conflicts_of(in_parts(model.rules, edit rng), model.jobs) == whole
    compared_count += whole.size
  }

  expect compared_count > 1_000
}
