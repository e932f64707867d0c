// Gaps with many conflicts that are linked by shared steps, which have to be planned quickly
// however the rules are listed.

import random { Rng }
import tasks

import changeover { Amount, Cost, Plan, Rules, Step, plan }
import ./pipes { Flush, Pipe, numbers_below, pipe_of, standard_flush }

fn Pipe.planned(self) -> Plan {
  (rules, jobs) = (@rules(), @jobs())
  tasks.isolated(limits: tasks.Limits { cpu: :total(5s) }, () => plan(rules, jobs))
}

fn Pipe.chosen(self, planned: Plan) -> List<Flush> {
  planned.gaps[1].steps.map(step => @flushes[step.position])
}

// Gives how many flushes of each length are chosen, the times in minutes, and the cost.
fn Pipe.outline(self) -> Text {
  planned = @planned()
  lengths = @chosen(planned).map(flush => flush.length).sorted()
  counts = lengths.chunks_by(length => length).map(same => "{same.size} of {same[0]}")
  "{counts.join(", ")}, delay {planned.gaps[1].delay / 1m.micros()},"
    + " wait {planned.gaps[1].wait / 1m.micros()}, cost {planned.cost()}"
}

// Each of 30 sections has a slow step and a quick one, and a strip down is listed among them.
fn with_strip_down(cost: Cost, position: Int) -> Pipe {
  var pipe = Pipe { sections: numbers_below(30), flushes: [] }
  for first in 0..30 {
    pipe.flushes.push(Flush { first, length: 1, cost: 2, minutes: 10 })
    pipe.flushes.push(Flush { first, length: 1, cost: 8, minutes: 2 })
  }

  pipe.flushes.insert(position, Flush { first: 0, length: 30, cost, minutes: 240 })
  pipe
}

test "a dear strip down is passed over, wherever it's listed" {
  pipe = Pipe { ..with_strip_down(1_000, each(60, 59, 30, 0)), block: each(0m, 15m) }
  expect pipe.outline() == "30 of 1, delay 60, wait 0, cost 300"
}

test "a cheap strip down is the only step, wherever it's listed" {
  expect with_strip_down(50, each(60, 59, 30, 0)).outline()
    == "1 of 30, delay 240, wait 0, cost 290"
}

// The least cost, delay in minutes and number of steps, worked out along the pipe. For each number
// of sections from its start, and each time, this keeps the best way to clean just those or more.
fn Pipe.best(self) -> (Int, Int, Int)? {
  var ways = List.filled(@sections.size + 1, Map<Int, (Int, Int)>())
  ways[0][0] = (0, 0)
  for clean in 0..@sections.size {
    for flush in @flushes.filter(flush => flush.first <= clean < flush.first + flush.length) {
      for minutes, (cost, count) in copy ways[clean] {
        way = (cost + flush.cost, count + 1)
        edit known = ways[flush.first + flush.length].get_or_insert(minutes + flush.minutes, way)
        known = min(known, way)
      }
    }
  }

  ways[@sections.size]
    .map((minutes, (cost, count)) => {
      delay = max(0, minutes - @gap / 1m).round_up(max(1, @block / 1m))
      (cost + delay * (@price?.cost else 0), delay, count)
    })
    .min()
}

// Lists the steps from the narrowest, from the broadest and at random, each time with the deposits
// in order, in every third place and at random.
fn Pipe.check_in_many_orders(self, edit rng: Rng) {
  best = @best() else panic("every section has a flush")
  var shuffled = copy self
  rng.shuffle(edit shuffled.flushes)
  rng.shuffle(edit shuffled.sections)
  narrowest_first = @flushes.sorted_by(flush => flush.length)
  for flushes in [narrowest_first, narrowest_first.reversed(), shuffled.flushes] {
    for sections in [@sections, @sections.sorted_by(section => section % 3), shuffled.sections] {
      planned = Pipe { ..self, flushes, sections }.planned()
      gap = planned.gaps[1]
      expect (Int(planned.cost()), Int(gap.delay / 1m.micros()), gap.steps.size) == best
    }
  }
}

// Dearer flushes tend to be quicker, so that few can be ruled out.
fn random_flush(edit rng: Rng, first: Int, length: Int) -> Flush {
  effort = rng.below(4)
  Flush {
    first,
    length,
    cost: length * (2 + effort),
    minutes: length * (5 - effort) + rng.below(2),
  }
}

fn Pipe.draw_gap_and_block(edit self, edit rng: Rng) {
  @gap = 1m * (rng.below(2) * rng.below(100))
  @block = 15m * rng.below(2)
}

test "small groups that only broad steps link are planned quickly in any order" {
  var rng = random.new(each(0..10)), pipe = Pipe { sections: numbers_below(36), flushes: [] }
  size = 1 + rng.below(3)
  for first in 0..36 {
    for length in 1..=size - first % size {
      for _ in 0..2 { pipe.flushes.push(random_flush(edit rng, first, length)) }
    }
  }

  // Each broad step cleans all of the sections, or all but a few at either end.
  for _ in 0..=rng.below(3) {
    first = rng.below(2) * rng.below(6)
    length = 36 - first - rng.below(2) * rng.below(6)
    pipe.flushes.push(Flush { first, length, cost: rng.below(300), minutes: rng.below(300) })
  }

  pipe.draw_gap_and_block(edit rng)
  pipe.check_in_many_orders(edit rng)
}

test "a chain whose deposits are out of order gets every second step" {
  pipe = Pipe {
    sections: numbers_below(100).sorted_by(section => section % 3),
    flushes: List.filled_by(99, first => Flush { first, length: 2, cost: 1 }),
    price: none,
  }

  planned = pipe.planned()
  expect pipe.chosen(planned).map(flush => flush.first) == List.filled_by(50, n => n * 2)
  expect planned.cost() == 50
}

test "with no price, long pipes are planned quickly in any order" {
  var rng = random.new(each(0..10))
  longest = 2 + rng.below(3)
  spread = 1 + rng.below(2) * 3
  var pipe = pipe_of(100 + rng.below(20), 1 + rng.below(longest), longest, (first, length) => {
    Flush { first, length, cost: length + rng.below(spread) }
  })

  pipe.price = none
  pipe.check_in_many_orders(edit rng)
}

test "a pipe gets mostly flushes of three sections, with or without a gap and a block" {
  pipe = pipe_of(34, 1, 4, standard_flush)
  expect pipe.outline() == "10 of 3, 1 of 4, delay 89, wait 0, cost 250"
  expect Pipe { ..pipe, gap: 60m, block: 15m }.outline()
    == "10 of 3, 1 of 4, delay 30, wait 1, cost 191"
}

test "a gap that's a minute short gets the same steps, and a delay" {
  var pipe =
    pipe_of(40, 1, 2, (first, n) => Flush { first, length: n, cost: 2 * n, minutes: 10 * n })
  pipe.flushes.sort_by(flush => flush.length)
  expect Pipe { ..pipe, gap: 400m }.outline() == "20 of 2, delay 0, wait 0, cost 80"
  expect Pipe { ..pipe, gap: 399m }.outline() == "20 of 2, delay 1, wait 0, cost 81"
}

test "with a price, pipes are planned quickly in any order" {
  var rng = random.new(each(0..10))
  longest = 2 + rng.below(3)

  // If every flush costs and takes the same for each section, all that fit exactly will tie.
  is_even = rng.below(2) == 0
  var pipe = pipe_of(34 + rng.below(7), 1 + rng.below(2), longest, (first, length) => {
    if is_even {
      Flush { first, length, cost: 2 * length, minutes: 10 * length }
    } else {
      random_flush(edit rng, first, length)
    }
  })

  if rng.below(2) == 0 {
    pipe.flushes.push(Flush { first: 0, length: pipe.sections.size, cost: 500, minutes: 60 })
  }

  pipe.draw_gap_and_block(edit rng)
  pipe.check_in_many_orders(edit rng)
}

// Nine sections, with a flush for each two neighbors.
fn short_chain(cost: Cost, minutes: Int) -> Pipe {
  pipe_of(9, 2, 2, (first, length) => Flush { first, length, cost, minutes })
}

// The chain's rules, with one more flush that joins its ends.
fn Pipe.as_ring(self) -> Rules {
  var rules = @rules()
  ends = Map<Text, Amount>.of_pairs([("r0", 0), ("r{@sections.size - 1}", 0)])
  rules.steps.push(Step { ..rules.steps[0], name: "flush the ends", reduces_to: ends })
  rules
}

test "a ring of nine takes five steps, with or without a price" {
  unpriced = Pipe { ..short_chain(cost: 1, minutes: 0), price: none }
  prompt = plan(unpriced.as_ring(), unpriced.jobs())
  expect (prompt.gaps[1].steps.size, prompt.cost()) == (5, 5)

  priced = Pipe { ..short_chain(cost: 1, minutes: 10), gap: 20m }
  delayed = plan(priced.as_ring(), priced.jobs())
  expect (delayed.gaps[1].steps.size, delayed.cost()) == (5, 35)
  expect delayed.gaps[1].delay == 30m.micros()
}

test "the end of a chain is waited out only if that's cheaper than one more step" {
  chain = short_chain(cost: 10, minutes: 5)
  var rules = chain.rules()
  rules.kinds["paint"].leaves[8].lingers = :for_time(25m)
  waited = plan(rules, chain.jobs())
  expect chain.chosen(waited).map(flush => flush.first) == [0, 2, 4, 6]
  expect waited.gaps[1].delay == 25m.micros() and waited.gaps[1].wait == 5m.micros()
  expect waited.gaps[1].wait_reasons.map(reason => reason.residue) == ["r8"]
  expect waited.cost() == 65

  rules.kinds["paint"].leaves[8].lingers = :for_time(40m)
  flushed = plan(rules, chain.jobs())
  expect (flushed.gaps[1].steps.size, flushed.cost()) == (5, 75)
  expect flushed.gaps[1].delay == 25m.micros() and flushed.gaps[1].wait == 0
}
