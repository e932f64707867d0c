// Gaps with many conflicts that are linked by shared steps, which have to be planned quickly
// however the rules are listed.

import tasks

import changeover { Amount, Cost, DelayPrice, Deposit, Job, Kind, Plan, Rules, Span, Step, plan }

const one_a_minute = DelayPrice { cost: 1, period: 1m }

// A step that cleans `length` neighboring sections.
data Flush { first: Int, length: Int, cost: Cost, minutes: Int = 0 }

// A job leaves a residue in each of the sections, in this order, and the next tolerates none.
data Pipe {
  sections: List<Int>,
  flushes: List<Flush>,
  price: DelayPrice? = one_a_minute,
  gap: Span = 0m,
  block: Span = 0m,
}

fn numbers_below(count: Int) -> List<Int> { List.filled_by(count, number => number) }

fn Pipe.planned(self) -> Plan {
  var rules = Rules { residues: @sections.map(section => "r{section}") }
  (rules.delay_price, rules.delay_block) = (@price, @block)
  rules.kinds["paint"] = Kind { leaves: rules.residues.map(residue => Deposit { residue }) }
  for position, flush in @flushes {
    rules.steps.push(Step {
      name: "flush {position}",
      cost: flush.cost,
      duration: 1m * flush.minutes,
      reduces_to: Map.of(numbers_below(flush.length), n => ("r{flush.first + n}", Amount(0))),
    })
  }

  jobs = List.filled(2, Job { name: "panel", kind: "paint", gap_before: @gap })
  tasks.isolated(limits: tasks.Limits { cpu: :total(5s) }, () => plan(rules, jobs))
}

fn Pipe.chosen(self, planned: Plan) -> List<Flush> {
  planned.gaps[1].steps.map(step => @flushes[step.position])
}

// Gives how many flushes of each length are chosen, the times in minutes, and the cost.
fn Pipe.outline(self) -> Text {
  planned = @planned()
  lengths = @chosen(planned).map(flush => flush.length).sorted()
  counts = lengths.chunks_by(length => length).map(same => "{same.size} of {same[0]}")
  "{counts.join(", ")}, delay {planned.gaps[1].delay / 1m.micros()},"
    + " wait {planned.gaps[1].wait / 1m.micros()}, cost {planned.cost()}"
}

// Each of 30 sections has a slow step and a quick one, and a strip down is listed among them.
fn with_strip_down(cost: Cost, position: Int) -> Pipe {
  var pipe = Pipe { sections: numbers_below(30), flushes: [] }
  for first in 0..30 {
    pipe.flushes.push(Flush { first, length: 1, cost: 2, minutes: 10 })
    pipe.flushes.push(Flush { first, length: 1, cost: 8, minutes: 2 })
  }

  pipe.flushes.insert(position, Flush { first: 0, length: 30, cost, minutes: 240 })
  pipe
}

test "a dear strip down is passed over, wherever it's listed" {
  pipe = Pipe { ..with_strip_down(1_000, each(60, 59, 30, 0)), block: each(0m, 15m) }
  expect pipe.outline() == "30 of 1, delay 60, wait 0, cost 300"
}

test "a cheap strip down is the only step, wherever it's listed" {
  expect with_strip_down(50, each(60, 59, 30, 0)).outline()
    == "1 of 30, delay 240, wait 0, cost 290"
}
