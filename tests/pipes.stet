// Builds the rules for cleaning a pipe. This isn't a .tests file, since test/large_inputs.stet
// imports it too.

import changeover { Amount, Cost, DelayPrice, Deposit, Job, Kind, Rules, Span, Step }

// A step that cleans `length` neighboring sections.
pub data Flush { first: Int, length: Int, cost: Cost, minutes: Int = 0 }

// A job leaves a residue in each of the sections, in this order, and the next tolerates none.
pub data Pipe {
  sections: List<Int>,
  flushes: List<Flush>,
  price: DelayPrice? = DelayPrice { cost: 1, period: 1m },
  gap: Span = 0m,
  block: Span = 0m,
}

pub fn numbers_below(count: Int) -> List<Int> { List.filled_by(count, number => number) }

// Each stretch of neighboring sections, from `shortest` to `longest`, has a flush.
pub fn pipe_of(count: Int, shortest: Int, longest: Int, flush: fn(Int, Int) -> Flush) -> Pipe {
  var pipe = Pipe { sections: numbers_below(count), flushes: [] }
  for first in 0..count {
    for length in shortest..=min(longest, count - first) { pipe.flushes.push(flush(first, length)) }
  }

  pipe
}

// With delay at 1 a minute, a flush of three sections costs the least for each.
pub fn standard_flush(first: Int, length: Int) -> Flush {
  Flush { first, length, cost: 5 + length * length, minutes: 5 + length }
}

pub fn Pipe.rules(self) -> Rules {
  var rules = Rules { residues: @sections.map(section => "r{section}") }
  (rules.delay_price, rules.delay_block) = (@price, @block)
  rules.kinds["paint"] = Kind { leaves: rules.residues.map(residue => Deposit { residue }) }
  for position, flush in @flushes {
    rules.steps.push(Step {
      name: "flush {position}",
      cost: flush.cost,
      duration: 1m * flush.minutes,
      reduces_to: Map.of(numbers_below(flush.length), n => ("r{flush.first + n}", Amount(0))),
    })
  }

  rules
}

pub fn Pipe.jobs(self) -> List<Job> {
  List.filled(2, Job { name: "panel", kind: "paint", gap_before: @gap })
}
