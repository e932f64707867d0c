// How much of one residue is on the line, and which jobs left it.

import ./rules { Amount }

// What remains of one deposit. It reaches the jobs that come after `source` and before `gone_by`.
pub data Remnant { source: Size, gone_by: Size, amount: Amount }

pub type Buildup { remnants: Heap<Remnant>, pub readonly total: i128 }

pub fn Buildup.new() -> Buildup { Buildup { remnants: Heap(), total: 0 } }

pub fn Buildup.add(edit self, remnant: Remnant) {
  // A job that left nothing mustn't be named as a source.
  if remnant.amount == 0 { return }
  @remnants.push(remnant, goes_before)
  @total += remnant.amount
}

// Drops what doesn't linger as far as the job at this position.
pub fn Buildup.fade_to(edit self, position: Size) {
  while @remnants.peek() is some(first) and first.gone_by <= position { _ = @remove_first() }
}

// Leaves at most `limit`. The rules don't say whose deposits a partial cleaning takes, so to be
// safe it leaves those that would linger longest.
pub fn Buildup.reduce_to(edit self, limit: Amount) {
  while @total > limit {
    first = @remove_first()
    if @total < limit { @add(Remnant { ..first, amount: limit - Int(@total) }) }
  }
}

// Returns the job that left the largest remnant, or the latest of those that tie.
pub fn Buildup.main_source(self) -> Size {
  require @total > 0

  largest = @remnants.unordered().max_by(remnant => (remnant.amount, remnant.source))
  largest?.source else panic("a total above zero has a remnant")
}

fn Buildup.remove_first(edit self) -> Remnant {
  first = @remnants.pop(goes_before) else panic("a total above zero has a remnant")
  @total -= first.amount
  first
}

fn goes_before(a: Remnant, b: Remnant) -> Bool { (a.gone_by, a.source) < (b.gone_by, b.source) }
