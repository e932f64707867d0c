// How much of one residue is on the line, and which jobs left it.

import ./rules { Amount }
import ./timeline { Lifespan }

// What remains of the deposit at `leaves[listed_at]` of the job at `source`.
pub data Remnant { source: Size, listed_at: Size, lifespan: Lifespan, amount: Amount }

pub type Buildup { remnants: Heap<Remnant>, pub readonly total: i128 }
  claim @total == @remnants.items().sum(remnant => remnant.amount)
  claim @remnants.items().all(remnant => remnant.amount > 0)
  claim is_heap(@remnants.items(), goes_before)

pub fn Buildup.new() -> Buildup {
  claim result.total == 0 and every later: Int { result.amount_at(later) == 0 }

  Buildup { remnants: Heap(), total: 0 }
}

pub fn Buildup.add(edit self, remnant: Remnant) {
  claim every later: Int {
    @has_gained(old self, later, remnant.source, remnant.amount_at(later))
  }

  // A job that left nothing mustn't be named as a source.
  if remnant.amount == 0 { return }
  @remnants.push(remnant, goes_before)
  @total += remnant.amount
}

// Drops what doesn't linger as far as the job at this position.
pub fn Buildup.fade_to(edit self, position: Size) {
  claim @is_faded(old self, position)

  while @remnants.peek() is some(first) and first.lifespan.gone_by <= position {
    decreases @remnants.size
    invariant @has_no_new_source(old self)

    // What has been dropped wouldn't have reached any job that's still to run.
    invariant every later: Int {
      later < position or @amount_at(later) == (old self).amount_at(later)
    }

    _ = @remove_first()
  }

  prove @remnants.items().all(remnant => position < remnant.lifespan.gone_by)
}

// Leaves at most `limit`. The rules don't say whose deposits a partial cleaning takes, so to be
// safe it leaves those that would linger longest.
pub fn Buildup.reduce_to(edit self, limit: Amount) {
  claim terminates
  claim @is_reduced(old self, limit)

  while @total > limit {
    decreases @total
    invariant min(@total, limit) == min(old @total, limit) and @has_no_new_source(old self)
    invariant every later: Int {
      min(@amount_at(later), limit) == min((old self).amount_at(later), limit)
    }

    first = @remove_first()
    if @total < limit { @add(Remnant { ..first, amount: limit - Int(@total) }) }
  }
}

// Returns the job that left the largest remnant, or the latest of those that tie.
pub fn Buildup.main_source(self) -> Size {
  require @total > 0
  claim every later: Int { @amount_at(later) < @total or @has_source(result, later) }

  largest = @remnants.unordered().max_by(remnant => (remnant.amount, remnant.source))
  largest?.source else panic("a total above zero has a remnant")
}

fn Buildup.remove_first(edit self) -> Remnant {
  claim @total == old @total - result.amount and result.amount > 0
  claim @remnants.size == old @remnants.size - 1 and result == (old @remnants).items()[0]
  claim @has_no_new_source(old self)
  claim every later: Int {
    @amount_at(later) == (old self).amount_at(later) - result.amount_at(later)
  }

  claim every later: Int {
    later >= result.lifespan.gone_by or @amount_at(later) == @total
  }

  first = @remnants.pop(goes_before) else panic("a total above zero has a remnant")
  @total -= first.amount
  first
}

fn goes_before(a: Remnant, b: Remnant) -> Bool {
  (a.lifespan, a.source, a.listed_at) < (b.lifespan, b.source, b.listed_at)
}

// The claims above are written in terms of these definitions.

pub spec fn Remnant.amount_at(self, later: Int) -> Int {
  if later < @lifespan.gone_by { @amount } else { 0 }
}

// How much of what's here now would linger until the job at `later`.
pub spec fn Buildup.amount_at(self, later: Int) -> Int {
  @remnants.items().sum(remnant => remnant.amount_at(later))
}

// Whether any of that came from the job at `source`.
pub spec fn Buildup.has_source(self, source: Int, later: Int) -> Bool {
  any remnant in @remnants.items() {
    remnant.source == source and later < remnant.lifespan.gone_by
  }
}

pub spec fn Buildup.has_no_new_source(self, before: Buildup) -> Bool {
  every source: Int {
    every later: Int {
      if @has_source(source, later) { before.has_source(source, later) }
    }
  }
}

// Whether `amount` more would reach the job at `later`, all from the job at `position`.
pub spec fn Buildup.has_gained(
  self,
  before: Buildup,
  later: Int,
  position: Int,
  amount: Int,
) -> Bool {
  @amount_at(later) == before.amount_at(later) + amount and every source: Int {
    if @has_source(source, later) {
      before.has_source(source, later) or (source == position and amount > 0)
    }
  }
}

pub spec fn Buildup.is_faded(self, before: Buildup, position: Int) -> Bool {
  @total == @amount_at(position) and @has_no_new_source(before) and every later: Int {
    later < position or @amount_at(later) == before.amount_at(later)
  }
}

pub spec fn Buildup.is_reduced(self, before: Buildup, limit: Int) -> Bool {
  @has_no_new_source(before) and every later: Int {
    @amount_at(later) == min(before.amount_at(later), limit)
      and every source: Int { limit > 0 or not @has_source(source, later) }
  }
}
