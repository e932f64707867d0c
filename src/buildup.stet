// How much of one residue is on the line, and which jobs left it.

part lemmas/buildup

import ./rank { Rank }
import ./rules { Amount }
import ./shares { Shares }
import ./timeline { Lifespan }

// What remains of the deposit at `leaves[listed_at]` of the job at `source`.
pub data Remnant { source: Size, listed_at: Size, lifespan: Lifespan, amount: Amount }

pub type Buildup { remnants: Heap<Remnant>, shares: Shares, pub readonly total: i128 }
  claim @total == @remnants.items().sum(remnant => remnant.amount)
  claim @remnants.items().all(remnant => remnant.amount > 0)
  claim is_heap(@remnants.items(), goes_before)
  claim are_shares_of(@shares, @remnants.items())

pub fn Buildup.new() -> Buildup {
  claim result.total == 0 and every later: Int { result.amount_at(later) == 0 }
  claim every lowest: Rank { result.amount_from(lowest) == 0 }

  Buildup { remnants: Heap(), shares: Shares(), total: 0 }
}

pub fn Buildup.add(edit self, remnant: Remnant) {
  claim every later: Int {
    @has_gained(old self, later, remnant.source, remnant.amount_at(later))
  }

  claim every lowest: Rank {
    @amount_from(lowest) == (old self).amount_from(lowest) + remnant.amount_from(lowest)
  }

  // A job that left nothing mustn't be named as a source.
  if remnant.amount > 0 { @insert(remnant) }
}

// Drops what doesn't linger as far as the job at this position.
pub fn Buildup.fade_to(edit self, position: Size) {
  claim @is_faded(old self, position)

  while @remnants.peek() is some(first) and first.lifespan.gone_by <= position {
    decreases @remnants.size
    invariant @has_no_new_source(old self)

    // What has been dropped wouldn't have reached any job that's still to run.
    invariant every later: Int {
      later < position or @amount_at(later) == (old self).amount_at(later)
    }

    // So nothing changes for the ranks that do reach one.
    invariant every lowest: Rank {
      lowest.gone_by <= position or @amount_from(lowest) == (old self).amount_from(lowest)
    }

    _ = @remove_first()
  }

  prove @remnants.items().all(remnant => position < remnant.lifespan.gone_by)
}

// Leaves at most `limit`. The rules don't say whose deposits a partial cleaning takes, so to be
// safe it leaves those that would linger longest.
pub fn Buildup.reduce_to(edit self, limit: Amount) {
  claim terminates
  claim @is_reduced(old self, limit)

  while @total > limit {
    decreases @total
    invariant min(@total, limit) == min(old @total, limit) and @has_no_new_source(old self)
    invariant every later: Int {
      min(@amount_at(later), limit) == min((old self).amount_at(later), limit)
    }

    invariant every lowest: Rank {
      min(@amount_from(lowest), limit) == min((old self).amount_from(lowest), limit)
    }

    first = @remove_first()
    if @total < limit { @insert(Remnant { ..first, amount: limit - Int(@total) }) }
  }
}

// Returns the job whose remnants add up to the most, or the latest of those that tie.
pub fn Buildup.main_source(self) -> Size {
  require @total > 0
  claim every later: Int { @amount_at(later) < @total or @has_source(result, later) }
  claim @is_main_source(result) and @has_source(result, -1)

  prove @shares.amount_of(@remnants.items()[0].source) > 0
  @shares.largest() else panic("a total above zero has a remnant")
}

fn Buildup.insert(edit self, remnant: Remnant) {
  proved require remnant.amount > 0
  claim is_permutation(@remnants.items(), (old @remnants).items() + [remnant])

  proof sum_bounds(@remnants.items(), other => other.amount, 0, Int.max_value())
  prove @share(remnant.source) <= @total
  @remnants.push(remnant, goes_before)
  @total += remnant.amount
  @shares.adjust(remnant.source, remnant.amount)
}

fn Buildup.remove_first(edit self) -> Remnant {
  proved require @remnants.size > 0
  claim @total == old @total - result.amount and result.amount > 0
  claim @remnants.size == old @remnants.size - 1 and result == (old @remnants).items()[0]
  claim @has_no_new_source(old self)
  claim every later: Int {
    @amount_at(later) == (old self).amount_at(later) - result.amount_at(later)
  }

  claim every later: Int {
    later >= result.lifespan.gone_by or @amount_at(later) == @total
  }

  claim every lowest: Rank {
    @amount_from(lowest) == (old self).amount_from(lowest) - result.amount_from(lowest)
  }

  claim every lowest: Rank {
    if result.rank().is_at_least(lowest) { @amount_from(lowest) == @total }
  }

  first = @remnants.pop(goes_before) else panic("a total above zero has a remnant")
  @total -= first.amount
  @shares.adjust(first.source, -first.amount)
  first
}

fn goes_before(a: Remnant, b: Remnant) -> Bool {
  (a.lifespan, a.source, a.listed_at) < (b.lifespan, b.source, b.listed_at)
}

// The claims above are written in terms of these definitions.

spec fn are_shares_of(shares: Shares, remnants: [Remnant]) -> Bool {
  every source: Size { shares.amount_of(source) == share_in(remnants, source) }
}

spec fn share_in(remnants: [Remnant], source: Int) -> Int {
  remnants.sum(remnant => if remnant.source == source { remnant.amount } else { 0 })
}

pub spec fn Remnant.amount_at(self, later: Int) -> Int {
  if later < @lifespan.gone_by { @amount } else { 0 }
}

// How much of what's here now would linger until the job at `later`.
pub spec fn Buildup.amount_at(self, later: Int) -> Int {
  @remnants.items().sum(remnant => remnant.amount_at(later))
}

pub spec fn Remnant.rank(self) -> Rank { @lifespan.rank(@source, @listed_at) }

pub spec fn Remnant.amount_from(self, lowest: Rank) -> Int {
  if @rank().is_at_least(lowest) { @amount } else { 0 }
}

// How much of what's here has this rank or a higher one.
pub spec fn Buildup.amount_from(self, lowest: Rank) -> Int {
  @remnants.items().sum(remnant => remnant.amount_from(lowest))
}

pub spec fn Buildup.amount_of(self, rank: Rank) -> Int {
  @amount_from(rank) - @amount_from(rank.next())
}

pub spec fn Buildup.share(self, source: Int) -> Int { share_in(@remnants.items(), source) }

pub spec fn Buildup.is_main_source(self, source: Int) -> Bool {
  @share(source) > 0
    and every other: Size { (@share(other), Int(other)) <= (@share(source), source) }
}

// Whether any of what would linger until `later` came from the job at `source`.
pub spec fn Buildup.has_source(self, source: Int, later: Int) -> Bool {
  any remnant in @remnants.items() {
    remnant.source == source and later < remnant.lifespan.gone_by
  }
}

// Whether all that's here came from jobs before this one. Every remnant lingers until -1.
pub spec fn Buildup.is_from_before(self, position: Int) -> Bool {
  every source: Int {
    if @has_source(source, -1) { source < position }
  }
}

pub spec fn Buildup.has_no_new_source(self, before: Buildup) -> Bool {
  every source: Int {
    every later: Int {
      if @has_source(source, later) { before.has_source(source, later) }
    }
  }
}

// Whether `amount` more would reach the job at `later`, all from the job at `position`.
pub spec fn Buildup.has_gained(
  self,
  before: Buildup,
  later: Int,
  position: Int,
  amount: Int,
) -> Bool {
  @amount_at(later) == before.amount_at(later) + amount and every source: Int {
    if @has_source(source, later) {
      before.has_source(source, later) or (source == position and amount > 0)
    }
  }
}

pub spec fn Buildup.is_faded(self, before: Buildup, position: Int) -> Bool {
  @total == @amount_at(position)
    and @has_no_new_source(before)
    and every later: Int {
      later < position or @amount_at(later) == before.amount_at(later)
    }
    and every lowest: Rank {
      lowest.gone_by <= position or @amount_from(lowest) == before.amount_from(lowest)
    }
}

pub spec fn Buildup.is_reduced(self, before: Buildup, limit: Int) -> Bool {
  @has_no_new_source(before)
    and every later: Int {
      @amount_at(later) == min(before.amount_at(later), limit)
        and every source: Int { limit > 0 or not @has_source(source, later) }
    }
    and every lowest: Rank {
      @amount_from(lowest) == min(before.amount_from(lowest), limit)
    }
}
