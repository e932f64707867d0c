// How much of one residue is on the line, and which jobs left it.

part lemmas/buildup

import sorted { SortedMap }

import ./rank { Rank }
import ./rules { Amount }
import ./timeline { Lifespan }

// What remains of the deposit at `leaves[listed_at]` of the job at `source`.
pub data Remnant { source: Size, listed_at: Size, lifespan: Lifespan, amount: Amount }

// A remnant's amount, source and place in its list. The greatest is the one that a conflict names.
type SizeKey = (Amount, Size, Size)

pub type Buildup {
  remnants: Heap<Remnant>,
  // An index of all the remnants, from a partial cleaning until none is left. Otherwise it's empty.
  by_size: SortedMap<SizeKey, ()>,
  pub readonly total: i128,
}
  claim @total == @remnants.items().sum(remnant => remnant.amount)
  claim @remnants.items().all(remnant => remnant.amount > 0)
  claim is_heap(@remnants.items(), goes_before)
  claim are_distinct(@remnants.items())
  claim @by_size.is_valid()
  claim @by_size.is_empty() or is_index_of(@by_size, @remnants.items())

pub fn Buildup.new() -> Buildup {
  claim result.total == 0 and every later: Int { result.amount_at(later) == 0 }
  claim every lowest: Rank { result.amount_from(lowest) == 0 }

  Buildup { remnants: Heap(), by_size: SortedMap(), total: 0 }
}

pub fn Buildup.add(edit self, remnant: Remnant) {
  proved require @predates(remnant.source, remnant.listed_at)
  claim @predates(remnant.source, remnant.listed_at + 1)
  claim every later: Int {
    @has_gained(old self, later, remnant.source, remnant.amount_at(later))
  }

  claim every lowest: Rank {
    @amount_from(lowest) == (old self).amount_from(lowest) + remnant.amount_from(lowest)
  }

  // A job that left nothing mustn't be named as a source.
  if remnant.amount > 0 { @insert(remnant) }
}

// Drops what doesn't linger as far as the job at this position.
pub fn Buildup.fade_to(edit self, position: Size) {
  claim @is_faded(old self, position)

  while @remnants.peek() is some(first) and first.lifespan.gone_by <= position {
    decreases @remnants.size
    invariant @has_no_new_source(old self)

    // What has been dropped wouldn't have reached any job that's still to run.
    invariant every later: Int {
      later < position or @amount_at(later) == (old self).amount_at(later)
    }

    invariant every lowest: Rank {
      lowest.gone_by <= position or @amount_from(lowest) == (old self).amount_from(lowest)
    }

    _ = @remove_first()
  }

  prove @remnants.items().all(remnant => position < remnant.lifespan.gone_by)
}

// Leaves at most `limit`. The rules don't say whose deposits a partial cleaning takes, so to be
// safe it leaves those that would linger longest.
pub fn Buildup.reduce_to(edit self, limit: Amount) {
  claim terminates
  claim @is_reduced(old self, limit)

  while @total > limit {
    decreases @total
    invariant min(@total, limit) == min(old @total, limit) and @has_no_new_source(old self)
    invariant every later: Int {
      min(@amount_at(later), limit) == min((old self).amount_at(later), limit)
    }

    invariant every lowest: Rank {
      min(@amount_from(lowest), limit) == min((old self).amount_from(lowest), limit)
    }

    first = @remove_first()
    if @total < limit { @insert(Remnant { ..first, amount: limit - Int(@total) }) }
  }

  // What survives one cleaning may survive many, and scanning it for each conflict would take
  // quadratic time. Until then, one scan is cheaper than keeping an index.
  if @total > 0 and @by_size.is_empty() { @by_size = index_of(@remnants.unordered()) }
}

// Returns the job that left the largest remnant, or the latest of those that tie.
pub fn Buildup.main_source(self) -> Size {
  require @total > 0
  claim every later: Int { @amount_at(later) < @total or @has_source(result, later) }
  claim @is_main_source(result)

  if @by_size.last() is some(entry) {
    proof greatest_key_is_main_source(self, entry.key)
    return entry.key.1
  }

  largest = @remnants.unordered().max_by(remnant => remnant.size_key())
  largest?.source else panic("a total above zero has a remnant")
}

fn Buildup.insert(edit self, remnant: Remnant) {
  proved require remnant.amount > 0 and @lacks(remnant)
  claim is_permutation(@remnants.items(), (old @remnants).items() + [remnant])

  proof sum_bounds(@remnants.items(), other => other.amount, 0, Int.max_value())
  @remnants.push(remnant, goes_before)
  @total += remnant.amount
  if not @by_size.is_empty() { _ = @by_size.put(remnant.size_key(), ()) }
}

fn Buildup.remove_first(edit self) -> Remnant {
  proved require @remnants.size > 0
  claim @lacks(result)
  claim @total == old @total - result.amount and result.amount > 0
  claim @remnants.size == old @remnants.size - 1 and result == (old @remnants).items()[0]
  claim @has_no_new_source(old self)
  claim every later: Int {
    @amount_at(later) == (old self).amount_at(later) - result.amount_at(later)
  }

  claim every later: Int {
    later >= result.lifespan.gone_by or @amount_at(later) == @total
  }

  claim every lowest: Rank {
    @amount_from(lowest) == (old self).amount_from(lowest) - result.amount_from(lowest)
  }

  claim every lowest: Rank {
    if result.rank().is_at_least(lowest) { @amount_from(lowest) == @total }
  }

  first = @remnants.pop(goes_before) else panic("a total above zero has a remnant")
  @total -= first.amount
  _ = @by_size.remove(first.size_key())
  first
}

fn index_of(remnants: [Remnant]) -> SortedMap<SizeKey, ()> {
  claim result.is_valid() and is_index_of(result, remnants)

  var index = SortedMap<SizeKey, ()>()
  for remnant in remnants { _ = index.put(remnant.size_key(), ()) }

  index
}

fn Remnant.size_key(self) -> SizeKey { (@amount, @source, @listed_at) }

fn goes_before(a: Remnant, b: Remnant) -> Bool {
  (a.lifespan, a.source, a.listed_at) < (b.lifespan, b.source, b.listed_at)
}

// The claims above are written in terms of these definitions.

spec fn is_index_of(index: SortedMap<SizeKey, ()>, remnants: [Remnant]) -> Bool {
  every key: SizeKey {
    index.has(key) == remnants.any(remnant => remnant.size_key() == key)
  }
}

// No deposit has two remnants.
spec fn are_distinct(remnants: [Remnant]) -> Bool {
  every key: SizeKey { count_with(remnants, key.1, key.2) <= 1 }
}

spec fn count_with(remnants: [Remnant], source: Int, listed_at: Int) -> Int {
  remnants.count(remnant => remnant.source == source and remnant.listed_at == listed_at)
}

// Whether nothing here is from the same deposit as this remnant.
spec fn Buildup.lacks(self, remnant: Remnant) -> Bool {
  count_with(@remnants.items(), remnant.source, remnant.listed_at) == 0
}

// Whether all that's here was left before the deposit at `leaves[listed_at]` of this job.
pub spec fn Buildup.predates(self, source: Int, listed_at: Int) -> Bool {
  every remnant in @remnants.items() {
    remnant.source < source or (remnant.source == source and remnant.listed_at < listed_at)
  }
}

pub spec fn Remnant.amount_at(self, later: Int) -> Int {
  if later < @lifespan.gone_by { @amount } else { 0 }
}

// How much of what's here now would linger until the job at `later`.
pub spec fn Buildup.amount_at(self, later: Int) -> Int {
  @remnants.items().sum(remnant => remnant.amount_at(later))
}

pub spec fn Remnant.rank(self) -> Rank { @lifespan.rank(@source, @listed_at) }

pub spec fn Remnant.amount_from(self, lowest: Rank) -> Int {
  if @rank().is_at_least(lowest) { @amount } else { 0 }
}

// How much of what's here has this rank or a higher one.
pub spec fn Buildup.amount_from(self, lowest: Rank) -> Int {
  @remnants.items().sum(remnant => remnant.amount_from(lowest))
}

pub spec fn Buildup.amount_of(self, rank: Rank) -> Int {
  @amount_from(rank) - @amount_from(rank.next())
}

pub spec fn Buildup.is_largest(self, named: Rank) -> Bool {
  @amount_of(named) > 0 and every other: Rank {
    (@amount_of(other), other.source) <= (@amount_of(named), named.source)
  }
}

pub spec fn Buildup.is_main_source(self, source: Int) -> Bool {
  any named in @remnants.items() {
    named.source == source and named.is_largest_in(@remnants.items())
  }
}

spec fn Remnant.is_largest_in(self, remnants: [Remnant]) -> Bool {
  every other in remnants { (other.amount, other.source) <= (@amount, @source) }
}

// Whether any of what would linger until `later` came from the job at `source`.
pub spec fn Buildup.has_source(self, source: Int, later: Int) -> Bool {
  any remnant in @remnants.items() {
    remnant.source == source and later < remnant.lifespan.gone_by
  }
}

// Whether all that's here came from jobs before this one. Every remnant lingers until -1.
pub spec fn Buildup.is_from_before(self, position: Int) -> Bool {
  every source: Int {
    if @has_source(source, -1) { source < position }
  }
}

pub spec fn Buildup.has_no_new_source(self, before: Buildup) -> Bool {
  every source: Int {
    every later: Int {
      if @has_source(source, later) { before.has_source(source, later) }
    }
  }
}

// Whether `amount` more would reach the job at `later`, all from the job at `position`.
pub spec fn Buildup.has_gained(
  self,
  before: Buildup,
  later: Int,
  position: Int,
  amount: Int,
) -> Bool {
  @amount_at(later) == before.amount_at(later) + amount and every source: Int {
    if @has_source(source, later) {
      before.has_source(source, later) or (source == position and amount > 0)
    }
  }
}

pub spec fn Buildup.is_faded(self, before: Buildup, position: Int) -> Bool {
  @total == @amount_at(position)
    and @has_no_new_source(before)
    and every later: Int {
      later < position or @amount_at(later) == before.amount_at(later)
    }
    and every lowest: Rank {
      lowest.gone_by <= position or @amount_from(lowest) == before.amount_from(lowest)
    }
}

pub spec fn Buildup.is_reduced(self, before: Buildup, limit: Int) -> Bool {
  @has_no_new_source(before)
    and every later: Int {
      @amount_at(later) == min(before.amount_at(later), limit)
        and every source: Int { limit > 0 or not @has_source(source, later) }
    }
    and every lowest: Rank {
      @amount_from(lowest) == min(before.amount_from(lowest), limit)
    }
}
