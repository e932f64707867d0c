// How much of one residue is on the line, and which jobs left it.

import ./rules { Amount }
import ./shares { Shares }

// Some of a deposit from the job at `source`. The first job that it doesn't reach is at `gone_by`.
pub data Remnant { source: Size, gone_by: Size, amount: Amount }

pub type Buildup {
  // What the cleanings have left, which makes up the total.
  remnants: Heap<Remnant>,
  pub readonly total: i128,
  // The deposits in full, which make up the shares. A job can be named even if a partial cleaning
  // is taken to have left none of its remnants.
  deposits: Heap<Remnant>,
  shares: Shares,
}
  claim @total == @remnants.items().sum(remnant => remnant.amount)
  claim @remnants.items().all(remnant => remnant.amount > 0)
  claim is_heap(@remnants.items(), goes_before) and is_heap(@deposits.items(), goes_before)
  claim every source: Size {
    @shares.deposited_by(source) == sum_from(@deposits.items(), source, -1)
  }

pub fn Buildup.new() -> Buildup {
  claim result.total == 0 and every later: Int { result.amount_at(later) == 0 }
  claim result.is_from_before(0)
  claim every source: Size {
    every later: Int { result.share_at(source, later) == 0 }
  }

  Buildup { remnants: Heap(), total: 0, deposits: Heap(), shares: Shares() }
}

// The deposit only counts toward its job's share until the position `forgotten_by`.
pub fn Buildup.add(edit self, deposit: Remnant, forgotten_by: Size) {
  proved require @is_open_to(deposit.source)
  claim @is_open_to(deposit.source)
  claim every later: Int {
    @has_gained(old self, later, deposit.source, deposit.amount_at(later), later >= forgotten_by)
  }

  // A job that left nothing mustn't be named as a source.
  if deposit.amount == 0 { return }
  @insert(deposit)
  proof sum_bounds(@deposits.items(), other => other.amount, 0, Int.max_value())
  prove @shares.deposited_by(deposit.source) <= @deposits.items().sum(other => other.amount)
  @deposits.push(Remnant { ..deposit, gone_by: min(deposit.gone_by, forgotten_by) }, goes_before)
  @shares.adjust(deposit.source, deposit.amount)
}

// Drops what doesn't linger as far as the job at this position.
pub fn Buildup.fade_to(edit self, position: Size) {
  claim @is_faded(old self, position)

  while @remnants.peek() is some(first) and first.gone_by <= position {
    decreases @remnants.size

    // What has been dropped wouldn't have reached any job that's still to run.
    invariant every later: Int {
      later < position or @amount_at(later) == (old self).amount_at(later)
    }

    _ = @remove_first()
  }

  while @deposits.peek() is some(first) and first.gone_by <= position {
    decreases @deposits.size
    invariant @shares.cleanings == (old @shares).cleanings
    invariant every source: Size {
      @shares.deposited_by(source) <= (old @shares).deposited_by(source)
    }

    invariant every source: Size {
      every later: Int {
        later < position
          or sum_from(@deposits.items(), source, later)
            == sum_from((old @deposits).items(), source, later)
      }
    }

    @shares.adjust(first.source, -first.amount)
    @deposits.pop(goes_before)
  }
}

// Leaves at most `limit`, in the gap before the job at `position`. The rules don't say whose
// deposits a partial cleaning takes, so to be safe it leaves those that would linger longest.
pub fn Buildup.reduce_to(edit self, limit: Amount, position: Size) {
  proved require @is_from_before(position)
  claim terminates
  claim @is_reduced(old self, limit) and @is_from_before(position)

  while @total > limit {
    decreases @total
    invariant min(@total, limit) == min(old @total, limit)
    invariant every later: Int {
      min(@amount_at(later), limit) == min((old self).amount_at(later), limit)
    }

    first = @remove_first()
    if @total < limit { @insert(Remnant { ..first, amount: limit - Int(@total) }) }
  }

  @shares.reduce_to(limit, position)
}

// Returns the job that would leave the most by itself, or the latest of those that tie.
pub fn Buildup.main_source(self) -> Size {
  proved require @has_source()
  claim @is_main_source(result)

  @shares.largest() else panic("a total above zero has a source")
}

fn Buildup.insert(edit self, remnant: Remnant) {
  proved require remnant.amount > 0
  claim is_permutation(@remnants.items(), (old @remnants).items() + [remnant])

  proof sum_bounds(@remnants.items(), other => other.amount, 0, Int.max_value())
  @remnants.push(remnant, goes_before)
  @total += remnant.amount
}

fn Buildup.remove_first(edit self) -> Remnant {
  proved require @remnants.size > 0
  claim @total == old @total - result.amount and result.amount > 0
  claim @remnants.size == old @remnants.size - 1 and result == (old @remnants).items()[0]
  claim every later: Int {
    @amount_at(later) == (old self).amount_at(later) - result.amount_at(later)
  }

  claim every later: Int { later >= result.gone_by or @amount_at(later) == @total }

  first = @remnants.pop(goes_before) else panic("a total above zero has a remnant")
  @total -= first.amount
  first
}

fn goes_before(a: Remnant, b: Remnant) -> Bool { a.gone_by < b.gone_by }

// The claims above are written in terms of these definitions.

pub spec fn Remnant.amount_at(self, later: Int) -> Int {
  if later < @gone_by { @amount } else { 0 }
}

// How much of what's here now would linger until the job at `later`.
pub spec fn Buildup.amount_at(self, later: Int) -> Int {
  @remnants.items().sum(remnant => remnant.amount_at(later))
}

// The same, if no job but the one at `source` had left any, or 0 if that job is forgotten by then.
pub spec fn Buildup.share_at(self, source: Size, later: Int) -> Int {
  @shares.cleanings.left_of(source, sum_from(@deposits.items(), source, later))
}

// Every deposit lingers until -1.
pub spec fn Buildup.share(self, source: Size) -> Int { @share_at(source, -1) }

spec fn sum_from(deposits: [Remnant], source: Int, later: Int) -> Int {
  deposits.sum(deposit => if deposit.source == source { deposit.amount_at(later) } else { 0 })
}

pub spec fn Buildup.has_source(self) -> Bool {
  any source: Size { @share(source) > 0 }
}

pub spec fn Buildup.is_main_source(self, source: Size) -> Bool {
  @share(source) > 0 and every other: Size { (@share(other), other) <= (@share(source), source) }
}

// Whether every deposit and cleaning came before the job at this position.
pub spec fn Buildup.is_from_before(self, position: Int) -> Bool { @shares.is_from_before(position) }

// The same, except that this job may have left some of its deposits.
pub spec fn Buildup.is_open_to(self, position: Int) -> Bool {
  @is_from_before(position + 1) and @shares.cleanings.are_all_before(position)
}

// Whether `amount` more would reach the job at `later`, all from the job at `position`.
pub spec fn Buildup.has_gained(
  self,
  before: Buildup,
  later: Int,
  position: Int,
  amount: Int,
  is_forgotten: Bool,
) -> Bool {
  @amount_at(later) == before.amount_at(later) + amount and every source: Size {
    @share_at(source, later)
      == before.share_at(source, later)
        + if source == position and not is_forgotten { amount } else { 0 }
  }
}

// Nothing has changed for the jobs from `position` on, except that the shares of a residue that's
// gone may have been forgotten.
pub spec fn Buildup.is_faded(self, before: Buildup, position: Int) -> Bool {
  @is_current(position)
    and (@is_from_before(position) or not before.is_from_before(position))
    and every later: Int {
      if later >= position {
        @amount_at(later) == before.amount_at(later) and every source: Size {
          @share_at(source, later) == before.share_at(source, later)
            or (@share_at(source, later) == 0 and @amount_at(later) == 0)
        }
      }
    }
}

// Whether all that's here lingers until the job at this position.
pub spec fn Buildup.is_current(self, position: Int) -> Bool {
  @total == @amount_at(position)
    and every source: Size { @share(source) == @share_at(source, position) }
}

pub spec fn Buildup.is_reduced(self, before: Buildup, limit: Int) -> Bool {
  every later: Int {
    @amount_at(later) == min(before.amount_at(later), limit) and every source: Size {
      @share_at(source, later) == min(before.share_at(source, later), limit)
    }
  }
}
