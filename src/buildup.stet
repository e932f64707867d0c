// How much of one residue is on the line, and which jobs left it.

import ./level { Level }
import ./overflow { sum_is_too_large }
import ./rules { Amount }
import ./shares { Shares }
import ./timeline { Expiry, Start }

// A deposit from the job at `source`, which counts toward its share until a position or a time.
data Part { source: Size, gone_at: i128, amount: Amount }

pub type Buildup {
  pub readonly level: Level,
  // The deposits in full, which make up the shares. A job can be named even if a partial cleaning
  // is taken to have left none of its own.
  by_position: Heap<Part>,
  by_time: Heap<Part>,
  shares: Shares,
}
  claim is_heap(@by_position.items(), goes_before) and is_heap(@by_time.items(), goes_before)
  claim every source: Size {
    @shares.deposited_by(source)
      == total_from(@by_position.items(), source) + total_from(@by_time.items(), source)
  }

pub fn Buildup.new() -> Buildup {
  claim result.level.total == 0 and result.is_from_before(0)
  claim every later: Start { result.amount_at(later) == 0 and result.is_current(later) }
  claim every source: Size {
    every later: Start { result.share_at(source, later) == 0 }
  }

  Buildup { level: Level(), by_position: Heap(), by_time: Heap(), shares: Shares() }
}

// Unless the deposit goes at a time, it only counts toward its job's share until the position
// `forgotten_by`.
pub fn Buildup.add(edit self, source: Size, amount: Amount, expiry: Expiry, forgotten_by: Size) {
  proved require @is_open_to(source)
  claim before sum_is_too_large() { expiry is :at_time(_) }
  claim @is_open_to(source)
  claim every later: Start {
    lingering = if expiry.is_after(later) { amount } else { 0 }
    @has_gained(old self, later, source, lingering, later.position >= forgotten_by)
  }

  // A job that left nothing mustn't be named as a source.
  if amount == 0 { return }
  @level.add(amount, expiry)
  match expiry {
    :stays => @by_position.push(Part { source, gone_at: forgotten_by, amount }, goes_before)
    :at_position(gone_by) =>
      @by_position.push(Part { source, gone_at: min(gone_by, forgotten_by), amount }, goes_before)
    :at_time(gone_at) => @by_time.push(Part { source, gone_at, amount }, goes_before)
  }

  @shares.adjust(source, amount)
}

// Drops what's gone by `now`.
pub fn Buildup.fade_to(edit self, now: Start) {
  claim @is_faded(old self, now)

  @level.fade_to(now)
  drop_parts(edit @by_position, edit @shares, now.position)
  drop_parts(edit @by_time, edit @shares, now.time)
}

// Leaves at most `limit`, in the gap before the job at `position`.
pub fn Buildup.reduce_to(edit self, limit: Amount, position: Size) {
  proved require @is_from_before(position)
  claim terminates
  claim @is_reduced(old self, limit) and @is_from_before(position)

  @level.reduce_to(limit)
  @shares.reduce_to(limit, position)
}

// Returns the job that would leave the most by itself, or the latest of those that tie.
pub fn Buildup.main_source(self) -> Size {
  proved require @has_source()
  claim @is_main_source(result)

  @shares.largest() else panic("a total above zero has a source")
}

inline fn drop_parts(edit parts: Heap<Part>, edit shares: Shares, now: i128) {
  proved require is_heap(parts.items(), goes_before)
  proved require every source: Size {
    total_from(parts.items(), source) <= shares.deposited_by(source)
  }

  claim is_heap(parts.items(), goes_before) and shares.cleanings == (old shares).cleanings
  claim has_only_dropped(parts.items(), shares, (old parts).items(), old shares, now)
  claim every source: Size {
    total_from(parts.items(), source) == left_from(parts.items(), source, now)
  }

  while parts.peek() is some(first) and first.gone_at <= now {
    decreases parts.size
    invariant has_only_dropped(parts.items(), shares, (old parts).items(), old shares, now)

    shares.adjust(first.source, -first.amount)
    parts.pop(goes_before)
  }
}

fn goes_before(a: Part, b: Part) -> Bool { a.gone_at < b.gone_at }

// The claims above are written in terms of these definitions.

// How much of what's here now would linger until a later start.
pub spec fn Buildup.amount_at(self, later: Start) -> Int { @level.amount_at(later) }

// The same, if no job but the one at `source` had left any. It may be less once that job is
// forgotten.
pub spec fn Buildup.share_at(self, source: Size, later: Start) -> Int {
  @shares.cleanings.left_of(
    source,
    left_from(@by_position.items(), source, later.position)
      + left_from(@by_time.items(), source, later.time),
  )
}

pub spec fn Buildup.share(self, source: Size) -> Int { @shares.share(source) }

spec fn total_from(parts: [Part], source: Int) -> Int {
  claim 0 <= result <= parts.size * Int.max_value()

  proof sum_bounds(
    parts,
    part => if part.source == source { part.amount } else { 0 },
    0,
    Int.max_value(),
  )

  parts.sum(part => if part.source == source { part.amount } else { 0 })
}

spec fn left_from(parts: [Part], source: Int, later: Int) -> Int {
  claim result >= 0

  parts.sum(part => if part.source == source and later < part.gone_at { part.amount } else { 0 })
}

// What has been dropped was gone by `now`, and the shares have lost just that.
spec fn has_only_dropped(
  parts: [Part],
  shares: Shares,
  parts_before: [Part],
  shares_before: Shares,
  now: Int,
) -> Bool {
  every source: Size {
    dropped = total_from(parts_before, source) - total_from(parts, source)
    dropped >= 0
      and shares.deposited_by(source) == shares_before.deposited_by(source) - dropped
      and every later: i128 {
        later < now or left_from(parts, source, later) == left_from(parts_before, source, later)
      }
  }
}

pub spec fn Buildup.has_source(self) -> Bool {
  any source: Size { @share(source) > 0 }
}

pub spec fn Buildup.is_main_source(self, source: Size) -> Bool {
  @share(source) > 0 and every other: Size { (@share(other), other) <= (@share(source), source) }
}

// Whether every deposit and cleaning came before the job at this position.
pub spec fn Buildup.is_from_before(self, position: Int) -> Bool { @shares.is_from_before(position) }

// The same, except that this job may have left some of its deposits.
pub spec fn Buildup.is_open_to(self, position: Int) -> Bool {
  @is_from_before(position + 1) and @shares.cleanings.are_all_before(position)
}

// Whether `amount` more would reach a later start, all from the job at `position`.
pub spec fn Buildup.has_gained(
  self,
  before: Buildup,
  later: Start,
  position: Int,
  amount: Int,
  is_forgotten: Bool,
) -> Bool {
  @amount_at(later) == before.amount_at(later) + amount and every source: Size {
    gained = @share_at(source, later) - before.share_at(source, later)
    if source == position {
      gained == amount or (is_forgotten and 0 <= gained < amount)
    } else {
      gained == 0
    }
  }
}

// Nothing has changed for the starts from `now` on, except that the shares of a residue that's gone
// may have been forgotten.
pub spec fn Buildup.is_faded(self, before: Buildup, now: Start) -> Bool {
  @is_current(now)
    and (@is_from_before(now.position) or not before.is_from_before(now.position))
    and every later: Start {
      if later.is_from(now) {
        @amount_at(later) == before.amount_at(later) and every source: Size {
          @share_at(source, later) == before.share_at(source, later)
            or (@share_at(source, later) == 0 and @amount_at(later) == 0)
        }
      }
    }
}

// Whether all that's here lingers until this start.
pub spec fn Buildup.is_current(self, now: Start) -> Bool {
  @level.is_current(now) and every source: Size { @share(source) == @share_at(source, now) }
}

pub spec fn Buildup.is_reduced(self, before: Buildup, limit: Int) -> Bool {
  every later: Start {
    @amount_at(later) == min(before.amount_at(later), limit) and every source: Size {
      @share_at(source, later) == min(before.share_at(source, later), limit)
    }
  }
}
