// Amounts that each go at a known position in the sequence.

import ./rules { Amount }

data Part { gone_at: Int, amount: Amount } where amount > 0

// A TimePile does the same job by time, but can't stand in for this. It merges amounts that go
// together, so its total has to be checked for overflow, and with no price for delay no sum may
// panic. This keeps each amount apart, so memory would run out first. A heap is enough here, since
// no job can wait for a position.
pub type PositionPile { pub readonly total: i128, heap: Heap<Part> }
  claim is_heap(@heap.items(), goes_before) and @total == total_of(@heap.items())
  claim 0 <= @total < 1 << 120

pub fn PositionPile.new() -> PositionPile {
  claim result.total == 0

  PositionPile { total: 0, heap: Heap() }
}

pub fn PositionPile.add(edit self, gone_at: Int, amount: Amount) {
  proved require amount > 0
  claim never panics
  claim @total == old @total + amount
  claim every position: Int {
    @amount_at(position)
      == (old self).amount_at(position) + if position < gone_at { amount } else { 0 }
  }

  @heap.push(Part { gone_at, amount }, goes_before)
  @total += amount
}

// Drops what's gone by `now`.
pub fn PositionPile.fade_to(edit self, now: Int) {
  claim @total == (old self).amount_at(now)
  claim every position: Int {
    position < now or @amount_at(position) == (old self).amount_at(position)
  }

  while @heap.peek() is some(first) and first.gone_at <= now {
    decreases @heap.size
    invariant every position: Int {
      position < now or @amount_at(position) == (old self).amount_at(position)
    }

    _ = @remove_first()
  }
}

// Leaves at most `limit`, made up of what would stay the longest.
pub fn PositionPile.reduce_to(edit self, limit: Amount) {
  claim @total == min(old @total, limit)
  claim every position: Int {
    @amount_at(position) == min((old self).amount_at(position), limit)
  }

  while @total > limit {
    decreases @total

    first = @remove_first()
    if @total < limit { @add(first.gone_at, limit - Int(@total)) }
  }
}

fn PositionPile.remove_first(edit self) -> Part {
  proved require @heap.size > 0

  first = @heap.pop(goes_before) else panic("a total above zero has a part")
  @total -= first.amount
  first
}

fn goes_before(a: Part, b: Part) -> Bool { a.gone_at < b.gone_at }

// The claims above are written in terms of these definitions.

// How much of what's here now would be left at this position.
pub spec fn PositionPile.amount_at(self, position: Int) -> Int {
  claim 0 <= result <= @total

  @heap.items().sum(part => if position < part.gone_at { part.amount } else { 0 })
}

spec fn total_of(parts: [Part]) -> Int {
  claim 0 <= result <= parts.size * Int.max_value()

  proof sum_bounds(parts, part => part.amount, 0, Int.max_value())

  parts.sum(part => part.amount)
}
