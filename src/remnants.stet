// Amounts that each go at a known position in the sequence.

import ./rules { Amount }

data Remnant { gone_at: Int, amount: Amount } where amount > 0

// Unlike a Pile, this keeps each amount apart. So memory would run out before the total could
// overflow, and adding to it needs no check.
pub type Remnants { pub readonly total: i128, heap: Heap<Remnant> }
  claim is_heap(@heap.items(), goes_before) and @total == total_of(@heap.items())
  claim 0 <= @total < 1 << 120

pub fn Remnants.new() -> Remnants {
  claim result.total == 0

  Remnants { total: 0, heap: Heap() }
}

pub fn Remnants.add(edit self, gone_at: Int, amount: Amount) {
  proved require amount > 0
  claim never panics
  claim @total == old @total + amount
  claim every position: Int {
    @amount_at(position)
      == (old self).amount_at(position) + if position < gone_at { amount } else { 0 }
  }

  @heap.push(Remnant { gone_at, amount }, goes_before)
  @total += amount
}

// Drops what's gone by `now`.
pub fn Remnants.fade_to(edit self, now: Int) {
  claim @total == (old self).amount_at(now)
  claim every position: Int {
    position < now or @amount_at(position) == (old self).amount_at(position)
  }

  while @heap.peek() is some(first) and first.gone_at <= now {
    decreases @heap.size
    invariant every position: Int {
      position < now or @amount_at(position) == (old self).amount_at(position)
    }

    _ = @remove_first()
  }
}

// Leaves at most `limit`, made up of what would stay the longest.
pub fn Remnants.reduce_to(edit self, limit: Amount) {
  claim @total == min(old @total, limit)
  claim every position: Int {
    @amount_at(position) == min((old self).amount_at(position), limit)
  }

  while @total > limit {
    decreases @total

    first = @remove_first()
    if @total < limit { @add(first.gone_at, limit - Int(@total)) }
  }
}

fn Remnants.remove_first(edit self) -> Remnant {
  proved require @heap.size > 0

  first = @heap.pop(goes_before) else panic("a total above zero has a remnant")
  @total -= first.amount
  first
}

fn goes_before(a: Remnant, b: Remnant) -> Bool { a.gone_at < b.gone_at }

// The claims above are written in terms of these definitions.

// How much of what's here now would be left at this position.
pub spec fn Remnants.amount_at(self, position: Int) -> Int {
  claim 0 <= result <= @total

  @heap.items().sum(remnant => if position < remnant.gone_at { remnant.amount } else { 0 })
}

spec fn total_of(remnants: [Remnant]) -> Int {
  claim 0 <= result <= remnants.size * Int.max_value()

  proof sum_bounds(remnants, remnant => remnant.amount, 0, Int.max_value())

  remnants.sum(remnant => remnant.amount)
}
