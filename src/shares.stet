// How much of one residue each job has left on the line, and which job has left the most.

import sorted { SortedMap }

// Each job goes by its position, and one whose share is 0 has no entry.
pub type Shares { amounts: Map<Size, i128>, by_size: SortedMap<(i128, Size), ()> }
  claim @by_size.is_valid()
  claim every source, amount in @amounts { amount > 0 and @by_size.has((amount, source)) }
  claim every entry in @by_size.entries() { @amounts.get(entry.key.1) == entry.key.0 }

pub fn Shares.new() -> Shares {
  claim every source: Size { result.amount_of(source) == 0 }

  Shares { amounts: Map(), by_size: SortedMap() }
}

pub fn Shares.amount_of(self, source: Size) -> i128 { @amounts.get(source) else 0 }

// Adds to a job's share, or takes from it if the change is negative.
pub fn Shares.adjust(edit self, source: Size, change: Int) {
  proved require 0 <= @amount_of(source) + change <= i128.max_value()
  claim every other: Size {
    @amount_of(other) == (old self).amount_of(other) + if other == source { change } else { 0 }
  }

  var amount = i128(change)
  if @amounts.swap_remove(source) is some(before) {
    _ = @by_size.remove((before, source))
    amount += before
  }

  if amount > 0 {
    @amounts[source] = amount
    _ = @by_size.put((amount, source), ())
  }
}

// Returns the job with the largest share, or the latest of those that tie.
pub fn Shares.largest(self) -> Size? {
  claim (result is none) == every source: Size { @amount_of(source) == 0 }
  claim if result is some(named) {
    @amount_of(named) > 0
      and every other: Size { (@amount_of(other), other) <= (@amount_of(named), named) }
  }

  @by_size.last()?.key.1
}
