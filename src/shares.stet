// Each job's share of one residue, which is how much it would leave on the line by itself. That's
// what lingers of its deposits, up to the strictest cleaning since.

import sorted { SortedMap }

import ./cleanings { Cleanings }
import ./rules { Amount }

// Each job goes by its position. A cleaning would be slow if it had to lower every share, so the
// jobs that one has capped are kept apart. A later job has been through fewer cleanings, so of
// those, the latest has the largest share.
pub type Shares {
  // What lingers of each job's deposits, as if nothing had been cleaned. 0 has no entry.
  deposited: Map<Size, i128>,
  pub readonly cleanings: Cleanings,
  // Each of those jobs is in one of these: by amount if no cleaning caps it, and else by position.
  whole: SortedMap<(i128, Size), ()>,
  capped: SortedMap<Size, ()>,
}
  claim @whole.is_valid() and @capped.is_valid()
  claim every source, amount in @deposited {
    amount > 0 and (@whole.has((amount, source)) or @capped.has(source))
  }

  claim every entry in @whole.entries() {
    @deposited.get(entry.key.1) == entry.key.0 and not @cleanings.caps(entry.key.1, entry.key.0)
  }

  claim every entry in @capped.entries() {
    @deposited.get(entry.key) is some(amount) and @cleanings.caps(entry.key, amount)
  }

pub fn Shares.new() -> Shares {
  claim every source: Size { result.deposited_by(source) == 0 }
  claim result.cleanings.are_all_before(0)

  Shares { deposited: Map(), cleanings: Cleanings(), whole: SortedMap(), capped: SortedMap() }
}

// Adds to what a job deposited, or takes from it if the change is negative.
pub fn Shares.adjust(edit self, source: Size, change: Int) {
  proved require 0 <= @deposited_by(source) + change <= i128.max_value()
  claim @cleanings == (old self).cleanings
  claim every other: Size {
    @deposited_by(other)
      == (old self).deposited_by(other) + if other == source { change } else { 0 }
  }

  var amount = i128(change)
  if @deposited.swap_remove(source) is some(before) {
    _ = @whole.remove((before, source))
    _ = @capped.remove(source)
    amount += before
  }

  if amount == 0 { return }
  @deposited[source] = amount
  if @cleanings.caps(source, amount) {
    _ = @capped.put(source, ())
  } else {
    _ = @whole.put((amount, source), ())
  }
}

// Caps every share, for a cleaning in the gap before the job at `position`.
pub fn Shares.reduce_to(edit self, limit: Amount, position: Size) {
  proved require @is_from_before(position)
  claim terminates
  claim @is_from_before(position)
  claim every source: Size { @deposited_by(source) == (old self).deposited_by(source) }
  claim every source in 0..position {
    @cleanings.limit_since(source)
      == min((old self).cleanings.limit_since(source) else limit, limit)
  }

  @cleanings.record(position, limit)
  while @whole.last()?.key is some((amount, source)) and amount > limit {
    decreases @whole.size
    invariant every entry in @capped.entries() {
      @deposited.get(entry.key) is some(uncleaned) and @cleanings.caps(entry.key, uncleaned)
    }

    invariant every entry in @whole.entries() { (old @whole).has(entry.key) }

    _ = @whole.remove((amount, source))
    _ = @capped.put(source, ())
  }
}

// Returns the job with the largest share, or the latest of those that tie.
pub fn Shares.largest(self) -> Size? {
  claim (result is none) == every source: Size { @deposited_by(source) == 0 }
  claim if result is some(named) {
    @deposited_by(named) > 0 and every other: Size {
      @deposited_by(other) == 0 or (@share(other), other) <= (@share(named), named)
    }
  }

  whole = @whole.last()?.key
  latest = @capped.last()?.key else return whole?.1
  limit = @cleanings.limit_since(latest) else panic("a capped job has been through a cleaning")
  if whole is some(rival) and rival > (i128(limit), latest) { rival.1 } else { latest }
}

// The claims above are written in terms of these definitions.

pub spec fn Shares.deposited_by(self, source: Size) -> Int { @deposited.get(source) else 0 }

pub spec fn Shares.share(self, source: Size) -> Int {
  @cleanings.left_of(source, @deposited_by(source))
}

// Whether every deposit and cleaning came before the job at this position.
pub spec fn Shares.is_from_before(self, position: Int) -> Bool {
  @cleanings.are_all_before(position)
    and every source: Size { source < position or @deposited_by(source) == 0 }
}
