// The cleanings that one residue has been through, and the most that they'd leave of each job's.

import ./rules { Amount }

// A step that left at most `limit`, in the gap before the job at `position`.
data Cleaning { position: Size, limit: Amount }

// A cleaning makes no difference once a later one is as strict, so the limits only go up.
pub type Cleanings { history: List<Cleaning> }
  claim every later, cleaning in @history {
    every earlier in @history[..later] {
      earlier.position <= cleaning.position and earlier.limit < cleaning.limit
    }
  }

pub fn Cleanings.new() -> Cleanings {
  claim result.are_all_before(0)

  Cleanings { history: [] }
}

// Adds a cleaning in the gap before the job at `position`.
pub fn Cleanings.record(edit self, position: Size, limit: Amount) {
  proved require @are_all_before(position)
  claim @are_all_before(position)
  claim every source in 0..position {
    @limit_since(source) == min((old self).limit_since(source) else limit, limit)
  }

  @history.truncate(@history.partition_point(cleaning => cleaning.limit < limit))
  @history.push(Cleaning { position, limit })
}

// Returns the strictest limit since the job at `source`, or none if there's been no cleaning since.
pub fn Cleanings.limit_since(self, source: Size) -> Amount? {
  claim (result is none) == @are_all_before(source)
  claim if result is some(limit) {
    @history.any(cleaning => cleaning.position > source and cleaning.limit == limit)
      and @history.all(cleaning => cleaning.position <= source or cleaning.limit >= limit)
  }

  @history.get(@history.partition_point(cleaning => cleaning.position <= source))?.limit
}

// Whether they'd leave less than this amount from the job at `source`.
pub fn Cleanings.caps(self, source: Size, amount: i128) -> Bool {
  @limit_since(source) is some(limit) and amount > limit
}

// What they'd leave of an amount from the job at `source`.
pub spec fn Cleanings.left_of(self, source: Size, amount: Int) -> Int {
  if @limit_since(source) is some(limit) { min(amount, limit) } else { amount }
}

// Whether every cleaning came before the job at this position.
pub spec fn Cleanings.are_all_before(self, position: Int) -> Bool {
  @history.all(cleaning => cleaning.position <= position)
}
