// How much of one residue is on the line, as deposits fade and steps reduce it.

import ./overflow { sum_is_too_large }
import ./position_pile { PositionPile }
import ./rules { Amount }
import ./time_pile { TimePile }
import ./timeline { Expiry, Micros, Start }

// A position that no job has, so what goes at this position never fades.
const past_every_job = Int.max_value()

// This leaves room in an i128 for the other parts of a bound.
const most_by_time: i128 = i128(1) << 126

// The rules don't say which deposits a partial cleaning takes, so to be safe it leaves those that
// would linger longest. But if one lingers for some jobs and another for a time, that depends on
// delays that are yet to be chosen. So a cleaning keeps up to its limit of each sort, and adds the
// limit itself as another bound. The amount on the line is the lowest of the bounds.
//
// A residue without both sorts only ever has one bound. Any other has at most one more for each
// limit that a step reduces it to.
pub type Level {
  bounds: List<Bound>,
  pub readonly total: i128,
  // Whether anything has ever been put in a bound's piles. Every job fades every residue on the
  // line, and this lets `fade_to` skip one whose deposits have all been of the sort that stays.
  can_fade: Bool = false,
}
  claim @bounds.all(bound => @total <= bound.exact_total() and bound.by_time.total <= most_by_time)
  claim @bounds.any(bound => bound.exact_total() == @total)
  claim @can_fade or @bounds.all(bound => bound.exact_total() == bound.staying)

// The most that there could be, divided by what it takes for each part to go.
data Bound { staying: Amount, by_position: PositionPile, by_time: TimePile }

pub fn Level.new() -> Level {
  claim result.total == 0
  claim every later: Start { result.amount_at(later) == 0 and result.is_current(later) }

  Level { bounds: [Bound.fixed_at(0)], total: 0 }
}

pub fn Level.add(edit self, amount: Amount, expiry: Expiry) {
  proved require amount > 0
  claim before sum_is_too_large() { expiry is :at_time(_) }
  claim every later: Start {
    @amount_at(later)
      == (old self).amount_at(later) + if expiry.is_after(later) { amount } else { 0 }
  }

  for edit bound in @bounds { bound.add(amount, expiry) }
  @total += amount
  if not @can_fade {
    @can_fade = @bounds.any(bound => bound.total() > bound.staying)
  }
}

// Drops what's gone by `now`.
pub fn Level.fade_to(edit self, now: Start) {
  claim @is_current(now)
  claim every later: Start {
    if later.is_from(now) { @amount_at(later) == (old self).amount_at(later) }
  }

  if not @can_fade { return }
  for edit bound in @bounds { bound.fade_to(now) }
  lowest = @bounds.min_by(bound => bound.total()) else panic("there's always a bound")
  @total = lowest.total()
}

pub fn Level.reduce_to(edit self, limit: Amount) {
  claim every later: Start { @amount_at(later) == min((old self).amount_at(later), limit) }

  if @total <= limit { return }
  @bounds.retain(bound => bound.staying < limit)
  for edit bound in @bounds { bound.reduce_to(limit) }
  if @bounds.all(bound => bound.total() > limit) { @bounds.push(Bound.fixed_at(limit)) }
  @total = limit
}

// Returns the first time at which the next job would meet no more than `limit`, or none if no wait
// would be enough.
pub fn Level.falls_to(self, limit: Amount) -> Micros? {
  proved require limit < @total
  claim @reaches_limit_at(limit, result)

  var soonest: Micros? = none
  for at, bound in @bounds {
    invariant every later: Start {
      if @is_at(later.position) {
        @bounds[..at].any(tried => tried.amount_at(later) <= limit)
          == (soonest is some(time) and time <= later.time)
      }
    }

    if bound.falls_to(limit) is some(time) { soonest = min(soonest else time, time) }
  }

  soonest
}

fn Bound.fixed_at(limit: Amount) -> Bound {
  Bound { staying: limit, by_position: PositionPile(), by_time: TimePile() }
}

fn Bound.total(self) -> i128 { @staying + @by_position.total + @by_time.total }

fn Bound.add(edit self, amount: Amount, expiry: Expiry) {
  proved require amount > 0, @by_time.total <= most_by_time
  claim @exact_total() == (old self).exact_total() + amount and @by_time.total <= most_by_time
  claim every later: Start {
    @amount_at(later)
      == (old self).amount_at(later) + if expiry.is_after(later) { amount } else { 0 }
  }

  match expiry {
    :stays if @staying <= Int.max_value() - amount => @staying += amount
    // `staying` is full. An i128 in its place would need a check for overflow, which could panic
    // with no price for delay. A PositionPile needs none, so it holds the rest.
    :stays => @by_position.add(past_every_job, amount)
    :at_position(position) => @by_position.add(position, amount)
    :at_time(time) => {
      if @by_time.total > most_by_time - amount { sum_is_too_large() }
      @by_time.add(time, amount)
    }
  }
}

fn Bound.fade_to(edit self, now: Start) {
  claim @amount_at(now) == @exact_total() <= (old self).exact_total() and @is_at(now.position)
  claim every later: Start {
    if later.is_from(now) { @amount_at(later) == (old self).amount_at(later) }
  }

  // Every job fades every residue on the line, so it pays to skip the call if there's nothing to
  // lose.
  if @by_position.total > 0 { @by_position.fade_to(now.position) }
  if @by_time.total > 0 { @by_time.fade_to(now.time) }
}

// Drops what can only matter while the bound is over the limit.
fn Bound.reduce_to(edit self, limit: Amount) {
  proved require @staying < limit < @exact_total()
  claim limit <= @exact_total() <= (old self).exact_total()
  claim every later: Start {
    min(@amount_at(later), limit) == min((old self).amount_at(later), limit)
  }

  @by_position.reduce_to(limit - @staying)
  @by_time.reduce_to(limit - @staying)
}

fn Bound.falls_to(self, limit: Amount) -> Micros? {
  proved require limit < @exact_total(), @by_time.total <= most_by_time
  claim every later: Start {
    if @is_at(later.position) {
      (@amount_at(later) <= limit) == (result is some(time) and time <= later.time)
    }
  }

  room = limit - @staying - @by_position.total
  if room < 0 { none } else { @by_time.falls_to(room) }
}

// The claims above are written in terms of these definitions.

// How much of what's here now would linger until a later start.
pub spec fn Level.amount_at(self, later: Start) -> Int {
  claim 0 <= result <= @total

  lowest_at(@bounds, later)
}

spec fn lowest_at(bounds: [Bound], later: Start) -> Int {
  claim every bound in bounds { result <= bound.amount_at(later) }
  claim bounds.size == 0 or any bound in bounds { result == bound.amount_at(later) }

  last = bounds.last() else return 0
  if bounds.size == 1 { return last.amount_at(later) }
  min(lowest_at(bounds[..bounds.size - 1], later), last.amount_at(later))
}

// Whether the next job would meet no more than `limit` from this moment on, and at no other time.
pub spec fn Level.reaches_limit_at(self, limit: Int, moment: Micros?) -> Bool {
  every later: Start {
    if @is_at(later.position) {
      (@amount_at(later) <= limit) == (moment is some(time) and time <= later.time)
    }
  }
}

// Whether all that's here lingers until this start.
pub spec fn Level.is_current(self, now: Start) -> Bool {
  @total == @amount_at(now) and @is_at(now.position)
}

// Whether only time could take anything away before the job at this position.
pub spec fn Level.is_at(self, position: Size) -> Bool {
  every bound in @bounds { bound.is_at(position) }
}

spec fn Bound.is_at(self, position: Size) -> Bool {
  @by_position.amount_at(position) == @by_position.total
}

spec fn Bound.amount_at(self, later: Start) -> Int {
  claim @staying <= result <= @exact_total()

  @staying + @by_position.amount_at(later.position) + @by_time.amount_at(later.time)
}

spec fn Bound.exact_total(self) -> Int { @staying + @by_position.total + @by_time.total }
