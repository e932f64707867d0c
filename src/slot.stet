// The time that a gap has, and what it costs to take longer.

import ./overflow { sum_is_too_large }
import ./rules { Cost, DelayPrice, Span }
import ./timeline { Micros, end_of_time, latest_time }

// A gap `opens` as the job before it ends, and its own job is `due` once the given time has passed.
// That job can only be delayed by whole blocks, unless `block` is zero.
pub data Slot { opens: Micros, due: Micros, price: DelayPrice?, block: Span = 0s }
  where 0 <= opens <= due <= latest_time and price?.period != 0s

// What some steps cost together, and when the job would start after them.
pub data Outcome { step_cost: i128, start: Micros } where step_cost >= 0

// Returns the time that's `span` after another.
pub fn time_after(time: Micros, span: Span) -> Micros {
  claim result == time + span.micros() and result <= latest_time

  if time > latest_time - span.micros() { sum_is_too_large() }
  time + span.micros()
}

// Returns the soonest that the job could start after steps that take this long, but for blocks.
pub fn Slot.ready_after(self, step_time: Micros) -> Micros { max(@due, @opens + step_time) }

// Returns the soonest that the job may start, from this time on.
pub fn Slot.first_start_from(self, time: Micros) -> Micros {
  claim result == @due + rounded_delay(@block, time - @due)

  if time <= @due { return @due }
  block = @block.micros()
  if block == 0 { return time }
  if time > end_of_time - block { sum_is_too_large() }
  @due + ((time - @due - 1) / block + 1) * block
}

// Returns how many periods of delay have begun, if the job starts at this time.
pub fn Slot.periods_until(self, start: Micros) -> i128 {
  claim never panics
  claim result >= 0 and result == periods_begun(@price, start - @due)

  price = @price else return 0
  if start <= @due { 0 } else { (start - @due - 1) / price.period.micros() + 1 }
}

pub fn Slot.period_cost(self) -> Cost { @price?.cost else 0 }

// Whether `a` costs less than `b` with its delay, or costs the same and starts sooner. A cost may
// not fit in an i128, so this only works out their difference.
pub fn Slot.prefers(self, a: Outcome, b: Outcome) -> Bool {
  claim never panics
  claim result == (@rank(a.step_cost, a.start) < @rank(b.step_cost, b.start))

  more_periods = @periods_until(a.start) - @periods_until(b.start)
  more_cost = more_periods.checked_mul(@period_cost()) else return more_periods < 0
  (more_cost, a.start) < (b.step_cost - a.step_cost, b.start)
}

// The claims above are written in terms of these definitions.

// Whether the job is due by this time, and late by a whole number of blocks.
pub spec fn Slot.allows(self, start: Int) -> Bool {
  start >= @due and is_whole(@block, start - @due)
}

// The soonest that the job may start, after steps that take this long.
pub spec fn Slot.start_after(self, step_time: Int) -> Int {
  @due + rounded_delay(@block, @opens + step_time - @due)
}

// A lower rank is better.
pub spec fn Slot.rank(self, step_cost: Int, start: Int) -> (Int, Int) {
  (step_cost + price_of_delay(@price, start - @due), start)
}

// The same, for steps that take this long, if the job starts as soon as it can from `earliest` on.
pub spec fn Slot.rank_after(self, step_cost: Int, step_time: Int, earliest: Int) -> (Int, Int) {
  @rank(step_cost, max(earliest, @start_after(step_time)))
}

// The shortest delay that's whole, and no shorter than this.
pub spec fn rounded_delay(block: Span, delay: Int) -> Int {
  claim result >= max(delay, 0) and is_whole(block, result)
  claim every other: Int {
    if other >= max(delay, 0) and is_whole(block, other) { result <= other }
  }

  if delay <= 0 { return 0 }
  if is_whole(block, delay) { delay } else { delay + block.micros() - delay % block.micros() }
}

// Whether the delay is a whole number of blocks. With no block, any delay is.
pub spec fn is_whole(block: Span, delay: Int) -> Bool { block == 0s or delay % block.micros() == 0 }

pub spec fn price_of_delay(price: DelayPrice?, delay: Int) -> Int {
  claim result >= 0

  periods_begun(price, delay) * (price?.cost else 0)
}

pub spec fn periods_begun(price: DelayPrice?, delay: Int) -> Int {
  period = price?.period.micros() else return 0
  if delay <= 0 or period == 0 { 0 } else { (delay + period - 1) / period }
}
