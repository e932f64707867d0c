// Amounts that each go at a known time. A PositionPile holds those that go by a known job.

import ./overflow { sum_is_too_large }

// A search tree in which each subtree knows its total, so that finding how long to wait doesn't
// visit every amount that would go meanwhile. It's balanced as an AA tree. Amounts only leave from
// the soonest end, which makes no path longer, so only `add` has to rebalance it.
pub type TimePile { pub readonly total: i128, rank: Int, root: Box<Node>? }
  claim @total >= 0
  claim if @root is some(node) {
    node.amount > 0 and @total == node.sooner.total + node.amount + node.later.total
  } else {
    @total == 0
  }

  claim every time: i128 { 0 <= amount_in(@root, time) <= @total }
  claim if @root is some(node) {
    every time: i128 {
      if time < node.gone_at {
        node.later.amount_at(time) == node.later.total
      } else {
        node.sooner.amount_at(time) == 0
      }
    }
  }

data Node { sooner: TimePile, gone_at: i128, amount: i128, later: TimePile }

pub fn TimePile.new() -> TimePile {
  claim result.total == 0

  TimePile { total: 0, rank: 0, root: none }
}

pub fn TimePile.add(edit self, gone_at: i128, amount: i128) {
  proved require amount > 0, @total + amount <= i128.max_value()
  claim terminates
  claim @total == old @total + amount
  claim every time: i128 {
    @amount_at(time) == (old self).amount_at(time) + if time < gone_at { amount } else { 0 }
  }

  @total += amount
  edit node = @root else {
    @root = Box.of(Node { sooner: TimePile(), gone_at, amount, later: TimePile() })
    @rank = 1
    return
  }

  if gone_at < node.gone_at {
    node.sooner.add(gone_at, amount)
  } else if gone_at > node.gone_at {
    node.later.add(gone_at, amount)
  } else {
    node.amount += amount
  }

  if node.sooner.rank == @rank { @lift_sooner() }
  if @root?.later.root?.later.rank == @rank {
    @lift_later()

    // A rank grows by at most one for each amount that's added, so no real input overflows it.
    // Nothing proves that, so it's checked like a sum.
    @rank = @rank.checked_add(1) else sum_is_too_large()
  }
}

// Drops what's gone by `now`.
pub fn TimePile.fade_to(edit self, now: i128) {
  claim terminates
  claim @total == (old self).amount_at(now)
  claim every time: i128 { time < now or @amount_at(time) == (old self).amount_at(time) }

  edit node = @root else return
  if now < node.gone_at {
    node.sooner.fade_to(now)
    @total = node.sooner.total + node.amount + node.later.total
  } else {
    node.later.fade_to(now)
    self = replace(edit node.later, TimePile())
  }
}

// Leaves at most `limit`, made up of what would stay the longest.
pub fn TimePile.reduce_to(edit self, limit: i128) {
  proved require limit >= 0
  claim terminates
  claim @total == min(old @total, limit)
  claim every time: i128 { @amount_at(time) == min((old self).amount_at(time), limit) }

  if @total <= limit { return }
  edit node = @root else panic("a total above zero has a node")
  room = limit - node.later.total
  if room > 0 {
    node.amount = min(node.amount, room)
    node.sooner.reduce_to(room - node.amount)
    @total = limit
  } else {
    node.later.reduce_to(limit)
    self = replace(edit node.later, TimePile())
  }
}

// Returns the first time at which no more than `limit` is left.
pub fn TimePile.falls_to(self, limit: i128) -> i128 {
  proved require 0 <= limit < @total
  claim terminates
  claim every time: i128 { (@amount_at(time) <= limit) == (time >= result) }

  node = @root else panic("a total above zero has a node")
  room = limit - node.later.total
  if room < 0 { return node.later.falls_to(limit) }
  if room < node.amount { node.gone_at } else { node.sooner.falls_to(room - node.amount) }
}

// These two rotate the tree, so that a child of the root takes its place.

fn TimePile.lift_sooner(edit self) {
  claim @holds_same_as(old self)

  edit node = @root else return
  var lifted = replace(edit node.sooner, TimePile())
  edit top = lifted.root else return
  swap(edit node.sooner, edit top.later)
  lifted.total = replace(edit @total, node.sooner.total + node.amount + node.later.total)
  swap(edit top.later, edit self)
  self = lifted
}

fn TimePile.lift_later(edit self) {
  claim @holds_same_as(old self)

  edit node = @root else return
  var lifted = replace(edit node.later, TimePile())
  edit top = lifted.root else return
  swap(edit node.later, edit top.sooner)
  lifted.total = replace(edit @total, node.sooner.total + node.amount + node.later.total)
  swap(edit top.sooner, edit self)
  self = lifted
}

// The claims above are written in terms of these definitions.

// How much of what's here now would be left at this time.
pub spec fn TimePile.amount_at(self, time: Int) -> Int { amount_in(@root, time) }

spec fn amount_in(root: Box<Node>?, time: Int) -> Int {
  node = root else return 0
  own = if time < node.gone_at { node.amount } else { 0 }
  amount_in(node.sooner.root, time) + own + amount_in(node.later.root, time)
}

spec fn TimePile.holds_same_as(self, other: TimePile) -> Bool {
  @total == other.total and every time: i128 { @amount_at(time) == other.amount_at(time) }
}
