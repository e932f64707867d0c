import random

test "a pile agrees with a sorted list of single units" {
  var rng = random.new(1), pile = PositionPile(), units = List<Int>()
  for now in 0..3_000 {
    (gone_at, amount) = (now + rng.below(100), 1 + rng.below(5))
    pile.add(gone_at, amount)
    units.grow_by(amount, gone_at)
    units.sort_by(position => -position)

    pile.fade_to(now)
    units.retain(position => position > now)

    if rng.below(20) == 0 {
      limit = rng.below(200)
      pile.reduce_to(limit)
      units.truncate(limit)
    }

    expect pile.total == units.size
  }
}
