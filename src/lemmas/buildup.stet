// What follows from the way that a buildup keeps its remnants.

part of buildup

pub proof fn earlier_sources_predate(buildup: Buildup, position: Int) {
  require buildup.is_from_before(position)
  claim buildup.predates(position, 0)

  prove every remnant in buildup.remnants.items() { buildup.has_source(remnant.source, -1) }
}

proof fn greatest_key_is_main_source(buildup: Buildup, greatest: SizeKey) {
  require buildup.by_size.has(greatest)
  require every key: SizeKey {
    if buildup.by_size.has(key) { key <= greatest }
  }

  claim buildup.is_main_source(greatest.1)

  remnants = buildup.remnants.items()
  prove every remnant in remnants { remnant.size_key() <= greatest } by {
    prove buildup.by_size.has(remnant.size_key())
  }
}

pub proof fn main_source_has_largest_rank(buildup: Buildup, source: Int, later: Int) {
  require buildup.is_main_source(source), buildup.total == buildup.amount_at(later)
  claim any named: Rank {
    named.source == source and named.gone_by > later and buildup.is_largest(named)
  }

  remnants = buildup.remnants.items()
  named = remnants.first_where(
    remnant => remnant.source == source and remnant.is_largest_in(remnants)
  ) else return
  rank_has_one_remnant(buildup, named.rank())
  prove every other: Rank {
    (buildup.amount_of(other), other.source) <= (Int(named.amount), source)
  } by {
    rank_has_one_remnant(buildup, other)
  }
}

proof fn rank_has_one_remnant(buildup: Buildup, rank: Rank) {
  spec remnants = buildup.remnants.items()
  claim every remnant in remnants {
    if remnant.rank() == rank { buildup.amount_of(rank) == remnant.amount }
  }

  claim buildup.amount_of(rank) == 0 or remnants.any(remnant => remnant.rank() == rank)

  prove buildup.amount_of(rank) == amount_ranked(remnants, rank)
  prove every at, remnant in remnants {
    if remnant.rank() == rank { amount_ranked(remnants, rank) == remnant.amount }
  } by {
    key = remnant.size_key()
    prove count_with(remnants, key.1, key.2) <= 1
    prove count_with(remnants.without(at), key.1, key.2) == 0
    prove amount_ranked(remnants.without(at), rank) == 0
  }
}

spec fn amount_ranked(remnants: [Remnant], rank: Rank) -> Int {
  remnants.sum(remnant => if remnant.rank() == rank { remnant.amount } else { 0 })
}
