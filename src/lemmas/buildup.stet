// What follows from the way that a buildup keeps its remnants.

part of buildup

// The share of the first `count` deposits that a job lists.
pub spec fn Buildup.share_of_first(self, source: Int, count: Int) -> Int {
  @remnants.items().sum(remnant => {
    if remnant.source == source and remnant.listed_at < count { remnant.amount } else { 0 }
  })
}

pub proof fn share_gains_deposit(buildup: Buildup, rank: Rank) {
  require every other: Rank {
    if other.source == rank.source and other.listed_at == rank.listed_at {
      other == rank or buildup.amount_of(other) == 0
    }
  }

  claim buildup.share_of_first(rank.source, rank.listed_at + 1)
    == buildup.share_of_first(rank.source, rank.listed_at) + buildup.amount_of(rank)

  remnants_count_at_their_ranks(buildup)
}

pub proof fn share_is_whole(buildup: Buildup, source: Int, count: Int) {
  require every rank: Rank {
    if rank.source == source and rank.listed_at >= count { buildup.amount_of(rank) == 0 }
  }

  claim buildup.share(source) == buildup.share_of_first(source, count)

  remnants_count_at_their_ranks(buildup)
}

pub proof fn faded_rank_is_empty(buildup: Buildup, rank: Rank, later: Int) {
  require buildup.total == buildup.amount_at(later)
  claim rank.gone_by > later or buildup.amount_of(rank) == 0
}

proof fn remnants_count_at_their_ranks(buildup: Buildup) {
  spec remnants = buildup.remnants.items()
  claim every remnant in remnants { buildup.amount_of(remnant.rank()) > 0 }
}
