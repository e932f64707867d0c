// Why the shares on the line are the ones that meaning.stet defines, deposit by deposit.

import ../buildup { Buildup, faded_rank_is_empty, share_gains_deposit, share_is_whole }
import ../gap { Gap }
import ../line { Line }
import ../meaning { kept, kind_at, ranked_from, remaining, remaining_of, share }
import ../rank { Rank, rank_of }
import ../rules { Deposit, Rules }
import ../timeline { Job }

pub proof fn share_is_right(
  rules: Rules,
  jobs: [Job],
  done: [Gap],
  line: Line,
  residue: Text,
  source: Int,
) {
  spec buildup = line.buildup(residue)

  require line.follows_by_rank(rules, jobs, done), buildup.total == buildup.amount_at(done.size)

  claim buildup.share(source) == share(rules, jobs, done, residue, source)

  leaves = kind_at(rules, jobs, source)?.leaves else []
  prove every rank: Rank {
    buildup.amount_of(rank) == remaining(rules, jobs, done, residue, rank)
  } by {
    faded_rank_is_empty(buildup, rank, done.size)
  }

  prove every rank: Rank {
    if rank.source == source {
      buildup.amount_of(rank) == 0 or is_listed(rank, jobs, leaves)
    }
  } by {
    only_deposits_are_kept(rules, jobs, done, residue, rank)
  }

  deposits_add_up(rules, jobs, done, buildup, residue, source, leaves, leaves.size)
  share_is_whole(buildup, source, leaves.size)
}

proof fn deposits_add_up(
  rules: Rules,
  jobs: [Job],
  done: [Gap],
  buildup: Buildup,
  residue: Text,
  source: Int,
  deposits: [Deposit],
  count: Int,
) {
  require 0 <= count <= deposits.size
  require every rank: Rank {
    buildup.amount_of(rank) == remaining(rules, jobs, done, residue, rank)
  }

  require every rank: Rank {
    if rank.source == source {
      buildup.amount_of(rank) == 0 or is_listed(rank, jobs, deposits)
    }
  }

  decreases count
  claim buildup.share_of_first(source, count)
    == remaining_of(rules, jobs, done, residue, source, deposits[..count])

  if count == 0 { return }
  deposits_add_up(rules, jobs, done, buildup, residue, source, deposits, count - 1)
  share_gains_deposit(buildup, rank_of(jobs, source, count - 1, deposits[count - 1].lingers))
}

// Whether this is the rank of one of the deposits, as its source would leave them.
spec fn is_listed(rank: Rank, jobs: [Job], deposits: [Deposit]) -> Bool {
  deposits.get(rank.listed_at) is some(deposit)
    and rank == rank_of(jobs, rank.source, rank.listed_at, deposit.lingers)
}

proof fn only_deposits_are_kept(rules: Rules, jobs: [Job], done: [Gap], residue: Text, rank: Rank) {
  claim kept(rules, jobs, done, residue, rank) == kept(rules, jobs, done, residue, rank.next())
    or (kind_at(rules, jobs, rank.source) is some(kind) and is_listed(rank, jobs, kind.leaves))

  if done.size == 0 { return }
  latest = done.size - 1
  only_deposits_are_kept(rules, jobs, done[..latest], residue, rank)
  if kind_at(rules, jobs, latest) is some(kind) {
    only_deposits_are_ranked(kind.leaves, jobs, latest, residue, rank)
  }
}

proof fn only_deposits_are_ranked(
  deposits: [Deposit],
  jobs: [Job],
  source: Int,
  residue: Text,
  rank: Rank,
) {
  claim ranked_from(deposits, jobs, source, residue, rank)
      == ranked_from(deposits, jobs, source, residue, rank.next())
    or (rank.source == source and is_listed(rank, jobs, deposits))

  if deposits.size > 0 {
    only_deposits_are_ranked(deposits[..deposits.size - 1], jobs, source, residue, rank)
  }
}
