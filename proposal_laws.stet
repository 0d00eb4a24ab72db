// That proposals can be matched, and the lemmas that restate what `pair_up` says for a pool's ids.
part of mutualfit

// Any one of the proposals is accepted, and the same is then true of the rest. So any or all of
// them can be matched, in any order.
pub proof fn proposals_can_be_matched(pool: Pool, proposals: [Proposal], at: Size) {
  require pool.could_match_all(proposals), at < proposals.size
  claim with_match(pool, proposals[at]) succeeds
  claim if with_match(pool, proposals[at]) returns later {
    later.could_match_all(proposals.without(at))
  }

  if with_match(pool, proposals[at]) returns later {
    the_rest_can_be_matched(pool, later, proposals, at)
  }
}

proof fn the_rest_can_be_matched(pool: Pool, later: Pool, proposals: [Proposal], at: Size) {
  require pool.could_match_all(proposals), at < proposals.size, later.has_same_people(pool)

  spec made = proposals[at]
  spec rest = proposals.without(at)

  require later.ledger.adds_match(pool.ledger, made.first, made.second)
  require identical(later.ledger.declines, pool.ledger.declines)

  claim later.could_match_all(rest)

  prove every id, member in later.members {
    spec used = Int(id == made.first or id == made.second)
    count_with(rest, id) == count_with(proposals, id) - used
      and places_left(member, later.ledger) == places_left(member, pool.ledger) - used
  }

  prove every each in rest {
    count_with(rest, each.first) > 0 and count_with(rest, each.second) > 0
  }

  prove every each in rest {
    pool.could_match(each.first, each.second)
      and each.first != made.second
      and (each.first != made.first or each.second != made.second)
  }

  prove every each in rest {
    not later.ledger.partners.targets_of(each.first).has(each.second)
  }

  prove every each in rest { later.is_in_play(each.first, each.second) }
}

// A claim can't make a call that edits, so this makes it on a copy.
fn with_match(pool: Pool, proposal: Proposal) -> Pool {
  var later = copy pool
  later.add_match(proposal.first, proposal.second)
  later
}

spec fn is_rank_of(
  rank: Int,
  first: Member,
  second: Member,
  ledger: Ledger,
  min_score: Score,
) -> Bool {
  if is_in_play(first, second, ledger) {
    if mutual_fit(first.profile, second.profile) returns fit {
      rank
        == if fit.standing is :eligible and fit.score >= min_score {
          1 + fit.score * 10_001 + fit.low
        } else {
          0
        }
    }
  } else {
    rank == 0
  }
}

spec fn is_grid_of(
  grid: Grid,
  firsts: [Member],
  seconds: [Member],
  ledger: Ledger,
  min_score: Score,
) -> Bool {
  grid.has_shape()
    and grid.first_openings.size == firsts.size
    and grid.second_openings.size == seconds.size
    and (every at, member in firsts { grid.first_openings[at] == openings_of(member, ledger) })
    and (every at, member in seconds { grid.second_openings[at] == openings_of(member, ledger) })
    and every row, first in firsts {
      every column, second in seconds {
        is_rank_of(grid.ranks[row][column], first, second, ledger, min_score)
      }
    }
}

spec fn are_named(
  proposals: [Proposal],
  pairs: [Pair],
  firsts: [Member],
  seconds: [Member],
) -> Bool {
  proposals.size == pairs.size and every at, pair in pairs {
    pair.first < firsts.size
      and pair.second < seconds.size
      and proposals[at].first == firsts[pair.first].id
      and proposals[at].second == seconds[pair.second].id
      and mutual_fit(firsts[pair.first].profile, seconds[pair.second].profile) returns _
      and proposals[at].fit == mutual_fit(firsts[pair.first].profile, seconds[pair.second].profile)
  }
}

// Whether the proposals were made from these pairs, which the pool's grid allows.
spec fn Pool.is_paired_as(
  self,
  firsts: [Member],
  seconds: [Member],
  grid: Grid,
  pairs: [Pair],
  proposals: [Proposal],
  min_score: Score,
) -> Bool {
  @splits_into(:first, firsts, seconds)
    and @splits_into(:second, seconds, firsts)
    and has_distinct_ids(firsts)
    and has_distinct_ids(seconds)
    and is_grid_of(grid, firsts, seconds, @ledger, min_score)
    and grid.allows(pairs)
    and are_named(proposals, pairs, firsts, seconds)
}

proof fn proposed_by_id(
  pool: Pool,
  firsts: [Member],
  seconds: [Member],
  grid: Grid,
  pairs: [Pair],
  proposals: [Proposal],
  min_score: Score,
) {
  require pool.is_paired_as(firsts, seconds, grid, pairs, proposals, min_score)
  claim every at, pair in pairs {
    pair.rank == 1 + proposals[at].fit.score * 10_001 + proposals[at].fit.low
  }

  claim every each in proposals { pool.may_propose(each.first, each.second, min_score) } by {
    eligible_as_given(pool, each.first, each.second)
  }

  claim are_in_order(proposals) and has_no_pair_twice(proposals)
}

proof fn counted_by_id(
  pool: Pool,
  firsts: [Member],
  seconds: [Member],
  grid: Grid,
  pairs: [Pair],
  proposals: [Proposal],
  min_score: Score,
) {
  require pool.is_paired_as(firsts, seconds, grid, pairs, proposals, min_score)
  claim every at, member in firsts {
    count_with(proposals, member.id) == pairs.count(pair => pair.first == at)
  }

  claim every at, member in seconds {
    count_with(proposals, member.id) == pairs.count(pair => pair.second == at)
  }

  claim every id, member in pool.members {
    count_with(proposals, id) <= openings_of(member, pool.ledger)
  }
}

proof fn settled_by_id(
  pool: Pool,
  firsts: [Member],
  seconds: [Member],
  grid: Grid,
  pairs: [Pair],
  proposals: [Proposal],
  min_score: Score,
) {
  require pool.is_paired_as(firsts, seconds, grid, pairs, proposals, min_score)
  require every first, row in grid.ranks {
    every second, rank in row { rank == 0 or grid.settles(pairs, first, second) }
  }

  claim pool.leaves_out_only_spent(proposals, min_score)

  proposed_by_id(pool, firsts, seconds, grid, pairs, proposals, min_score)
  counted_by_id(pool, firsts, seconds, grid, pairs, proposals, min_score)
  prove every first in firsts {
    every second in seconds {
      if pool.may_propose(first.id, second.id, min_score) {
        is_settled(first, second, pool.ledger, proposals)
      }
    }
  } by {
    eligible_as_given(pool, first.id, second.id)
  }
}
