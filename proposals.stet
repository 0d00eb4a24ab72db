// Proposes matches: ranks the pairs in play, pairs people up, and puts the names back.
part of mutualfit

// The ids of someone from the first side and someone from the second.
pub data Proposal { first: Text, second: Text, fit: Fit }

// Goes through the eligible pairs in play that score at least `min_score`, from the best down, and
// proposes each in which both have an opening left. That may place fewer people than possible. It
// records nothing, and `add_match` will accept any or all of them.
pub fn Pool.proposals(self, min_score: Score = 1) -> List<Proposal> {
  claim every proposal in result {
    @may_propose(proposal.first, proposal.second, min_score)
      and proposal.fit
        == mutual_fit(@members[proposal.first].profile, @members[proposal.second].profile)
  }

  claim are_in_order(result) and @could_match_all(result)
  claim every id, member in @members { count_with(result, id) <= openings_of(member, @ledger) }
  claim @leaves_out_only_spent(result, min_score)

  (firsts, seconds) = (@people_on(:first), @copies_of(:second))
  prove @splits_into(:first, firsts, seconds) and @splits_into(:second, seconds, firsts)
  grid = grid_of(firsts, seconds, @lineup_of(:second), @ledger, min_score)
  spec start = grid
  pairs = pair_up(grid)
  proposals = pairs.map(pair => proposal(firsts[pair.first], seconds[pair.second]))
  prove are_named(proposals, pairs, firsts, seconds)
  proof proposed_by_id(self, firsts, seconds, start, pairs, proposals, min_score)
  proof counted_by_id(self, firsts, seconds, start, pairs, proposals, min_score)
  proof settled_by_id(self, firsts, seconds, start, pairs, proposals, min_score)
  proposals
}

fn grid_of(
  firsts: [read Member],
  seconds: [Member],
  lineup: Lineup,
  ledger: Ledger,
  min_score: Score,
) -> Grid {
  proved require lineup.describes(seconds, ledger)
  claim is_grid_of(result, firsts, seconds, ledger, min_score)

  Grid {
    ranks: firsts.map(first => rank_row(first, seconds, lineup, ledger, min_score)),
    first_openings: firsts.map(member => member.openings(ledger)),
    second_openings: seconds.map(member => member.openings(ledger)),
  }
}

fn Member.openings(self, ledger: Ledger) -> Size { min(@free_places(ledger), @limit) }

fn rank_row(
  first: Member,
  seconds: [Member],
  lineup: Lineup,
  ledger: Ledger,
  min_score: Score,
) -> List<u32> {
  proved require lineup.describes(seconds, ledger)
  claim result.size == seconds.size
  claim every at, second in seconds { is_rank_of(result[at], first, second, ledger, min_score) }

  in_play = lineup.in_play_with(first, ledger)
  List.filled_by(seconds.size, at => {
    if in_play[at] {
      rank(mutual_fit(first.profile, seconds[at].profile), min_score)
    } else {
      0
    }
  })
}

// Orders fits by their score and then their low end. On the grid, 0 bars a pair.
fn rank(fit: Fit, min_score: Score) -> u32 {
  if fit.standing is not :eligible or fit.score < min_score { return 0 }
  u32(1 + fit.score * (perfect + 1) + fit.low)
}

fn proposal(first: Member, second: Member) -> Proposal {
  Proposal { first: first.id, second: second.id, fit: mutual_fit(first.profile, second.profile) }
}

// The claims are written in terms of these definitions.

pub spec fn Pool.may_propose(self, first: Str, second: Str, min_score: Score) -> Bool {
  @could_match(first, second)
    and @members[first].side == :first
    and if mutual_fit(@members[first].profile, @members[second].profile) returns fit {
      fit.score >= min_score
    }
}

// The higher score comes first, and of two equal scores, the one with the higher low.
pub spec fn are_in_order(proposals: [Proposal]) -> Bool {
  every at in 1..proposals.size {
    spec above = proposals[at - 1].fit
    spec below = proposals[at].fit
    above.score > below.score or (above.score == below.score and above.low >= below.low)
  }
}

// Whether each could be matched now, and everyone has the places for all of theirs.
pub spec fn Pool.could_match_all(self, proposals: [Proposal]) -> Bool {
  has_no_pair_twice(proposals)
    and (every each in proposals {
      @could_match(each.first, each.second) and @members[each.first].side == :first
    })
    and every id, member in @members { count_with(proposals, id) <= places_left(member, @ledger) }
}

pub spec fn has_no_pair_twice(proposals: [Proposal]) -> Bool {
  every i in 0..proposals.size {
    every j in 0..i {
      proposals[i].first != proposals[j].first or proposals[i].second != proposals[j].second
    }
  }
}

pub spec fn count_with(proposals: [Proposal], id: Str) -> Int {
  proposals.count(each => each.first == id or each.second == id)
}

spec fn openings_of(member: Member, ledger: Ledger) -> Int {
  min(places_left(member, ledger), member.limit)
}

// Whether, of each pair that could be proposed and isn't, one has spent every opening on pairs that
// score at least as much.
pub spec fn Pool.leaves_out_only_spent(self, proposals: [Proposal], min_score: Score) -> Bool {
  opaque
  every a, first in @members {
    every b, second in @members {
      if @may_propose(a, b, min_score) { is_settled(first, second, @ledger, proposals) }
    }
  }
}

spec fn is_settled(first: Member, second: Member, ledger: Ledger, proposals: [Proposal]) -> Bool {
  if mutual_fit(first.profile, second.profile) returns fit {
    (any each in proposals { each.first == first.id and each.second == second.id })
      or has_spent(first, ledger, proposals, fit.score)
      or has_spent(second, ledger, proposals, fit.score)
  }
}

spec fn has_spent(member: Member, ledger: Ledger, proposals: [Proposal], score: Score) -> Bool {
  count_with(proposals, member.id) == openings_of(member, ledger) and every each in proposals {
    if each.first == member.id or each.second == member.id { each.fit.score >= score }
  }
}
