// Proposes matches: ranks the pairs in play, pairs people up, and puts the names back.
part of mutualfit

// The ids of someone from the first side and someone from the second.
pub data Proposal { first: Text, second: Text, fit: Fit }

// Goes through the eligible pairs in play that score at least `min_score`, from the best down, and
// proposes each in which both have an opening left. That may place fewer people than possible. It
// records nothing, and `add_match` will accept any or all of them.
pub fn Pool.proposals(self, min_score: Score = 1) -> List<Proposal> {
  firsts = @members.values().filter(member => member.side == :first)
  seconds = @members.values().filter(member => member.side != :first)
  lineup = @lineup_against(:first)
  grid = Grid {
    ranks: firsts.map(
      first => rank_row(first, seconds, lineup.in_play_with(first, @ledger), min_score)
    ),
    first_openings: firsts.map(member => member.openings(@ledger)),
    second_openings: seconds.map(member => member.openings(@ledger)),
  }

  pair_up(grid).map(pair => proposal(firsts[pair.first], seconds[pair.second]))
}

fn Member.openings(self, ledger: Ledger) -> Size { min(@free_places(ledger), @limit) }

fn rank_row(first: Member, seconds: [Member], in_play: [Bool], min_score: Score) -> List<u32> {
  List.filled_by(seconds.size, at => {
    if in_play[at] {
      rank(mutual_fit(first.profile, seconds[at].profile), min_score)
    } else {
      0
    }
  })
}

// Orders fits by their score and then their low end. On the grid, 0 bars a pair.
fn rank(fit: Fit, min_score: Score) -> u32 {
  if fit.standing is not :eligible or fit.score < min_score { return 0 }
  u32(1 + fit.score * (perfect + 1) + fit.low)
}

fn proposal(first: Member, second: Member) -> Proposal {
  Proposal { first: first.id, second: second.id, fit: mutual_fit(first.profile, second.profile) }
}
