// What stays true of a ranking while names are added to the board.
part of ranking

pub spec fn Ranking.describes(self, board: Board, viewer: Size) -> Bool {
  are_ranked(@names, board, viewer)
    and @top <= @names.size
    and @close <= @names.size
    and (every at in 0..@top { not board.is_open(viewer, @names[at]) })
    and (every at in 0..@close { board.is_close(viewer, @names[at]) })
    and is_heap(@tiers.items(), comes_before)
    and (every tier in @tiers.items() {
      tier.to <= @close and tier.describes(@names, board, viewer)
    })
    and every at in 0..@close {
      if board.is_open(viewer, @names[at]) {
        any tier in @tiers.items() { tier.from <= at < tier.to }
      }
    }
}

// Whether the names are in order, none is barred, and every open name is among them.
spec fn are_ranked(names: [u32], board: Board, viewer: Size) -> Bool {
  viewer < board.lists.size <= most_people
    and names.size <= most_people
    and (every name in names { name < board.limits.size and board.scores[viewer][name] > 0 })
    and (every later in 0..names.size {
      every earlier in 0..later {
        board.scores[viewer][names[later]] + Int(names[later] <= names[earlier])
          <= board.scores[viewer][names[earlier]]
      }
    })
    and every candidate in 0..board.limits.size {
      if board.is_open(viewer, candidate) {
        any name in names { name == candidate }
      }
    }
}

// Whether its fields agree, and none of its open names is a better pick than the one that it has.
spec fn Tier.describes(self, names: [u32], board: Board, viewer: Size) -> Bool {
  @from <= @at < @to <= names.size
    and @candidate == names[@at]
    and @worth == @score - board.spread * @appearances
    and (every at in @from..@to { board.scores[viewer][names[at]] == @score })
    and @is_least_listed(names, board, viewer, @appearances, @at, @to)
}

// Whether each of its open names before `end` is on at least this many lists, and on more if it's
// before `first`.
spec fn Tier.is_least_listed(
  self,
  names: [u32],
  board: Board,
  viewer: Size,
  appearances: Int,
  first: Int,
  end: Int,
) -> Bool {
  every at in @from..end {
    if board.is_open(viewer, names[at]) {
      board.audiences[names[at]].size >= appearances + Int(at < first)
    }
  }
}

// Whether the pick is the best of the open names that have been put in tiers.
spec fn Ranking.is_best_of_close(self, pick: Pick?, board: Board, viewer: Size) -> Bool {
  it = pick else return every at in 0..@close { not board.is_open(viewer, @names[at]) }
  board.is_offered(viewer, it, Terms { spread: board.spread, floor: 1 })
    and board.is_close(viewer, it.candidate)
    and every at in 0..@close { is_no_better(@names[at], it, board) }
}

// Whether a name is closed to the pick's viewer, or wouldn't beat the pick.
spec fn is_no_better(name: u32, pick: Pick, board: Board) -> Bool {
  if board.is_open(pick.viewer, name) {
    board.worth(pick.viewer, name, Terms { spread: board.spread, floor: 1 })
        + Int(name < pick.candidate)
      <= pick.worth
  }
}

proof fn tier_is_bounded(tier: Tier, names: [u32], board: Board, viewer: Size, at: Int) {
  require are_ranked(names, board, viewer), tier.describes(names, board, viewer)
  require board.spread > 0, tier.from <= at < tier.to
  claim is_no_better(
    names[at],
    Pick { viewer, candidate: tier.candidate, worth: tier.worth },
    board,
  )
}
