// What the searches know as they go, which shows that they miss no chain.
part of rescue

// The viewer that a search started from, and the candidates that it has reached, in order.
spec data Trail { start: Size, candidates: List<Size> = [] }

// Whether the viewer is the start, or holds one of the first few candidates on the trail.
spec fn Trail.leads_to(self, board: Board, viewer: Size, steps: Int) -> Bool {
  viewer < board.lists.size
    and 0 <= steps <= @candidates.size
    and (viewer == @start or not board.lists[viewer].is_empty())
    and every held in board.lists[viewer] { @candidates.find(held) is some(at) and at < steps }
}

// Whether `wanted_by` points back along the trail, so that a chain can't run in a circle.
spec fn Trail.is_recorded_in(self, board: Board, wanted_by: [Size?]) -> Bool {
  wanted_by.size == board.limits.size and every at, candidate in @candidates {
    candidate < board.limits.size
      and wanted_by[candidate] is some(viewer)
      and @leads_to(board, viewer, at)
      and board.scores[viewer][candidate] > 0
  }
}

// Whether `allowed` and `is_cornered` are true of the board.
spec fn Search.describes(self, board: Board) -> Bool {
  @allowed.size == board.lists.size
    and @is_cornered.size == board.lists.size
    and @wanted_by.size == board.limits.size
    and (every viewer, allowed in @allowed { is_set_of(allowed, board.scores[viewer]) })
    and every viewer, is_cornered in @is_cornered {
      if is_cornered { board.is_cornered(viewer) }
    }
}

spec fn is_set_of(allowed: BitSet, row: [u16]) -> Bool {
  every candidate: Size {
    allowed.has(candidate) == (candidate < row.size and row[candidate] > 0)
  }
}

// Whether the trail has just the candidates who have been reached since these dead ends.
spec fn Search.has_trail_beyond(self, board: Board, dead_ends: BitSet) -> Bool {
  @trail.is_recorded_in(board, @wanted_by)
    and are_full(board, @reached)
    and every candidate in 0..board.limits.size {
      (@reached.has(candidate) or not dead_ends.has(candidate))
        and @trail.candidates.has(candidate)
          == (@reached.has(candidate) and not dead_ends.has(candidate))
    }
}

spec fn are_full(board: Board, candidates: BitSet) -> Bool {
  every candidate in 0..board.limits.size {
    if candidates.has(candidate) { not board.has_room(candidate) }
  }
}

// Whether the viewer can't have anyone but these candidates.
spec fn is_confined(board: Board, viewer: Size, candidates: BitSet) -> Bool {
  every candidate in 0..board.limits.size {
    if board.scores[viewer][candidate] > 0 { candidates.has(candidate) }
  }
}

spec fn holds_one_of(board: Board, viewer: Size, candidates: BitSet) -> Bool {
  any held in board.lists[viewer] { candidates.has(held) }
}

// No chain can free a place of these candidates: they're full, and their holders have no others.
spec fn are_dead_ends(board: Board, candidates: BitSet) -> Bool {
  are_full(board, candidates) and every viewer in 0..board.lists.size {
    if holds_one_of(board, viewer, candidates) { is_confined(board, viewer, candidates) }
  }
}
