// What the searches know as they go, which shows that they miss no chain.
part of rescue

// The viewer that a search started from, and the candidates that it has reached, in order.
spec data Trail { start: Size, candidates: List<Size> = [] }

// Whether the viewer is the start, or holds one of the first few candidates on the trail.
spec fn Trail.leads_to(self, board: Board, viewer: Size, steps: Int) -> Bool {
  viewer < board.lists.size
    and 0 <= steps <= @candidates.size
    and (viewer == @start or not board.lists[viewer].is_empty())
    and every held in board.lists[viewer] { @candidates.find(held) is some(at) and at < steps }
}

// Whether `wanted_by` points back along the trail, so that a chain can't run in a circle.
spec fn Trail.is_recorded_in(self, board: Board, wanted_by: [Size?]) -> Bool {
  wanted_by.size == board.limits.size and every at, candidate in @candidates {
    candidate < board.limits.size
      and wanted_by[candidate] is some(viewer)
      and @leads_to(board, viewer, at)
      and board.is_cornered(viewer)
      and board.scores[viewer][candidate] > 0
  }
}

// Whether `allowed`, `ceilings` and `onward` are true of the board.
spec fn Search.describes(self, board: Board) -> Bool {
  @allowed.size == board.lists.size
    and @wanted_by.size == board.limits.size
    and (every viewer, allowed in @allowed { is_set_of(allowed, board.scores[viewer]) })
    and are_ceilings(board, @ceilings)
    and are_onward(board, @onward)
}

spec fn are_ceilings(board: Board, ceilings: [u16]) -> Bool {
  ceilings.size == board.lists.size and every viewer, ceiling in ceilings {
    every candidate, score in board.scores[viewer] {
      score <= ceiling or not board.has_room(candidate)
    }
  }
}

spec fn are_onward(board: Board, onward: [BitSet?]) -> Bool {
  onward.size == board.limits.size and every viewer, list in board.lists {
    every held in list {
      if onward[held] is some(names) {
        board.is_cornered(viewer) and is_confined(board, viewer, names)
      }
    }
  }
}

// Whether `onward` has only lost entries, and has none for a name that someone has moved to.
spec fn Search.forgets_moves(self, earlier: Search, board: Board, before: Board) -> Bool {
  @onward.size == earlier.onward.size
    and (every name, names in @onward { names is none or identical(names, earlier.onward[name]) })
    and every viewer, list in board.lists {
      list == before.lists[viewer] or every held in list { @onward[held] is none }
    }
}

// Whether each of these candidates is on the trail, and has no holder with an open name.
spec fn Search.are_passed(self, candidates: [Size]) -> Bool {
  every each in candidates {
    @trail.candidates.has(each) and each < @onward.size and @onward[each] is not none
  }
}

// Whether each candidate who has been reached since then has joined the trail and the queue.
spec fn Search.has_queued_since(self, earlier: Search, waiting: [Size], waited: [Size]) -> Bool {
  @trail.candidates.size - waiting.size == earlier.trail.candidates.size - waited.size
    and (every each in earlier.trail.candidates { @trail.candidates.has(each) })
    and (every each in waited { waiting.has(each) })
    and every each: Size {
      if earlier.reached.has(each) {
        @reached.has(each)
      } else if @reached.has(each) {
        waiting.has(each)
      }
    }
}

spec fn is_set_of(allowed: BitSet, row: [u16]) -> Bool {
  every candidate: Size {
    allowed.has(candidate) == (candidate < row.size and row[candidate] > 0)
  }
}

// Whether the trail has just the candidates who have been reached since these dead ends.
spec fn Search.has_trail_beyond(self, board: Board, dead_ends: BitSet) -> Bool {
  @trail.is_recorded_in(board, @wanted_by)
    and @trail.candidates.all_distinct(candidate => candidate)
    and are_at_limit(board, @reached)
    and every candidate in 0..board.limits.size {
      (@reached.has(candidate) or not dead_ends.has(candidate))
        and @trail.candidates.has(candidate)
          == (@reached.has(candidate) and not dead_ends.has(candidate))
    }
}

spec fn are_at_limit(board: Board, candidates: BitSet) -> Bool {
  every candidate in 0..board.limits.size {
    if candidates.has(candidate) { not board.has_room(candidate) }
  }
}

// Whether the viewer can't have anyone but these candidates.
spec fn is_confined(board: Board, viewer: Size, candidates: BitSet) -> Bool {
  every candidate in 0..board.limits.size {
    if board.scores[viewer][candidate] > 0 { candidates.has(candidate) }
  }
}

spec fn holds_one_of(board: Board, viewer: Size, candidates: BitSet) -> Bool {
  any held in board.lists[viewer] { candidates.has(held) }
}

// No chain can free a spot of these candidates: none has room, and their holders have no others.
spec fn are_dead_ends(board: Board, candidates: BitSet) -> Bool {
  are_at_limit(board, candidates) and every viewer in 0..board.lists.size {
    if holds_one_of(board, viewer, candidates) { is_confined(board, viewer, candidates) }
  }
}

// If every empty list is confined to dead ends, no other arrangement leaves fewer lists empty. To
// serve one of those viewers it needs a spot at a dead end, and whoever loses that spot has
// nowhere else to go.
proof fn dead_ends_limit_rivals(board: Board, dead_ends: BitSet, rival: [List<Size>]) {
  require board.has_first_names(), are_dead_ends(board, dead_ends)
  require every viewer, list in board.lists {
    if list.is_empty() { is_confined(board, viewer, dead_ends) }
  }

  require is_allowed(rival, board.scores, board.limits)
  claim served(rival) <= served(board.lists)

  spec width = board.limits.size

  // A viewer whom only the rival serves takes a spot at a dead end, and one who gives up such a
  // spot goes unserved.
  prove every viewer in 0..rival.size {
    Int(rival[viewer].size > 0) + spots(board.lists[viewer], dead_ends, width)
      <= Int(board.lists[viewer].size > 0) + spots(rival[viewer], dead_ends, width)
  } by {
    spots_of_first(rival[viewer], dead_ends, width)
    spots_of_first(board.lists[viewer], dead_ends, width)
  }

  prove served(rival) + board.lists.sum(list => spots(list, dead_ends, width))
    <= served(board.lists) + rival.sum(list => spots(list, dead_ends, width))

  // The dead ends are at their limits, so the rival has no more of their spots to hand out.
  spots_by_candidate(rival, dead_ends, width)
  spots_by_candidate(board.lists, dead_ends, width)
  prove every candidate in 0..width {
    holders(rival, dead_ends, candidate) <= holders(board.lists, dead_ends, candidate)
  }

  prove rival.sum(list => spots(list, dead_ends, width))
    <= board.lists.sum(list => spots(list, dead_ends, width))
}

// How many spots at dead ends a list takes.
spec fn spots(list: [Size], dead_ends: BitSet, width: Int) -> Int {
  range_list(0, width).sum(candidate => takes(list, dead_ends, candidate))
}

spec fn takes(list: [Size], dead_ends: BitSet, candidate: Int) -> Int {
  Int(is_dead_end(dead_ends, candidate) and list.has(Size(candidate)))
}

spec fn is_dead_end(dead_ends: BitSet, candidate: Int) -> Bool {
  0 <= candidate <= 1 << 56 and dead_ends.has(candidate)
}

spec fn holders(lists: [List<Size>], dead_ends: BitSet, candidate: Int) -> Int {
  if is_dead_end(dead_ends, candidate) { lists.count(list => list.has(Size(candidate))) } else { 0 }
}

proof fn spots_of_first(list: [Size], dead_ends: BitSet, width: Int) {
  require every candidate in list { candidate < width }

  spec first = Int(list.size > 0 and dead_ends.has(list[0]))
  claim spots(list, dead_ends, width) >= first
  claim if list.size <= 1 { spots(list, dead_ends, width) == first }

  if list.first() is some(head) {
    sum_differs_at(
      range_list(0, width),
      head,
      candidate => takes(list, dead_ends, candidate),
      candidate => if candidate == head { 0 } else { takes(list, dead_ends, candidate) },
    )
  }
}

proof fn spots_by_candidate(lists: [List<Size>], dead_ends: BitSet, width: Int) {
  claim lists.sum(list => spots(list, dead_ends, width))
    == range_list(0, width).sum(candidate => holders(lists, dead_ends, candidate))

  sum_by_rows_or_columns(
    lists,
    range_list(0, width),
    (list, candidate) => takes(list, dead_ends, candidate),
    list => spots(list, dead_ends, width),
    candidate => holders(lists, dead_ends, candidate),
  )
}
