// After the first round, a viewer's list is empty if all of their candidates went to others. One of
// those others may be able to take someone else, perhaps by displacing a third, and so on.
// Following such chains (augmenting paths) leaves as few lists empty as the limits allow.
import bitset { BitSet }
import ./board { Board, Pick }

// What the searches have learned so far. It's kept between them, so that none repeats a dead end.
type Search {
  // Each viewer's candidates. A search may visit every viewer, so it can't afford to read whole
  // rows.
  allowed: List<BitSet>,
  reached: BitSet,
  // For each candidate that has been reached, the viewer who would take over one of their places.
  wanted_by: List<Size?>,
  // The viewers who have no other candidate with room. Nothing here makes more room.
  is_cornered: List<Bool>,
}

// Each list has at most one name, both before and after.
pub fn fill_empty_lists(edit board: Board) {
  var search = Search {
    allowed: board.scores.map(row => allowed_in(row)),
    reached: BitSet.new(),
    wanted_by: List.filled(board.limits.size, none),
    is_cornered: List.filled(board.lists.size, false),
  }

  for viewer in 0..board.lists.size {
    if not board.lists[viewer].is_empty() { continue }
    dead_ends = copy search.reached
    last_move = search.find_chain(board, viewer) else continue
    search.follow_chain(edit board, last_move)

    // The chain changed who holds what, so what this search reached has to be searched again.
    search.reached = dead_ends
  }
}

fn allowed_in(row: [u16]) -> BitSet {
  claim every candidate: Size {
    if result.has(candidate) { candidate < row.size and row[candidate] > 0 }
  }

  var allowed = BitSet.new()
  for candidate, score in row {
    if score > 0 { allowed.add(candidate) }
  }

  allowed
}

// Searches breadth first, so that the fewest viewers are moved. Returns the move that ends the
// chain.
fn Search.find_chain(edit self, board: Board, start: Size) -> Pick? {
  claim if (old self).is_sound(board.scores) { @is_sound(board.scores) }
  claim if result is some(pick) { board.can_add(pick.viewer, pick.candidate) }

  var waiting = Deque<Size>()
  waiting.push_back(start)
  while waiting.pop_front() is some(viewer) {
    for candidate in @unreached_candidates(viewer, board.scores[viewer]) {
      @wanted_by[candidate] = viewer
      @reached.add(candidate)
      for holder in board.audiences[candidate] {
        if not @is_cornered[holder] and board.best_pick(holder) is some(pick) { return pick }
        @is_cornered[holder] = true
        waiting.push_back(holder)
      }
    }
  }

  none
}

// The best come first, so that the viewer gets the best one that can be freed.
fn Search.unreached_candidates(self, viewer: Size, row: [u16]) -> List<Size> {
  claim every candidate in result { @allowed[viewer].has(candidate) }

  var unreached = copy @allowed[viewer]
  unreached.remove_all(@reached)
  var candidates = unreached.list()
  candidates.sort_by_int(candidate => -Int(row[candidate]))
  candidates
}

// Works back from the end of the chain, so that each move frees the place that the next one takes.
fn Search.follow_chain(self, edit board: Board, last_move: Pick) {
  proved require @is_sound(board.scores), board.can_add(last_move.viewer, last_move.candidate)

  var viewer = last_move.viewer, candidate = last_move.candidate
  loop {
    invariant viewer < board.lists.size and candidate < board.limits.size
    invariant board.scores[viewer][candidate] > 0 and board.has_room(candidate)

    given_up = board.withdraw(viewer)
    board.add(viewer, candidate)
    candidate = given_up else return
    viewer = @wanted_by[candidate] else panic("the search came through this candidate")
  }
}

// No viewer is set to take over a candidate who is barred for them.
spec fn Search.is_sound(self, scores: [List<u16>]) -> Bool {
  (every viewer, allowed in @allowed {
    every candidate: Size {
      if allowed.has(candidate) { is_allowed(scores, viewer, candidate) }
    }
  })
    and every candidate, wanted in @wanted_by {
      if wanted is some(viewer) { is_allowed(scores, viewer, candidate) }
    }
}

spec fn is_allowed(scores: [List<u16>], viewer: Size, candidate: Int) -> Bool {
  viewer < scores.size and 0 <= candidate < scores[viewer].size and scores[viewer][candidate] > 0
}
