// After the first round, a viewer's list is empty if all of their candidates went to others. One of
// those others may be able to take someone else, perhaps by displacing a third, and so on.
// Following such chains (augmenting paths) leaves as few lists empty as the limits allow.
part rescue_laws

import bitset { BitSet }
import ./board { Board, Pick, is_allowed, served, serves_most }

// What the searches have learned so far. It's kept between them, so that none repeats a dead end.
type Search {
  // Each viewer's candidates. A search may visit every viewer, so it can't afford to read whole
  // rows.
  allowed: List<BitSet>,
  reached: BitSet,
  // For each candidate that has been reached, the viewer who would take over one of their spots.
  wanted_by: List<Size?>,
  // For each viewer, no candidate with room scores more than this. Nothing here makes more room.
  ceilings: List<u16>,
  // For each candidate whose holders are known to have no open name, all the names that they could
  // have. It saves a search from reading those holders one by one.
  onward: List<BitSet?>,
  // The path of the latest search, which only the proofs read.
  trail: ProofOnly<Trail>,
}

// Each list has at most one name, both before and after.
pub fn fill_empty_lists(edit board: Board) {
  proved require board.has_first_names(), board.has_close_names()
  claim never panics
  claim terminates
  claim board.has_first_names() and serves_most(board.lists, board.scores, board.limits)
  claim board.has_close_names()
  claim board.scores == old board.scores and board.limits == old board.limits

  var search = Search {
    allowed: board.scores.map(row => allowed_in(row)),
    reached: BitSet.new(),
    wanted_by: List.filled(board.limits.size, none),
    ceilings: List.filled(board.lists.size, u16.max_value()),
    onward: List.filled(board.limits.size, none),
    trail: proof_only(Trail { start: 0 }),
  }

  for viewer in 0..board.lists.size {
    invariant board.has_first_names() and board.has_close_names() and search.describes(board)
    invariant are_dead_ends(board, search.reached)

    // Each list that stayed empty can only be served at a dead end.
    invariant every earlier in 0..viewer {
      if board.lists[earlier].is_empty() { is_confined(board, earlier, search.reached) }
    }

    if not board.lists[viewer].is_empty() { continue }
    dead_ends = copy search.reached
    last_move = search.find_chain(board, viewer) else continue
    spec before = board
    search.follow_chain(edit board, last_move)

    // Each name that was given up is at its limit again, so no name has opened to anyone.
    prove every each in 0..board.lists.size {
      every candidate in 0..board.limits.size {
        if board.is_open(each, candidate) { before.is_open(each, candidate) }
      }
    }

    // The chain changed who holds what, so what this search reached has to be searched again.
    search.reached = dead_ends
  }

  prove every rival: List<List<Size>> {
    if is_allowed(rival, board.scores, board.limits) { served(rival) <= served(board.lists) }
  } by {
    dead_ends_limit_rivals(board, search.reached, rival)
  }
}

fn allowed_in(row: [u16]) -> BitSet {
  claim is_set_of(result, row)

  var allowed = BitSet.new()
  for candidate, score in row {
    if score > 0 { allowed.add(candidate) }
  }

  allowed
}

// Searches breadth first, so that the fewest viewers are moved. Returns the move that ends the
// chain.
fn Search.find_chain(edit self, board: Board, start: Size) -> Pick? {
  proved require board.has_first_names(), @describes(board), are_dead_ends(board, @reached)
  proved require start < board.lists.size, board.lists[start].is_empty()
  claim never panics
  claim terminates
  claim @describes(board) and @trail.start == start and @has_trail_beyond(board, old @reached)
  claim if result is some(pick) {
    board.is_best_pick(pick.viewer, pick)
      and @trail.leads_to(board, pick.viewer, @trail.candidates.size)
  }

  // A search only gives up if there's no chain.
  claim if result is none {
    are_dead_ends(board, @reached) and is_confined(board, start, @reached)
  }

  @trail = proof_only(Trail { start })
  spec dead_ends = @reached

  // The candidates whose holders have yet to be tried.
  var waiting = Deque<Size>()
  if @reach_from(board, start, edit waiting, proof_only(dead_ends)) is some(pick) { return pick }
  while waiting.pop_front() is some(held) {
    invariant @describes(board) and @trail.start == start and @has_trail_beyond(board, dead_ends)
    invariant @are_passed(waiting.items()) and is_confined(board, start, @reached)

    // Whoever could be moved is either waiting, or has had all of their candidates reached.
    invariant every other, list in board.lists {
      every name in list {
        if @reached.has(name) {
          waiting.items().has(name) or is_confined(board, other, @reached)
        }
      }
    }

    // Each candidate waits just once.
    spec unreached = board.limits.size - @trail.candidates.size

    decreases unreached + waiting.size

    if @onward[held] is some(names) and @reached.has_all(names) {
      proof pigeonhole_in_range(@trail.candidates, candidate => candidate, 0, board.limits.size)
      continue
    }

    spec tried = @trail.candidates.size - waiting.size
    for spot, holder in board.audiences[held] {
      invariant @describes(board) and @trail.start == start and @has_trail_beyond(board, dead_ends)
      invariant @are_passed(waiting.items()) and is_confined(board, start, @reached)
      invariant @trail.candidates.has(held) and @trail.candidates.size - waiting.size == tried
      invariant every other in board.audiences[held] { board.is_cornered(other) }
      invariant every other in board.audiences[held][..spot] { is_confined(board, other, @reached) }
      invariant every other, list in board.lists {
        every name in list {
          if @reached.has(name) and name != held {
            waiting.items().has(name) or is_confined(board, other, @reached)
          }
        }
      }

      if @reached.has_all(@allowed[holder]) { continue }
      if @reach_from(board, holder, edit waiting, proof_only(dead_ends)) is some(pick) {
        return pick
      }
    }

    proof pigeonhole_in_range(@trail.candidates, candidate => candidate, 0, board.limits.size)
  }

  none
}

// Reaches each new candidate of this viewer, and stops at one that a single move would free.
fn Search.reach_from(
  edit self,
  board: Board,
  viewer: Size,
  edit waiting: Deque<Size>,
  dead_ends: ProofOnly<BitSet>,
) -> Pick? {
  proved require board.has_first_names(), @describes(board), @has_trail_beyond(board, dead_ends)
  proved require @trail.leads_to(board, viewer, @trail.candidates.size), board.is_cornered(viewer)
  proved require @are_passed(waiting.items())
  claim never panics
  claim @describes(board)
    and @trail.start == old @trail.start
    and @has_trail_beyond(board, dead_ends)
  claim if result is some(pick) {
    board.is_best_pick(pick.viewer, pick)
      and @trail.leads_to(board, pick.viewer, @trail.candidates.size)
  }

  claim if result is none {
    is_confined(board, viewer, @reached)
      and @are_passed(waiting.items())
      and @has_queued_since(old self, waiting.items(), old waiting.items())
  }

  candidates = @unreached_candidates(viewer, board.scores[viewer])
  for at, candidate in candidates {
    invariant @describes(board)
      and @trail.start == old @trail.start
      and @has_trail_beyond(board, dead_ends)
    invariant @trail.leads_to(board, viewer, @trail.candidates.size)
      and @are_passed(waiting.items())
    invariant @has_queued_since(old self, waiting.items(), old waiting.items())
    invariant every each: Size {
      @reached.has(each) == ((old @reached).has(each) or candidates[..at].has(each))
    }

    @wanted_by[candidate] = viewer
    @reached.add(candidate)
    @trail = proof_only(Trail { start: @trail.start, candidates: @trail.candidates + [candidate] })
    prove @has_trail_beyond(board, dead_ends)
    if @onward[candidate] is none {
      if cheapest_move(board, candidate, edit @ceilings) is some(pick) { return pick }
      @onward[candidate] = @allowed_to_any(board.audiences[candidate])
    }

    waiting.push_back(candidate)
  }

  none
}

fn Search.allowed_to_any(self, viewers: [Size]) -> BitSet {
  proved require every viewer in viewers { viewer < @allowed.size }
  claim every viewer in viewers {
    every name: Size {
      if @allowed[viewer].has(name) { result.has(name) }
    }
  }

  var names = BitSet.new()
  for viewer in viewers { names.add_all(@allowed[viewer]) }
  names
}

// The next pick of whichever of the candidate's holders would lose the least score by taking it. On
// a tie, the last viewer moves.
fn cheapest_move(board: Board, candidate: Size, edit ceilings: List<u16>) -> Pick? {
  proved require board.has_first_names(), candidate < board.limits.size
  proved require not board.has_room(candidate), are_ceilings(board, ceilings)
  claim never panics
  claim are_ceilings(board, ceilings)
  claim if result is some(pick) {
    board.audiences[candidate].has(pick.viewer) and board.is_best_pick(pick.viewer, pick)
  }

  claim if result is none {
    every holder in board.audiences[candidate] { board.is_cornered(holder) }
  }

  // No move costs less than one to the ceiling. Starting with the holder for whom that's least lets
  // most of the others be passed over.
  var holders = board.audiences[candidate].filter(holder => ceilings[holder] > 0)
  likeliest = try holders.find_min_by(holder => cost_of(board, holder, candidate, ceilings[holder]))
  holders.swap(0, likeliest)
  prove every holder in holders { board.audiences[candidate].has(holder) }
  prove every holder in board.audiences[candidate] {
    holders.has(holder) or board.is_cornered(holder)
  }

  var cheapest: Pick? = none, least = (Int.max_value(), 0)
  for at, holder in holders {
    invariant are_ceilings(board, ceilings)
    invariant if cheapest is some(pick) {
      board.audiences[candidate].has(pick.viewer) and board.is_best_pick(pick.viewer, pick)
    } else {
      least.0 == Int.max_value() and every earlier in holders[..at] { board.is_cornered(earlier) }
    }

    if cost_of(board, holder, candidate, ceilings[holder]) > least { continue }
    top = board.top_pick(holder) else {
      ceilings[holder] = 0
      continue
    }

    ceilings[holder] = u16(top.worth)
    pick = board.pick_close_to(top)
    cost = cost_of(board, holder, candidate, board.scores[holder][pick.candidate])
    if cost < least {
      cheapest = pick
      least = cost
    }
  }

  cheapest
}

// What ranks a holder's move from this candidate to one with this score.
fn cost_of(board: Board, holder: Size, candidate: Size, score: u16) -> (Int, Int) {
  (Int(board.scores[holder][candidate]) - score, -holder)
}

// The best come first, so that the viewer gets the best one that can be freed.
fn Search.unreached_candidates(self, viewer: Size, row: [u16]) -> List<Size> {
  proved require viewer < @allowed.size, is_set_of(@allowed[viewer], row)
  claim never panics
  claim every candidate: Size {
    result.has(candidate) == (@allowed[viewer].has(candidate) and not @reached.has(candidate))
  }

  claim result.all_distinct(candidate => candidate)

  var unreached = copy @allowed[viewer]
  unreached.remove_all(@reached)
  var candidates = unreached.list()
  candidates.sort_by_int(candidate => -Int(row[candidate]))
  candidates
}

// Works back from the end of the chain, so that each move frees the spot that the next one takes.
fn Search.follow_chain(edit self, edit board: Board, last_move: Pick) {
  proved require board.has_first_names(), @trail.is_recorded_in(board, @wanted_by)
  proved require @onward.size == board.limits.size
  proved require board.is_open(last_move.viewer, last_move.candidate)
  proved require @trail.leads_to(board, last_move.viewer, @trail.candidates.size)
  claim never panics
  claim terminates
  claim identical(self, Search { ..old self, onward: @onward })
    and @forgets_moves(old self, board, old board)
  claim board.scores == old board.scores and board.limits == old board.limits
  claim every each, audience in board.audiences {
    audience.size >= (old board.audiences)[each].size
  }

  // Only the last to move had an open name.
  claim every each, list in board.lists {
    list == (old board.lists)[each]
      or (old board).is_cornered(each)
      or (each == last_move.viewer and list == [last_move.candidate])
  }

  // The start gets a name, and only those on the trail change theirs.
  claim @trail.start < board.lists.size and board.lists[@trail.start].size == 1
  claim every each, list in board.lists {
    list == (old board.lists)[each]
      or (list.size == 1 and (list[0] == last_move.candidate or @trail.candidates.has(list[0])))
  }

  var viewer = last_move.viewer, candidate = last_move.candidate
  spec var steps = @trail.candidates.size
  loop {
    invariant @trail.leads_to(old board, viewer, steps)
    invariant candidate < board.limits.size
      and board.scores[viewer][candidate] > 0
      and board.has_room(candidate)
    invariant candidate == last_move.candidate or @trail.candidates.has(candidate)
    invariant every each, audience in board.audiences {
      audience.size + Int(each == candidate) >= (old board.audiences)[each].size
    }

    invariant (old board).is_cornered(viewer)
      or (viewer == last_move.viewer and candidate == last_move.candidate)

    // Those who have moved are further along the trail, so nobody moves twice.
    invariant every each, list in board.lists {
      list == (old board.lists)[each]
        or (list.size == 1
          and (list[0] == last_move.candidate or @trail.candidates.has(list[0]))
          and not @trail.leads_to(old board, each, steps))
    }

    decreases steps

    given_up = board.withdraw(viewer)
    board.add(viewer, candidate)
    @onward[candidate] = none
    candidate = given_up else return
    spec steps = @trail.candidates.find(candidate) else 0
    viewer = @wanted_by[candidate] else panic("the search came through this candidate")
  }
}
