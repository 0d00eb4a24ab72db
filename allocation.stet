// Decides who goes on whose list. The lists grow in rounds of one name each, so that nobody uses up
// the best candidates before the others have had a turn.
import ./board { Board, has_no_repeats, is_allowed, served, serves_most }
import ./contest { Contest, add_the_rest }
import ./criteria { Score }
import ./picker { Picker }
import ./rescue { fill_empty_lists }
import ./turns { Turns }

// Returns the candidates for each viewer, who has a row of scores. A score of 0 bars the pair.
pub fn allocate(
  take scores: List<List<u16>>,
  limits: [Size],
  length: Size,
  spread: Score,
) -> List<List<Size>> {
  require every row in scores { row.size == limits.size }
  claim never panics
  claim terminates
  claim result.size == old scores.size
  claim every viewer, list in result {
    every candidate in list {
      candidate < limits.size and (old scores)[viewer][candidate] > 0
    }
  }

  claim every candidate, limit in limits { result.count(list => list.has(candidate)) <= limit }

  // A list is short only if everyone else who could be on it is at their limit.
  claim every list in result { list.size <= length and has_no_repeats(list) }
  claim every viewer, list in result {
    list.size == length or every candidate, limit in limits {
      (old scores)[viewer][candidate] == 0
        or list.has(candidate)
        or result.count(other => other.has(candidate)) == limit
    }
  }

  // Nobody on a list scores far less than someone who isn't on it and has room.
  claim every viewer, list in result {
    every other, limit in limits {
      list.has(other) or result.count(each => each.has(other)) == limit or every candidate in list {
        (old scores)[viewer][other] - (old scores)[viewer][candidate] <= 10 * spread
      }
    }
  }

  // As many viewers as the limits allow get a name.
  claim if length > 0 { serves_most(result, old scores, limits) }

  var board = Board(scores, limits, spread)
  if length > 0 and give_first_names(edit board) { lengthen_lists(edit board, length) }
  board.lists
}

// Plays the first round, and returns whether anyone got a name.
fn give_first_names(edit board: Board) -> Bool {
  proved require every list in board.lists { list.is_empty() }
  claim never panics
  claim terminates
  claim board.scores == old board.scores and board.limits == old board.limits
  claim board.spread == old board.spread and board.has_close_names()
  claim board.has_first_names() and serves_most(board.lists, board.scores, board.limits)
  claim result or every viewer in 0..board.lists.size { board.is_stuck(viewer) }

  var picker = Picker(board)
  if not play_round(edit board, edit picker) {
    proof nobody_can_be_served(board)
    return false
  }

  // Taking a name away from someone is worth it to fill an empty list, but not to lengthen one.
  fill_empty_lists(edit board)
  true
}

// Plays the other rounds, which only add names.
fn lengthen_lists(edit board: Board, length: Size) {
  proved require length > 0, board.has_first_names(), board.has_close_names()
  claim never panics
  claim terminates
  claim board.scores == old board.scores and board.limits == old board.limits
  claim board.spread == old board.spread and board.has_close_names()
  claim served(board.lists) >= served(old board.lists)
  claim every viewer, list in board.lists {
    list.size == length or (list.size < length and board.is_stuck(viewer))
  }

  var picker = Picker(board), contest = Contest(board, length)
  for round in 1..length {
    // Each list has had a name in every round, or can't have any more.
    invariant every viewer, list in board.lists {
      list.size == round or (list.size < round and board.is_stuck(viewer))
    }

    if contest.is_over(board) {
      add_the_rest(edit board)
      return
    }

    picker.sort_if_worthwhile(board, round)
    if not play_round(edit board, edit picker) { return }
  }
}

// Gives each viewer one more name, if there's one left for them. Returns whether any list grew.
fn play_round(edit board: Board, edit picker: Picker) -> Bool {
  proved require picker.describes(board), board.has_close_names()
  claim picker.describes(board) and board.has_close_names()
  claim board.scores == old board.scores and board.limits == old board.limits
  claim served(board.lists) >= served(old board.lists)
  claim every viewer, list in board.lists {
    spec was = (old board.lists)[viewer].size
    if result and list.size == was + 1 {
      not (old board).is_stuck(viewer)
    } else {
      list.size == was and board.is_stuck(viewer)
    }
  }

  var turns = Turns(board, edit picker), has_grown = false
  while turns.next(board, edit picker) is some(top) {
    invariant every viewer, list in board.lists {
      spec was = (old board.lists)[viewer].size
      if turns.waits(viewer) {
        list.size == was and not (old board).is_stuck(viewer)
      } else if has_grown and list.size == was + 1 {
        not (old board).is_stuck(viewer)
      } else {
        list.size == was and board.is_stuck(viewer)
      }
    }

    decreases turns.count()

    take_turn(edit board, edit picker, top.viewer)
    has_grown = true
  }

  has_grown
}

fn take_turn(edit board: Board, edit picker: Picker, viewer: Size) {
  proved require picker.describes(board), viewer < board.lists.size, not board.is_stuck(viewer)
  proved require board.has_close_names()
  claim picker.describes(board) and board.has_close_names()
  claim board.scores == old board.scores and board.limits == old board.limits
  claim every each, list in board.lists {
    list.size == (old board.lists)[each].size + Int(each == viewer)
      and every candidate in 0..board.limits.size {
        if board.is_open(each, candidate) { (old board).is_open(each, candidate) }
      }
  }

  pick = picker.best_pick(board, viewer) else panic("the viewer has an open name")
  board.add(viewer, pick.candidate)
}

proof fn nobody_can_be_served(board: Board) {
  require every viewer, list in board.lists { list.is_empty() and board.is_stuck(viewer) }
  claim serves_most(board.lists, board.scores, board.limits)

  prove every rival: List<List<Size>> {
    if is_allowed(rival, board.scores, board.limits) { served(rival) == 0 }
  } by {
    prove every viewer, list in rival { list.size == 0 } by {
      if list.first() is some(candidate) { prove not board.is_open(viewer, candidate) }
    }
  }
}
