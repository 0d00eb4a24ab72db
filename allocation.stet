// Decides who goes on whose list. The lists grow in rounds of one name each, so that nobody uses up
// the best candidates before the others have had a turn.
import ./board { Board, by_score, has_no_repeats, is_allowed, served, serves_most }
import ./criteria { Score }
import ./picker { Picker }
import ./rescue { fill_empty_lists }
import ./turns { Turns }

// Lists up to this long are never worth the memory of sorted rows.
const short_length = 16

// Returns the candidates for each viewer, who has a row of scores. A score of 0 bars the pair.
pub fn allocate(
  take scores: List<List<u16>>,
  limits: [Size],
  length: Size,
  spread: Score,
) -> List<List<Size>> {
  require every row in scores { row.size == limits.size }
  claim never panics
  claim terminates
  claim result.size == old scores.size
  claim every viewer, list in result {
    every candidate in list {
      candidate < limits.size and (old scores)[viewer][candidate] > 0
    }
  }

  claim every candidate, limit in limits { result.count(list => list.has(candidate)) <= limit }

  // A list is short only if everyone else who could be on it is at their limit.
  claim every list in result { list.size <= length and has_no_repeats(list) }
  claim every viewer, list in result {
    list.size == length or every candidate, limit in limits {
      (old scores)[viewer][candidate] == 0
        or list.has(candidate)
        or result.count(other => other.has(candidate)) == limit
    }
  }

  // Nobody on a list scores far less than someone who isn't on it and has room.
  claim every viewer, list in result {
    every other, limit in limits {
      list.has(other) or result.count(each => each.has(other)) == limit or every candidate in list {
        (old scores)[viewer][other] - (old scores)[viewer][candidate] <= 10 * spread
      }
    }
  }

  // As many viewers as the limits allow get a name.
  claim if length > 0 { serves_most(result, old scores, limits) }

  is_long_enough = scores.all(row => row.count(score => score > 0) <= length)
  var scarce = scarce_candidates(scores, limits)
  var board = Board(scores, limits, spread)
  var picker = Picker(board)
  for round in 0..length {
    invariant board.scores == old scores and board.limits == limits
    invariant board.spread == spread and board.has_close_names() and picker.describes(board)
    invariant every viewer, list in board.lists {
      list.size == round or (list.size < round and board.is_stuck(viewer))
    }

    invariant every candidate in scarce { candidate < limits.size }
    invariant round == 0 or serves_most(board.lists, board.scores, board.limits)

    if round >= short_length { picker.sort_if_slow(board) }
    if not play_round(edit board, edit picker) {
      if round == 0 {
        proof nobody_can_be_served(board)
      }

      break
    }

    // Taking a name away from someone is worth it to fill an empty list, but not to lengthen one.
    if round == 0 {
      fill_empty_lists(edit board)
      picker = Picker(board)
    }

    // With nothing left to compete for, more rounds would only add everyone, and far more slowly.
    drop_full(edit scarce, board)
    if is_long_enough and scarce.is_empty() {
      add_the_rest(edit board)
      proof lists_fit_rows(board)
      break
    }
  }

  board.lists
}

// Gives each viewer one more name, if there's one left for them. Returns whether any list grew.
fn play_round(edit board: Board, edit picker: Picker) -> Bool {
  proved require picker.describes(board), board.has_close_names()
  claim picker.describes(board) and board.has_close_names()
  claim board.scores == old board.scores and board.limits == old board.limits
  claim served(board.lists) >= served(old board.lists)
  claim every viewer, list in board.lists {
    spec was = (old board.lists)[viewer].size
    if result and list.size == was + 1 {
      not (old board).is_stuck(viewer)
    } else {
      list.size == was and board.is_stuck(viewer)
    }
  }

  var turns = Turns(board, edit picker), has_grown = false
  while turns.next(board, edit picker) is some(top) {
    invariant every viewer, list in board.lists {
      spec was = (old board.lists)[viewer].size
      if turns.waits(viewer) {
        list.size == was and not (old board).is_stuck(viewer)
      } else if has_grown and list.size == was + 1 {
        not (old board).is_stuck(viewer)
      } else {
        list.size == was and board.is_stuck(viewer)
      }
    }

    decreases turns.count()

    take_turn(edit board, edit picker, top.viewer)
    has_grown = true
  }

  has_grown
}

fn take_turn(edit board: Board, edit picker: Picker, viewer: Size) {
  proved require picker.describes(board), viewer < board.lists.size, not board.is_stuck(viewer)
  proved require board.has_close_names()
  claim picker.describes(board) and board.has_close_names()
  claim board.scores == old board.scores and board.limits == old board.limits
  claim every each, list in board.lists {
    list.size == (old board.lists)[each].size + Int(each == viewer)
      and every candidate in 0..board.limits.size {
        if board.can_add(each, candidate) { (old board).can_add(each, candidate) }
      }
  }

  pick = picker.best_pick(board, viewer) else panic("the viewer has an open name")
  board.add(viewer, pick.candidate)
}

// The candidates who have fewer places than there are viewers who could have them.
fn scarce_candidates(scores: [List<u16>], limits: [Size]) -> List<Size> {
  proved require every row in scores { row.size == limits.size }
  claim every candidate in result { candidate < limits.size }

  var scarce = List<Size>()
  for candidate, limit in limits {
    if scores.count(row => row[candidate] > 0) > limit { scarce.push(candidate) }
  }

  scarce
}

// Drops candidates from the end until one has room. Nobody who is full gets room again, so they
// needn't be looked at in every round.
fn drop_full(edit candidates: List<Size>, board: Board) {
  proved require every candidate in candidates { candidate < board.limits.size }
  claim every candidate in candidates { candidate < board.limits.size }

  while candidates.last() is some(last) and not board.has_room(last) { _ = candidates.pop() }
}

// Fills each list in one go, without taking turns or weighing the candidates.
fn add_the_rest(edit board: Board) {
  claim board.scores == old board.scores and board.limits == old board.limits
  claim served(board.lists) >= served(old board.lists)
  claim every viewer in 0..board.lists.size { board.is_stuck(viewer) }

  for viewer in 0..board.lists.size {
    for candidate in 0..board.limits.size {
      if board.offer(viewer, candidate, by_score) is not none { board.add(viewer, candidate) }
    }
  }
}

// No list is longer than the number of candidates that its viewer could have.
proof fn lists_fit_rows(board: Board) {
  claim every viewer, list in board.lists {
    list.size <= board.scores[viewer].count(score => score > 0)
  } by {
    list_fits_row(list, board.scores[viewer], board.limits.size)
  }
}

proof fn list_fits_row(list: [Size], row: [u16], end: Int) {
  require 0 <= end <= row.size, has_no_repeats(list)
  require every candidate in list { candidate < row.size and row[candidate] > 0 }
  claim list.count(candidate => candidate < end) <= row[..end].count(score => score > 0)

  if end > 0 { list_fits_row(list, row, end - 1) }
}

proof fn nobody_can_be_served(board: Board) {
  require every viewer, list in board.lists { list.is_empty() and board.is_stuck(viewer) }
  claim serves_most(board.lists, board.scores, board.limits)

  prove every rival: List<List<Size>> {
    if is_allowed(rival, board.scores, board.limits) { served(rival) == 0 }
  } by {
    prove every viewer, list in rival { list.size == 0 } by {
      if list.first() is some(candidate) { prove not board.can_add(viewer, candidate) }
    }
  }
}
