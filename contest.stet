// Tells when there's nothing left to compete for. More rounds would then only add every open name
// to every list, which `add_the_rest` does far more quickly.
import ./board { Board, by_score, has_no_repeats, served }

// It only stays true of a board while names are added.
pub type Contest {
  // Whether the length is enough for each viewer to have everyone that they could.
  is_long_enough: Bool,
  // The candidates whose limit is less than the number of viewers who could have them. Some who
  // have reached it may have been dropped.
  scarce: List<Size>,
}

pub fn Contest.new(board: Board, length: Size) -> Contest {
  claim result.describes(board, length)

  var scarce = List<Size>()
  for candidate, limit in board.limits {
    if board.scores.count(row => row[candidate] > 0) > limit { scarce.push(candidate) }
  }

  is_long_enough = board.scores.all(row => row.count(score => score > 0) <= length)
  Contest { is_long_enough, scarce }
}

// It's over if the length leaves nobody out, and each scarce candidate is at their limit.
pub fn Contest.is_over(edit self, board: Board) -> Bool {
  proved require every candidate in @scarce { candidate < board.limits.size }
  claim every candidate in @scarce { candidate < board.limits.size }
  claim @is_long_enough == old @is_long_enough and (@is_long_enough or not result)

  // Nobody at their limit gets room again, so they needn't be looked at in every round.
  while @scarce.last() is some(last) and not board.has_room(last) { _ = @scarce.pop() }
  @is_long_enough and @scarce.is_empty()
}

// Fills each list in one go, without taking turns or weighing the candidates.
pub fn add_the_rest(edit board: Board) {
  claim board.scores == old board.scores and board.limits == old board.limits
  claim served(board.lists) >= served(old board.lists)
  claim every viewer, list in board.lists {
    board.is_stuck(viewer) and list.size <= board.scores[viewer].count(score => score > 0)
  }

  for viewer in 0..board.lists.size {
    for candidate in 0..board.limits.size {
      if board.offer(viewer, candidate, by_score) is not none { board.add(viewer, candidate) }
    }
  }

  proof lists_fit_rows(board)
}

// No list is longer than the number of candidates that its viewer could have.
proof fn lists_fit_rows(board: Board) {
  claim every viewer, list in board.lists {
    list.size <= board.scores[viewer].count(score => score > 0)
  } by {
    list_fits_row(list, board.scores[viewer], board.limits.size)
  }
}

proof fn list_fits_row(list: [Size], row: [u16], end: Int) {
  require 0 <= end <= row.size, has_no_repeats(list)
  require every candidate in list { candidate < row.size and row[candidate] > 0 }
  claim list.count(candidate => candidate < end) <= row[..end].count(score => score > 0)

  if end > 0 { list_fits_row(list, row, end - 1) }
}

pub spec fn Contest.describes(self, board: Board, length: Size) -> Bool {
  (every candidate in @scarce { candidate < board.limits.size })
    and if @is_long_enough {
      every row in board.scores { row.count(score => score > 0) <= length }
    }
}
