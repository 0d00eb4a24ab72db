import random

// Searches afresh for each empty list, and reads every holder of every name that it reaches. Unlike
// tests/support/list_model.tests, it says which of several equally short chains is found first.
fn fill_plainly(edit board: Board) {
  for start in 0..board.lists.size {
    if not board.lists[start].is_empty() { continue }
    var wanted_by = Map<Size, Size>()
    move = find_plainly(board, start, edit wanted_by) else continue
    var viewer = move.viewer, candidate = move.candidate
    loop {
      given_up = board.withdraw(viewer)
      board.add(viewer, candidate)
      candidate = given_up else break
      viewer = wanted_by[candidate]
    }
  }
}

fn find_plainly(board: Board, start: Size, edit wanted_by: Map<Size, Size>) -> Pick? {
  var waiting = Deque<Size>()
  waiting.push_back(start)
  while waiting.pop_front() is some(viewer) {
    row = board.scores[viewer]
    for name in List<Size>.filled_by(row.size, it => it).sorted_by(it => -Int(row[it])) {
      if row[name] == 0 or wanted_by.has(name) { continue }
      wanted_by[name] = viewer
      moves = board.audiences[name].filter_map(holder => board.best_pick(holder))
      cheapest = moves.min_by(move => {
        scores = board.scores[move.viewer]
        (Int(scores[name]) - scores[move.candidate], -move.viewer)
      })

      if cheapest is some(move) { return move }
      for holder in board.audiences[name] { waiting.push_back(holder) }
    }
  }

  none
}

// Each viewer can have some of a few candidates in a row, and the latest choose first. So the
// names with room are far from the empty lists, and many long chains go through the same names.
test "empty lists are filled by the chains that a plain search finds" (seed: u64) {
  var rng = random.new(seed)
  limits = List<Size>.filled_by(3 + rng.below(14), _ => rng.below(6))
  (count, span, range) = (limits.sum() + rng.below(4), 1 + rng.below(4), 1 + rng.below(5))
  scores = List.filled_by(count, viewer => {
    last = (count - 1 - viewer) * limits.size / count + rng.below(2)
    List.filled_by(limits.size, name => {
      if last - span <= name <= last and rng.below(6) > 0 { u16(1 + rng.below(range)) } else { 0 }
    })
  })

  var board = Board(scores, limits, rng.below(3))
  for viewer in 0..count {
    if board.best_pick(viewer) is some(pick) { board.add(viewer, pick.candidate) }
  }

  var expected = copy board
  fill_plainly(edit expected)
  fill_empty_lists(edit board)
  expect board.lists == expected.lists
}
