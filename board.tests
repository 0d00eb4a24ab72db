test "the best pick is the highest score that isn't barred, at their limit or listed already" {
  var board = Board([[0, 900, 700, 800]], [1, 0, 2, 2], 0)
  expect board.best_pick(0) == Pick { viewer: 0, candidate: 3, worth: 800 }
  board.add(0, 3)
  expect board.best_pick(0) == Pick { viewer: 0, candidate: 2, worth: 700 }
  board.add(0, 2)
  expect board.best_pick(0) is none
}

test "a candidate is worth less for each list that they're on" {
  var board = Board([[900, 750], [900, 750], [900, 750]], [9, 9], 100)
  board.add(0, 0)
  expect board.best_pick(2) == Pick { viewer: 2, candidate: 0, worth: 800 }
  board.add(1, 0)
  expect board.best_pick(2) == Pick { viewer: 2, candidate: 1, worth: 750 }
}

test "a tie goes to the first candidate" {
  expect Board([[500, 500]], [1, 1], 0).best_pick(0)?.candidate == 0
}
