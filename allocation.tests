test "without competition, each viewer gets their best candidates" {
  expect allocate([[100, 300, 200], [300, 0, 100]], [2, 2, 2], 2, 0) == [[1, 2], [0, 2]]
}

test "a scarce candidate goes to the viewer that they fit best" {
  expect allocate([[600, 500], [900, 500]], [1, 1], 1, 0) == [[1], [0]]
}

test "nobody gets a second name before everyone has had a first" {
  expect allocate([[900, 900], [100, 100]], [1, 1], 2, 0) == [[0], [1]]
}

test "spread shares out candidates who are nearly as good, but not those who are far worse" {
  scores: List<List<u16>> = List.filled(4, [9000, 8900, 2000])
  expect allocate(scores, [9, 9, 9], 1, 0) == [[0], [0], [0], [0]]
  expect allocate(scores, [9, 9, 9], 1, 200) == [[0], [1], [0], [1]]
}

test "spread never leaves a place empty" {
  expect allocate([[1], [1]], [2], 1, 10_000) == [[0], [0]]
}

test "there may be no viewers, no candidates or no places" {
  expect allocate([], [1], 3, 0).is_empty()
  expect allocate([[]], [], 3, 0) == [[]]
  expect allocate([[500]], [1], 0, 0) == [[]]
}

test "a huge length ends when the candidates run out" {
  expect allocate([[500]], [1], 1 << 56, 0) == [[0]]
}
