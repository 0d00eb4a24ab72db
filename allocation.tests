import random
import ./picker { candidates_per_viewer }
import ./tests/support/list_model { Market }

test "without competition, each viewer gets their best candidates" {
  expect allocate([[100, 300, 200], [300, 0, 100]], [2, 2, 2], 2, 0) == [[1, 2], [0, 2]]
}

test "a scarce candidate goes to the viewer that they fit best" {
  expect allocate([[600, 500], [900, 500]], [1, 1], 1, 0) == [[1], [0]]
}

test "nobody gets a second name before everyone has had a first" {
  expect allocate([[900, 900], [100, 100]], [1, 1], 2, 0) == [[0], [1]]
}

test "spread shares out candidates who are nearly as good, but not those who are far worse" {
  scores: List<List<u16>> = List.filled(4, [9000, 8900, 2000])
  expect allocate(scores, [9, 9, 9], 1, 0) == [[0], [0], [0], [0]]
  expect allocate(scores, [9, 9, 9], 1, 200) == [[0], [1], [0], [1]]
}

test "spread never leaves a list short" {
  expect allocate([[1], [1]], [2], 1, 10_000) == [[0], [0]]
}

test "a name that's exactly ten times the spread below the best can still be picked" {
  expect allocate(List.filled(12, [3000, 1000]), [12, 12], 1, 200).last() == [1]
  expect allocate(List.filled(12, [3000, 999]), [12, 12], 1, 200).last() == [0]
}

test "there may be no viewers, no candidates or a length of 0" {
  expect allocate([], [1], 3, 0).is_empty()
  expect allocate([[]], [], 3, 0) == [[]]
  expect allocate([[500]], [1], 0, 0) == [[]]
}

test "a huge length ends when the candidates run out" {
  expect allocate([[500]], [1], 1 << 56, 0) == [[0]]
}

test "viewers move along to free the only candidate that another could have" {
  scores: List<List<u16>> = [[900, 500, 0], [0, 900, 500], [400, 0, 0]]
  expect allocate(scores, [1, 1, 1], 2, 0) == [[1], [2], [0]]
}

// Viewer 1 can't be served. Viewers 4 and 5 both can, through the same candidate.
test "a search that fails doesn't stop two later ones from succeeding" {
  scores: List<List<u16>> = [
    [900, 0, 0],
    [100, 0, 0],
    [0, 900, 500],
    [0, 900, 500],
    [0, 100, 0],
    [0, 100, 0],
  ]
  expect allocate(scores, [1, 2, 2], 1, 0) == [[0], [], [2], [2], [1], [1]]
}

test "the fewest viewers are moved to fill a list" {
  // Candidate 0 suits the last viewer better, but takes two moves to free.
  scores: List<List<u16>> = [
    [900, 0, 800, 0, 0],
    [0, 900, 0, 0, 800],
    [0, 0, 900, 800, 0],
    [400, 300, 0, 0, 0],
  ]
  expect allocate(scores, [1, 1, 1, 1, 1], 1, 0) == [[0], [4], [2], [1]]
}

test "a chain of two moves is taken before one of three" {
  scores: List<List<u16>> = [
    [900, 0, 800, 0, 0, 0, 0],
    [0, 900, 0, 800, 0, 0, 0],
    [0, 0, 900, 0, 0, 800, 0],
    [0, 0, 0, 900, 800, 0, 0],
    [0, 0, 0, 0, 900, 0, 800],
    [400, 300, 0, 0, 0, 0, 0],
  ]

  expect allocate(scores, [1; 7], 1, 0) == [[2], [1], [5], [3], [4], [0]]
}

test "a rescued viewer gets the best candidate who can be freed" {
  scores: List<List<u16>> = [[900, 0, 800], [0, 900, 800], [300, 400, 0]]
  expect allocate(scores, [1, 1, 1], 1, 0) == [[0], [2], [1]]
}

// Viewer 0 has to leave candidate 0 for candidate 1, so viewer 1 or 2 has to go on to candidate 2.
test "the last to move in a longer chain is whoever loses least" {
  for (other, expected) in [(699, [1, 2, 1, 0]), (700, [1, 1, 2, 0])] {
    scores: List<List<u16>> = [[900, 500, 0], [0, 800, 600], [0, 900, u16(other)], [400, 0, 0]]
    expect allocate(scores, [1, 2, 1], 1, 0).map(list => Int(list[0])) == expected
  }
}

test "nobody loses a name just to give another a second one" {
  scores: List<List<u16>> = [[900, 0, 800, 100], [0, 900, 700, 0]]
  expect allocate(scores, [1, 1, 1, 1], 2, 0) == [[0, 2], [1]]
}

// The most viewers who can each have a name, found by trying every way.
fn most_served(scores: [List<u16>], edit room: List<Int>) -> Int {
  row = scores.first() else return 0
  var most = most_served(scores[1..], edit room)
  for candidate, score in row {
    if score == 0 or room[candidate] == 0 { continue }
    room[candidate] -= 1
    most = max(most, 1 + most_served(scores[1..], edit room))
    room[candidate] += 1
  }

  most
}

test "the lists are as long as the rules say, under tight limits" (seed: u64) {
  var rng = random.new(seed)
  limits = List<Size>.filled_by(rng.below(7), _ => rng.below(3))
  scores = List.filled_by(rng.below(8), _ => {
    List.filled_by(limits.size, _ => if rng.below(5) < 3 { u16(0) } else { u16(1 + rng.below(4)) })
  })

  length = 1 + rng.below(3)
  lists = allocate(scores, limits, length, rng.below(3))
  var room = limits.map(limit => Int(limit))
  expect lists.count(list => not list.is_empty()) == most_served(scores, edit room)
  expect market(scores, limits, 0).most_served() == most_served(scores, edit room)

  for viewer, list in lists {
    expect list.size <= length and Set.of(list).size == list.size
    if list.size == length { continue }
    for candidate, limit in limits {
      expect scores[viewer][candidate] == 0
        or list.has(candidate)
        or lists.count(other => other.has(candidate)) == limit
    }
  }
}

// Without spread, people take their best open name, so the pairs are made from the best down. There
// is room enough for all, and every pair is allowed, so nobody is moved.
test "nobody loses the name that they'd rather have to someone that it fits worse" (seed: u64) {
  var rng = random.new(seed)
  limits = List<Size>.filled_by(2 + rng.below(6), _ => 1 + rng.below(2))
  scores =
    List.filled_by(limits.size, _ => List.filled_by(limits.size, _ => u16(1 + rng.below(99))))
  lists = allocate(scores, limits, 1, 0)
  for viewer, row in scores {
    for holder, list in lists {
      wanted = list[0]
      expect row[wanted] <= row[lists[viewer][0]] or row[wanted] <= scores[holder][wanted]
    }
  }
}

fn market(scores: [List<u16>], limits: [Size], spread: Score) -> Market {
  rows = scores.map(row => row.map(score => if score == 0 { none } else { some(Int(score)) }))
  Market { scores: rows, limits, spread }
}

fn check_against_model(scores: [List<u16>], limits: [Size], length: Size, spread: Score) {
  firsts = allocate(copy scores, limits, 1, spread)
  lists = allocate(copy scores, limits, length, spread)
  market(scores, limits, spread).check(firsts, lists, length)
}

// There are about as many spots as viewers, and the early candidates suit everyone best. So the
// first round uses those up, and many searches follow, of which some fail and some succeed.
test "the lists are the model's on crowded boards" (seed: u64) {
  var rng = random.new(seed)
  limits = List<Size>.filled_by(4 + rng.below(12), _ => rng.below(4))
  scores = List.filled_by(limits.sum() + rng.below(4), _ => {
    var row = List.filled(limits.size, u16(0))
    for _ in 0..=rng.below(3) {
      candidate = rng.below(limits.size)
      row[candidate] = u16(1 + rng.below(3) + limits.size - candidate)
    }

    row
  })

  check_against_model(scores, limits, length: rng.below(4), spread: rng.below(3))
}

// The rows span several of the picker's blocks. Few scores make for ties between blocks, and the
// last viewer has so few candidates that others are often moved for them.
test "the lists are the model's on wide boards" (seed: u64) {
  var rng = random.new(seed)
  limits = List<Size>.filled_by(120 + rng.below(280), _ => rng.below(3))
  rarity = 1 + rng.below(60)
  var scores = List.filled_by(1 + rng.below(4), _ => {
    List.filled_by(limits.size, _ => if rng.below(rarity) > 0 { 0 } else { u16(1 + rng.below(4)) })
  })

  scores.push(scores[0].map(score => u16(score == 4)))
  check_against_model(scores, limits, length: rng.below(12), spread: rng.below(3))
}

// The lists are long enough for the picker to sort the rows partway, and the viewers nearly agree.
test "the lists are the model's when a few viewers share many names" (seed: u64) {
  var rng = random.new(seed)
  viewers = 2 + rng.below(2)
  count = viewers * candidates_per_viewer + rng.below(12)
  limits = List<Size>.filled_by(count, _ => 1 + rng.below(viewers))
  merits = limits.map(_ => 1 + rng.below(30))
  scores = List.filled_by(viewers, _ => merits.map(merit => u16(merit + rng.below(3))))
  check_against_model(scores, limits, length: limits.size - rng.below(8), spread: rng.below(3))
}

// The length and the limits are on either side of being enough for everyone, so the rounds may end
// early at any point, or never.
test "the lists are the model's when there's little to compete for" (seed: u64) {
  var rng = random.new(seed)
  (viewers, candidates) = (1 + rng.below(6), 1 + rng.below(8))
  limits = List<Size>.filled_by(candidates, _ => max(0, viewers - rng.below(4)))
  scores = List.filled_by(viewers, _ => List.filled_by(candidates, _ => u16(rng.below(5))))
  length = max(0, candidates - rng.below(4))
  check_against_model(scores, limits, length, spread: rng.below(3))
}

// The viewers nearly agree, and are so many that the spread on a favorite passes ten steps.
test "the lists are the model's when a crowd wants the same few" (seed: u64) {
  var rng = random.new(seed)
  limits = List<Size>.filled_by(2 + rng.below(4), _ => rng.below(30))
  merits = limits.map(_ => 1 + rng.below(30))
  scores = List.filled_by(12 + rng.below(14), _ => {
    merits.map(merit => if rng.below(8) == 0 { 0 } else { u16(merit + rng.below(3)) })
  })

  check_against_model(scores, limits, length: 1 + rng.below(3), spread: rng.below(3))
}

// The last viewers can only have the first candidate, whom the first viewers fill. Its
// holders have several others to go to, of whom the spread may favor one that scores less.
test "the lists are the model's when many could be moved" (seed: u64) {
  var rng = random.new(seed)
  limits = List<Size>.filled_by(2 + rng.below(4), _ => 2 + rng.below(5))
  scores = List.filled_by(limits.sum(), viewer => {
    List.filled_by(limits.size, candidate => {
      is_barred = candidate > 0 and (viewer >= limits.sum() - 3 or rng.below(3) == 0)
      if is_barred {
        0
      } else {
        u16(1 + rng.below(6) + if candidate == 0 and viewer < limits[0] { 9 } else { 0 })
      }
    })
  })

  check_against_model(scores, limits, length: 2, spread: rng.below(3))
}
