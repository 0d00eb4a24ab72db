import random

fn pairs_of(grid: Grid) -> List<(Size, Size)> { pair_up(grid).map(it => (it.first, it.second)) }

test "the best pair is taken, even if that leaves others out" {
  grid = Grid { ranks: [[8, 9], [0, 8]], first_openings: [1, 1], second_openings: [1, 1] }
  expect pairs_of(grid) == [(0, 1)]
}

test "ties go by the first side and then the second, and no pair is taken twice" {
  grid = Grid { ranks: [[1, 1], [1, 1]], first_openings: [9, 9], second_openings: [9, 9] }
  expect pairs_of(grid) == [(0, 0), (0, 1), (1, 0), (1, 1)]
}

test "an empty side has no pairs" {
  expect pairs_of(Grid { ranks: [[]], first_openings: [1], second_openings: [] }).is_empty()
  expect pairs_of(Grid { ranks: [], first_openings: [], second_openings: [1] }).is_empty()
}

fn pair_up_by_sorting(grid: Grid) -> List<Pair> {
  var all = List<Pair>(), kept = List<Pair>()
  for first, row in grid.ranks {
    for second, rank in row {
      if rank > 0 { all.push(Pair { first, second, rank }) }
    }
  }

  for pair in all.sorted_by(it => (-Int(it.rank), it.first, it.second)) {
    if kept.count(it => it.first == pair.first) < grid.first_openings[pair.first]
        and kept.count(it => it.second == pair.second) < grid.second_openings[pair.second] {
      kept.push(pair)
    }
  }

  kept
}

test "grids of several blocks give the same pairs as sorting them all" (seed: u64) {
  var rng = random.new(seed)
  (height, width) = (rng.below(3 * block_size + 2), rng.below(3 * block_size + 2))
  rank_count = [2, 5, 1000][rng.below(3)]
  most_openings = [2, width + 1][rng.below(2)]
  grid = Grid {
    ranks: List.filled_by(height, _ => List.filled_by(width, _ => u32(rng.below(rank_count)))),
    first_openings: List.filled_by(height, _ => rng.below(most_openings + 1)),
    second_openings: List.filled_by(width, _ => rng.below(3)),
  }

  expect pair_up(grid) == pair_up_by_sorting(grid)
}
