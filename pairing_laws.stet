// What stays true while `pair_up` runs.
part of pairing

spec fn Grid.can_take(self, first: Int, second: Int) -> Bool {
  0 <= first < @ranks.size
    and 0 <= second < @second_openings.size
    and @ranks[first][second] > 0
    and @first_openings[first] > 0
    and @second_openings[second] > 0
}

// Whether no open pair is ahead of this one.
spec fn Grid.is_unbeaten(self, pair: Pair) -> Bool {
  every first, row in @ranks {
    every second, rank in row {
      if @can_take(first, second) { pair.is_level_or_ahead_of(first, second, rank) }
    }
  }
}

spec fn Pair.is_level_or_ahead_of(self, first: Int, second: Int, rank: Int) -> Bool {
  @is_ahead_of(first, second, rank) or (@first == first and @second == second and @rank == rank)
}

// Whether the heap is in order, and each leader has its true rank, unless it has been taken.
spec fn are_leaders(leaders: [Pair], grid: Grid) -> Bool {
  grid.has_shape() and is_heap(leaders, comes_before) and every leader in leaders {
    leader.first < grid.ranks.size
      and leader.second < grid.second_openings.size
      and (grid.ranks[leader.first][leader.second] == leader.rank
        or grid.ranks[leader.first][leader.second] == 0)
  }
}

spec fn Pair.shares_block_with(self, first: Int, second: Int, height: Height) -> Bool {
  @first / height == first / height and @second / block_size == second / block_size
}

// Whether a pair that's open has a leader in its block that it doesn't beat.
spec fn is_covered(leaders: [Pair], grid: Grid, height: Height, first: Int, second: Int) -> Bool {
  if grid.can_take(first, second) {
    any leader in leaders {
      leader.shares_block_with(first, second, height)
        and leader.is_level_or_ahead_of(first, second, grid.ranks[first][second])
    }
  }
}

// Whether, of those in from..to who have an opening, this one ranks highest with `second`, and is
// the earliest who does. The rank is 0 if they're all barred.
spec fn Grid.is_best_of_column(
  self,
  first: Int,
  second: Int,
  rank: Int,
  from: Int,
  to: Int,
) -> Bool {
  (rank == 0 or (from <= first < to and rank == @ranks[first][second]))
    and every other in from..to {
      if @first_openings[other] > 0 and @ranks[other][second] > 0 {
        @ranks[other][second] + Int(other < first) <= rank
      }
    }
}

spec fn covers_all(leaders: [Pair], grid: Grid, height: Height) -> Bool {
  every first, row in grid.ranks {
    every second in 0..row.size { is_covered(leaders, grid, height, first, second) }
  }
}

spec fn Grid.has_same_shape(self, other: Grid) -> Bool {
  @has_shape()
    and other.has_shape()
    and @first_openings.size == other.first_openings.size
    and @second_openings.size == other.second_openings.size
}

spec fn Grid.has_spent(self, earlier: Grid, pair: Pair) -> Bool {
  @has_same_shape(earlier)
    and (every first, row in @ranks {
      every second, rank in row {
        rank
          == if first == pair.first and second == pair.second {
            0
          } else {
            earlier.ranks[first][second]
          }
      }
    })
    and (every first, left in @first_openings {
      left == earlier.first_openings[first] - Int(first == pair.first)
    })
    and every second, left in @second_openings {
      left == earlier.second_openings[second] - Int(second == pair.second)
    }
}

// Whether this is the grid after the pairs were taken from the start. Each other pair is either
// open and behind all of those, or settled.
spec fn Grid.is_left_of(self, start: Grid, pairs: [Pair]) -> Bool {
  opaque
  @has_same_shape(start)
    and start.allows(pairs)
    and (every first, left in @first_openings {
      left + pairs.count(pair => pair.first == first) == start.first_openings[first]
    })
    and (every second, left in @second_openings {
      left + pairs.count(pair => pair.second == second) == start.second_openings[second]
    })
    and every first, row in start.ranks {
      every second, rank in row {
        if @can_take(first, second) {
          @ranks[first][second] == rank
            and every pair in pairs { pair.is_ahead_of(first, second, rank) }
        } else {
          rank == 0 or start.settles(pairs, first, second)
        }
      }
    }
}

proof fn spending_keeps_order(start: Grid, earlier: Grid, later: Grid, pairs: [Pair], best: Pair) {
  require earlier.is_left_of(start, pairs), later.has_spent(earlier, best)
  require earlier.can_take(best.first, best.second),
    earlier.ranks[best.first][best.second] == best.rank
  require earlier.is_unbeaten(best)
  claim later.is_left_of(start, pairs + [best])
}
