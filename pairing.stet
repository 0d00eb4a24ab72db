// Pairs people up, taking the best pair that's left each time. People are known by their position
// on their side. Sorting all the pairs would take several times the memory of their ranks, so a
// heap holds just the best pair of each block of the grid, and a block is read again when that one
// is used or closed.
part pairing_laws

// A block has this many columns, and usually as many rows. If it were part of one row, someone whom
// the whole first side likes best could put a block of every row out of date.
const block_size = 16

// The rows of a low block. A quarter of the rows is read in a quarter of the time, but makes four
// times as many leaders. That was enough to keep up with the lists when every pair is proposed.
const low_height = block_size / 4

// Blocks are low if more than one pair in this many may be taken. It's a rough cut-off. By then a
// square block would be read 32 times, and the pairs would take more memory than the extra leaders.
const pairs_per_taken = 8

type Height = Int where it == block_size or it == low_height

pub data Pair { first: Size, second: Size, rank: u32 }

// The higher rank wins. A tie goes to the earlier of the first side, and then of the second.
pub fn Pair.beats(self, other: Pair) -> Bool {
  if @rank != other.rank { return @rank > other.rank }
  @first < other.first or (@first == other.first and @second < other.second)
}

pub data Grid {
  // A row for each of the first side, with a column for each of the second. 0 bars the pair.
  ranks: List<List<u32>>,
  // How many more pairs each person can be in.
  first_openings: List<Size>,
  second_openings: List<Size>,
}

// Goes through the pairs from the best down, and keeps each in which both have an opening left.
pub fn pair_up(take grid: Grid) -> List<Pair> {
  proved require grid.has_shape()
  claim (old grid).allows(result)
  claim every first, row in old grid.ranks {
    every second, rank in row { rank == 0 or (old grid).settles(result, first, second) }
  }

  height = grid.block_height()
  var leaders = Heap<Pair>(), pairs = List<Pair>()
  for down in 0..grid.ranks.size.ceil_div(height) {
    invariant are_leaders(leaders.items(), grid)

    for across in 0..grid.second_openings.size.ceil_div(block_size) {
      invariant every first, row in grid.ranks {
        every second in 0..row.size {
          first / height > down
            or (first / height == down and second / block_size >= across)
            or is_covered(leaders.items(), grid, height, first, second)
        }
      }

      read_block(edit leaders, grid, height, down, across)
    }
  }

  // A leader may have been closed since its block was read, but nothing open can beat it.
  loop {
    invariant are_leaders(leaders.items(), grid) and covers_all(leaders.items(), grid, height)

    // Each pair that hasn't been taken is either settled, or open and behind all those that have.
    invariant grid.is_left_of(old grid, pairs)

    leader = leaders.pop(comes_before) else break

    // Every open pair has a leader that it doesn't beat, and this is the best of the leaders.
    prove grid.is_unbeaten(leader)
    if grid.is_open(leader) {
      spec earlier = grid
      grid.spend(leader)
      proof spending_keeps_order(old grid, earlier, grid, pairs, leader)
      pairs.push(leader)
    }

    // Only this leader's block is left without one.
    prove every first, row in grid.ranks {
      every second in 0..row.size {
        leader.shares_block_with(first, second, height)
          or is_covered(leaders.items(), grid, height, first, second)
      }
    }

    read_block(edit leaders, grid, height, leader.first / height, leader.second / block_size)
  }

  pairs
}

// A block is also read again for each pair that's taken, so it's lower if many of them may be.
fn Grid.block_height(self) -> Height {
  (firsts, seconds) = (@first_openings.size, @second_openings.size)
  most_taken =
    min(@first_openings.sum(it => min(it, seconds)), @second_openings.sum(it => min(it, firsts)))
  if most_taken > firsts * seconds / pairs_per_taken { low_height } else { block_size }
}

// Adds the block's best open pair to the leaders, if it has one.
simd fn read_block(edit leaders: Heap<Pair>, grid: Grid, height: Height, down: Size, across: Size) {
  proved require are_leaders(leaders.items(), grid)
  proved require down * height < grid.ranks.size, across * block_size < grid.second_openings.size
  claim are_leaders(leaders.items(), grid)
  claim every each in old leaders.items() { leaders.items().has(each) }
  claim every first, row in grid.ranks {
    every second in 0..row.size {
      if first / height == down and second / block_size == across {
        is_covered(leaders.items(), grid, height, first, second)
      }
    }
  }

  (top, left) = (down * height, across * block_size)
  width = min(block_size, grid.second_openings.size - left)

  // Each column's best rank with someone who has an opening, and the first row that has it. The
  // columns are read side by side, since this runs again for each pair that's taken.
  var ranks = [u32(0); block_size], rows = [u32(0); block_size]
  for row in 0..min(height, grid.ranks.size - top) {
    if grid.first_openings[top + row] == 0 { continue }
    cells = grid.ranks[top + row][left..left + width]
    for column in 0..width {
      invariant every each in 0..width {
        grid.is_best_of_column(
          top + rows[each],
          left + each,
          ranks[each],
          top,
          top + row + Int(each < column),
        )
      }

      rows[column] = if cells[column] > ranks[column] { u32(row) } else { rows[column] }
      ranks[column] = max(ranks[column], cells[column])
    }
  }

  var best = Pair { first: top, second: left, rank: 0 }
  for column in 0..width {
    invariant best.rank == 0
      or (best.shares_block_with(top, left, height)
        and best.first < grid.ranks.size
        and best.second < left + column
        and best.rank == grid.ranks[best.first][best.second])
    invariant every first in top..min(top + height, grid.ranks.size) {
      every second in left..left + column {
        if grid.can_take(first, second) {
          best.is_level_or_ahead_of(first, second, grid.ranks[first][second])
        }
      }
    }

    pair = Pair { first: top + rows[column], second: left + column, rank: ranks[column] }
    if grid.second_openings[pair.second] > 0 and pair.beats(best) { best = pair }
  }

  if best.rank > 0 { leaders.push(best, comes_before) }
}

fn Grid.is_open(self, pair: Pair) -> Bool {
  @ranks[pair.first][pair.second] > 0
    and @first_openings[pair.first] > 0
    and @second_openings[pair.second] > 0
}

fn Grid.spend(edit self, pair: Pair) {
  proved require @has_shape(), @can_take(pair.first, pair.second)
  claim @has_spent(old self, pair)

  @ranks[pair.first][pair.second] = 0
  @first_openings[pair.first] -= 1
  @second_openings[pair.second] -= 1
}

fn comes_before(a: Pair, b: Pair) -> Bool { a.beats(b) }

// The claims are written in terms of these definitions.

pub spec fn Grid.has_shape(self) -> Bool {
  @ranks.size == @first_openings.size and every row in @ranks { row.size == @second_openings.size }
}

// Whether the pairs are from this grid and in order, and nobody is in more than their openings.
pub spec fn Grid.allows(self, pairs: [Pair]) -> Bool {
  (every pair in pairs {
    pair.first < @ranks.size
      and pair.second < @ranks[pair.first].size
      and 0 < pair.rank == @ranks[pair.first][pair.second]
  })
    and (every later in 0..pairs.size {
      every earlier in 0..later { pairs[earlier].beats(pairs[later]) }
    })
    and (every first, openings in @first_openings {
      pairs.count(pair => pair.first == first) <= openings
    })
    and every second, openings in @second_openings {
      pairs.count(pair => pair.second == second) <= openings
    }
}

// Whether these two are among the pairs, or one of them has spent every opening on better ones.
pub spec fn Grid.settles(self, pairs: [Pair], first: Int, second: Int) -> Bool {
  spec rank = @ranks[first][second]
  (any pair in pairs { pair.first == first and pair.second == second })
    or (pairs.count(pair => pair.first == first) == @first_openings[first]
      and every pair in pairs { pair.first != first or pair.is_ahead_of(first, second, rank) })
    or (pairs.count(pair => pair.second == second) == @second_openings[second]
      and every pair in pairs {
        pair.second != second or pair.is_ahead_of(first, second, rank)
      })
}

pub spec fn Pair.is_ahead_of(self, first: Int, second: Int, rank: Int) -> Bool {
  @rank > rank or (@rank == rank and (@first < first or (@first == first and @second < second)))
}
