// Pairs people up, taking the best pair that's left each time. People are known by their position
// on their side. Sorting all the pairs would take several times the memory of their ranks, so a
// heap holds just the best pair of each block of a row, and a block is read again when that one is
// used.
part pairing_laws

const block_size = 64

pub data Pair { first: Size, second: Size, rank: u32 }

// The higher rank wins. A tie goes to the earlier of the first side, and then of the second.
pub fn Pair.beats(self, other: Pair) -> Bool {
  if @rank != other.rank { return @rank > other.rank }
  @first < other.first or (@first == other.first and @second < other.second)
}

pub data Grid {
  // A row for each of the first side, with a column for each of the second. 0 bars the pair.
  ranks: List<List<u32>>,
  // How many more pairs each person can be in.
  first_openings: List<Size>,
  second_openings: List<Size>,
}

// Goes through the pairs from the best down, and keeps each in which both have an opening left.
pub fn pair_up(take grid: Grid) -> List<Pair> {
  proved require grid.has_shape()
  claim (old grid).allows(result)
  claim every first, row in old grid.ranks {
    every second, rank in row { rank == 0 or (old grid).settles(result, first, second) }
  }

  var leaders = Heap<Pair>(), pairs = List<Pair>()
  for first in 0..grid.ranks.size {
    invariant are_leaders(leaders.items(), grid)
    invariant every each in 0..first {
      every second in 0..grid.second_openings.size {
        is_covered(leaders.items(), grid, each, second)
      }
    }

    for block in 0..grid.second_openings.size.ceil_div(block_size) {
      invariant are_leaders(leaders.items(), grid)
      invariant every each in 0..=first {
        every second in 0..grid.second_openings.size {
          (each == first and second / block_size >= block)
            or is_covered(leaders.items(), grid, each, second)
        }
      }

      read_block(edit leaders, grid, first, block)
    }
  }

  // A leader may have been closed since its block was read, but nothing open can beat it.
  loop {
    invariant are_leaders(leaders.items(), grid) and covers_all(leaders.items(), grid)
    invariant grid.is_left_of(old grid, pairs)

    proof heap_root_is_minimum(leaders.items(), comes_before)
    spec before = leaders.items()
    leader = leaders.pop(comes_before) else break

    // Every open pair has a leader that it doesn't beat, and this is the best of the leaders.
    prove grid.is_unbeaten(leader)
    prove every each in before { each == leader or leaders.items().has(each) }
    if grid.is_open(leader) {
      spec earlier = grid
      grid.spend(leader)
      proof spending_keeps_order(old grid, earlier, grid, pairs, leader)
      pairs.push(leader)
    }

    // Only this leader's block is left without one.
    prove every first, row in grid.ranks {
      every second in 0..row.size {
        (first == leader.first and second / block_size == leader.second / block_size)
          or is_covered(leaders.items(), grid, first, second)
      }
    }

    read_block(edit leaders, grid, leader.first, leader.second / block_size)
  }

  pairs
}

// Adds the block's best open pair to the leaders, if it has one.
fn read_block(edit leaders: Heap<Pair>, grid: Grid, first: Size, block: Size) {
  proved require are_leaders(leaders.items(), grid), first < grid.ranks.size
  claim are_leaders(leaders.items(), grid)
  claim every each in old leaders.items() { leaders.items().has(each) }
  claim every second in 0..grid.second_openings.size {
    second / block_size != block or is_covered(leaders.items(), grid, first, second)
  }

  if grid.first_openings[first] == 0 { return }
  from = block * block_size
  row = grid.ranks[first]
  var best = Pair { first, second: from, rank: 0 }
  for second in from..min(from + block_size, row.size) {
    invariant best.first == first
      and (best.rank == 0 or (from <= best.second < second and best.rank == row[best.second]))
    invariant every each in from..second {
      if row[each] > 0 and grid.second_openings[each] > 0 {
        row[each] + Int(each < best.second) <= best.rank
      }
    }

    if row[second] > best.rank and grid.second_openings[second] > 0 {
      best = Pair { first, second, rank: row[second] }
    }
  }

  if best.rank > 0 { leaders.push(best, comes_before) }
}

fn Grid.is_open(self, pair: Pair) -> Bool {
  @ranks[pair.first][pair.second] > 0
    and @first_openings[pair.first] > 0
    and @second_openings[pair.second] > 0
}

fn Grid.spend(edit self, pair: Pair) {
  proved require @has_shape(), @can_take(pair.first, pair.second)
  claim @has_spent(old self, pair)

  @ranks[pair.first][pair.second] = 0
  @first_openings[pair.first] -= 1
  @second_openings[pair.second] -= 1
}

fn comes_before(a: Pair, b: Pair) -> Bool { a.beats(b) }

// The claims are written in terms of these definitions.

pub spec fn Grid.has_shape(self) -> Bool {
  @ranks.size == @first_openings.size and every row in @ranks { row.size == @second_openings.size }
}

// Whether the pairs are from this grid and in order, and nobody is in more than their openings.
pub spec fn Grid.allows(self, pairs: [Pair]) -> Bool {
  (every pair in pairs {
    pair.first < @ranks.size
      and pair.second < @ranks[pair.first].size
      and 0 < pair.rank == @ranks[pair.first][pair.second]
  })
    and (every later in 0..pairs.size {
      every earlier in 0..later { pairs[earlier].beats(pairs[later]) }
    })
    and (every first, openings in @first_openings {
      pairs.count(pair => pair.first == first) <= openings
    })
    and every second, openings in @second_openings {
      pairs.count(pair => pair.second == second) <= openings
    }
}

// Whether these two are among the pairs, or one of them has spent every opening on better ones.
pub spec fn Grid.settles(self, pairs: [Pair], first: Int, second: Int) -> Bool {
  spec rank = @ranks[first][second]
  (any pair in pairs { pair.first == first and pair.second == second })
    or (pairs.count(pair => pair.first == first) == @first_openings[first]
      and every pair in pairs { pair.first != first or pair.is_ahead_of(first, second, rank) })
    or (pairs.count(pair => pair.second == second) == @second_openings[second]
      and every pair in pairs {
        pair.second != second or pair.is_ahead_of(first, second, rank)
      })
}

pub spec fn Pair.is_ahead_of(self, first: Int, second: Int, rank: Int) -> Bool {
  @rank > rank or (@rank == rank and (@first < first or (@first == first and @second < second)))
}
