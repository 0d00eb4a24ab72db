// Pairs people up, taking the best pair that's left each time. People are known by their position
// on their side. Sorting all the pairs would take several times the memory of their ranks, so a
// heap holds just the best pair of each block of a row, and a block is read again when that one is
// used.

const block_size = 64

pub data Pair { first: Size, second: Size, rank: u32 }

// The higher rank wins. A tie goes to the earlier of the first side, and then of the second.
pub fn Pair.beats(self, other: Pair) -> Bool {
  if @rank != other.rank { return @rank > other.rank }
  @first < other.first or (@first == other.first and @second < other.second)
}

pub data Grid {
  // A row for each of the first side, with a column for each of the second. 0 bars the pair.
  ranks: List<List<u32>>,
  // How many more pairs each person can be in.
  first_openings: List<Size>,
  second_openings: List<Size>,
}

// Goes through the pairs from the best down, and keeps each in which both have an opening left.
pub fn pair_up(take grid: Grid) -> List<Pair> {
  var leaders = Heap<Pair>(), pairs = List<Pair>()
  for first in 0..grid.ranks.size {
    for block in 0..grid.second_openings.size.ceil_div(block_size) {
      read_block(edit leaders, grid, first, block)
    }
  }

  // A leader may have been closed since its block was read, but nothing open can beat it.
  while leaders.pop(comes_before) is some(leader) {
    if grid.is_open(leader) {
      grid.spend(leader)
      pairs.push(leader)
    }

    read_block(edit leaders, grid, leader.first, leader.second / block_size)
  }

  pairs
}

// Adds the block's best open pair to the leaders, if it has one.
fn read_block(edit leaders: Heap<Pair>, grid: Grid, first: Size, block: Size) {
  if grid.first_openings[first] == 0 { return }
  from = block * block_size
  row = grid.ranks[first]
  var best = Pair { first, second: from, rank: 0 }
  for second in from..min(from + block_size, row.size) {
    if row[second] > best.rank and grid.second_openings[second] > 0 {
      best = Pair { first, second, rank: row[second] }
    }
  }

  if best.rank > 0 { leaders.push(best, comes_before) }
}

fn Grid.is_open(self, pair: Pair) -> Bool {
  @ranks[pair.first][pair.second] > 0
    and @first_openings[pair.first] > 0
    and @second_openings[pair.second] > 0
}

fn Grid.spend(edit self, pair: Pair) {
  @ranks[pair.first][pair.second] = 0
  @first_openings[pair.first] -= 1
  @second_openings[pair.second] -= 1
}

fn comes_before(a: Pair, b: Pair) -> Bool { a.beats(b) }
