// Finds each viewer's best pick without reading their whole row, which would make a long list cost
// its length times the number of candidates. It remembers the best pick in each block of the row.
// Adding names never makes a candidate worth more, so a block is only read again when its old best
// is in the lead and has gone out of date.
import ./board { Board, Pick }
import ./criteria { Score }

const block_size = 128

// It only stays true of a board while names are added. Make a new one after any is withdrawn.
pub type Picker {
  // With a spread of 0, a pick is worth just its score.
  pub readonly spread: Score,
  // For each viewer, the best pick of each block that had one, as of when that block was last read.
  leaders: List<Heap<Pick>>,
}

pub fn Picker.new(board: Board, spread: Score) -> Picker {
  claim result.describes(board) and result.spread == spread

  Picker {
    spread,
    leaders: List.filled_by(board.lists.size, viewer => leaders_of(board, viewer, spread)),
  }
}

// Returns what `Board.best_pick_among` would for the whole row.
pub fn Picker.best_pick(edit self, board: Board, viewer: Size) -> Pick? {
  proved require @describes(board), viewer < board.lists.size
  claim @describes(board)
  claim board.is_open(viewer, result, @spread)
    and board.is_unbeaten(viewer, result, @spread, 0, board.limits.size)

  spread = @spread
  edit leaders = @leaders[viewer]
  loop {
    invariant are_leaders(leaders.items(), board, viewer, spread, board.limits.size)
    decreases count_stale(leaders.items(), board, viewer, spread)

    proof heap_root_is_minimum(leaders.items(), comes_before)
    leader = copy try leaders.peek()
    if board.offer(viewer, leader.candidate, spread) == leader { return leader }
    spec before = leaders.items()
    leaders.pop(comes_before)

    // One stale leader is gone, and only their block is left without one.
    prove count_stale(leaders.items(), board, viewer, spread)
      < count_stale(before, board, viewer, spread)
    prove every candidate in 0..board.limits.size {
      candidate / block_size == leader.candidate / block_size
        or is_covered(leaders.items(), board, viewer, spread, candidate)
    }

    read_block(edit leaders, board, viewer, spread, leader.candidate / block_size)
  }
}

fn leaders_of(board: Board, viewer: Size, spread: Score) -> Heap<Pick> {
  proved require viewer < board.lists.size
  claim are_leaders(result.items(), board, viewer, spread, board.limits.size)

  var leaders = Heap<Pick>()
  for block in 0..board.limits.size.ceil_div(block_size) {
    invariant are_leaders(leaders.items(), board, viewer, spread, block * block_size)

    read_block(edit leaders, board, viewer, spread, block)
  }

  leaders
}

// Adds the block's best pick to the leaders, if it has one.
fn read_block(edit leaders: Heap<Pick>, board: Board, viewer: Size, spread: Score, block: Size) {
  proved require viewer < board.lists.size, block * block_size < board.limits.size
  proved require are_leaders(leaders.items(), board, viewer, spread, 0)
  claim are_leaders(leaders.items(), board, viewer, spread, 0)
  claim count_stale(leaders.items(), board, viewer, spread)
    == count_stale(old leaders.items(), board, viewer, spread)
  claim every candidate in 0..board.limits.size {
    if candidate / block_size == block
        or is_covered(old leaders.items(), board, viewer, spread, candidate) {
      is_covered(leaders.items(), board, viewer, spread, candidate)
    }
  }

  from = block * block_size
  to = min(from + block_size, board.limits.size)
  pick = board.best_pick_among(viewer, spread, from, to) else return
  spec before = leaders.items()
  leaders.push(pick, comes_before)
  prove leaders.items().has(pick) and every other in before { leaders.items().has(other) }
}

fn comes_before(a: Pick, b: Pick) -> Bool { a.beats(b) }

pub spec fn Picker.describes(self, board: Board) -> Bool {
  @leaders.size == board.lists.size and every viewer, leaders in @leaders {
    are_leaders(leaders.items(), board, viewer, @spread, board.limits.size)
  }
}

// Whether the heap is in order, and covers the first few candidates.
spec fn are_leaders(
  leaders: [Pick],
  board: Board,
  viewer: Size,
  spread: Score,
  count: Int,
) -> Bool {
  is_heap(leaders, comes_before)
    and (every leader in leaders { leader.candidate < board.limits.size })
    and every candidate in 0..count { is_covered(leaders, board, viewer, spread, candidate) }
}

// Whether a candidate who can be added has a leader in their block whom they don't beat.
spec fn is_covered(
  leaders: [Pick],
  board: Board,
  viewer: Size,
  spread: Score,
  candidate: Int,
) -> Bool {
  if board.can_add(viewer, candidate) {
    any leader in leaders {
      leader.candidate / block_size == candidate / block_size
        and board.worth(viewer, candidate, spread) + Int(candidate < leader.candidate)
          <= leader.worth
    }
  }
}

spec fn count_stale(leaders: [Pick], board: Board, viewer: Size, spread: Score) -> Int {
  leaders.count(leader => not board.is_open(viewer, leader, spread))
}
