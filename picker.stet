// Finds each viewer's best pick without reading their whole row, which would make a long list cost
// its length times the number of candidates. It remembers the best pick in each block of the row.
// Adding names never makes a candidate worth more, so a block is only read again when its old best
// is in the lead and has gone out of date.
import ./board { Board, Pick }

const block_size = 128

// It only stays true of a board while names are added. Make a new one after any is withdrawn.
pub type Picker {
  // For each viewer, the best pick of each block that had one, as of when that block was last read.
  leaders: List<Heap<Pick>>,
}

pub fn Picker.new(board: Board) -> Picker {
  claim result.describes(board)

  Picker { leaders: List.filled_by(board.lists.size, viewer => leaders_of(board, viewer)) }
}

// Returns what `Board.best_pick` would.
pub fn Picker.best_pick(edit self, board: Board, viewer: Size) -> Pick? {
  proved require @describes(board), viewer < board.lists.size
  claim @describes(board)
  claim board.is_open(viewer, result) and board.is_unbeaten(viewer, result, 0, board.limits.size)

  edit leaders = @leaders[viewer]
  loop {
    invariant are_leaders(leaders.items(), board, viewer, board.limits.size)
    decreases count_stale(leaders.items(), board, viewer)

    proof heap_root_is_minimum(leaders.items(), comes_before)
    leader = copy try leaders.peek()
    if board.offer(viewer, leader.candidate) == leader { return leader }
    spec before = leaders.items()
    leaders.pop(comes_before)

    // One stale leader is gone, and only their block is left without one.
    prove count_stale(leaders.items(), board, viewer) < count_stale(before, board, viewer)
    prove every candidate in 0..board.limits.size {
      candidate / block_size == leader.candidate / block_size
        or is_covered(leaders.items(), board, viewer, candidate)
    }

    read_block(edit leaders, board, viewer, leader.candidate / block_size)
  }
}

fn leaders_of(board: Board, viewer: Size) -> Heap<Pick> {
  proved require viewer < board.lists.size
  claim are_leaders(result.items(), board, viewer, board.limits.size)

  var leaders = Heap<Pick>()
  for block in 0..board.limits.size.ceil_div(block_size) {
    invariant are_leaders(leaders.items(), board, viewer, block * block_size)

    read_block(edit leaders, board, viewer, block)
  }

  leaders
}

// Adds the block's best pick to the leaders, if it has one.
fn read_block(edit leaders: Heap<Pick>, board: Board, viewer: Size, block: Size) {
  proved require viewer < board.lists.size, block * block_size < board.limits.size
  proved require are_leaders(leaders.items(), board, viewer, 0)
  claim are_leaders(leaders.items(), board, viewer, 0)
  claim count_stale(leaders.items(), board, viewer)
    == count_stale(old leaders.items(), board, viewer)
  claim every candidate in 0..board.limits.size {
    if candidate / block_size == block
        or is_covered(old leaders.items(), board, viewer, candidate) {
      is_covered(leaders.items(), board, viewer, candidate)
    }
  }

  from = block * block_size
  to = min(from + block_size, board.limits.size)
  pick = board.best_pick_among(viewer, from, to) else return
  spec before = leaders.items()
  leaders.push(pick, comes_before)
  prove leaders.items().has(pick) and every other in before { leaders.items().has(other) }
}

fn comes_before(a: Pick, b: Pick) -> Bool { a.beats(b) }

pub spec fn Picker.describes(self, board: Board) -> Bool {
  @leaders.size == board.lists.size and every viewer, leaders in @leaders {
    are_leaders(leaders.items(), board, viewer, board.limits.size)
  }
}

// Whether the heap is in order, and covers the first few candidates.
spec fn are_leaders(leaders: [Pick], board: Board, viewer: Size, count: Int) -> Bool {
  is_heap(leaders, comes_before)
    and (every leader in leaders { leader.candidate < board.limits.size })
    and every candidate in 0..count { is_covered(leaders, board, viewer, candidate) }
}

// Whether a candidate who can be added has a leader in their block whom they don't beat.
spec fn is_covered(leaders: [Pick], board: Board, viewer: Size, candidate: Int) -> Bool {
  if board.can_add(viewer, candidate) {
    any leader in leaders {
      leader.candidate / block_size == candidate / block_size
        and board.worth(viewer, candidate) + Int(candidate < leader.candidate) <= leader.worth
    }
  }
}

spec fn count_stale(leaders: [Pick], board: Board, viewer: Size) -> Int {
  leaders.count(leader => not board.is_open(viewer, leader))
}
