// Finds each viewer's best pick without reading their whole row, which would make a long list cost
// its length times the number of candidates. It remembers the best pick in each block of the row.
// Adding names never makes a candidate worth more, so a block is only read again when its old best
// is in the lead and has gone out of date, or when the least score that may be picked has fallen to
// one of its names.
import ./board { Board, Floor, Pick, Terms, by_score }

const block_size = 128

// It only stays true of a board while names are added. Make a new one after any is withdrawn.
pub type BlockPicker {
  // For each viewer, the best score of each block that had one, as of when that block was last
  // read.
  tops: List<Heap<Pick>>,
  windows: List<Window>,
  // How many blocks it has read. It's only compared with a cut-off, so it may stop at its largest.
  reads: u64,
}

// The part of a viewer's row that's at or above a floor, which falls as their best names close.
type Window {
  floor: Floor,
  // The best pick of each block that had one, as of when that block was last read.
  leaders: Heap<Pick>,
  // For each block, nobody who's under the floor scores more than this.
  below: List<u16>,
}

pub fn BlockPicker.new(board: Board) -> BlockPicker {
  claim result.describes(board)

  // This floor is above every score, so no block is read until it's needed.
  closed = Window {
    floor: 1 << 16,
    leaders: Heap(),
    below: List.filled(board.limits.size.ceil_div(block_size), u16.max_value()),
  }

  var reads: u64 = 0
  tops = List.filled_by(board.lists.size, viewer => leaders_of(board, viewer, by_score, edit reads))
  BlockPicker { tops, windows: List.filled(board.lists.size, closed), reads }
}

// Whether it has read as many blocks as it would take to read every row this many times.
pub fn BlockPicker.has_read_rows(self, board: Board, times: u8) -> Bool {
  @reads >= i128(board.lists.size) * board.limits.size.ceil_div(block_size) * times
}

// The viewer's open name that scores highest.
pub fn BlockPicker.top_pick(edit self, board: Board, viewer: Size) -> Pick? {
  proved require @describes(board), viewer < board.lists.size
  claim @describes(board)
  claim board.is_top_pick(viewer, result)

  best_leader(edit @tops[viewer], board, viewer, by_score, edit @reads)
}

// Returns what `Board.best_pick` would.
pub fn BlockPicker.best_pick(edit self, board: Board, viewer: Size) -> Pick? {
  proved require @describes(board), viewer < board.lists.size
  claim @describes(board)
  claim board.is_best_pick(viewer, result)

  // Nobody is worth more than their score, so most picks don't need the window to be up to date.
  top = try @top_pick(board, viewer)
  if board.spread == 0 or board.audiences[top.candidate].is_empty() { return top }
  edit window = @windows[viewer]
  pick = best_leader(edit window.leaders, board, viewer, window.terms(board), edit @reads)
  if pick is some(it) and it.worth >= window.floor { return pick }

  window.lower_floor(board, viewer, board.terms_under(top.worth).floor, edit @reads)
  best_leader(edit window.leaders, board, viewer, window.terms(board), edit @reads)
}

fn Window.terms(self, board: Board) -> Terms { Terms { spread: board.spread, floor: @floor } }

// Reads each block again that has a score between the old floor and the new one.
fn Window.lower_floor(edit self, board: Board, viewer: Size, floor: Floor, edit reads: u64) {
  proved require @describes(board, viewer), floor <= @floor
  proved require every candidate, score in board.scores[viewer] {
    if board.is_open(viewer, candidate) { score - floor <= 10 * board.spread }
  }

  claim @describes(board, viewer) and @floor == floor

  if floor == @floor { return }
  @floor = floor
  @leaders.retain(leader => @below[leader.candidate / block_size] < floor, comes_before)
  for block in 0..@below.size {
    invariant @floor == floor and @below.size == (old @below).size
    invariant are_leaders(@leaders.items(), board, viewer, @terms(board), 0)
    invariant every candidate, score in board.scores[viewer] {
      spec at = candidate / block_size
      (score >= floor or score <= @below[at])
        and ((at >= block and @below[at] >= floor)
          or is_covered(@leaders.items(), board, viewer, @terms(board), candidate))
    }

    if @below[block] < floor { continue }
    read_block(edit @leaders, board, viewer, @terms(board), block, edit reads)
    @below[block] =
      highest_under(floor, board.scores[viewer][block * block_size..].first_items(block_size))
  }
}

fn highest_under(floor: Floor, scores: [u16]) -> u16 {
  claim every score in scores { score >= floor or score <= result }

  var highest: u16 = 0
  for score in scores {
    highest = max(highest, if score < floor { score } else { 0 })
  }

  highest
}

fn best_leader(
  edit leaders: Heap<Pick>,
  board: Board,
  viewer: Size,
  terms: Terms,
  edit reads: u64,
) -> Pick? {
  proved require viewer < board.lists.size
  proved require are_leaders(leaders.items(), board, viewer, terms, board.limits.size)
  claim are_leaders(leaders.items(), board, viewer, terms, board.limits.size)
  claim board.is_offered(viewer, result, terms)
    and board.is_unbeaten(viewer, result, terms, 0, board.limits.size)

  loop {
    invariant are_leaders(leaders.items(), board, viewer, terms, board.limits.size)
    decreases count_stale(leaders.items(), board, viewer, terms)

    proof heap_root_is_minimum(leaders.items(), comes_before)
    leader = copy try leaders.peek()
    if board.offer(viewer, leader.candidate, terms) == leader { return leader }
    spec before = leaders.items()
    leaders.pop(comes_before)

    // One stale leader is gone, and only their block is left without one.
    prove count_stale(leaders.items(), board, viewer, terms)
      < count_stale(before, board, viewer, terms)
    prove every candidate in 0..board.limits.size {
      candidate / block_size == leader.candidate / block_size
        or is_covered(leaders.items(), board, viewer, terms, candidate)
    }

    read_block(edit leaders, board, viewer, terms, leader.candidate / block_size, edit reads)
  }
}

fn leaders_of(board: Board, viewer: Size, terms: Terms, edit reads: u64) -> Heap<Pick> {
  proved require viewer < board.lists.size
  claim are_leaders(result.items(), board, viewer, terms, board.limits.size)

  var leaders = Heap<Pick>()
  for block in 0..board.limits.size.ceil_div(block_size) {
    invariant are_leaders(leaders.items(), board, viewer, terms, block * block_size)

    read_block(edit leaders, board, viewer, terms, block, edit reads)
  }

  leaders
}

// Adds the block's best pick to the leaders, if it has one.
fn read_block(
  edit leaders: Heap<Pick>,
  board: Board,
  viewer: Size,
  terms: Terms,
  block: Size,
  edit reads: u64,
) {
  proved require viewer < board.lists.size, block * block_size < board.limits.size
  proved require are_leaders(leaders.items(), board, viewer, terms, 0)
  claim are_leaders(leaders.items(), board, viewer, terms, 0)
  claim count_stale(leaders.items(), board, viewer, terms)
    == count_stale(old leaders.items(), board, viewer, terms)
  claim every candidate in 0..board.limits.size {
    if candidate / block_size == block
        or is_covered(old leaders.items(), board, viewer, terms, candidate) {
      is_covered(leaders.items(), board, viewer, terms, candidate)
    }
  }

  reads = reads.saturating_add(1)
  from = block * block_size
  to = min(from + block_size, board.limits.size)
  pick = board.best_pick_among(viewer, terms, from, to) else return
  spec before = leaders.items()
  leaders.push(pick, comes_before)
  prove leaders.items().has(pick) and every other in before { leaders.items().has(other) }
}

fn comes_before(a: Pick, b: Pick) -> Bool { a.beats(b) }

pub spec fn BlockPicker.describes(self, board: Board) -> Bool {
  @tops.size == board.lists.size
    and @windows.size == board.lists.size
    and (every viewer, tops in @tops {
      are_leaders(tops.items(), board, viewer, by_score, board.limits.size)
    })
    and every viewer, window in @windows { window.describes(board, viewer) }
}

// Whether its fields are true of the board, and everyone in it is close to the best open name.
spec fn Window.describes(self, board: Board, viewer: Size) -> Bool {
  viewer < board.lists.size
    and @below.size == board.limits.size.ceil_div(block_size)
    and are_leaders(@leaders.items(), board, viewer, @terms(board), board.limits.size)
    and every candidate, score in board.scores[viewer] {
      (score >= @floor or score <= @below[candidate / block_size])
        and if board.is_open(viewer, candidate) { score - @floor <= 10 * board.spread }
    }
}

// Whether the heap is in order, and covers the first few candidates.
spec fn are_leaders(leaders: [Pick], board: Board, viewer: Size, terms: Terms, count: Int) -> Bool {
  is_heap(leaders, comes_before)
    and (every leader in leaders { leader.candidate < board.limits.size })
    and every candidate in 0..count { is_covered(leaders, board, viewer, terms, candidate) }
}

// Whether a candidate who can be picked has a leader in their block whom they don't beat.
spec fn is_covered(
  leaders: [Pick],
  board: Board,
  viewer: Size,
  terms: Terms,
  candidate: Int,
) -> Bool {
  if board.can_pick(viewer, candidate, terms) {
    any leader in leaders {
      leader.candidate / block_size == candidate / block_size
        and board.worth(viewer, candidate, terms) + Int(candidate < leader.candidate)
          <= leader.worth
    }
  }
}

spec fn count_stale(leaders: [Pick], board: Board, viewer: Size, terms: Terms) -> Int {
  leaders.count(leader => not board.is_offered(viewer, leader, terms))
}
