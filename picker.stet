// Finds each viewer's best pick as names are added. It starts with the way that takes little
// memory, and goes over to sorted rows if the lists get long enough for that to be slow.
import ./block_picker { BlockPicker }
import ./board { Board, Pick }
import ./ranking { Ranking, most_people }

// Lists up to this long are never worth the memory of sorted rows.
const short_length = 16

// With fewer candidates than this for each viewer, so many tiers go out of date between two turns
// that rankings are no quicker.
pub const candidates_per_viewer = 32

// Sorting a row takes about as long as reading it this many times.
const reads_per_sort = 8

// It only stays true of a board while names are added. Make a new one after any is withdrawn.
pub type Picker = by_blocks(BlockPicker) | by_rankings(List<Ranking>)

pub fn Picker.new(board: Board) -> Picker {
  claim result.describes(board)

  :by_blocks(BlockPicker(board))
}

// Call it between rounds, with the length that the lists have reached.
pub fn Picker.sort_if_worthwhile(edit self, board: Board, length: Size) {
  proved require @describes(board)
  claim @describes(board)

  if self is :by_blocks(blocks) and is_worth_sorting(board, blocks, length) {
    self = :by_rankings(List.filled_by(board.lists.size, viewer => Ranking(board, viewer)))
  }
}

// The whole rule for when the rows get sorted. It changes only the time and the memory.
fn is_worth_sorting(board: Board, blocks: BlockPicker, length: Size) -> Bool {
  (viewers, candidates) = (board.lists.size, board.limits.size)
  length >= short_length
    and candidates >= viewers * candidates_per_viewer
    and candidates <= most_people  // A ranking can't number more than some 4 billion.
    and blocks.has_read_rows(board, times: 1 + reads_per_sort)  // Any picker reads them once.
}

// Returns what `Board.top_pick` would.
pub fn Picker.top_pick(edit self, board: Board, viewer: Size) -> Pick? {
  proved require @describes(board), viewer < board.lists.size
  claim @describes(board) and board.is_top_pick(viewer, result)

  match edit self {
    :by_blocks(blocks) => blocks.top_pick(board, viewer)
    :by_rankings(rankings) => rankings[viewer].top_pick(board, viewer)
  }
}

// Returns what `Board.best_pick` would.
pub fn Picker.best_pick(edit self, board: Board, viewer: Size) -> Pick? {
  proved require @describes(board), viewer < board.lists.size
  claim @describes(board) and board.is_best_pick(viewer, result)

  match edit self {
    :by_blocks(blocks) => blocks.best_pick(board, viewer)
    :by_rankings(rankings) => rankings[viewer].best_pick(board, viewer)
  }
}

pub spec fn Picker.describes(self, board: Board) -> Bool {
  match self {
    :by_blocks(blocks) => blocks.describes(board)
    :by_rankings(rankings) => rankings.size == board.lists.size
      and every viewer, ranking in rankings { ranking.describes(board, viewer) }
  }
}
