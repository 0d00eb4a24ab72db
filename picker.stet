// Finds each viewer's best pick as names are added. It starts with the way that takes little
// memory, and goes over to sorted rows if the lists get long enough for that to be slow.
import ./block_picker { BlockPicker }
import ./board { Board, Pick }
import ./ranking { Ranking, most_people }

// With fewer candidates than this for each viewer, so many tiers go out of date between two turns
// that rankings are no quicker.
pub const candidates_per_viewer = 32

// It only stays true of a board while names are added. Make a new one after any is withdrawn.
pub type Picker = by_blocks(BlockPicker) | by_rankings(List<Ranking>)

pub fn Picker.new(board: Board) -> Picker {
  claim result.describes(board)

  :by_blocks(BlockPicker(board))
}

pub fn Picker.sort_if_slow(edit self, board: Board) {
  proved require @describes(board)
  claim @describes(board)

  if not board.lists.size * candidates_per_viewer <= board.limits.size <= most_people { return }
  if self is :by_blocks(blocks) and blocks.is_slower_than_sorting() {
    self = :by_rankings(List.filled_by(board.lists.size, viewer => Ranking(board, viewer)))
  }
}

// Returns what `Board.top_pick` would.
pub fn Picker.top_pick(edit self, board: Board, viewer: Size) -> Pick? {
  proved require @describes(board), viewer < board.lists.size
  claim @describes(board) and board.is_top_pick(viewer, result)

  match edit self {
    :by_blocks(blocks) => blocks.top_pick(board, viewer)
    :by_rankings(rankings) => rankings[viewer].top_pick(board, viewer)
  }
}

// Returns what `Board.best_pick` would.
pub fn Picker.best_pick(edit self, board: Board, viewer: Size) -> Pick? {
  proved require @describes(board), viewer < board.lists.size
  claim @describes(board) and board.is_best_pick(viewer, result)

  match edit self {
    :by_blocks(blocks) => blocks.best_pick(board, viewer)
    :by_rankings(rankings) => rankings[viewer].best_pick(board, viewer)
  }
}

pub spec fn Picker.describes(self, board: Board) -> Bool {
  match self {
    :by_blocks(blocks) => blocks.describes(board)
    :by_rankings(rankings) => rankings.size == board.lists.size
      and every viewer, ranking in rankings { ranking.describes(board, viewer) }
  }
}
