import random

// Some candidates have limits high enough for the spread on them to pass ten steps. The scores
// are far apart or nearly equal, so a floor may fall through one block or all of them at once. The
// rows may be sorted at any turn, or never.
test "the picker agrees with a reading of the whole row as the lists fill" (seed: u64) {
  var rng = random.new(seed)
  limits = List<Size>.filled_by(120 + rng.below(280), _ => rng.below(16))
  (range, rarity) = (1 + rng.below(60), 1 + rng.below(30))
  merits = limits.map(_ => if rng.below(rarity) > 0 { 0 } else { 1 + rng.below(range) })
  scores = List.filled_by(14, _ => merits.map(merit => u16(merit + Int(merit > 0) * rng.below(2))))
  var board = Board(scores, limits, rng.below(3))
  var picker = Picker(board)
  sorting_turn = rng.below(400)
  for turn in 0..300 {
    if turn == sorting_turn {
      picker = :by_rankings(List.filled_by(14, each => Ranking(board, each)))
    }

    viewer = rng.below(14)
    expect picker.top_pick(board, viewer) == board.top_pick(viewer)
    pick = picker.best_pick(board, viewer)
    expect pick == board.best_pick(viewer)
    if pick is some(it) { board.add(viewer, it.candidate) }
  }
}
