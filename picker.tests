import random

// Some candidates have places enough for the spread on them to pass ten steps. The scores
// are far apart or nearly equal, so a floor may fall through one block or all of them at once.
test "the picker agrees with a reading of the whole row as the lists fill" (seed: u64) {
  var rng = random.new(seed)
  limits = List<Size>.filled_by(120 + rng.below(280), _ => rng.below(16))
  (range, rarity) = (1 + rng.below(60), 1 + rng.below(30))
  merits = limits.map(_ => if rng.below(rarity) > 0 { 0 } else { 1 + rng.below(range) })
  scores = List.filled_by(14, _ => merits.map(merit => u16(merit + Int(merit > 0) * rng.below(2))))
  var board = Board(scores, limits, rng.below(3))
  var picker = Picker(board)
  for _ in 0..300 {
    viewer = rng.below(14)
    expect picker.top_pick(board, viewer) == board.best_pick_among(viewer, by_score, 0, limits.size)
    pick = picker.best_pick(board, viewer)
    expect pick == board.best_pick(viewer)
    if pick is some(it) { board.add(viewer, it.candidate) }
  }
}
