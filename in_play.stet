// Finds the pairs that are in play.
part of mutualfit

fn are_in_play(a: Member, b: Member, ledger: Ledger) -> Bool {
  not ledger.partners.has(a.id, b.id)
    and not ledger.is_declined(a.id, b.id)
    and not a.is_full(ledger)
    and not b.is_full(ledger)
}

// The people of one side, who are known by their position in the order that they were added. It
// finds all of someone's pairs at once, since `are_in_play` can take longer than scoring a pair.
type Lineup {
  free: BitSet,                // Those who aren't full.
  positions: Map<Text, Size>,  // Only of those who are in a match or a decline.
}

fn Pool.lineup_against(self, side: Side) -> Lineup {
  var free = BitSet.new(), positions = Map<Text, Size>(), at: Size = 0
  for id, member in @members {
    if member.side == side { continue }
    if not member.is_full(@ledger) { free.add(at) }
    if @ledger.mentions(id) { positions[id] = at }
    at += 1
  }

  Lineup { free, positions }
}

// The positions of those who are in play with someone from the other side.
fn Lineup.in_play_with(self, member: Member, ledger: Ledger) -> BitSet {
  if member.is_full(ledger) { return BitSet.new() }
  var in_play = copy @free
  for id in ledger.kept_from(member.id) {
    if @positions.get(id) is some(at) { in_play.remove(at) }
  }

  in_play
}
