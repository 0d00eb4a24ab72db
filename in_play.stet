// Finds the pairs that are in play.
part of mutualfit

fn are_in_play(a: Member, b: Member, ledger: Ledger) -> Bool {
  not ledger.partners.has(a.id, b.id)
    and not ledger.is_declined(a.id, b.id)
    and not a.is_full(ledger)
    and not b.is_full(ledger)
}

// The people of one side, who are known by their position in the order that they were added. It
// finds all of someone's pairs at once, since `are_in_play` can take longer than scoring a pair.
type Lineup {
  has_place: List<Bool>,       // Whether each has a free place.
  positions: Map<Text, Size>,  // Only of those who are in a match or a decline.
}

fn Pool.lineup_against(self, side: Side) -> Lineup {
  var has_place = List<Bool>(), positions = Map<Text, Size>()
  for id, member in @members {
    if member.side == side { continue }
    if @ledger.mentions(id) { positions[id] = has_place.size }
    has_place.push(not member.is_full(@ledger))
  }

  Lineup { has_place, positions }
}

// Whether each of them is in play with someone from the other side.
fn Lineup.in_play_with(self, member: Member, ledger: Ledger) -> List<Bool> {
  if member.is_full(ledger) { return List.filled(@has_place.size, false) }
  var in_play = copy @has_place
  if not ledger.mentions(member.id) { return in_play }
  for id in ledger.kept_from(member.id) {
    if @positions.get(id) is some(at) { in_play[at] = false }
  }

  in_play
}
