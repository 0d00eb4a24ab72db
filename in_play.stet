// Finds the pairs that are in play.
part of mutualfit

fn are_in_play(a: Member, b: Member, ledger: Ledger) -> Bool {
  claim result == is_in_play(a, b, ledger)

  not ledger.partners.has(a.id, b.id)
    and not ledger.is_declined(a.id, b.id)
    and not a.is_full(ledger)
    and not b.is_full(ledger)
}

// People from one side, who are known by their position in the order that they were added. It
// finds all of someone's pairs at once, since `are_in_play` can take longer than scoring a pair.
type Lineup {
  has_place: List<Bool> = [],          // Whether each has a free place.
  positions: Map<Text, Size> = Map(),  // Only of those who are in a match or a decline.
}

fn Pool.lineup_of(self, side: Side) -> Lineup {
  claim result.describes(@members.values().filter(member => member.side == side), @ledger)

  people = @people_on(side)
  var lineup = Lineup {}
  for at, member in people {
    invariant lineup.describes(people[..at], @ledger)

    lineup.add(member, @ledger, has_place: not member.is_full(@ledger))
  }

  lineup
}

// Those on one side who aren't full, and a lineup of just them. Nobody else is in any pair in play.
type Available { people: List<read Member>, lineup: Lineup }

// It builds both in one pass. Looking everyone up in the ledger a second time made the next
// question up to a fifth slower where the other side is small.
fn Pool.available_on(self, side: Side) -> Available {
  spec on_side = @members.values().filter(member => member.side == side)
  claim identical(result.people, on_side.filter(member => places_left(member, @ledger) > 0))
  claim result.lineup.describes(result.people, @ledger)

  everyone = @people_on(side)
  var people = List<read Member>(), lineup = Lineup {}
  for at, member in everyone {
    invariant identical(people, everyone[..at].filter(each => places_left(each, @ledger) > 0))
    invariant lineup.describes(people, @ledger)

    if member.is_full(@ledger) { continue }
    people.push(member)
    lineup.add(member, @ledger, has_place: true)
  }

  Available { people, lineup }
}

inline fn Lineup.add(edit self, member: Member, ledger: Ledger, has_place: Bool) {
  proved require has_place == (places_left(member, ledger) > 0)

  if ledger.mentions(member.id) { @positions[member.id] = @has_place.size }
  @has_place.push(has_place)
}

// Whether each of them is in play with someone from the other side.
fn Lineup.in_play_with(self, member: Member, ledger: Ledger) -> List<Bool> {
  claim result.size == @has_place.size
  claim every others: List<Member> {
    if @describes(others, ledger) {
      every at, other in others { result[at] == is_in_play(member, other, ledger) }
    }
  }

  if member.is_full(ledger) { return List.filled(@has_place.size, false) }
  var in_play = copy @has_place
  if not ledger.mentions(member.id) { return in_play }
  ids = ledger.kept_from(member.id)
  for done, id in ids {
    invariant in_play.size == @has_place.size and every at, is_left in in_play {
      is_left == (@has_place[at] and not ids[..done].any(each => @positions.get(each) == at))
    }

    if @positions.get(id) is some(at) { in_play[at] = false }
  }

  in_play
}

// The claims are written in terms of these definitions.

pub spec fn Pool.is_in_play(self, a: Str, b: Str) -> Bool {
  @is_pair(a, b) and is_in_play(@members[a], @members[b], @ledger)
}

spec fn is_in_play(a: Member, b: Member, ledger: Ledger) -> Bool {
  not ledger.keeps_apart(a.id, b.id) and places_left(a, ledger) > 0 and places_left(b, ledger) > 0
}

spec fn places_left(member: Member, ledger: Ledger) -> Int {
  member.places - ledger.partners.targets_of(member.id).size
}

spec fn Lineup.describes(self, members: [Member], ledger: Ledger) -> Bool {
  @has_place.size == members.size
    and (every id, at in @positions { at < members.size and members[at].id == id })
    and every at, member in members {
      @has_place[at] == (places_left(member, ledger) > 0)
        and if ledger.mentions(member.id) { @positions.get(member.id) == at }
    }
}
