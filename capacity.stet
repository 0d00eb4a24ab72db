// Changes someone's limit or places, and reads them back. Nothing that's stored is worked out from
// either, so a new number counts at once.
part of mutualfit

// Someone asked for fewer places than they have matches. This isn't a case of Refusal, since a new
// case would stop a caller's `match` on that type from compiling.
pub data TooFewPlaces { id: Text, matches: Size }

TooFewPlaces is Shown {
  fn text(self) -> Text {
    "\"{@id}\" can't have fewer places than their {@matches.with_noun("match", "matches")}"
  }
}

// Sets the most lists that someone may appear on.
pub fn Pool.set_limit(edit self, id: Str, limit: Size) fails IdProblem {
  claim succeeds == (old @members).has(id)
  claim if succeeds {
    identical(@members[id], Member { ..(old @members)[id], limit })
  }

  claim @changes_only(old self, id)
  claim if fails { identical(self, old self) }

  edit member = @members.get(id) else fail IdProblem.unknown(id)
  member.limit = limit
}

// Sets the most matches that someone can have at once. It never ends a match, so to go below the
// number that they have, end some first.
pub fn Pool.set_places(edit self, id: Str, places: Size) fails IdProblem | TooFewPlaces {
  claim succeeds
    == ((old @members).has(id) and (old @ledger).partners.targets_of(id).size <= places)
  claim fails IdProblem == not (old @members).has(id)
  claim if succeeds {
    identical(@members[id], Member { ..(old @members)[id], places })
  }

  claim @changes_only(old self, id)
  claim if fails { identical(self, old self) }

  edit member = @members.get(id) else fail IdProblem.unknown(id)
  matches = @ledger.partners.count(id)
  if places < matches { fail TooFewPlaces { id, matches } }
  member.places = places
}

pub fn Pool.limit_of(self, id: Str) -> Size fails IdProblem {
  claim succeeds == @members.has(id)
  claim if succeeds { result == @members[id].limit }

  @member(id).limit
}

pub fn Pool.places_of(self, id: Str) -> Size fails IdProblem {
  claim succeeds == @members.has(id)
  claim if succeeds { result == @members[id].places }

  @member(id).places
}

// Whether everyone else is as they were, and so are the order, the matches and the declines.
spec fn Pool.changes_only(self, earlier: Pool, id: Str) -> Bool {
  @members.keys() == earlier.members.keys()
    and identical(@form, earlier.form)
    and identical(@ledger, earlier.ledger)
    and every other, member in earlier.members { other == id or identical(@members[other], member) }
}
