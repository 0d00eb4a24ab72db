// Changes someone's limit, and reads it back. Nothing that's stored is worked out from it, so a new
// one counts at once.
part of mutualfit

// Sets the most lists that someone may appear on.
pub fn Pool.set_limit(edit self, id: Str, limit: Size) fails IdProblem {
  claim succeeds == (old @members).has(id)
  claim if succeeds {
    identical(@members[id], Member { ..(old @members)[id], limit })
  }

  claim @changes_only(old self, id)
  claim if fails { identical(self, old self) }

  edit member = @members.get(id) else fail IdProblem.unknown(id)
  member.limit = limit
}

pub fn Pool.limit_of(self, id: Str) -> Size fails IdProblem {
  claim succeeds == @members.has(id)
  claim if succeeds { result == @members[id].limit }

  @member(id).limit
}

// Whether everyone else is as they were, and so are the order, the matches and the declines.
spec fn Pool.changes_only(self, earlier: Pool, id: Str) -> Bool {
  @members.keys() == earlier.members.keys()
    and identical(@form, earlier.form)
    and identical(@ledger, earlier.ledger)
    and every other, member in earlier.members { other == id or identical(@members[other], member) }
}
