// Records what came of the lists, and reads it back.
part of mutualfit

// Why a call about two people was refused, though their ids were good. They're given as they were
// named.
pub type Refusal =
  | already_matched(Text, Text)
  | declined(Text, Text)  // Either has declined the other.
  | not_eligible(Text, Text)
  | full(Text)
  | not_matched(Text, Text)
  | not_declined(Text, Text)  // The first has no decline of the second to withdraw.

Refusal is Shown {
  fn text(self) -> Text {
    match self {
      :already_matched(a, b) => "\"{a}\" and \"{b}\" are already matched"
      :declined(a, b) => "one of \"{a}\" and \"{b}\" has declined the other"
      :not_eligible(a, b) => "\"{a}\" and \"{b}\" aren't an eligible pair"
      :full(id) => "\"{id}\" has no free place"
      :not_matched(a, b) => "\"{a}\" and \"{b}\" aren't matched"
      :not_declined(a, b) => "\"{a}\" hasn't declined \"{b}\""
    }
  }
}

// Matches two people, named in either order. Scores, limits and lists play no part.
pub fn Pool.add_match(edit self, a: Str, b: Str) fails IdProblem | Refusal {
  claim succeeds == (old self).could_match(a, b)
  claim fails IdProblem == not (old self).is_pair(a, b)
  claim if succeeds { @ledger.adds_match(old @ledger, a, b) }
  claim identical(@ledger.declines, old @ledger.declines) and @has_same_people(old self)
  claim if fails { identical(self, old self) }

  fit = @fit(a, b)
  if @ledger.partners.has(a, b) { fail Refusal.already_matched(a, b) }
  if @ledger.is_declined(a, b) { fail Refusal.declined(a, b) }
  if fit.standing is not :eligible { fail Refusal.not_eligible(a, b) }
  if @members[a].is_full(@ledger) { fail Refusal.full(a) }
  if @members[b].is_full(@ledger) { fail Refusal.full(b) }
  @ledger.add_match(a, b)
}

pub fn Pool.end_match(edit self, a: Str, b: Str) fails IdProblem | Refusal {
  claim succeeds == (old @ledger).partners.has(a, b)
  claim fails IdProblem == not (old self).is_pair(a, b)
  claim if succeeds { @ledger.ends_match(old @ledger, a, b) }
  claim identical(@ledger.declines, old @ledger.declines) and @has_same_people(old self)
  claim if fails { identical(self, old self) }

  @check_pair(a, b)
  if not @ledger.partners.has(a, b) { fail Refusal.not_matched(a, b) }
  @ledger.end_match(a, b)
}

// Keeps two people apart, and ends any match between them. The decline holds whenever these two ids
// are on opposite sides, even after either is removed and added again.
pub fn Pool.decline(edit self, decliner: Str, other: Str) fails IdProblem {
  claim succeeds == (old self).is_pair(decliner, other)
  claim if succeeds {
    @ledger.adds_decline(old @ledger, decliner, other)
      and @ledger.ends_match(old @ledger, decliner, other)
  }

  claim @has_same_people(old self)
  claim if fails { identical(self, old self) }

  @check_pair(decliner, other)
  @ledger.decline(decliner, other)
}

// Only whoever made a decline can withdraw it.
pub fn Pool.withdraw_decline(edit self, decliner: Str, other: Str) fails IdProblem | Refusal {
  claim succeeds
    == ((old self).is_pair(decliner, other) and (old @ledger).declines.has(decliner, other))
  claim fails IdProblem == not (old self).is_pair(decliner, other)
  claim if succeeds { @ledger.drops_decline(old @ledger, decliner, other) }
  claim identical(@ledger.partners, old @ledger.partners) and @has_same_people(old self)
  claim if fails { identical(self, old self) }

  @check_pair(decliner, other)
  if not @ledger.declines.has(decliner, other) { fail Refusal.not_declined(decliner, other) }
  @ledger.withdraw_decline(decliner, other)
}

// The ids of those they're matched to, in the order that the matches were made.
pub fn Pool.partners_of(self, id: Str) -> List<Text> fails IdProblem {
  claim succeeds == @members.has(id)
  claim if succeeds {
    result == @ledger.partners.targets_of(id) and result.size <= @members[id].places
  }

  // I'm your partner exactly when you're mine, and then neither of us has declined the other.
  claim if succeeds {
    every other: Text {
      result.has(other) == @ledger.partners.targets_of(other).has(id)
    }
  }

  claim if succeeds {
    every other in result { @is_pair(id, other) and not @ledger.is_declined(id, other) }
  }

  @ledger.partners.list(@member(id).id)
}

// The ids of those now on the other side whom they've declined, in the order that they did so.
pub fn Pool.declines_of(self, id: Str) -> List<Text> fails IdProblem {
  claim succeeds == @members.has(id)
  claim if succeeds {
    result == @ledger.declines.targets_of(id).filter(other => @is_pair(id, other))
  }

  side = @member(id).side
  @ledger.declines.list(id).filter(other => @members.get(other) is some(it) and it.side != side)
}

fn Member.free_places(self, ledger: Ledger) -> Int { @places - ledger.partners.count(@id) }

fn Member.is_full(self, ledger: Ledger) -> Bool { @free_places(ledger) <= 0 }

pub spec fn Pool.could_match(self, a: Str, b: Str) -> Bool {
  @is_in_play(a, b) and @meet_each_others_requirements(a, b)
}

spec fn Pool.has_same_people(self, earlier: Pool) -> Bool {
  identical(@form, earlier.form) and identical(@members, earlier.members)
}
