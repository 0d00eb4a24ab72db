// Records what came of the lists, and reads it back.
part of mutualfit

// Why a call about two people was refused, though their ids were good. They're given as they were
// named.
pub type Refusal =
  | already_matched(Text, Text)
  | declined(Text, Text)  // Either has declined the other.
  | not_eligible(Text, Text)
  | full(Text)
  | not_matched(Text, Text)
  | not_declined(Text, Text)  // The first has no decline of the second to withdraw.

Refusal is Shown {
  fn text(self) -> Text {
    match self {
      :already_matched(a, b) => "\"{a}\" and \"{b}\" are already matched"
      :declined(a, b) => "one of \"{a}\" and \"{b}\" has declined the other"
      :not_eligible(a, b) => "\"{a}\" and \"{b}\" aren't an eligible pair"
      :full(id) => "\"{id}\" has no free place"
      :not_matched(a, b) => "\"{a}\" and \"{b}\" aren't matched"
      :not_declined(a, b) => "\"{a}\" hasn't declined \"{b}\""
    }
  }
}

// Matches two people, named in either order. Scores, limits and lists play no part.
pub fn Pool.add_match(edit self, a: Str, b: Str) fails IdProblem | Refusal {
  fit = @fit(a, b)
  if @ledger.partners.has(a, b) { fail Refusal.already_matched(a, b) }
  if @ledger.is_declined(a, b) { fail Refusal.declined(a, b) }
  if fit.standing is not :eligible { fail Refusal.not_eligible(a, b) }
  if @members[a].is_full(@ledger) { fail Refusal.full(a) }
  if @members[b].is_full(@ledger) { fail Refusal.full(b) }
  @ledger.add_match(a, b)
}

pub fn Pool.end_match(edit self, a: Str, b: Str) fails IdProblem | Refusal {
  @check_pair(a, b)
  if not @ledger.partners.has(a, b) { fail Refusal.not_matched(a, b) }
  @ledger.end_match(a, b)
}

// Keeps two people apart, and ends any match between them. The decline holds whenever these two ids
// are on opposite sides, even after either is removed and added again.
pub fn Pool.decline(edit self, decliner: Str, other: Str) fails IdProblem {
  @check_pair(decliner, other)
  @ledger.decline(decliner, other)
}

// Only whoever made a decline can withdraw it.
pub fn Pool.withdraw_decline(edit self, decliner: Str, other: Str) fails IdProblem | Refusal {
  @check_pair(decliner, other)
  if not @ledger.declines.has(decliner, other) { fail Refusal.not_declined(decliner, other) }
  @ledger.withdraw_decline(decliner, other)
}

// The ids of those they're matched to, in the order that the matches were made.
pub fn Pool.partners_of(self, id: Str) -> List<Text> fails IdProblem {
  @ledger.partners.list(@member(id).id)
}

// The ids of those now on the other side whom they've declined, in the order that they did so.
pub fn Pool.declines_of(self, id: Str) -> List<Text> fails IdProblem {
  side = @member(id).side
  @ledger.declines.list(id).filter(other => @members.get(other) is some(it) and it.side != side)
}

fn Member.free_places(self, ledger: Ledger) -> Int { @places - ledger.partners.count(@id) }

fn Member.is_full(self, ledger: Ledger) -> Bool { @free_places(ledger) <= 0 }
