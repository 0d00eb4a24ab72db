// Records what came of the lists, and reads it back.
part of mutualfit

// Why a call about two people was refused, though their ids were good. They're given as they were
// named.
pub type Refusal =
  | already_matched(Text, Text)
  | not_eligible(Text, Text)
  | full(Text)
  | not_matched(Text, Text)

Refusal is Shown {
  fn text(self) -> Text {
    match self {
      :already_matched(a, b) => "\"{a}\" and \"{b}\" are already matched"
      :not_eligible(a, b) => "\"{a}\" and \"{b}\" aren't an eligible pair"
      :full(id) => "\"{id}\" has no free place"
      :not_matched(a, b) => "\"{a}\" and \"{b}\" aren't matched"
    }
  }
}

// Matches two people, named in either order. Scores, limits and lists play no part.
pub fn Pool.add_match(edit self, a: Str, b: Str) fails IdProblem | Refusal {
  fit = @fit(a, b)
  if @ledger.partners.has(a, b) { fail Refusal.already_matched(a, b) }
  if fit.standing is not :eligible { fail Refusal.not_eligible(a, b) }
  if @members[a].is_full(@ledger) { fail Refusal.full(a) }
  if @members[b].is_full(@ledger) { fail Refusal.full(b) }
  @ledger.add_match(a, b)
}

pub fn Pool.end_match(edit self, a: Str, b: Str) fails IdProblem | Refusal {
  @check_pair(a, b)
  if not @ledger.partners.has(a, b) { fail Refusal.not_matched(a, b) }
  @ledger.end_match(a, b)
}

// The ids of those they're matched to, in the order that the matches were made.
pub fn Pool.partners_of(self, id: Str) -> List<Text> fails IdProblem {
  @ledger.partners.list(@member(id).id)
}

fn Member.free_places(self, ledger: Ledger) -> Int { @places - ledger.partners.count(@id) }

fn Member.is_full(self, ledger: Ledger) -> Bool { @free_places(ledger) <= 0 }
