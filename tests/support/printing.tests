// Lists and proposals as text that a test can compare.
import mutualfit { Proposal, Shortlist }

// As in "Dev Eve".
pub fn names_on(list: Shortlist) -> Text { list.suggestions.map(it => it.id).join(" ") }

// As in "Ada: Dev Eve, Ben: Fay".
pub fn names(shortlists: [Shortlist]) -> Text {
  shortlists.map(list => "{list.id}: {names_on(list)}").join(", ")
}

// As in "Ada Dev, Ben Fay".
pub fn pairs(proposals: [Proposal]) -> Text {
  proposals.map(it => "{it.first} {it.second}").join(", ")
}
