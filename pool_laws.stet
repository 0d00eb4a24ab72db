// The rules that compare two calls on a Pool, and the lemmas that its other claims need.
part of mutualfit

pub proof fn pool_fit_is_symmetric(pool: Pool, a: Str, b: Str) {
  require pool.is_pair(a, b)
  claim pool.fit(a, b) == pool.fit(b, a)

  scoring.fit_is_symmetric(pool.members[a].profile, pool.members[b].profile)
}

// After anyone answers a missing question, any pair's range lies inside the one that it had.
pub proof fn answering_never_widens(
  pool: Pool,
  id: Str,
  question: Str,
  answer: Answer,
  a: Str,
  b: Str,
) {
  require pool.is_pair(a, b), not pool.has_answered(id, question)
  claim if with_answer(pool, id, question, answer) returns later {
    is_within(later.fit(a, b), pool.fit(a, b))
  }

  if with_answer(pool, id, question, answer) returns later {
    spec earlier_a = pool.members[a].profile
    spec earlier_b = pool.members[b].profile
    spec later_a = later.members[a].profile
    spec later_b = later.members[b].profile
    scoring.answers_never_widen(earlier_a, later_a, earlier_b)
    scoring.answers_never_widen(earlier_b, later_b, later_a)
    scoring.fit_is_symmetric(later_a, earlier_b)
    scoring.fit_is_symmetric(later_a, later_b)
  }
}

// A claim can't make a call that edits, so this makes it on a copy.
fn with_answer(pool: Pool, id: Str, question: Str, answer: Answer) -> Pool {
  var later = copy pool
  later.answer(id, question, answer)
  later
}

spec fn Pool.has_answered(self, id: Str, question: Str) -> Bool {
  @members.get(id) is some(member) and member.given.answer_to(question) is not none
}

spec fn has_distinct_ids(members: [Member]) -> Bool {
  every i in 0..members.size {
    every j in 0..i { members[i].id != members[j].id }
  }
}
