// The rules that compare two calls on a Pool, and the lemmas that its other claims need.
part of mutualfit

pub proof fn pool_fit_is_symmetric(pool: Pool, a: Str, b: Str) {
  require pool.is_pair(a, b)
  claim pool.fit(a, b) == pool.fit(b, a)

  scoring.fit_is_symmetric(pool.members[a].profile, pool.members[b].profile)
}

// After anyone answers a missing question, any pair's range lies inside the one that it had.
pub proof fn answering_never_widens(
  pool: Pool,
  id: Str,
  question: Str,
  answer: Answer,
  a: Str,
  b: Str,
) {
  require pool.is_pair(a, b), not pool.has_answered(id, question)
  claim if with_answer(pool, id, question, answer) returns later {
    is_within(later.fit(a, b), pool.fit(a, b))
  }

  if with_answer(pool, id, question, answer) returns later {
    spec earlier_a = pool.members[a].profile
    spec earlier_b = pool.members[b].profile
    spec later_a = later.members[a].profile
    spec later_b = later.members[b].profile

    // The one who answered has only gained an answer.
    prove scoring.only_adds_answers(pool.members[id].profile, later.members[id].profile)
    scoring.answers_never_widen(earlier_a, later_a, earlier_b)
    scoring.answers_never_widen(earlier_b, later_b, later_a)
    scoring.fit_is_symmetric(later_a, earlier_b)
    scoring.fit_is_symmetric(later_a, later_b)
  }
}

// In an eligible pair, someone who hasn't answered a pick_one or a number could give an answer that
// scores at least as much as their silence.
pub proof fn silence_never_beats_every_answer(pool: Pool, id: Str, other: Str, at: Size) {
  require pool.meet_each_others_requirements(id, other), at < pool.form.questions().size

  spec question = pool.form.questions()[at]

  require question.kind is not :pick_many(_), not pool.has_answered(id, question.name)

  // The question allows an answer that suits the other best, and any such answer will do.
  spec wisher = pool.members[other].profile
  claim any answer: Answer {
    question.allows_answer(answer) and attains(answer, question, at, wisher.preferences)
  }

  claim every answer: Answer {
    if attains(answer, question, at, wisher.preferences) {
      if with_answer(pool, id, question.name, answer) returns later {
        pool.fit(id, other).score <= later.fit(id, other).score
      }
    }
  } by {
    eligible_as_given(pool, id, other)
    if with_answer(pool, id, question.name, answer) returns answered {
      spec profile = answered.members[id].profile
      prove profile.answer_to(at) is not none
      if profile.answer_to(at) is some(value) {
        scoring.best_answer_beats_silence(pool.members[id].profile, profile, wisher, at, value)
      }
    }
  }
}

// A claim can't make a call that edits, so this makes it on a copy.
fn with_answer(pool: Pool, id: Str, question: Str, answer: Answer) -> Pool {
  var later = copy pool
  later.answer(id, question, answer)
  later
}

spec fn Pool.has_answered(self, id: Str, question: Str) -> Bool {
  @members.get(id) is some(member) and member.given.answer_to(question) is not none
}

spec fn has_distinct_ids(members: [Member]) -> Bool {
  every i in 0..members.size {
    every j in 0..i { members[i].id != members[j].id }
  }
}
