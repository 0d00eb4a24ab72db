import ./tests/support/printing { names }

fn empty_pool() -> Pool {
  Pool([
    Question { name: "field", kind: :pick_one(["law", "art"]) },
    Question { name: "years", kind: :number(0, 60) },
  ])
}

// Bo needs a mentor with five years behind her, and Ann hasn't said how many she has.
fn ann_and_bo() -> Pool {
  var pool = empty_pool()
  pool.add(Participant {
    id: "ann",
    side: :first,
    limit: 1,
    answers: [("field", :choice("law"))],
    preferences: [
      Preference { question: "field", want: :any_of(["law"]), weight: 3 },
      Preference { question: "years", want: :between(0, 2) },
    ],
  })

  pool.add(Participant {
    id: "bo",
    side: :second,
    limit: 1,
    answers: [("field", :choice("law")), ("years", :number(3))],
    requirements: [Requirement { question: "years", want: :between(5, 60) }],
  })

  pool
}

test "an answer confirms a pair, and a changed one can rule it out" {
  var pool = ann_and_bo()
  expect pool.fit("ann", "bo") == Fit { standing: :unconfirmed, low: 0, score: 8571, high: 8571 }
  pool.answer("ann", "years", :number(5))
  expect pool.fit("bo", "ann") == Fit { standing: :eligible, low: 8571, score: 8571, high: 8571 }
  pool.answer("ann", "years", :number(4))
  expect pool.fit("ann", "bo") == Fit { standing: :ruled_out, low: 0, score: 0, high: 0 }
}

test "each direction can be read by itself" {
  pool = ann_and_bo()
  expect pool.one_way("ann", "bo")
    == Fit { standing: :eligible, low: 7500, score: 7500, high: 7500 }
  expect pool.one_way("bo", "ann")
    == Fit { standing: :unconfirmed, low: 0, score: perfect, high: perfect }
}

test "ids have to be known, unique and from opposite sides" {
  var pool = ann_and_bo()
  expect pool.fit("ann", "cy") fails IdProblem.unknown("cy")
  expect pool.answer("cy", "years", :number(1)) fails IdProblem.unknown("cy")
  expect pool.remove("cy") fails IdProblem.unknown("cy")
  expect pool.add(Participant { id: "ann", side: :second, limit: 1 }) fails IdProblem.taken("ann")
  pool.add(Participant { id: "cy", side: :first, limit: 1 })
  expect pool.fit("ann", "cy") fails IdProblem.same_side("ann", "cy")
}

test "someone who was removed can come back with other wishes" {
  var pool = ann_and_bo()
  pool.remove("bo")
  expect pool.fit("ann", "bo") fails IdProblem.unknown("bo")
  pool.add(Participant { id: "bo", side: :second, limit: 1 })
  expect pool.fit("ann", "bo").standing == :eligible
}

test "removing someone leaves the others as they were, in their order" {
  var pool = three_mentors(9)
  fit = pool.fit("bo", "di")
  pool.remove("cy")
  expect names(pool.shortlists()) == "bo: di ed, ann: di ed, di: ann bo, ed: ann bo"
  expect pool.fit("bo", "di") == fit
}

test "each of a long list of requirements can rule a pair out, or hold it back" {
  questions = List.filled_by(70, n => Question { name: "q{n}", kind: :number(0, 1) })
  requirements = questions.map(it => Requirement { question: it.name, want: :between(1, 1) })
  for skipped in questions {
    var pool = Pool(questions)
    others = questions.filter(it => it != skipped)
    answers = others.map(it => (copy it.name, Answer.number(1)))
    pool.add(Participant { id: "ann", side: :first, limit: 1, answers })
    pool.add(Participant { id: "bo", side: :second, limit: 1, requirements })
    expect pool.fit("ann", "bo").standing == :unconfirmed
    pool.answer("ann", skipped.name, :number(0))
    expect pool.fit("ann", "bo").standing == :ruled_out
    pool.answer("ann", skipped.name, :number(1))
    expect names(pool.shortlists()) == "ann: bo, bo: ann"
  }
}

test "each of a long list of options can meet a wish, or miss it" {
  slots = List.filled_by(200, n => "slot {n}")
  for slot in slots {
    var pool = Pool([Question { name: "free", kind: :pick_many(slots) }])
    others = slots.filter(it => it != slot)
    pool.add(Participant { id: "ann", side: :first, limit: 1, answers: [("free", :choice(slot))] })
    for (want, score) in [
      (Want.any_of([slot]), perfect),
      (:any_of(others), 0),
      (:none_of([slot]), 0),
      (:none_of(others), perfect),
      (:all_of(slots), perfect / 200),
    ] {
      preferences = [Preference { question: "free", want }]
      pool.add(Participant { id: "bo", side: :second, limit: 1, preferences })
      expect pool.one_way("bo", "ann").score == score
      pool.remove("bo")
    }
  }
}

test "an answer far down a long list of options counts like one near its top" {
  slots = List.filled_by(5000, n => n.zero_pad(4))
  var pool = Pool([Question { name: "slots", kind: :pick_many(slots) }])
  all = Preference { question: "slots", want: :all_of(["0004", "4100"]) }
  one = Preference { question: "slots", want: :any_of(["0004"]) }
  firm = Requirement { question: "slots", want: :none_of(["4100"]) }
  pool.add(Participant { id: "Bo", side: :second, limit: 5, answers: [("slots", :choice("4100"))] })
  pool.add(Participant { id: "Ann", side: :first, limit: 5, preferences: [all] })
  pool.add(Participant { id: "Cy", side: :first, limit: 5, preferences: [one] })
  pool.add(Participant { id: "Di", side: :first, limit: 5, requirements: [firm] })
  expect pool.fit("Bo", "Ann").score == 6666 and pool.fit("Bo", "Cy").score == 0
  expect pool.fit("Bo", "Di").standing == :ruled_out

  pool.answer("Bo", "slots", :choice("0004"))
  expect pool.fit("Bo", "Ann").score == 6666
  expect pool.fit("Bo", "Cy").score == 10_000 and pool.fit("Bo", "Di").score == 10_000
}

test "an option that's declared or wished for twice counts once, and an unknown one is refused" {
  var pool = Pool([Question { name: "topics", kind: :pick_many(["a", "b", "a", "c"]) }])
  all = Preference { question: "topics", want: :all_of(["a", "a", "b"]) }
  pool.add(Participant { id: "Ann", side: :first, limit: 5, preferences: [all] })
  pool.add(Participant { id: "Bo", side: :second, limit: 5, answers: [("topics", :choice("a"))] })
  expect pool.one_way("Ann", "Bo").score == 5000 and pool.fit("Ann", "Bo").score == 6666

  unknown = Preference { question: "topics", want: :any_of(["a", "y", "z"]) }
  cy = Participant { id: "Cy", side: :second, limit: 5, preferences: [unknown] }
  expect pool.add(cy) fails Invalid { question: "topics", reason: :unknown_option("y") }
  expect pool.limit_of("Cy") fails IdProblem.unknown("Cy")
}

test "someone with a faulty answer or wish isn't added" {
  var pool = empty_pool()
  cy = Participant { id: "cy", side: :first, limit: 1 }
  expect pool.add(Participant {
    ..cy,
    answers: [("years", :number(1)), ("years", :number(2))],
  }) fails Invalid { question: "years", reason: :answered_twice }

  misspelled = Requirement { question: "field", want: :none_of(["lwa"]) }
  expect pool.add(Participant { ..cy, requirements: [misspelled] }) fails Invalid {
    question: "field",
    reason: :unknown_option("lwa"),
  }

  expect pool.add(cy) succeeds
}

test "a pair is held back until an answer meets the requirement" {
  var pool = ann_and_bo()
  expect names(pool.shortlists()) == "ann: , bo: "
  pool.answer("ann", "years", :number(4))
  expect names(pool.shortlists()) == "ann: , bo: "
  pool.answer("ann", "years", :number(5))
  expect names(pool.shortlists()) == "ann: bo, bo: ann"
  expect pool.shortlists()[0].suggestions[0].fit == pool.fit("ann", "bo")
}

// Both students want 20 years. Ann has them, Bo is close, and Cy is far off.
fn three_mentors(limit: Size) -> Pool {
  var pool = empty_pool()
  for (id, years) in [("cy", 1), ("bo", 18), ("ann", 20)] {
    pool.add(Participant { id, side: :first, limit, answers: [("years", :number(years))] })
  }

  wish = Preference { question: "years", want: :near(20, 9) }
  for id in ["di", "ed"] {
    pool.add(Participant { id, side: :second, limit: 9, preferences: [wish] })
  }

  pool
}

test "a list has the highest score first, and keeps to its options" {
  pool = three_mentors(9)
  expect names(pool.shortlists_for(:second)) == "di: ann bo, ed: ann bo"
  expect names(pool.shortlists_for(:second, Options { length: 1 })) == "di: ann, ed: ann"
  expect names(pool.shortlists_for(:second, Options { length: 1, spread: 2000 }))
    == "di: ann, ed: bo"
  expect names(pool.shortlists_for(:second, Options { min_score: 8888 }))
    == "di: ann bo, ed: ann bo"
  expect names(pool.shortlists_for(:second, Options { min_score: 8889 })) == "di: ann, ed: ann"
  expect names(pool.shortlists_for(:second, Options { min_score: 0 }))
    == "di: ann bo cy, ed: ann bo cy"
}

test "a limit counts the lists that someone is on, and not the length of their own" {
  expect names(three_mentors(1).shortlists()) == "cy: , bo: di ed, ann: di ed, di: ann, ed: bo"
  expect names(three_mentors(0).shortlists()) == "cy: , bo: di ed, ann: di ed, di: , ed: "
}

test "an empty pool has no lists" { expect empty_pool().shortlists().is_empty() }

test "the question that holds a pair back is the one to ask, until it's answered" {
  var pool = ann_and_bo()
  prompt = Prompt { id: "ann", question: "years", settles: 8571 }
  expect pool.next_question() == prompt and pool.next_question_for("ann") == prompt
  expect pool.next_question_between("bo", "ann") == prompt
  expect pool.next_question_for("bo") is none

  pool.answer("ann", "years", :number(9))
  expect pool.next_question() is none and pool.next_question_between("ann", "bo") is none
}

test "a question is worth the sum over its pairs" {
  var pool = three_mentors(1)
  pool.add(Participant { id: "flo", side: :first, limit: 1 })
  expect pool.next_question_between("flo", "di")?.settles == perfect
  expect pool.next_question() == Prompt { id: "flo", question: "years", settles: 2 * perfect }
}

test "the last of many people, questions and wishes can decide the next question" {
  questions = List.filled_by(70, n => Question { name: "q{n}", kind: :number(0, 1) })
  answers = questions[..69].map(it => (copy it.name, Answer.number(1)))
  all_answers = answers + [("q69", Answer.number(1))]
  requirements = questions.map(it => Requirement { question: it.name, want: :between(1, 1) })
  preferences = questions.map(it => Preference { question: it.name, want: :between(1, 1) })

  // An open requirement leaves the whole range open. One open preference in 70 leaves 9927 to
  // 10,000.
  for (judge, width) in [
    (Participant { id: "", side: :second, limit: 1, requirements }, perfect),
    (Participant { id: "", side: :second, limit: 1, preferences }, 73),
  ] {
    var pool = Pool(questions)
    for n in 0..70 {
      pool.add(Participant { ..judge, id: "judge {n}" })
      pool.add(Participant {
        id: "{n}",
        side: :first,
        limit: 1,
        answers: if n < 69 { all_answers } else { answers },
      })
    }

    expect pool.next_question() == Prompt { id: "69", question: "q69", settles: 70 * width }
  }
}

test "a tie between two people goes to the first side, however they're named" {
  var pool = empty_pool()
  wish = Preference { question: "field", want: :any_of(["art"]) }
  pool.add(Participant { id: "bo", side: :second, limit: 1, preferences: [wish] })
  pool.add(Participant { id: "ann", side: :first, limit: 1, preferences: [wish] })
  expect pool.next_question()?.id == "ann"
  expect pool.next_question_between("ann", "bo")?.id == "ann"
  expect pool.next_question_between("bo", "ann")?.id == "ann"
}

test "a question can only be found for people in the pool" {
  expect ann_and_bo().next_question_for("cy") fails IdProblem.unknown("cy")
  expect ann_and_bo().next_question_between("bo", "bo") fails IdProblem.same_side("bo", "bo")
}

// The ties that NOTES.md describes. The ids are out of alphabetical order, so that can't decide.

test "of two equal scores on a list, the higher low comes first, and then whoever was added first" {
  var pool = empty_pool()
  pool.add(Participant { id: "al", side: :first, limit: 1 })
  for (id, years) in [("cy", 19), ("bo", 21)] {
    pool.add(Participant { id, side: :first, limit: 1, answers: [("years", :number(years))] })
  }

  // Cy and Bo meet this by half, and Al's missing answer counts as half.
  wish = Preference { question: "years", want: :near(20, 1) }
  pool.add(Participant { id: "di", side: :second, limit: 0, preferences: [wish] })
  lists = pool.shortlists_for(:second)
  expect names(lists) == "di: cy bo al"
  expect lists[0].suggestions.map(each => (each.fit.score, each.fit.low))
    == [(6666, 6666), (6666, 6666), (6666, 0)]
}

test "a tie for a spot on a list goes to whoever was added first" {
  var pool = empty_pool()
  for id in ["cy", "al", "bo"] { pool.add(Participant { id, side: :first, limit: 1 }) }
  for id in ["ed", "di"] { pool.add(Participant { id, side: :second, limit: 1 }) }
  expect names(pool.shortlists(Options { length: 1 })) == "cy: ed, al: di, bo: , ed: cy, di: al"
}

test "a tie between two people on one side goes to whoever was added first" {
  var pool = empty_pool()
  for id in ["bo", "cy", "al"] { pool.add(Participant { id, side: :first, limit: 1 }) }
  wish = Preference { question: "field", want: :any_of(["art"]) }
  pool.add(Participant { id: "di", side: :second, limit: 1, preferences: [wish] })
  expect pool.next_question()?.id == "bo"

  // Someone who comes back counts as added last.
  pool.remove("bo")
  pool.add(Participant { id: "bo", side: :first, limit: 1 })
  expect pool.next_question()?.id == "cy"
}

test "a tie between two questions goes to the one that was declared first" {
  for declared in [["x", "y", "z"], ["y", "z", "x"], ["z", "x", "y"]] {
    var pool = Pool(declared.map(name => Question { name, kind: :number(0, 9) }))
    preferences = ["z", "y", "x"].map(question => Preference { question, want: :between(0, 4) })
    pool.add(Participant { id: "ann", side: :first, limit: 1 })
    pool.add(Participant { id: "bo", side: :second, limit: 1, preferences })
    expect pool.next_question()?.question == declared[0]
    expect pool.next_question_for("ann")?.question == declared[0]
    expect pool.next_question_between("bo", "ann")?.question == declared[0]
  }
}

// The defaults that README.md gives.

test "the options default to what README.md says" {
  expect Options {} == Options { length: 5, min_score: 1, spread: 200 }
}

test "by default a list has five names" {
  var pool = empty_pool()
  for n in 1..=6 { pool.add(Participant { id: "{n}", side: :first, limit: 1 }) }
  pool.add(Participant { id: "di", side: :second, limit: 0 })
  expect names(pool.shortlists_for(:second)) == "di: 1 2 3 4 5"
  expect names(pool.shortlists()[6..]) == "di: 1 2 3 4 5"
}

// Di and Ed have room for five of six mentors. Five score 10,000, and the sixth scores `gap` less,
// since both directions of that pair are `gap` steps from a target.
fn nearly_equal_mentors(gap: Int) -> Pool {
  var pool = Pool([Question { name: "grade", kind: :number(0, perfect) }])
  for n in 1..=6 {
    steps = if n == 6 { gap } else { 0 }
    pool.add(Participant {
      id: "{n}",
      side: :first,
      limit: 2,
      answers: [("grade", :number(perfect - steps))],
      preferences: [Preference { question: "grade", want: :near(steps, perfect - 1) }],
    })
  }

  for id in ["di", "ed"] {
    pool.add(Participant {
      id,
      side: :second,
      limit: 0,
      answers: [("grade", :number(0))],
      preferences: [Preference { question: "grade", want: :near(perfect, perfect - 1) }],
    })
  }

  pool
}

test "by default each list that someone is on counts 200 against them" {
  for (gap, is_suggested) in [(199, true), (200, false)] {
    pool = nearly_equal_mentors(gap)
    expect pool.fit("6", "di").score == perfect - gap
    expect pool.shortlists().any(list => list.has("6")) == is_suggested
    expect pool.shortlists_for(:second).any(list => list.has("6")) == is_suggested
  }
}
