fn empty_pool() -> Pool {
  Pool([
    Question { name: "field", kind: :pick_one(["law", "art"]) },
    Question { name: "years", kind: :number(0, 60) },
  ])
}

// Bo needs a mentor with five years behind her, and Ann hasn't said how many she has.
fn ann_and_bo() -> Pool {
  var pool = empty_pool()
  pool.add(Participant {
    id: "ann",
    side: :first,
    limit: 1,
    answers: [("field", :choice("law"))],
    preferences: [
      Preference { question: "field", want: :any_of(["law"]), weight: 3 },
      Preference { question: "years", want: :between(0, 2) },
    ],
  })

  pool.add(Participant {
    id: "bo",
    side: :second,
    limit: 1,
    answers: [("field", :choice("law")), ("years", :number(3))],
    requirements: [Requirement { question: "years", want: :between(5, 60) }],
  })

  pool
}

test "an answer confirms a pair, and a changed one can rule it out" {
  var pool = ann_and_bo()
  expect pool.fit("ann", "bo") == Fit { standing: :unconfirmed, low: 0, score: 8571, high: 8571 }
  pool.answer("ann", "years", :number(5))
  expect pool.fit("bo", "ann") == Fit { standing: :eligible, low: 8571, score: 8571, high: 8571 }
  pool.answer("ann", "years", :number(4))
  expect pool.fit("ann", "bo") == Fit { standing: :ruled_out, low: 0, score: 0, high: 0 }
}

test "each direction can be read by itself" {
  pool = ann_and_bo()
  expect pool.one_way("ann", "bo")
    == Fit { standing: :eligible, low: 7500, score: 7500, high: 7500 }
  expect pool.one_way("bo", "ann")
    == Fit { standing: :unconfirmed, low: 0, score: perfect, high: perfect }
}

test "ids have to be known, unique and from opposite sides" {
  var pool = ann_and_bo()
  expect pool.fit("ann", "cy") fails IdProblem.unknown("cy")
  expect pool.answer("cy", "years", :number(1)) fails IdProblem.unknown("cy")
  expect pool.remove("cy") fails IdProblem.unknown("cy")
  expect pool.add(Participant { id: "ann", side: :second, limit: 1 }) fails IdProblem.taken("ann")
  pool.add(Participant { id: "cy", side: :first, limit: 1 })
  expect pool.fit("ann", "cy") fails IdProblem.same_side("ann", "cy")
}

test "someone who was removed can come back with other wishes" {
  var pool = ann_and_bo()
  pool.remove("bo")
  expect pool.fit("ann", "bo") fails IdProblem.unknown("bo")
  pool.add(Participant { id: "bo", side: :second, limit: 1 })
  expect pool.fit("ann", "bo").standing == :eligible
}

test "someone whose form has a fault isn't added" {
  var pool = empty_pool()
  cy = Participant { id: "cy", side: :first, limit: 1 }
  expect pool.add(Participant {
    ..cy,
    answers: [("years", :number(1)), ("years", :number(2))],
  }) fails Invalid { question: "years", reason: :answered_twice }

  misspelled = Requirement { question: "field", want: :none_of(["lwa"]) }
  expect pool.add(Participant { ..cy, requirements: [misspelled] }) fails Invalid {
    question: "field",
    reason: :unknown_option("lwa"),
  }

  expect pool.add(cy) succeeds
}
