// What an unanswered question earns, as a user sees it.
import mutualfit { Fit, Kind, Options, Participant, Pool, Preference, Question, Want }

// Ann has these wishes and weights about the only question, and Cy hasn't answered it.
fn ann_and_cy(kind: Kind, wishes: [(Want, Int)]) -> Pool {
  var pool = Pool([Question { name: "q", kind }])
  preferences = wishes.map(((want, weight)) => Preference { question: "q", want, weight })
  pool.add(Participant { id: "Ann", side: :first, limit: 1, preferences })
  pool.add(Participant { id: "Cy", side: :second, limit: 1 })
  pool
}

// Ann's direction to Cy, and the pair's score.
fn scores(pool: Pool) -> (Int, Int) {
  (pool.one_way("Ann", "Cy").score, pool.fit("Ann", "Cy").score)
}

test "someone from the first of four ranked cities beats someone who didn't say" {
  var pool = ann_and_cy(:pick_one(["a", "b", "c", "d"]), [
    (:any_of(["a"]), 4),
    (:any_of(["b"]), 3),
    (:any_of(["c"]), 2),
    (:any_of(["d"]), 1),
  ])

  pool.add(Participant { id: "Bo", side: :second, limit: 1, answers: [("q", :choice("a"))] })
  expect pool.fit("Ann", "Bo").score == 5714
  expect scores(pool) == (2000, 3333)
  expect pool.fit("Ann", "Cy") == Fit { standing: :eligible, low: 0, score: 3333, high: 10_000 }
  expect pool.shortlists(Options { length: 1 })[0].suggestions.map(it => it.id) == ["Bo"]
}

test "a missing number earns half of what the best number would" {
  years = Kind.number(0, 60)
  expect scores(ann_and_cy(years, [(:between(10, 60), 3), (:between(5, 9), 1)])) == (3750, 5454)
  expect scores(ann_and_cy(years, [(:between(10, 60), 3), (:between(5, 60), 1)])) == (5000, 6666)

  var pool = ann_and_cy(years, [(:near(100, 49), 1)])
  expect scores(pool) == (1000, 1818)
  pool.answer("Cy", "q", :number(60))
  expect scores(pool) == (2000, 3333)
}

test "a missing pick_many earns half of every preference, even if they conflict" {
  pool = ann_and_cy(:pick_many(["a", "b"]), [(:any_of(["a"]), 1), (:none_of(["a"]), 1)])
  expect pool.one_way("Ann", "Cy").score == 5000
}
