// What an unanswered question earns, as a user sees it.
import mutualfit { Answer, Fit, Kind, Options, Participant, Pool, Preference, Question, Want }
import random { Rng }

// Ann has these wishes and weights about the only question, and Cy hasn't answered it.
fn ann_and_cy(kind: Kind, wishes: [(Want, Int)]) -> Pool {
  var pool = Pool([Question { name: "q", kind }])
  preferences = wishes.map(((want, weight)) => Preference { question: "q", want, weight })
  pool.add(Participant { id: "Ann", side: :first, limit: 1, preferences })
  pool.add(Participant { id: "Cy", side: :second, limit: 1 })
  pool
}

// Ann's direction to Cy, and the pair's score.
fn scores(pool: Pool) -> (Int, Int) {
  (pool.one_way("Ann", "Cy").score, pool.fit("Ann", "Cy").score)
}

test "someone from the first of four ranked cities beats someone who didn't say" {
  var pool = ann_and_cy(:pick_one(["a", "b", "c", "d"]), [
    (:any_of(["a"]), 4),
    (:any_of(["b"]), 3),
    (:any_of(["c"]), 2),
    (:any_of(["d"]), 1),
  ])

  pool.add(Participant { id: "Bo", side: :second, limit: 1, answers: [("q", :choice("a"))] })
  expect pool.fit("Ann", "Bo").score == 5714
  expect scores(pool) == (2000, 3333)
  expect pool.fit("Ann", "Cy") == Fit { standing: :eligible, low: 0, score: 3333, high: 10_000 }
  expect pool.shortlists(Options { length: 1 })[0].suggestions.map(it => it.id) == ["Bo"]
}

test "the best option may be one that no wish names" {
  var pool = ann_and_cy(:pick_one(["a", "b", "c"]), [
    (:none_of(["a"]), 3),
    (:any_of(["a"]), 1),
    (:none_of(["b"]), 1),
  ])

  expect pool.one_way("Ann", "Cy").score == 4000
  expect pool.fit("Ann", "Cy") == Fit { standing: :eligible, low: 0, score: 5714, high: 10_000 }
  pool.answer("Cy", "q", :choice("c"))
  expect pool.fit("Ann", "Cy").score == 8888
}

test "a missing number earns half of what the best number would" {
  years = Kind.number(0, 60)
  expect scores(ann_and_cy(years, [(:between(10, 60), 3), (:between(5, 9), 1)])) == (3750, 5454)
  expect scores(ann_and_cy(years, [(:between(10, 60), 3), (:between(5, 60), 1)])) == (5000, 6666)

  var pool = ann_and_cy(years, [(:near(100, 49), 1)])
  expect scores(pool) == (1000, 1818)
  pool.answer("Cy", "q", :number(60))
  expect scores(pool) == (2000, 3333)
}

test "a missing pick_many earns half of every preference, even if they conflict" {
  pool = ann_and_cy(:pick_many(["a", "b"]), [(:any_of(["a"]), 1), (:none_of(["a"]), 1)])
  expect pool.one_way("Ann", "Cy").score == 5000
}

// Cy's best answer earns twice what silence does, give or take the rounding, so it scores no less.
fn check_silence(kind: Kind, wishes: [(Want, Int)], answers: [Answer]) {
  var pool = ann_and_cy(kind, wishes)
  silent = scores(pool)
  var best = (0, 0)
  for answer in answers {
    pool.answer("Cy", "q", answer)
    if scores(pool) > best { best = scores(pool) }
  }

  expect silent.1 <= best.1
  expect 2 * silent.0 <= best.0 <= 2 * silent.0 + 2
}

fn some_of(edit rng: Rng, options: [Text]) -> List<Text> {
  List.filled_by(1 + rng.below(3), _ => options[rng.below(options.size)])
}

// The question may name an option twice, which doesn't make it another answer.
test "leaving a pick_one unanswered never scores more than the best option" (seed: u64) {
  var rng = random.new(seed)
  options = List.filled_by(1 + rng.below(6), _ => "option {rng.below(6)}")
  wishes = List<(Want, Int)>.filled_by(1 + rng.below(5), _ => {
    want: Want = match rng.below(3) {
      0 => :any_of(some_of(edit rng, options))
      1 => :none_of(some_of(edit rng, options))
      else => :all_of([options[rng.below(options.size)]])
    }

    (want, 1 + rng.below(9))
  })

  check_silence(:pick_one(options), wishes, options.map(option => Answer.choice(option)))
}

// The wishes may reach past either end of the question, or miss it altogether.
test "leaving a number unanswered never scores more than the best number" (seed: u64) {
  var rng = random.new(seed)
  (low, count) = (rng.below(20) - 10, 1 + rng.below(20))
  wishes = List<(Want, Int)>.filled_by(1 + rng.below(5), _ => {
    (from, span) = (low - 8 + rng.below(count + 16), rng.below(12))
    (
      if rng.below(2) == 0 { :between(from, from + span) } else { :near(from, span) },
      1 + rng.below(9),
    )
  })

  answers = List.filled_by(count, n => Answer.number(low + n))
  check_silence(:number(low, low + count - 1), wishes, answers)
}

test "the halves of several missing answers are added up before the rounding" {
  var pool = Pool(["x", "y"].map(name => Question { name, kind: :number(0, 9) }))

  // The best answers earn 3333 and 6667.
  preferences: List<Preference> = [
    Preference { question: "x", want: :near(11, 2) },
    Preference { question: "y", want: :near(3342, 9999) },
  ]

  pool.add(Participant { id: "Ann", side: :first, limit: 1, preferences })
  pool.add(Participant { id: "Cy", side: :second, limit: 1 })
  expect pool.one_way("Ann", "Cy").score == 2500
}

test "a missing answer earns nothing if no answer could" {
  expect scores(ann_and_cy(:pick_one(["a", "a"]), [(:none_of(["a"]), 1)])) == (0, 0)
  expect scores(ann_and_cy(:number(0, 60), [(:between(100, 200), 1)])) == (0, 0)
}

test "the best number is found in a range as wide as an Int" {
  (least, most) = (Int.min_value(), Int.max_value())
  pool = ann_and_cy(:number(least, most), [(:near(least, 1 << 56), 1), (:near(7, 0), 3)])
  expect scores(pool) == (3750, 5454)
}
