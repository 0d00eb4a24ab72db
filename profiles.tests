import ./tests/support/values { chose }

fn wisher() -> Profile {
  Profile {
    requirements: [Requirement { question: 0, criterion: :any_of([1]) }],
    preferences: [
      Preference { question: 1, criterion: :near(10, 3), weight: 2 },
      Preference { question: 2, criterion: :any_of([4]), weight: 5, best_credit: 4000 },
    ],
  }
}

test "with no answers, every wish is open" {
  expect wisher().tally(Profile {})
    == Tally { is_broken: false, unchecked: 1, weight: 7, earned: 0, open: 7, at_best: 40_000 }
}

test "an answer settles only the wishes about its own question" {
  var other = Profile {}
  other.set_answer(1, :number(9))
  expect wisher().tally(other)
    == Tally { is_broken: false, unchecked: 1, weight: 7, earned: 15_000, open: 5, at_best: 20_000 }

  other.set_answer(0, chose([1]))
  expect wisher().tally(other)
    == Tally { is_broken: false, unchecked: 0, weight: 7, earned: 15_000, open: 5, at_best: 20_000 }
}

test "choosing no options is an answer, and can break a requirement" {
  expect wisher().tally(Profile { answers: [some(chose([]))] })
    == Tally { is_broken: true, unchecked: 0, weight: 7, earned: 0, open: 7, at_best: 40_000 }
}
