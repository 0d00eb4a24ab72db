import ./tests/support/values { chose }
import ./profiles { Preference, Requirement }

// Someone who wants a 1 in answer to question 0, and a quarter as much in answer to question 1.
fn person(answers: List<Size?>, is_firm: Bool = false) -> Profile {
  Profile {
    answers: answers.map(answer => if answer is some(value) { some(chose([value])) } else { none }),
    requirements: if is_firm { [Requirement { question: 2, criterion: :any_of([1]) }] } else { [] },
    preferences: [
      Preference { question: 0, criterion: :any_of([1]), weight: 4 },
      Preference { question: 1, criterion: :any_of([1]), weight: 1 },
    ],
  }
}

fn summary(a: Profile, b: Profile) -> (Standing, Int, Int, Int) {
  fit = mutual_fit(a, b)
  (fit.standing, fit.low, fit.score, fit.high)
}

test harmonic_mean {
  0, 0           => 0
  10_000, 0      => 0
  10_000, 1000   => 1818
  5500, 5500     => 5500
  10_000, 10_000 => 10_000
}

test "a pair that's fair for both beats one that's perfect for only one" {
  expect summary(person([1, 0]), person([1, 0])) == (:eligible, 8000, 8000, 8000)
  expect summary(person([1, 1]), person([0, 1])) == (:eligible, 3333, 3333, 3333)
}

test "a missing answer counts as half met, and opens a range" {
  expect summary(person([1, 1]), person([1])) == (:eligible, 8888, 9473, 10_000)
  expect summary(person([]), person([])) == (:eligible, 0, 5000, 10_000)
}

test "people with no wishes suit each other" {
  expect summary(Profile {}, Profile {}) == (:eligible, 10_000, 10_000, 10_000)
}

test "a requirement is met, broken or still to be checked" {
  firm = person([1, 1], is_firm: true)
  expect summary(firm, person([1, 1, 1])) == (:eligible, 10_000, 10_000, 10_000)
  expect summary(firm, person([1, 1, 0])) == (:ruled_out, 0, 0, 0)
  expect summary(firm, person([1, 1])) == (:unconfirmed, 0, 10_000, 10_000)
}

test "a broken requirement outweighs the other side's unchecked one" {
  expect summary(person([1, 1], is_firm: true), person([1, 1, 0], is_firm: true))
    == (:ruled_out, 0, 0, 0)
}
