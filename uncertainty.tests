import ./tests/support/values { chose }

// Someone who wants a 1 in answer to each question, with these weights.
fn wanting(weights: List<Int>) -> Profile {
  Profile {
    preferences: List.filled_by(weights.size, question => {
      Preference { question, criterion: :any_of([1]), weight: weights[question] }
    }),
  }
}

fn ask(asked: Profile, judges: [Profile]) -> Finding? {
  var survey = Survey(asked, 3)
  for profile in judges { survey.add(Judge(profile)) }
  survey.best_question()
}

// The range is 0 to 10,000. It would become 8571 to 10,000, or 0 to 4000.
test "the heavier of two open preferences is asked first" {
  expect ask(Profile {}, [wanting([1, 3])]) == Finding { question: 1, settles: 7286 }
}

test "an answered question isn't asked again" {
  expect ask(Profile { answers: [none, some(chose([1]))] }, [wanting([1, 3])])
    == Finding { question: 0, settles: 1429 }
  expect ask(Profile { answers: [some(chose([0])), some(chose([1]))] }, [wanting([1, 3])]) is none
}

test "a question that many care about beats one that a single judge cares about" {
  expect ask(Profile {}, [wanting([1, 3]), wanting([1]), wanting([1])])?.question == 0
}

test "two wishes about one question count together" {
  var judge = wanting([3, 2])
  judge.preferences.push(Preference { question: 1, criterion: :none_of([0]), weight: 2 })
  expect ask(Profile {}, [judge])?.question == 1
}

test "an unchecked requirement comes before a light preference" {
  var judge = wanting([1, 3])
  judge.requirements.push(Requirement { question: 2, criterion: :any_of([1]) })
  expect ask(Profile { answers: [none, some(chose([1]))] }, [judge])?.question == 2
}

test "nothing is asked for the sake of a pair that's ruled out" {
  firm = Profile { requirements: [Requirement { question: 0, criterion: :any_of([1]) }] }
  expect ask(firm, [Profile { ..wanting([1, 3]), answers: [some(chose([0]))] }]) is none
}
