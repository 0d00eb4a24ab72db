// Compares the package, as a user sees it, with the slow models, on random pools.
import mutualfit { Options, Participant }
import random
import ./support/comparisons { check_choices, check_lists, check_pairs }
import ./support/pool_model { answer_of }
import ./support/random_people {
  pool_of, question_names, random_answer, random_options, random_people, random_person,
}

test "every pair's fit and next question are the model's" (seed: u64) {
  var rng = random.new(seed)
  people = random_people(edit rng)
  check_pairs(pool_of(people), people)
}

test "everyone gets a list that's allowed, in order and as long as it can be" (seed: u64) {
  var rng = random.new(seed)
  people = random_people(edit rng)
  check_lists(pool_of(people), people, random_options(edit rng))
}

test "each side's lists have the names that the model chooses" (seed: u64) {
  var rng = random.new(seed)
  people = random_people(edit rng)
  check_choices(pool_of(people), people, random_options(edit rng))
}

test "a larger pool with long lists agrees with the model" {
  var rng = random.new(1)
  people =
    List.filled_by(60, n => Participant { ..random_person(edit rng, "p{n}"), limit: rng.below(20) })
  pool = pool_of(people)
  options = Options { length: 12 }
  expect pool.shortlists(options).any(list => list.suggestions.size == 12)
  check_pairs(pool, people)
  check_lists(pool, people, options)
  check_choices(pool, people, options)
}

test "as the answers come in, each range closes in on the final score" (seed: u64) {
  var rng = random.new(seed)
  people = random_people(edit rng)
  var pool = pool_of(people)
  for asked in people {
    for question in question_names.filter(name => answer_of(asked, name) is none) {
      before = copy pool
      pool.answer(asked.id, question, random_answer(edit rng, question))
      for other in people.filter(person => person.side != asked.side) {
        (was, now) = (before.fit(asked.id, other.id), pool.fit(asked.id, other.id))
        expect was.low <= now.low <= now.score <= now.high <= was.high
      }
    }
  }

  expect pool.next_question() is none
  expect people.all(a => people.all(b => a.side == b.side or pool.fit(a.id, b.id).width() == 0))
}
