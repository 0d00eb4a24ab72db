// Compares the package, as a user sees it, with the slow models, on random pools.
import mutualfit { IdProblem, Options, Participant, Pool, Refusal, TooFewPlaces }
import random { Rng }
import ./support/comparisons { check_choices, check_everything, check_lists, check_pairs }
import ./support/pool_model { History, answer_of, joins }
import ./support/random_people {
  pool_of, question_names, random_answer, random_options, random_people, random_person,
}

test "every pair's fit and next question are the model's" (seed: u64) {
  var rng = random.new(seed)
  people = random_people(edit rng)
  check_pairs(pool_of(people), people)
}

test "everyone gets a list that's allowed, in order and as full as it can be" (seed: u64) {
  var rng = random.new(seed)
  people = random_people(edit rng)
  check_lists(pool_of(people), people, random_options(edit rng))
}

test "each side's lists have the names that the model chooses" (seed: u64) {
  var rng = random.new(seed)
  people = random_people(edit rng)
  check_choices(pool_of(people), people, random_options(edit rng))
}

test "a larger pool with long lists agrees with the model" {
  var rng = random.new(1)
  people =
    List.filled_by(60, n => Participant { ..random_person(edit rng, "p{n}"), limit: rng.below(20) })
  pool = pool_of(people)
  options = Options { length: 12 }
  expect pool.shortlists(options).any(list => list.suggestions.size == 12)
  check_pairs(pool, people)
  check_lists(pool, people, options)
  check_choices(pool, people, options)
}

type Step = add | remove | answer

test "the pool follows the model as people come, go and change their answers" (seed: u64) {
  var rng = random.new(seed)
  var people = random_people(edit rng)
  var pool = pool_of(people)
  for _ in 0..8 {
    id = "p{rng.below(8)}"
    found = people.find_where(person => person.id == id)
    match Step.all[rng.below(3)] {
      :add => {
        person = random_person(edit rng, id)
        if found is none {
          pool.add(person)
          people.push(person)
        } else {
          expect pool.add(person) fails IdProblem.taken(id)
        }
      }
      :remove => if found is some(at) {
        pool.remove(id)
        _ = people.remove(at)
      } else {
        expect pool.remove(id) fails IdProblem.unknown(id)
      }
      :answer => {
        question = question_names[rng.below(3)]
        answer = random_answer(edit rng, question)
        if found is some(at) {
          pool.answer(id, question, answer)
          people[at].answers.retain(((name, _)) => name != question)
          people[at].answers.push((question, answer))
        } else {
          expect pool.answer(id, question, answer) fails IdProblem.unknown(id)
        }
      }
    }

    options = random_options(edit rng)
    check_pairs(pool, people)
    check_lists(pool, people, options)
    check_choices(pool, people, options)
  }
}

type Outcome = add_match | end_match | decline | withdraw_decline

// Makes the call on the pool, and does the same to the history. The ids are good.
fn record(
  edit pool: Pool,
  edit history: History,
  outcome: Outcome,
  a: Participant,
  b: Participant,
) {
  pair = (copy a.id, copy b.id)
  match outcome {
    :add_match => if history.refusal_to_match(a, b) is some(expected) {
      expect pool.add_match(a.id, b.id) fails Refusal(given) and given == expected
    } else {
      pool.add_match(a.id, b.id)
      history.matches.push(pair)
    }
    :end_match => if history.matches.find_where(it => joins(it, a.id, b.id)) is some(at) {
      pool.end_match(a.id, b.id)
      _ = history.matches.remove(at)
    } else {
      expect pool.end_match(a.id, b.id) fails Refusal.not_matched(a.id, b.id)
    }
    :decline => {
      pool.decline(a.id, b.id)
      history.matches.retain(it => not joins(it, a.id, b.id))
      history.declines.push_unique(pair)
    }
    :withdraw_decline => if history.declines.find(pair) is some(at) {
      pool.withdraw_decline(a.id, b.id)
      _ = history.declines.remove(at)
    } else {
      expect pool.withdraw_decline(a.id, b.id) fails Refusal.not_declined(a.id, b.id)
    }
  }
}

fn record_random_outcome(
  edit rng: Rng,
  edit pool: Pool,
  edit history: History,
  people: [Participant],
) {
  a = rng.choice(people) else return
  others = people.filter(other => other.side != a.side)
  b = rng.choice(others) else return

  // Many matches are refused, so they're tried most often.
  outcome = if rng.below(3) == 0 { Outcome.add_match } else { Outcome.all[rng.below(4)] }
  record(edit pool, edit history, outcome, a, b)
}

test "the pool follows the model as people match, decline, leave and come back" (seed: u64) {
  var rng = random.new(seed)
  var people = random_people(edit rng).map(person => Participant { ..person, places: rng.below(4) })
  var pool = pool_of(people), history = History {}
  for _ in 0..6 {
    for _ in 0..5 {
      record_random_outcome(edit rng, edit pool, edit history, people)
    }

    check_everything(pool, people, random_options(edit rng), history)

    // Whoever comes back may be on the other side.
    id = "p{rng.below(8)}"
    if people.find_where(person => person.id == id) is some(at) {
      pool.remove(id)
      _ = people.remove(at)
      history.matches.retain(((a, b)) => a != id and b != id)
    }

    if rng.below(4) > 0 {
      person = Participant { ..random_person(edit rng, id), places: rng.below(4) }
      pool.add(person)
      people.push(person)
    }
  }
}

// Sets a random limit or number of places in the pool, and does the same to the person.
fn change_random_number(
  edit rng: Rng,
  edit pool: Pool,
  edit person: Participant,
  history: History,
) {
  (id, number) = (copy person.id, rng.below(4))
  matches = history.partners_of(id).size
  if rng.below(3) == 0 {
    pool.set_limit(id, number)
    person.limit = number
  } else if number < matches {
    expect pool.set_places(id, number) fails TooFewPlaces { id, matches }
  } else {
    pool.set_places(id, number)
    person.places = number
  }
}

test "the pool follows the model as limits and places change between matches" (seed: u64) {
  var rng = random.new(seed)
  var people = random_people(edit rng)
  var pool = pool_of(people), history = History {}
  for _ in 0..6 {
    for _ in 0..5 {
      record_random_outcome(edit rng, edit pool, edit history, people)
      at = rng.below(people.size)
      change_random_number(edit rng, edit pool, edit people[at], history)
    }

    check_everything(pool, people, random_options(edit rng), history)
  }
}

test "a larger pool with many matches and declines agrees with the model" {
  var rng = random.new(1)
  people = List.filled_by(140, n => Participant {
    ..random_person(edit rng, "p{n}"),
    places: rng.below(5),
  })

  var pool = pool_of(people), history = History {}
  for _ in 0..250 {
    record_random_outcome(edit rng, edit pool, edit history, people)
  }

  expect history.matches.size > 20 and history.declines.size > 20
  check_everything(pool, people, Options { length: 2 }, history)
}

test "as the answers come in, each range closes in on the final score" (seed: u64) {
  var rng = random.new(seed)
  people = random_people(edit rng)
  var pool = pool_of(people)
  for asked in people {
    for question in question_names.filter(name => answer_of(asked, name) is none) {
      before = copy pool
      pool.answer(asked.id, question, random_answer(edit rng, question))
      for other in people.filter(person => person.side != asked.side) {
        (was, now) = (before.fit(asked.id, other.id), pool.fit(asked.id, other.id))
        expect was.low <= now.low <= now.score <= now.high <= was.high
      }
    }
  }

  expect pool.next_question() is none
  expect people.all(a => people.all(b => a.side == b.side or pool.fit(a.id, b.id).width() == 0))
}
