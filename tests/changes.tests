// Walks a pool and its model through the same random changes, and compares them on the way.
import mutualfit { IdProblem, Options, Participant, Pool, Refusal, TooFewPlaces }
import random { Rng }
import ./support/comparisons { check_everything }
import ./support/pool_model { History, joins }
import ./support/random_people {
  pool_of, question_names, random_answer, random_options, random_people, random_person,
}

test "the pool follows the model as people come, go and change their answers" (seed: u64) {
  walk(seed, [:add, :remove, :answer], stops: 8, steps: 1)
}

test "the pool follows the model as people match, decline, leave and come back" (seed: u64) {
  changes = List.filled(5, Change.outcome) + [Change.come_back]
  walk(seed, changes, stops: 6, steps: 6, places: [0, 1, 2, 3])
}

test "the pool follows the model as limits and places change between matches" (seed: u64) {
  walk(seed, [:outcome, :new_number], stops: 6, steps: 10)
}

test "the pool follows the model through every kind of change at once" (seed: u64) {
  walk(seed, Change.all, stops: 6, steps: 6, places: [0, 1, 2, 3])
}

test "a larger pool with many matches and declines agrees with the model" {
  var rng = random.new(1)
  people = List.filled_by(140, n => with_places(edit rng, random_person(edit rng, "p{n}"), [
    0, 1, 2, 3, 4,
  ]))
  var twins = Twins { pool: pool_of(people), people }
  for _ in 0..250 { twins.record_random_outcome(edit rng) }
  expect twins.history.matches.size > 20 and twins.history.declines.size > 20
  twins.compare(Options { length: 2 })
}

type Change = add | remove | come_back | answer | outcome | new_number

// Takes this many steps before each stop to compare. Each step is drawn from the changes, and each
// person's places from those given.
fn walk(seed: u64, changes: [Change], stops: Size, steps: Size, places: [Size] = [1]) {
  var rng = random.new(seed)
  people = random_people(edit rng).map(person => with_places(edit rng, person, places))
  var twins = Twins { pool: pool_of(people), people }
  for _ in 0..stops {
    for _ in 0..steps {
      // This id may or may not be in the pool, and may be on the other side if it is.
      id = "p{rng.below(8)}"
      person = with_places(edit rng, random_person(edit rng, id), places)
      match changes[rng.below(changes.size)] {
        :add => twins.add(person)
        :remove => twins.remove(id)
        :come_back => {
          twins.remove(id)
          if rng.below(4) > 0 { twins.add(person) }
        }
        :answer => twins.answer_randomly(edit rng, id)
        :outcome => twins.record_random_outcome(edit rng)
        :new_number => twins.change_random_number(edit rng)
      }
    }

    twins.compare(random_options(edit rng))
  }
}

fn with_places(edit rng: Rng, take person: Participant, places: [Size]) -> Participant {
  Participant { ..person, places: places[rng.below(places.size)] }
}

// A pool, and what the model knows of it. Each method makes the same change to both, or expects the
// refusal that the model gives.
data Twins { pool: Pool, people: List<Participant>, history: History = History {} }

fn Twins.compare(self, options: Options) { check_everything(@pool, @people, options, @history) }

fn Twins.find(self, id: Str) -> Size? { @people.find_where(person => person.id == id) }

fn Twins.add(edit self, person: Participant) {
  if @find(person.id) is none {
    @pool.add(person)
    @people.push(person)
  } else {
    expect @pool.add(person) fails IdProblem.taken(person.id)
  }
}

fn Twins.remove(edit self, id: Str) {
  if @find(id) is some(at) {
    @pool.remove(id)
    _ = @people.remove(at)
    @history.matches.retain(((a, b)) => a != id and b != id)
  } else {
    expect @pool.remove(id) fails IdProblem.unknown(id)
  }
}

fn Twins.answer_randomly(edit self, edit rng: Rng, id: Str) {
  question = question_names[rng.below(3)]
  answer = random_answer(edit rng, question)
  if @find(id) is some(at) {
    @pool.answer(id, question, answer)
    @people[at].answers.retain(((name, _)) => name != question)
    @people[at].answers.push((question, answer))
  } else {
    expect @pool.answer(id, question, answer) fails IdProblem.unknown(id)
  }
}

// Sets someone's limit or their places.
fn Twins.change_random_number(edit self, edit rng: Rng) {
  if @people.is_empty() { return }
  edit person = @people[rng.below(@people.size)]
  (id, number) = (copy person.id, rng.below(4))
  matches = @history.partners_of(id).size
  if rng.below(3) == 0 {
    @pool.set_limit(id, number)
    person.limit = number
  } else if number < matches {
    expect @pool.set_places(id, number) fails TooFewPlaces { id, matches }
  } else {
    @pool.set_places(id, number)
    person.places = number
  }
}

type Outcome = add_match | end_match | decline | withdraw_decline

fn Twins.record_random_outcome(edit self, edit rng: Rng) {
  a = copy (rng.choice(@people) else return)
  others = @people.filter(other => other.side != a.side)
  b = rng.choice(others) else return

  // Many matches are refused, so they're tried most often.
  @record(if rng.below(3) == 0 { :add_match } else { Outcome.all[rng.below(4)] }, a, b)
}

// The two are in the pool, on opposite sides.
fn Twins.record(edit self, outcome: Outcome, a: Participant, b: Participant) {
  pair = (copy a.id, copy b.id)
  match outcome {
    :add_match => if @history.refusal_to_match(a, b) is some(expected) {
      expect @pool.add_match(a.id, b.id) fails Refusal(given) and given == expected
    } else {
      @pool.add_match(a.id, b.id)
      @history.matches.push(pair)
    }
    :end_match => if @history.matches.find_where(it => joins(it, a.id, b.id)) is some(at) {
      @pool.end_match(a.id, b.id)
      _ = @history.matches.remove(at)
    } else {
      expect @pool.end_match(a.id, b.id) fails Refusal.not_matched(a.id, b.id)
    }
    :decline => {
      @pool.decline(a.id, b.id)
      @history.matches.retain(it => not joins(it, a.id, b.id))
      @history.declines.push_unique(pair)
    }
    :withdraw_decline => if @history.declines.find(pair) is some(at) {
      @pool.withdraw_decline(a.id, b.id)
      _ = @history.declines.remove(at)
    } else {
      expect @pool.withdraw_decline(a.id, b.id) fails Refusal.not_declined(a.id, b.id)
    }
  }
}
