// Draws people who answer three questions, and have wishes about them.
import mutualfit {
  Answer, Options, Participant, Pool, Preference, Question, Requirement, Side, Want,
}
import random { Rng }

pub const colors: List<Text> = ["red", "green", "blue"]
pub const question_names: List<Text> = ["favorite", "wears", "age"]

pub fn pool_of(people: [Participant]) -> Pool {
  var pool = Pool([
    Question { name: "favorite", kind: :pick_one(colors) },
    Question { name: "wears", kind: :pick_many(colors) },
    Question { name: "age", kind: :number(0, 5) },
  ])

  for person in people { pool.add(person) }
  pool
}

fn some_colors(edit rng: Rng, count: Int) -> List<Text> {
  var shuffled = copy colors
  rng.shuffle(edit shuffled)
  copy shuffled[..count]
}

pub fn random_answer(edit rng: Rng, question: Str) -> Answer {
  match question {
    "favorite" => :choice(colors[rng.below(3)])
    "wears" => :choices(some_colors(edit rng, rng.below(4)))
    else => :number(rng.below(6))
  }
}

fn random_want(edit rng: Rng, question: Str) -> Want {
  if question == "age" {
    (age, span) = (rng.below(10) - 2, rng.below(5))
    return if rng.below(2) == 0 { :between(age, age + span) } else { :near(age, span) }
  }

  count = 1 + rng.below(2)
  match rng.below(3) {
    0 => :any_of(some_colors(edit rng, count))
    1 => :none_of(some_colors(edit rng, count))
    else => :all_of(some_colors(edit rng, if question == "wears" { count } else { 1 }))
  }
}

pub fn random_person(edit rng: Rng, id: Str) -> Participant {
  var person = Participant { id, side: Side.all[rng.below(2)], limit: rng.below(4) }
  for question in question_names {
    if rng.below(3) > 0 {
      person.answers.push((question, random_answer(edit rng, question)))
    }

    while rng.below(7) == 0 {
      person.requirements.push(Requirement { question, want: random_want(edit rng, question) })
    }

    while rng.below(2) == 0 {
      want = random_want(edit rng, question)
      person.preferences.push(Preference { question, want, weight: 1 + rng.below(9) })
    }
  }

  // Nothing may depend on these being in the questionnaire's order.
  rng.shuffle(edit person.answers)
  rng.shuffle(edit person.requirements)
  rng.shuffle(edit person.preferences)
  person
}

// The ids are shuffled, so that an order by id isn't taken for the order they were added in.
pub fn random_people(edit rng: Rng) -> List<Participant> {
  var people = List.filled_by(2 + rng.below(7), n => random_person(edit rng, "p{n}"))
  rng.shuffle(edit people)
  people
}

pub fn random_options(edit rng: Rng) -> Options {
  Options { length: rng.below(4), min_score: 2500 * rng.below(3), spread: rng.below(3000) }
}
