// Times adding people and recording their answers, where a question has many options.
import mutualfit {
  Answer, Invalid, Participant, Pool, Preference, Question, Requirement, Side, Want,
}
import random { Rng }
import ./support/checks { check_equal }
import ./support/stopwatch { check_ratio }

// Each wants one of 500 codes in a row, and lives in the middle of those.
fn neighbors(codes: [Text], is_firm: Bool) -> List<Participant> {
  Side.all.flat_map(side => List.filled_by(2500, n => {
    from = n * 39_000 / 2500
    want = Want.any_of(copy codes[from..from + 500])
    Participant {
      id: "{side.name} {n}",
      side,
      limit: 5,
      answers: [("zip", :choice(codes[from + 250]))],
      requirements: if is_firm { [Requirement { question: "zip", want }] } else { [] },
      preferences: if is_firm { [] } else { [Preference { question: "zip", want }] },
    }
  }))
}

// Adding people takes a small multiple of the time to write out their answers and wishes.
fn check_postcodes(is_firm: Bool) {
  codes = List.filled_by(40_000, n => n.zero_pad(5))
  people = neighbors(codes, is_firm)
  var pool = Pool([])
  check_ratio(
    "postcodes, is_firm {is_firm}",
    30,
    () => check_equal("the number of people", neighbors(codes, is_firm).size, 5000),
    () => {
      pool = Pool([Question { name: "zip", kind: :pick_one(codes) }])
      for person in people { pool.add(person) }
    },
  )

  (near, far) = (pool.fit("first 0", "second 16"), pool.fit("first 0", "second 17"))
  check_equal("the near pair", (near.standing, near.score), (:eligible, 10_000))
  check_equal(
    "the far pair",
    (far.standing, far.score),
    (if is_firm { :ruled_out } else { :eligible }, 0),
  )
  pool.answer("first 0", "zip", :choice("40000")) catch Invalid(refusal) {
    check_equal("the refusal", refusal.reason, :unknown_option("40000"))
    return
  }

  panic("an unknown option was accepted")
}

fn some_of(edit rng: Rng, options: [Text], count: Size) -> List<Text> {
  List.filled_by(count, _ => options[rng.below(options.size)])
}

// Someone with one answer and a few wishes of any kind, each of which names up to this many
// options.
fn drawn_person(edit rng: Rng, options: [Text], named: Size) -> Participant {
  (question, most) = if rng.below(2) == 0 { ("one", 1) } else { ("many", named) }
  answer = Answer.choices(some_of(edit rng, options, most))
  var person = Participant { id: "", side: :first, limit: 5, answers: [(question, answer)] }
  for _ in 0..rng.below(4) {
    want: Want = match rng.below(3) {
      0 => :any_of(some_of(edit rng, options, named))
      1 => :none_of(some_of(edit rng, options, named))
      else => :all_of(some_of(edit rng, options, most))
    }

    if rng.below(3) == 0 {
      person.requirements.push(Requirement { question, want })
    } else {
      person.preferences.push(Preference { question, want, weight: 1 + rng.below(9) })
    }
  }

  person
}

type Desk { pool: Pool, people: List<Participant>, added: Size = 0 }

// However many people there are, they name about as many options in all.
fn Desk.new(option_count: Size, named: Size) -> Desk {
  var rng = random.new(1)
  options = List.filled_by(option_count, n => n.zero_pad(6))
  Desk {
    pool: Pool([
      Question { name: "one", kind: :pick_one(options) },
      Question { name: "many", kind: :pick_many(options) },
    ]),
    people: List.filled_by(60_000 / (named + 5), _ => drawn_person(edit rng, options, named)),
  }
}

fn Desk.add_and_answer(edit self) {
  for edit person in @people {
    person.id = "person {@added}"
    @added += 1
    @pool.add(person)
    for (question, answer) in person.answers { @pool.answer(person.id, question, answer) }
  }
}

// Adding and answering take time by the options that are named. Neither the number that the
// question has, nor the number in one wish, may add much.
fn check_named_options(option_count: Size, named: Size) {
  var small = Desk(16, 1), large = Desk(option_count, named)

  // A large question doesn't fit in the cache, which makes each name a few times slower to find.
  check_ratio(
    "{named} of {option_count} options",
    20,
    () => small.add_and_answer(),
    () => large.add_and_answer(),
  )
}

fn main() {
  for is_firm in [false, true] { check_postcodes(is_firm) }
  for option_count in [5000, 500_000] {
    for named in [1, 30, 3000] { check_named_options(option_count, named) }
  }
}
