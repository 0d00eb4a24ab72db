// Times the next question, for a whole pool and for each person in one.
import mutualfit { Participant, Pool, Preference, Prompt, Question, Refusal, Side }
import random { Rng }
import ./support/checks { check, check_equal }
import ./support/crowds { Order }
import ./support/large_pools { varied_pool }
import ./support/stopwatch { check_ratio, print_time }

pub fn measure_next_question(pool: Pool) {
  print_time("next question", () => check("a question is found", pool.next_question() is not none))
}

fn check_asks_age(pool: Pool, id: Str, settles: Int) {
  prompt = pool.next_question_for(id) else panic("{id} has no question")
  check_equal("the next question", prompt, Prompt { id, question: "age", settles })
}

// Asking once for each guest takes no longer than asking about each of their pairs.
fn check_reminders() {
  var pool = Pool([Question { name: "age", kind: :number(0, 99) }])
  hosts = List.filled_by(20, n => "host {n}")
  guests = List.filled_by(100_000, n => "guest {n}")
  for n, id in hosts {
    preference = Preference { question: "age", want: :near(20 + n, 30) }
    pool.add(Participant { id, side: :first, limit: 5, preferences: [preference] })
  }

  for id in guests { pool.add(Participant { id, side: :second, limit: 5 }) }
  check_ratio(
    "reminders",
    2,
    () => check(
      "each pair has a question",
      guests.all(a => hosts.all(b => pool.next_question_between(a, b) is not none)),
    ),
    () => {
      for id in guests { check_asks_age(pool, id, 200_000) }
    },
  )

  check("a host has no question", pool.next_question_for("host 0") is none)
  pool.remove("host 0")
  pool.add(Participant { id: "host 0", side: :second, limit: 5 })
  for id in ["host 0", "guest 0"] { check_asks_age(pool, id, 190_000) }
  pool.decline("guest 0", "host 1")
  pool.add_match("guest 1", "host 2")
  check_asks_age(pool, "guest 0", 170_000)
  check_asks_age(pool, "guest 2", 180_000)
  check("a full guest has no question", pool.next_question_for("guest 1") is none)
}

// No mentor has answered. After the first few, each is matched to the student of the same number.
fn mentoring_pool(size: Size, unmatched: Size) -> Pool {
  var pool = Pool([Question { name: "years", kind: :number(0, 60) }])
  wish = Preference { question: "years", want: :between(10, 60) }
  for n in 0..size { pool.add(Participant { id: "m{n}", side: :first, limit: 5 }) }
  for n in 0..size {
    pool.add(Participant { id: "s{n}", side: :second, limit: 5, preferences: [copy wish] })
  }

  for n in unmatched..size { pool.add_match("m{n}", "s{n}") }
  pool
}

// Gets the next question and answers it, ten times.
fn ask_ten(take pool: Pool, settles: Int) {
  for n in 0..10 {
    prompt = pool.next_question() else panic("the pool has no question")
    check_equal("the next question", prompt, Prompt { id: "m{n}", question: "years", settles })
    pool.answer(prompt.id, prompt.question, :number(20))
  }
}

// Settling the last few pairs of a large pool takes little longer than building it.
fn check_late_in_a_round() {
  check_ratio(
    "ten questions late in a round",
    4,
    () => { _ = mentoring_pool(20_000, unmatched: 50) },
    () => ask_ten(mentoring_pool(20_000, unmatched: 50), settles: 500_000),
  )
}

// Someone who has a wish about each of `x` and `y`, and may have answered either.
fn drawn_person(edit rng: Rng, id: Str, side: Side) -> Participant {
  var person = Participant { id, side, limit: 5, places: 3 }
  for question in ["x", "y"] {
    person.preferences.push(Preference { question, want: :near(rng.below(100), 99) })
    if rng.below(2) == 0 { person.answers.push((question, :number(rng.below(100)))) }
  }

  person
}

fn pool_with(people: [Participant]) -> Pool {
  var pool = Pool(["x", "y"].map(name => Question { name, kind: :number(0, 99) }))
  for person in people { pool.add(person) }
  pool
}

// Leaves each of these people full, with no places or with up to three matches among themselves.
fn fill_up(edit pool: Pool, edit rng: Rng, people: [Participant]) {
  for _ in 0..people.size {
    (a, b) = (people[rng.below(people.size)], people[rng.below(people.size)])
    if a.side != b.side {
      pool.add_match(a.id, b.id) catch Refusal(_) {}
    }
  }

  for person in people { pool.set_places(person.id, pool.partners_of(person.id).size) }
}

// Of the 10,000 on each side, just this many have a free place. Those who are full change nothing
// in the next question, and add no more to its time than it took to add them.
fn check_full_people(edit rng: Rng, free_counts: [Size; 2]) {
  var everyone = List<Participant>(), free = List<Participant>(), full = List<Participant>()
  for side in Side.all {
    for n in Order.shuffled.numbers(edit rng, 10_000) {
      person = drawn_person(edit rng, "{side.name} {n}", side)
      everyone.push(person)
      if n < free_counts[Int(side)] { free.push(person) } else { full.push(person) }
    }
  }

  var pool = pool_with(everyone)
  fill_up(edit pool, edit rng, full)
  just_free = pool_with(free)
  check("full people change nothing", pool.next_question() == just_free.next_question())
  check_ratio(
    "{free_counts[0]} and {free_counts[1]} with a free place",
    2,
    () => {
      _ = just_free.next_question()
      _ = pool_with(full)
    },
    () => { _ = pool.next_question() },
  )
}

// Either side, or both, may be all full or nearly so.
fn check_drawn_rounds() {
  var rng = random.new(1)
  for few in [0, 1 + rng.below(4), 5 + rng.below(100)] {
    for other in [few, 1 + rng.below(10_000), 10_000] {
      check_full_people(edit rng, [few, other])
      check_full_people(edit rng, [other, few])
    }
  }
}

fn main() {
  measure_next_question(varied_pool(1000))
  check_reminders()
  ask_ten(mentoring_pool(2000, unmatched: 2000), settles: 20_000_000)
  ask_ten(mentoring_pool(5000, unmatched: 500), settles: 5_000_000)
  check_drawn_rounds()
  check_late_in_a_round()
}
