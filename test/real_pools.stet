// Checks the answers and the times of pools that a user has had, at their real size.
import mutualfit {
  Answer, Invalid, Options, Participant, Pool, Preference, Prompt, Proposal, Question, Requirement,
  Shortlist, Side, Want,
}
import ./support/crowds { Crowd, agreeing_pool, pool_of }
import ./support/stopwatch { check_ratio, check_time, time_of }

fn check(is_right: Bool) {
  if not is_right { panic("wrong answer") }
}

// Each wants one of 500 codes in a row, and lives in the middle of those.
fn neighbors(codes: [Text], is_firm: Bool) -> List<Participant> {
  Side.all.flat_map(side => List.filled_by(2500, n => {
    from = n * 39_000 / 2500
    want = Want.any_of(copy codes[from..from + 500])
    Participant {
      id: "{side.name} {n}",
      side,
      limit: 5,
      answers: [("zip", :choice(codes[from + 250]))],
      requirements: if is_firm { [Requirement { question: "zip", want }] } else { [] },
      preferences: if is_firm { [] } else { [Preference { question: "zip", want }] },
    }
  }))
}

// Adding people takes a small multiple of the time to write out their forms.
fn check_postcodes(is_firm: Bool) {
  codes = List.filled_by(40_000, n => n.zero_pad(5))
  people = neighbors(codes, is_firm)
  var pool = Pool([])
  check_ratio(
    "postcodes, is_firm {is_firm}",
    30,
    () => check(neighbors(codes, is_firm).size == 5000),
    () => {
      pool = Pool([Question { name: "zip", kind: :pick_one(codes) }])
      for person in people { pool.add(person) }
    },
  )

  (near, far) = (pool.fit("first 0", "second 16"), pool.fit("first 0", "second 17"))
  check(near.standing == :eligible and near.score == 10_000 and far.score == 0)
  check(far.standing == if is_firm { :ruled_out } else { :eligible })
  pool.answer("first 0", "zip", :choice("40000")) catch Invalid(refusal) {
    check(refusal.reason == :unknown_option("40000"))
    return
  }

  panic("an unknown option was accepted")
}

fn near(question: Str, target: Int, reach: Size) -> List<Preference> {
  [Preference { question, want: :near(target, reach) }]
}

fn asks_age(pool: Pool, id: Str, settles: Int) -> Bool {
  pool.next_question_for(id) == Prompt { id, question: "age", settles }
}

// Asking once for each guest takes no longer than asking about each of their pairs.
fn check_reminders() {
  var pool = Pool([Question { name: "age", kind: :number(0, 99) }])
  hosts = List.filled_by(20, n => "host {n}")
  guests = List.filled_by(100_000, n => "guest {n}")
  for n, id in hosts {
    pool.add(Participant { id, side: :first, limit: 5, preferences: near("age", 20 + n, 30) })
  }

  for id in guests { pool.add(Participant { id, side: :second, limit: 5 }) }
  check_ratio(
    "reminders",
    2,
    () => check(guests.all(a => hosts.all(b => pool.next_question_between(a, b) is not none))),
    () => check(guests.all(id => asks_age(pool, id, 200_000))),
  )

  check(pool.next_question_for("host 0") is none)
  pool.remove("host 0")
  pool.add(Participant { id: "host 0", side: :second, limit: 5 })
  check(asks_age(pool, "host 0", 190_000) and asks_age(pool, "guest 0", 190_000))
  pool.decline("guest 0", "host 1")
  pool.add_match("guest 1", "host 2")
  check(asks_age(pool, "guest 0", 170_000) and asks_age(pool, "guest 2", 180_000))
  check(pool.next_question_for("guest 1") is none)
}

fn main() {
  for is_firm in [false, true] { check_postcodes(is_firm) }
  check_reminders()
}
