// Checks the answers and the times of pools that a user has had, at their real size.
import mutualfit {
  Answer, Invalid, Options, Participant, Pool, Preference, Prompt, Proposal, Question, Requirement,
  Shortlist, Side, Want,
}
import ./support/crowds { Crowd, agreeing_pool, pool_of }
import ./support/stopwatch { check_ratio, check_time, time_of }

fn check(is_right: Bool) {
  if not is_right { panic("wrong answer") }
}

fn near(question: Str, target: Int, reach: Size) -> List<Preference> {
  [Preference { question, want: :near(target, reach) }]
}

fn asks_age(pool: Pool, id: Str, settles: Int) -> Bool {
  pool.next_question_for(id) == Prompt { id, question: "age", settles }
}

// Asking once for each guest takes no longer than asking about each of their pairs.
fn check_reminders() {
  var pool = Pool([Question { name: "age", kind: :number(0, 99) }])
  hosts = List.filled_by(20, n => "host {n}")
  guests = List.filled_by(100_000, n => "guest {n}")
  for n, id in hosts {
    pool.add(Participant { id, side: :first, limit: 5, preferences: near("age", 20 + n, 30) })
  }

  for id in guests { pool.add(Participant { id, side: :second, limit: 5 }) }
  check_ratio(
    "reminders",
    2,
    () => check(guests.all(a => hosts.all(b => pool.next_question_between(a, b) is not none))),
    () => check(guests.all(id => asks_age(pool, id, 200_000))),
  )

  check(pool.next_question_for("host 0") is none)
  pool.remove("host 0")
  pool.add(Participant { id: "host 0", side: :second, limit: 5 })
  check(asks_age(pool, "host 0", 190_000) and asks_age(pool, "guest 0", 190_000))
  pool.decline("guest 0", "host 1")
  pool.add_match("guest 1", "host 2")
  check(asks_age(pool, "guest 0", 170_000) and asks_age(pool, "guest 2", 180_000))
  check(pool.next_question_for("guest 1") is none)
}

fn main() { check_reminders() }
