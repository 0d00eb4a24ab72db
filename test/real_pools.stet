// Checks the answers and the times of pools that a user has had, at their real size.
import mutualfit {
  Answer, Invalid, Options, Participant, Pool, Preference, Prompt, Proposal, Question, Requirement,
  Shortlist, Side, Want,
}
import ./support/crowds { Crowd, agreeing_pool, pool_of }
import ./support/stopwatch { check_ratio, check_time, time_of }

fn check(is_right: Bool) {
  if not is_right { panic("wrong answer") }
}

// Each wants one of 500 codes in a row, and lives in the middle of those.
fn neighbors(codes: [Text], is_firm: Bool) -> List<Participant> {
  Side.all.flat_map(side => List.filled_by(2500, n => {
    from = n * 39_000 / 2500
    want = Want.any_of(copy codes[from..from + 500])
    Participant {
      id: "{side.name} {n}",
      side,
      limit: 5,
      answers: [("zip", :choice(codes[from + 250]))],
      requirements: if is_firm { [Requirement { question: "zip", want }] } else { [] },
      preferences: if is_firm { [] } else { [Preference { question: "zip", want }] },
    }
  }))
}

// Adding people takes a small multiple of the time to write out their forms.
fn check_postcodes(is_firm: Bool) {
  codes = List.filled_by(40_000, n => n.zero_pad(5))
  people = neighbors(codes, is_firm)
  var pool = Pool([])
  check_ratio(
    "postcodes, is_firm {is_firm}",
    30,
    () => check(neighbors(codes, is_firm).size == 5000),
    () => {
      pool = Pool([Question { name: "zip", kind: :pick_one(codes) }])
      for person in people { pool.add(person) }
    },
  )

  (near, far) = (pool.fit("first 0", "second 16"), pool.fit("first 0", "second 17"))
  check(near.standing == :eligible and near.score == 10_000 and far.score == 0)
  check(far.standing == if is_firm { :ruled_out } else { :eligible })
  pool.answer("first 0", "zip", :choice("40000")) catch Invalid(refusal) {
    check(refusal.reason == :unknown_option("40000"))
    return
  }

  panic("an unknown option was accepted")
}

fn near(question: Str, target: Int, reach: Size) -> List<Preference> {
  [Preference { question, want: :near(target, reach) }]
}

fn asks_age(pool: Pool, id: Str, settles: Int) -> Bool {
  pool.next_question_for(id) == Prompt { id, question: "age", settles }
}

// Asking once for each guest takes no longer than asking about each of their pairs.
fn check_reminders() {
  var pool = Pool([Question { name: "age", kind: :number(0, 99) }])
  hosts = List.filled_by(20, n => "host {n}")
  guests = List.filled_by(100_000, n => "guest {n}")
  for n, id in hosts {
    pool.add(Participant { id, side: :first, limit: 5, preferences: near("age", 20 + n, 30) })
  }

  for id in guests { pool.add(Participant { id, side: :second, limit: 5 }) }
  check_ratio(
    "reminders",
    2,
    () => check(guests.all(a => hosts.all(b => pool.next_question_between(a, b) is not none))),
    () => check(guests.all(id => asks_age(pool, id, 200_000))),
  )

  check(pool.next_question_for("host 0") is none)
  pool.remove("host 0")
  pool.add(Participant { id: "host 0", side: :second, limit: 5 })
  check(asks_age(pool, "host 0", 190_000) and asks_age(pool, "guest 0", 190_000))
  pool.decline("guest 0", "host 1")
  pool.add_match("guest 1", "host 2")
  check(asks_age(pool, "guest 0", 170_000) and asks_age(pool, "guest 2", 180_000))
  check(pool.next_question_for("guest 1") is none)
}

// There are just enough places, and each guest needs a host of their own day or the one before.
fn week_of_guests(is_latest_first: Bool) -> Pool {
  var pool = Pool([Question { name: "day", kind: :number(0, 6) }])
  for n in 0..1000 {
    answers: List<(Text, Answer)> = [("day", :number(n * 7 / 1000))]
    pool.add(Participant { id: "host {n}", side: :first, limit: 100, answers })
  }

  for n in 0..100_000 {
    day = if is_latest_first { 6 - n * 7 / 100_000 } else { n * 7 / 100_000 }
    wish = Requirement { question: "day", want: :between(day - 1, day) }
    pool.add(Participant { id: "guest {n}", side: :second, limit: 5, requirements: [wish] })
  }

  pool
}

fn check_one_name_each(pool: Pool) {
  check(pool.shortlists_for(:second).count(list => list.suggestions.size == 1) == 100_000)
}

fn check_order_of_signing_up() {
  (earliest_first, latest_first) = (week_of_guests(false), week_of_guests(true))
  check_ratio(
    "the latest day first",
    3,
    () => check_one_name_each(earliest_first),
    () => check_one_name_each(latest_first),
  )
}

// A hundred hosts each have their own taste in 100,000 guests, who give 1,000 different answers.
fn hundred_hosts(limit: Size) -> Pool {
  hosts = Crowd { size: 100, limit: 5, taste: :own }
  pool_of(hosts, Crowd { size: 100_000, limit, order: :shuffled }, range: 1000)
}

fn check_lengths(pool: Pool, length: Size) {
  lists = pool.shortlists_for(:first, Options { length })
  check(lists.size == 100 and lists.all(list => list.suggestions.size == length))
}

// Lists that leave some names out take a small multiple of the time for a full ranking.
fn check_long_lists() {
  (roomy, tight) = (hundred_hosts(100), hundred_hosts(50))
  allowed = time_of(() => check_lengths(roomy, 100_000)) * 5
  check_time("all names but one", allowed, () => check_lengths(roomy, 99_999))

  var lists = List<Shortlist>(), appearances = Map<Text, Int>()
  check_time("limits of 50", allowed, () => {
    lists = tight.shortlists_for(:first, Options { length: 100_000 })
  })

  for list in lists {
    for suggestion in list.suggestions { appearances.increment(suggestion.id) }
  }

  check(appearances.size == 100_000 and appearances.all((_, count) => count == 50))
}

fn two_hosts(guests: Size) -> Pool {
  pool_of(Crowd { size: 2, limit: 5 }, Crowd { size: guests, limit: 1 }, range: 0)
}

fn check_taking_turns(pool: Pool, guests: Size) {
  lists = pool.shortlists_for(:first, Options { length: guests })
  for host in 0..2 {
    ids = lists[host].suggestions.map(it => it.id)
    check(ids == List.filled_by(guests / 2, n => "second {2 * n + host}"))
  }
}

// Four times the guests take about four times as long, and not sixteen.
fn check_equal_guests() {
  (few, many) = (two_hosts(100_000), two_hosts(400_000))
  check_ratio(
    "400,000 equal guests",
    8,
    () => check_taking_turns(few, 100_000),
    () => check_taking_turns(many, 400_000),
  )
}

fn main() {
  for is_firm in [false, true] { check_postcodes(is_firm) }
  check_reminders()
  check_order_of_signing_up()
  check_long_lists()
  check_equal_guests()
}
