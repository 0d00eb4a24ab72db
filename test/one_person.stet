// Times the calls about one person or one pair, which mustn't slow down as the pool grows.
import mutualfit { Participant, Pool, Preference, Question, Side }
import random
import ./support/checks { check }
import ./support/stopwatch { check_ratio }

fn wisher(id: Str, side: Side) -> Participant {
  wish = Preference { question: "x", want: :near(0, 9) }
  Participant { id, side, limit: 5, preferences: [wish] }
}

// "Ann" has this many peers on her side and a few people on the other, who come and go among them.
fn pool_around_ann(side: Side, peers: Size) -> Pool {
  var rng = random.new(1)
  var pool = Pool(["x", "y"].map(name => Question { name, kind: :number(0, 9) }))
  other = Side.all[1 - Int(side)]
  pool.add(wisher("Ann", side))
  for n in 0..peers {
    pool.add(wisher("peer {n}", side))
    if n % (peers / 20) != 0 { continue }
    pool.add(wisher("other {n}", other))
    pool.decline("peer {n}", "other {n}")
    if rng.below(2) == 0 { pool.remove("other {n}") }
  }

  pool.add(wisher("Bo", other))
  pool
}

// Makes each call about Ann, or about her and Bo, except `remove`.
fn ask_about_ann(edit pool: Pool) {
  for _ in 0..2000 {
    check("Ann has a question", pool.next_question_for("Ann") is not none)
    check("the pair has a question", pool.next_question_between("Ann", "Bo") is not none)
    check("they fit", pool.fit("Ann", "Bo").score > 0 and pool.one_way("Ann", "Bo").score > 0)
    pool.answer("Ann", "y", :number(0))
    pool.set_limit("Ann", pool.limit_of("Ann") + 1)
    pool.set_places("Ann", pool.places_of("Ann") + 1)
    pool.add_match("Ann", "Bo")
    pool.end_match("Ann", pool.partners_of("Ann")[0])
    pool.decline("Ann", "Bo")
    pool.withdraw_decline("Ann", pool.declines_of("Ann")[0])
  }
}

// No call about one person slows down as their own side grows.
fn check_many_peers(side: Side) {
  var few = pool_around_ann(side, 20), many = pool_around_ann(side, 50_000)
  check_ratio(
    "one of many on the {side.name} side",
    4,
    () => ask_about_ann(edit few),
    () => ask_about_ann(edit many),
  )
}

fn pool_with(people: [Participant]) -> Pool {
  var pool = Pool([])
  for person in people { pool.add(person) }
  pool
}

// People with no answers or wishes are the quickest to add, and matches make places slower to set.
fn check_new_numbers(size: Size) {
  people =
    List.filled_by(size, n => Participant { id: "person {n}", side: Side.all[n % 2], limit: 3 })
  var pool = pool_with(people)
  for n in 1..size by 2 { pool.add_match(people[n - 1].id, people[n].id) }
  check_ratio(
    "new numbers for {size}",
    2,
    () => { _ = pool_with(people) },
    () => {
      for person in people {
        pool.set_limit(person.id, 5)
        pool.set_places(person.id, 2)
      }
    },
  )

  check("each limit was set", people.all(person => pool.limit_of(person.id) == 5))
  check("each number of places was set", people.all(person => pool.places_of(person.id) == 2))
}

fn main() {
  for side in Side.all { check_many_peers(side) }
  check_new_numbers(100_000)
}
