// Times pools of many shapes, each against a pool or a call that has as much to do.
import mutualfit {
  Answer, Options, Participant, Pool, Preference, Question, Requirement, Side, Want,
}
import random { Rng }
import ./support/crowds { Crowd, Order, Taste, orders, pool_of }
import ./support/stopwatch { check_ratio, check_time, time_of }

fn wisher(id: Str, side: Side) -> Participant {
  wish = Preference { question: "x", want: :near(0, 9) }
  Participant { id, side, limit: 5, preferences: [wish] }
}

// "Ann" has this many peers on her side and a few people on the other, who come and go among them.
fn pool_around_ann(side: Side, peers: Size) -> Pool {
  var rng = random.new(1)
  var pool = Pool(["x", "y"].map(name => Question { name, kind: :number(0, 9) }))
  other = Side.all[1 - Int(side)]
  pool.add(wisher("Ann", side))
  for n in 0..peers {
    pool.add(wisher("peer {n}", side))
    if n % (peers / 20) != 0 { continue }
    pool.add(wisher("other {n}", other))
    pool.decline("peer {n}", "other {n}")
    if rng.below(2) == 0 { pool.remove("other {n}") }
  }

  pool.add(wisher("Bo", other))
  pool
}

// Makes each call about Ann, or about her and Bo, except `remove`.
fn ask_about_ann(edit pool: Pool) {
  for _ in 0..2000 {
    if pool.next_question_for("Ann") is none or pool.next_question_between("Ann", "Bo") is none {
      panic("there's no question")
    }

    if pool.fit("Ann", "Bo").score == 0 or pool.one_way("Ann", "Bo").score == 0 { panic("no fit") }
    pool.answer("Ann", "y", :number(0))
    pool.set_limit("Ann", pool.limit_of("Ann") + 1)
    pool.set_places("Ann", pool.places_of("Ann") + 1)
    pool.add_match("Ann", "Bo")
    pool.end_match("Ann", pool.partners_of("Ann")[0])
    pool.decline("Ann", "Bo")
    pool.withdraw_decline("Ann", pool.declines_of("Ann")[0])
  }
}

// No call about one person slows down as their own side grows.
fn check_one_person(side: Side) {
  var few = pool_around_ann(side, 20), many = pool_around_ann(side, 50_000)
  check_ratio(
    "one of many on the {side.name} side",
    4,
    () => ask_about_ann(edit few),
    () => ask_about_ann(edit many),
  )
}

fn main() {
  for side in Side.all { check_one_person(side) }
}
