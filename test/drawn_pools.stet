// Times pools of many shapes, each against a pool or a call that has as much to do.
import mutualfit {
  Answer, Options, Participant, Pool, Preference, Question, Requirement, Side, Want,
}
import random { Rng }
import ./support/crowds { Crowd, Order, Taste, orders, pool_of }
import ./support/stopwatch { check_ratio, check_time, time_of }

fn some_of(edit rng: Rng, options: [Text], count: Size) -> List<Text> {
  List.filled_by(count, _ => options[rng.below(options.size)])
}

// A form with one answer and a few wishes of any kind, each of which names up to this many options.
fn drawn_form(edit rng: Rng, options: [Text], named: Size) -> Participant {
  (question, most) = if rng.below(2) == 0 { ("one", 1) } else { ("many", named) }
  answer = Answer.choices(some_of(edit rng, options, most))
  var form = Participant { id: "", side: :first, limit: 5, answers: [(question, answer)] }
  for _ in 0..rng.below(4) {
    want: Want = match rng.below(3) {
      0 => :any_of(some_of(edit rng, options, named))
      1 => :none_of(some_of(edit rng, options, named))
      else => :all_of(some_of(edit rng, options, most))
    }

    if rng.below(3) == 0 {
      form.requirements.push(Requirement { question, want })
    } else {
      form.preferences.push(Preference { question, want, weight: 1 + rng.below(9) })
    }
  }

  form
}

type Desk { pool: Pool, forms: List<Participant>, added: Size = 0 }

// However the forms are split up, they name about as many options in all.
fn Desk.new(option_count: Size, named: Size) -> Desk {
  var rng = random.new(1)
  options = List.filled_by(option_count, n => n.zero_pad(6))
  Desk {
    pool: Pool([
      Question { name: "one", kind: :pick_one(options) },
      Question { name: "many", kind: :pick_many(options) },
    ]),
    forms: List.filled_by(60_000 / (named + 5), _ => drawn_form(edit rng, options, named)),
  }
}

fn Desk.add_and_answer(edit self) {
  for edit form in @forms {
    form.id = "person {@added}"
    @added += 1
    @pool.add(form)
    for (question, answer) in form.answers { @pool.answer(form.id, question, answer) }
  }
}

// Adding and answering take time by the options that are named. Neither the number that the
// question has, nor the number in one wish, may add much.
fn check_adding(option_count: Size, named: Size) {
  var small = Desk(16, 1), large = Desk(option_count, named)

  // A large question doesn't fit in the cache, which makes each name a few times slower to find.
  allowed = time_of(() => small.add_and_answer()) * 20
  check_time("{named} of {option_count} options", allowed, () => {
    large.add_and_answer() catch _ { panic("a form was refused") }
  })
}

fn wisher(id: Str, side: Side) -> Participant {
  wish = Preference { question: "x", want: :near(0, 9) }
  Participant { id, side, limit: 5, preferences: [wish] }
}

// "Ann" has this many peers on her side and a few people on the other, who come and go among them.
fn pool_around_ann(side: Side, peers: Size) -> Pool {
  var rng = random.new(1)
  var pool = Pool(["x", "y"].map(name => Question { name, kind: :number(0, 9) }))
  other = Side.all[1 - Int(side)]
  pool.add(wisher("Ann", side))
  for n in 0..peers {
    pool.add(wisher("peer {n}", side))
    if n % (peers / 20) != 0 { continue }
    pool.add(wisher("other {n}", other))
    pool.decline("peer {n}", "other {n}")
    if rng.below(2) == 0 { pool.remove("other {n}") }
  }

  pool.add(wisher("Bo", other))
  pool
}

// Makes each call about Ann, or about her and Bo, except `remove`.
fn ask_about_ann(edit pool: Pool) {
  for _ in 0..2000 {
    if pool.next_question_for("Ann") is none or pool.next_question_between("Ann", "Bo") is none {
      panic("there's no question")
    }

    if pool.fit("Ann", "Bo").score == 0 or pool.one_way("Ann", "Bo").score == 0 { panic("no fit") }
    pool.answer("Ann", "y", :number(0))
    pool.set_limit("Ann", pool.limit_of("Ann") + 1)
    pool.set_places("Ann", pool.places_of("Ann") + 1)
    pool.add_match("Ann", "Bo")
    pool.end_match("Ann", pool.partners_of("Ann")[0])
    pool.decline("Ann", "Bo")
    pool.withdraw_decline("Ann", pool.declines_of("Ann")[0])
  }
}

// No call about one person slows down as their own side grows.
fn check_one_person(side: Side) {
  var few = pool_around_ann(side, 20), many = pool_around_ann(side, 50_000)
  check_ratio(
    "one of many on the {side.name} side",
    4,
    () => ask_about_ann(edit few),
    () => ask_about_ann(edit many),
  )
}

fn main() {
  for side in Side.all { check_one_person(side) }
  for option_count in [5000, 500_000] {
    for named in [1, 30, 3000] { check_adding(option_count, named) }
  }
}
