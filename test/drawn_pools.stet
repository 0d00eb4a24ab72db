// Times pools of many shapes, each against a pool or a call that has as much to do.
import mutualfit { Answer, Participant, Pool, Preference, Question, Requirement, Want }
import random { Rng }
import ./stopwatch { check_time, time_of }

fn some_of(edit rng: Rng, options: [Text], count: Size) -> List<Text> {
  List.filled_by(count, _ => options[rng.below(options.size)])
}

// A form with one answer and a few wishes of any kind, each of which names up to this many options.
fn drawn_form(edit rng: Rng, options: [Text], named: Size) -> Participant {
  (question, most) = if rng.below(2) == 0 { ("one", 1) } else { ("many", named) }
  answer = Answer.choices(some_of(edit rng, options, most))
  var form = Participant { id: "", side: :first, limit: 5, answers: [(question, answer)] }
  for _ in 0..rng.below(4) {
    want: Want = match rng.below(3) {
      0 => :any_of(some_of(edit rng, options, named))
      1 => :none_of(some_of(edit rng, options, named))
      else => :all_of(some_of(edit rng, options, most))
    }

    if rng.below(3) == 0 {
      form.requirements.push(Requirement { question, want })
    } else {
      form.preferences.push(Preference { question, want, weight: 1 + rng.below(9) })
    }
  }

  form
}

type Desk { pool: Pool, forms: List<Participant>, added: Size = 0 }

// However the forms are split up, they name about as many options in all.
fn Desk.new(option_count: Size, named: Size) -> Desk {
  var rng = random.new(1)
  options = List.filled_by(option_count, n => n.zero_pad(6))
  Desk {
    pool: Pool([
      Question { name: "one", kind: :pick_one(options) },
      Question { name: "many", kind: :pick_many(options) },
    ]),
    forms: List.filled_by(60_000 / (named + 5), _ => drawn_form(edit rng, options, named)),
  }
}

fn Desk.add_and_answer(edit self) {
  for edit form in @forms {
    form.id = "person {@added}"
    @added += 1
    @pool.add(form)
    for (question, answer) in form.answers { @pool.answer(form.id, question, answer) }
  }
}

// Adding and answering take time by the options that are named. Neither the number that the
// question has, nor the number in one wish, may add much.
fn check_adding(option_count: Size, named: Size) {
  var small = Desk(16, 1), large = Desk(option_count, named)

  // A large question doesn't fit in the cache, which makes each name a few times slower to find.
  allowed = time_of(() => small.add_and_answer()) * 20
  check_time("{named} of {option_count} options", allowed, () => {
    large.add_and_answer() catch _ { panic("a form was refused") }
  })
}

fn main() {
  for option_count in [5000, 500_000] {
    for named in [1, 30, 3000] { check_adding(option_count, named) }
  }
}
