// Shows that each `best_credit` comes from an answer that someone could really give.
part of best_answers

// Whether each question but a pick_many has an answer that earns every preference its best credit.
pub spec fn are_attainable(preferences: [Preference], questions: [Question]) -> Bool {
  every at, question in questions {
    question.kind is :pick_many(_)
      or any answer: Answer { attains(answer, question, at, preferences) }
  }
}

pub spec fn attains(
  answer: Answer,
  question: Question,
  at: Int,
  preferences: [Preference],
) -> Bool {
  question.allows_answer(answer) and every value: Value {
    if question.stores_answer(answer, value) { earns_best(value, at, preferences) }
  }
}

// Whether the value is a number in the question's range, or just one of its options.
spec fn is_answer_to(kind: Kind, value: Value) -> Bool {
  match kind {
    :pick_one(options) => any at in 0..options.size {
      can_be_chosen(options, at) and is_only(value, at)
    }
    :number(low, high) => value is :number(number) and low <= number <= high
    :pick_many(_) => false
  }
}

spec fn can_be_chosen(options: [Text], at: Int) -> Bool {
  0 <= at < options.size and options.find(options[at]) == at
}

pub spec fn names_options_of(wish: Preference, question: Question) -> Bool {
  every at in wish.criterion.options() { can_be_chosen(question.options(), at) }
}

spec fn is_named(at: Size, wishes: [Preference]) -> Bool {
  any wish in wishes { wish.criterion.options().has(at) }
}

spec fn is_only(value: Value, at: Int) -> Bool {
  value is not :number(_) and every position: Size { value.has(position) == (position == at) }
}

proof fn value_is_attained(value: Value, question: Question, at: Int, preferences: [Preference]) {
  require is_answer_to(question.kind, value), earns_best(value, at, preferences)
  claim any answer: Answer { attains(answer, question, at, preferences) }

  if value is :number(number) { prove attains(:number(number), question, at, preferences) }
  if question.kind is :pick_one(options) {
    prove every chosen in 0..options.size {
      if can_be_chosen(options, chosen) and is_only(value, chosen) {
        attains(:choice(options[chosen]), question, at, preferences)
      }
    } by {
      prove every stored: Value {
        if question.stores_answer(:choice(options[chosen]), stored) {
          earns_best(stored, at, preferences)
        }
      } by {
        prove every wish in preferences {
          wish.criterion.credit(stored) == wish.criterion.credit(value)
        } by {
          same_options_earn_alike(wish, stored, value, chosen)
        }
      }
    }
  }
}

proof fn same_options_earn_alike(wish: Preference, a: Value, b: Value, chosen: Int) {
  require is_only(a, chosen), is_only(b, chosen)
  claim wish.criterion.credit(a) == wish.criterion.credit(b)

  prove every option in wish.criterion.options() { a.has(option) == b.has(option) }
}

// A question that no preference is about can be given any answer.
proof fn any_answer_attains(question: Question, at: Int, preferences: [Preference]) {
  require question.can_be_answered(), question.kind is not :pick_many(_)
  require every wish in preferences { wish.question != at }
  claim any answer: Answer { attains(answer, question, at, preferences) }

  if question.kind is :number(low, _) { prove attains(:number(low), question, at, preferences) }
  if question.kind is :pick_one(options) {
    prove attains(:choice(options[0]), question, at, preferences)
  }
}
