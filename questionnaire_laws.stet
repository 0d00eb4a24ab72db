// What answers and wishes mean in terms of names, and the proof that their positions mean the same.
part of questionnaire

// Whether an answer meets a firm requirement, as README.md describes it.
pub spec fn Want.is_met_by(self, answer: Answer) -> Bool {
  match self {
    :any_of(options) => any option in options { answer.chosen().has(option) }
    :all_of(options) => every option in options { answer.chosen().has(option) }
    :none_of(options) => every option in options { not answer.chosen().has(option) }
    :between(low, high) => answer is :number(number) and low <= number <= high
    :near(target, reach) => answer is :number(number) and target - reach <= number <= target + reach
  }
}

spec fn Answer.chosen(self) -> [Text] {
  match self {
    :choice(option) => [option]
    :choices(options) => options
    :number(_) => []
  }
}

// What a question allows.

internal spec fn Question.can_be_answered(self) -> Bool {
  match @kind {
    :pick_one(options) | :pick_many(options) => options.size > 0
    :number(low, high) => low <= high
  }
}

internal spec fn Question.allows_answer(self, answer: Answer) -> Bool {
  if answer is :number(number) { return @kind is :number(low, high) and low <= number <= high }
  @offers(answer.chosen()) and (@kind is :pick_many(_) or is_one_option(answer.chosen()))
}

spec fn Question.allows_want(self, want: Want) -> Bool {
  match want {
    :any_of(names) | :none_of(names) => @offers(names) and names.size > 0
    :all_of(names) =>
      @offers(names) and names.size > 0 and (@kind is :pick_many(_) or is_one_option(names))
    :between(low, high) => @kind is :number(_, _) and low <= high
    :near(_, _) => @kind is :number(_, _)
  }
}

spec fn Question.offers(self, names: [Text]) -> Bool {
  @kind is not :number(_, _) and every name in names { @options().has(name) }
}

internal spec fn Question.options(self) -> [Text] {
  match @kind {
    :pick_one(options) | :pick_many(options) => options
    :number(_, _) => []
  }
}

spec fn is_one_option(names: [Text]) -> Bool {
  names.size > 0 and every name in names { name == names[0] }
}

// How answers and wishes are stored.

internal spec fn Question.stores_answer(self, answer: Answer, value: Value) -> Bool {
  if answer is :number(number) {
    return @kind is :number(_, _) and value is :number(stored) and stored == number
  }

  @offers(answer.chosen()) and value is not :number(_) and every position: Size {
    value.has(position) == any name in answer.chosen() { @options().find(name) == position }
  }
}

spec fn Question.stores_want(self, want: Want, criterion: Criterion) -> Bool {
  match want {
    :any_of(names) => criterion is :any_of(values) and @stores_options(names, values)
    :all_of(names) => criterion is :all_of(values) and @stores_options(names, values)
    :none_of(names) => criterion is :none_of(values) and @stores_options(names, values)
    :between(low, high) => @kind is :number(_, _) and criterion == :between(low, high)
    :near(target, reach) => @kind is :number(_, _) and criterion == :near(target, reach)
  }
}

// The values are the positions of the named options, each once.
spec fn Question.stores_options(self, names: [Text], values: [Size]) -> Bool {
  @kind is not :number(_, _)
    and values.all_distinct(value => value)
    and (every name in names { @options().find(name) is some(value) and values.has(value) })
    and every value in values {
      any name in names { @options().find(name) == value }
    }
}

pub proof fn storing_keeps_verdict(
  form: Questionnaire,
  at: Size,
  want: Want,
  criterion: Criterion,
  answer: Answer,
  value: Value,
) {
  require form.stores_want(at, want, criterion), form.stores_answer(at, answer, value)
  claim criterion.accepts(value) == want.is_met_by(answer)
}
