// Checks answers and wishes against the declared questions, and turns their names into positions.
// Without that check, a misspelled option in `:none_of` would be a requirement that stops nobody.
part questionnaire_laws

import ./criteria { Criterion, Value }

pub data Question { name: Text, kind: Kind }

pub type Kind =
  | pick_one(List<Text>)
  | pick_many(List<Text>)  // Any number of the options, including none.
  | number(Int, Int)       // The lowest and the highest that are allowed.

pub type Answer = choice(Text) | choices(List<Text>) | number(Int)

// What someone wishes the other's answer to be.
pub type Want =
  | any_of(List<Text>)
  | all_of(List<Text>)  // As a preference, it earns the share of the options that were chosen.
  | none_of(List<Text>)
  | between(Int, Int)  // Both ends are included.
  | near(Int, Size)    // A target and a reach. As a preference, it earns more for being closer.

// A question, an answer or a wish that can't be used.
pub data Invalid { question: Text, reason: Reason }

pub type Reason =
  | unknown_question
  | declared_twice
  | answered_twice
  | unknown_option(Text)
  | no_options
  | empty_range
  | out_of_range(Int)
  | needs_one_option
  | needs_options
  | needs_number

Invalid is Shown {
  fn text(self) -> Text {
    problem = match @reason {
      :unknown_question => "isn't in the questionnaire"
      :declared_twice => "is declared twice"
      :answered_twice => "is answered twice"
      :unknown_option(option) => "has no option \"{option}\""
      :no_options => "was given an empty list of options"
      :empty_range => "was given a range that ends before it starts"
      :out_of_range(number) => "doesn't allow the number {number}"
      :needs_one_option => "takes exactly one option"
      :needs_options => "takes options, and not a number"
      :needs_number => "takes a number, and not options"
    }

    "the question \"{@question}\" {problem}"
  }
}

// A question, with a quick way to find its options by name.
pub type IndexedQuestion {
  pub readonly declared: Question,
  // The position of each option. One that's declared twice has its first.
  pub readonly positions: Map<Text, Size>,
}
  claim every name: Text { @positions.get(name) == @declared.options().find(name) }

pub type Questionnaire { pub readonly indexed: List<IndexedQuestion>, positions: Map<Text, Size> }
  claim every name, position in @positions {
    position < @questions().size and @questions()[position].name == name
  }
  claim every position, question in @questions() { @positions.get(question.name) == position }
  claim every question in @questions() { question.can_be_answered() }

pub fn Questionnaire.new(questions: [Question]) -> Questionnaire {
  claim succeeds == are_usable(questions)
  claim if succeeds { result.questions() == questions }

  var positions = Map<Text, Size>()
  for position, question in questions {
    invariant every name, at in positions { at < position and questions[at].name == name }
    invariant every at in 0..position { positions.get(questions[at].name) == at }

    if positions.has(question.name) { question.refuse(:declared_twice) }
    match question.kind {
      :pick_one(options) | :pick_many(options) => if options.is_empty() {
        question.refuse(:no_options)
      }
      :number(low, high) => if low > high { question.refuse(:empty_range) }
    }

    positions[question.name] = position
  }

  Questionnaire { indexed: questions.map(question => IndexedQuestion(question)), positions }
}

fn IndexedQuestion.new(declared: Question) -> IndexedQuestion {
  claim result.declared == declared

  var positions = Map<Text, Size>()
  if declared.kind is :pick_one(options) | :pick_many(options) {
    for position, option in options {
      invariant every name: Text { positions.get(name) == options[..position].find(name) }

      if not positions.has(option) { positions[option] = position }
    }
  }

  IndexedQuestion { declared, positions }
}

pub fn Questionnaire.position_of(self, name: Str) -> Size {
  @positions.get(name) else fail Invalid { question: name, reason: :unknown_question }
}

// Returns the question's position, and the answer's value.
pub fn Questionnaire.read_answer(self, name: Str, answer: Answer) -> (Size, Value) {
  claim succeeds == @allows_answer(name, answer)
  claim if succeeds {
    @find(name) == result.0 and @stores_answer(result.0, answer, result.1)
  }

  position = @position_of(name)
  question = @indexed[position]
  value = match answer {
    :choice(option) => question.read_choices([option])
    :choices(options) => question.read_choices(options)
    :number(number) => question.read_number(number)
  }

  (position, value)
}

// Returns the question's position, and the test for its answers.
pub fn Questionnaire.read_want(self, name: Str, want: Want) -> (Size, Criterion) {
  claim succeeds == @allows_want(name, want)
  claim if succeeds {
    @find(name) == result.0 and @stores_want(result.0, want, result.1)
  }

  position = @position_of(name)
  (position, @indexed[position].read_want(want))
}

fn IndexedQuestion.read_want(self, want: Want) -> Criterion {
  claim succeeds == @declared.allows_want(want)
  claim if succeeds { @declared.stores_want(want, result) }

  match want {
    :any_of(options) => :any_of(@read_wanted_options(options))
    :none_of(options) => :none_of(@read_wanted_options(options))
    :all_of(options) => {
      wanted = @read_wanted_options(options)
      if @declared.kind is :pick_one(_) and wanted.size > 1 { @declared.refuse(:needs_one_option) }
      :all_of(wanted)
    }
    :between(low, high) => {
      if @declared.kind is not :number(_, _) { @declared.refuse(:needs_options) }
      if low > high { @declared.refuse(:empty_range) }
      :between(low, high)
    }
    :near(target, reach) => {
      if @declared.kind is not :number(_, _) { @declared.refuse(:needs_options) }
      :near(target, reach)
    }
  }
}

// An empty list could mean "anyone" or "nobody", and a wrong guess would change who is suggested.
fn IndexedQuestion.read_wanted_options(self, names: [Text]) -> List<Size> {
  wanted = @read_options(names)
  if wanted.is_empty() { @declared.refuse(:no_options) }
  wanted
}

// An option that's named twice counts once.
fn IndexedQuestion.read_options(self, names: [Text]) -> List<Size> {
  claim succeeds == @declared.offers(names)
  claim if succeeds {
    @declared.stores_options(names, result) and result.is_sorted()
  }

  claim if succeeds {
    (result.size == 0) == (names.size == 0) and (result.size == 1) == is_one_option(names)
  }

  if @declared.kind is :number(_, _) { @declared.refuse(:needs_number) }
  var positions = List<Size>()
  for name in names {
    positions.push(@positions.get(name) else @declared.refuse(:unknown_option(name)))
  }

  positions.sort()
  positions.dedup()
  positions
}

fn IndexedQuestion.read_choices(self, names: [Text]) -> Value {
  positions = @read_options(names)
  if @declared.kind is :pick_one(_) and positions.size != 1 { @declared.refuse(:needs_one_option) }
  Value.choosing(positions)
}

fn IndexedQuestion.read_number(self, number: Int) -> Value {
  :number(low, high) = @declared.kind else @declared.refuse(:needs_options)
  if not low <= number <= high { @declared.refuse(:out_of_range(number)) }
  :number(number)
}

fn Question.refuse(self, take reason: Reason) -> never { fail Invalid { question: @name, reason } }

// The claims are written in terms of these definitions, and those in questionnaire_laws.stet.

pub spec fn are_usable(questions: [Question]) -> Bool {
  questions.all_distinct(question => question.name)
    and every question in questions { question.can_be_answered() }
}

pub spec fn Questionnaire.questions(self) -> [Question] { @indexed.map(it => it.declared) }

pub spec fn Questionnaire.find(self, name: Str) -> Size? { @positions.get(name) }

pub spec fn Questionnaire.allows_answer(self, name: Str, answer: Answer) -> Bool {
  any question in @questions() { question.name == name and question.allows_answer(answer) }
}

pub spec fn Questionnaire.allows_want(self, name: Str, want: Want) -> Bool {
  any question in @questions() { question.name == name and question.allows_want(want) }
}

pub spec fn Questionnaire.stores_answer(self, at: Size, answer: Answer, value: Value) -> Bool {
  at < @questions().size and @questions()[at].stores_answer(answer, value)
}

pub spec fn Questionnaire.stores_want(self, at: Size, want: Want, criterion: Criterion) -> Bool {
  at < @questions().size and @questions()[at].stores_want(want, criterion)
}
