import ./tests/support/values { chose }

fn sample() -> Questionnaire {
  Questionnaire([
    Question { name: "city", kind: :pick_one(["Oslo", "Rome"]) },
    Question { name: "speaks", kind: :pick_many(["Danish", "English", "French"]) },
    Question { name: "age", kind: :number(18, 120) },
  ])
}

test "names become positions" {
  expect sample().read_answer("city", :choice("Rome")) == (0, chose([1]))
  expect sample().read_answer("speaks", :choices(["French", "Danish", "French"]))
    == (1, chose([2, 0]))
  expect sample().read_answer("speaks", :choices([])) == (1, chose([]))
  expect sample().read_answer("age", :number(18)) == (2, :number(18))
  expect sample().read_answer("age", :number(120)) == (2, :number(120))
  expect sample().read_want("city", :any_of(["Rome"])) == (0, :any_of([1]))
  expect sample().read_want("city", :none_of(["Oslo"])) == (0, :none_of([0]))
  expect sample().read_want("speaks", :all_of(["English", "French"])) == (1, :all_of([1, 2]))
  expect sample().read_want("age", :between(0, 30)) == (2, :between(0, 30))
  expect sample().read_want("age", :near(30, 5)) == (2, :near(30, 5))
}

test "one choice and a list of one mean the same" {
  expect sample().read_answer("city", :choices(["Rome"])) == (0, chose([1]))
  expect sample().read_answer("speaks", :choice("English")) == (1, chose([1]))
}

fn answer_refusal(name: Str, answer: Answer) -> Reason? {
  _ = sample().read_answer(name, answer) catch e { return e.reason }
  none
}

test answer_refusal {
  "town", :choice("Rome")            => :unknown_question
  "city", :choice("rome")            => :unknown_option("rome")
  "city", :choices([])               => :needs_one_option
  "city", :choices(["Oslo", "Rome"]) => :needs_one_option
  "city", :number(1)                 => :needs_options
  "age", :choice("Rome")             => :needs_number
  "age", :number(17)                 => :out_of_range(17)
  "age", :number(121)                => :out_of_range(121)
}

fn want_refusal(name: Str, want: Want) -> Reason? {
  _ = sample().read_want(name, want) catch e { return e.reason }
  none
}

test want_refusal {
  "town", :any_of(["Rome"])         => :unknown_question
  "city", :none_of(["Roem"])        => :unknown_option("Roem")
  "city", :any_of([])               => :no_options
  "city", :all_of(["Oslo", "Rome"]) => :needs_one_option
  "city", :between(0, 1)            => :needs_options
  "city", :near(0, 1)               => :needs_options
  "age", :any_of(["Rome"])          => :needs_number
  "age", :between(30, 29)           => :empty_range
}

test "a question has its own name, and some possible answer" {
  age = Question { name: "age", kind: :number(1, 1) }
  expect Questionnaire([age, age]) fails Invalid { question: "age", reason: :declared_twice }
  expect Questionnaire([Question { name: "age", kind: :number(2, 1) }]) fails Invalid {
    question: "age",
    reason: :empty_range,
  }

  expect Questionnaire([Question { name: "city", kind: :pick_one([]) }]) fails Invalid {
    question: "city",
    reason: :no_options,
  }
}

test "a refusal names the question and the fault" {
  expect "{Invalid { question: "city", reason: :unknown_option("Roem") }}"
    == `the question "city" has no option "Roem"`
}
