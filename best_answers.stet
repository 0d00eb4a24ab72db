// Finds the answer that would earn the most from all of someone's preferences on a question. A
// missing answer earns half of that, so that silence can't beat the best that could be said.
part best_answer_laws

import ./criteria { Value }
import ./profiles { Preference, earns_best }
import ./questionnaire { Answer, IndexedQuestion, Kind, Question, Questionnaire }

// Works out each preference's `best_credit`.
pub fn set_best_credits(edit preferences: List<Preference>, form: Questionnaire) {
  proved require every wish in preferences {
    wish.question < form.questions().size
      and names_options_of(wish, form.questions()[wish.question])
  }

  claim are_attainable(preferences, form.questions())
  claim preferences.size == old preferences.size and every at, wish in preferences {
    wish == Preference { ..(old preferences)[at], best_credit: wish.best_credit }
  }

  spec questions = form.questions()
  var best = Map<Size, Value>()
  groups = preferences.group_by(wish => wish.question)
  for at, wishes in groups {
    invariant every done, value in best {
      done < questions.size and is_answer_to(questions[done].kind, value)
    }

    invariant every done, _ in groups {
      _rest.has(done)
        or best.has(done)
        or (done < questions.size and questions[done].kind is :pick_many(_))
    }

    if best_answer(form.indexed[at], wishes) is some(answer) { best[at] = answer }
  }

  for edit wish in preferences {
    if best.get(wish.question) is some(answer) { wish.best_credit = wish.criterion.credit(answer) }
  }

  // A question has a best answer here, unless it's a pick_many or no preference is about it.
  prove every at, question in questions {
    if question.kind is not :pick_many(_) {
      any answer: Answer { attains(answer, question, at, preferences) }
    }
  } by {
    if best.get(at) is some(value) {
      value_is_attained(value, question, at, preferences)
    } else {
      any_answer_attains(question, at, preferences)
    }
  }
}

// Returns none for a pick_many, which has too many answers to try.
fn best_answer(question: IndexedQuestion, wishes: [Preference]) -> Value? {
  spec declared = question.declared
  proved require every wish in wishes { names_options_of(wish, declared) }
  claim if result is some(value) { is_answer_to(declared.kind, value) }
  claim if declared.can_be_answered() { (result is none) == (declared.kind is :pick_many(_)) }

  match question.declared.kind {
    :pick_one(options) => {
      prove if options.first() is some(first) { question.positions.has(first) }
      Value.choosing([try best_option(question, wishes)])
    }
    :number(low, high) => {
      answers = numbers_to_try(low, high, wishes).map(number => Value.number(number))
      answers.max_by(answer => wishes.sum(wish => wish.weight * wish.criterion.credit(answer)))
    }
    :pick_many(_) => none
  }
}

// Trying each option on each wish would take the square of the options that they name. But a wish
// about a pick_one is either met or missed, so it's enough to add up the weights by option.
fn best_option(question: IndexedQuestion, wishes: [Preference]) -> Size? {
  claim result is not none or question.positions.is_empty()
  claim if result is some(at) {
    (any _, position in question.positions { position == at }) or is_named(at, wishes)
  }

  // How much more weight each option meets than one that no wish names.
  var gains = Map<Size, Int>()
  for wish in wishes {
    invariant every at, _ in gains { is_named(at, wishes) }

    gain = if wish.criterion is :none_of(_) { -wish.weight } else { wish.weight }
    for at in wish.criterion.options() { gains.get_or_insert(at, 0) += gain }
  }

  // An option that no wish names can be the best, if each named one loses more to a none_of than it
  // gains. All such options earn the same, and there may be thousands, so one stands for them all.
  if first_unnamed(question, gains) is some(at) { gains[at] = 0 }
  gains.keys().max_by(at => gains[at])
}

fn first_unnamed(question: IndexedQuestion, gains: Map<Size, Int>) -> Size? {
  claim if result is some(at) {
    any _, position in question.positions { position == at }
  } else {
    every _, position in question.positions { gains.has(position) }
  }

  for _, at in question.positions {
    if not gains.has(at) { return at }
  }

  none
}

// What the wishes earn together can only peak at an end or a target.
fn numbers_to_try(low: Int, high: Int, wishes: [Preference]) -> List<Int> {
  var numbers: List<Int> = [low, high]
  for wish in wishes {
    if wish.criterion is :between(from, to) { numbers.extend([from, to]) }
    if wish.criterion is :near(target, _) { numbers.push(target) }
  }

  numbers.filter(number => low <= number <= high)
}
