// Finds the answer that would earn the most from all of someone's preferences on a question. A
// missing answer earns half of that, so that silence can't beat the best that could be said.
part best_answer_laws

import bitset { BitSet }
import ./criteria { Value }
import ./profiles { Preference, earns_best }
import ./questionnaire { Answer, Kind, Question }

// Works out each preference's `best_credit`.
pub fn set_best_credits(edit preferences: List<Preference>, questions: [Question]) {
  proved require every question in questions { question.can_be_answered() }
  claim are_attainable(preferences, questions)
  claim preferences.size == old preferences.size and every at, wish in preferences {
    wish == Preference { ..(old preferences)[at], best_credit: wish.best_credit }
  }

  var best = Map<Size, Value>()
  groups = preferences.group_by(wish => wish.question)
  for at, wishes in groups {
    invariant every done, value in best {
      done < questions.size and is_answer_to(questions[done].kind, value)
    }

    invariant every done, _ in groups {
      _rest.has(done)
        or best.has(done)
        or (done < questions.size and questions[done].kind is :pick_many(_))
    }

    if best_answer(questions[at], wishes) is some(answer) { best[at] = answer }
  }

  for edit wish in preferences {
    if best.get(wish.question) is some(answer) { wish.best_credit = wish.criterion.credit(answer) }
  }

  // A question has a best answer here, unless it's a pick_many or no preference is about it.
  prove every at, question in questions {
    if question.kind is not :pick_many(_) {
      any answer: Answer { attains(answer, question, at, preferences) }
    }
  } by {
    if best.get(at) is some(value) {
      value_is_attained(value, question, at, preferences)
    } else {
      any_answer_attains(question, at, preferences)
    }
  }
}

// Returns none for a pick_many, which has too many answers to try.
fn best_answer(question: Question, wishes: [Preference]) -> Value? {
  claim if result is some(value) { is_answer_to(question.kind, value) }
  claim if question.can_be_answered() { (result is none) == (question.kind is :pick_many(_)) }

  answers = match question.kind {
    :pick_one(options) => options_to_try(options, wishes).map(at => Value.options(BitSet.of([at])))
    :number(low, high) => numbers_to_try(low, high, wishes).map(number => Value.number(number))
    :pick_many(_) => return none
  }

  answers.max_by(answer => wishes.sum(wish => wish.weight * wish.criterion.credit(answer)))
}

// The options that the wishes name, and one of the rest, which all earn the same.
fn options_to_try(options: [Text], wishes: [Preference]) -> List<Size> {
  claim every at in result { can_be_chosen(options, at) }
  claim result.is_empty() == options.is_empty()

  var named = BitSet.new()
  for wish in wishes {
    if wish.criterion is :any_of(positions) | :all_of(positions) | :none_of(positions) {
      named.add_all(BitSet.of(positions))
    }
  }

  var tried = List<Size>(), has_unnamed = false
  for at, option in options {
    if has_unnamed and not named.has(at) { continue }

    // An option that's declared twice is only known by its first position.
    if options.find(option) != at { continue }
    tried.push(at)
    if not named.has(at) { has_unnamed = true }
  }

  tried
}

// What the wishes earn together can only peak at an end or a target.
fn numbers_to_try(low: Int, high: Int, wishes: [Preference]) -> List<Int> {
  var numbers: List<Int> = [low, high]
  for wish in wishes {
    if wish.criterion is :between(from, to) { numbers.extend([from, to]) }
    if wish.criterion is :near(target, _) { numbers.push(target) }
  }

  numbers.filter(number => low <= number <= high)
}
