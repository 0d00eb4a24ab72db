// Finds the answer that would earn the most from all of someone's preferences on a question. A
// missing answer earns half of that, so that silence can't beat the best that could be said.
import bitset { BitSet }
import ./criteria { Value }
import ./profiles { Preference }
import ./questionnaire { Kind, Question }

// Works out each preference's `best_credit`.
pub fn set_best_credits(edit preferences: List<Preference>, questions: [Question]) {
  claim preferences.size == old preferences.size and every at, wish in preferences {
    wish == Preference { ..(old preferences)[at], best_credit: wish.best_credit }
  }

  var best = Map<Size, Value>()
  for question, wishes in preferences.group_by(wish => wish.question) {
    if best_answer(questions[question].kind, wishes) is some(answer) { best[question] = answer }
  }

  for edit wish in preferences {
    if best.get(wish.question) is some(answer) { wish.best_credit = wish.criterion.credit(answer) }
  }
}

// Returns none for a pick_many, which has too many answers to try.
fn best_answer(kind: Kind, wishes: [Preference]) -> Value? {
  answers = match kind {
    :pick_one(options) => options_to_try(options, wishes).map(at => Value.options(BitSet.of([at])))
    :number(low, high) => numbers_to_try(low, high, wishes).map(number => Value.number(number))
    :pick_many(_) => return none
  }

  answers.max_by(answer => wishes.sum(wish => wish.weight * wish.criterion.credit(answer)))
}

// The options that the wishes name, and one of the rest, which all earn the same.
fn options_to_try(options: [Text], wishes: [Preference]) -> List<Size> {
  var named = BitSet.new()
  for wish in wishes {
    if wish.criterion is :any_of(positions) | :all_of(positions) | :none_of(positions) {
      named.add_all(BitSet.of(positions))
    }
  }

  // An option that's declared twice is only known by its first position.
  for at, option in options {
    if not named.has(at) and options.find(option) == at { return named.list() + [at] }
  }

  named.list()
}

// What the wishes earn together can only peak at an end or a target.
fn numbers_to_try(low: Int, high: Int, wishes: [Preference]) -> List<Int> {
  var numbers: List<Int> = [low, high]
  for wish in wishes {
    if wish.criterion is :between(from, to) { numbers.extend([from, to]) }
    if wish.criterion is :near(target, _) { numbers.push(target) }
  }

  numbers.filter(number => low <= number <= high)
}
