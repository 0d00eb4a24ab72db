// What one participant has answered and wishes for, and how another's answers measure up to that.
import ./criteria { Criterion, Score, Value, perfect }

// How much a preference counts beside the same person's others. The upper end keeps sums exact.
pub type Weight = Int where 1 <= it <= 1_000_000

// A question is known by its position in the questionnaire.
pub data Requirement { question: Size, criterion: Criterion }

pub data Preference {
  question: Size,
  criterion: Criterion,
  weight: Weight,
  // Its credit for the answer that best meets all of this person's preferences on the question.
  // For a pick_many, we suppose that one answer could meet them all.
  best_credit: Score = perfect,
}

pub data Profile {
  // Indexed by question. The list may stop at the last one that was answered.
  answers: List<Value?> = [],
  requirements: List<Requirement> = [],
  preferences: List<Preference> = [],
}

pub fn Profile.answer_to(self, question: Size) -> read Value? {
  if question < @answers.size and @answers[question] is some(answer) { answer } else { none }
}

pub fn Profile.set_answer(edit self, question: Size, take answer: Value) {
  claim @answer_to(question) is some(stored) and identical(stored, old answer)
  claim every other: Size {
    other == question or identical(@answer_to(other), (old self).answer_to(other))
  }

  claim @requirements == old @requirements and @preferences == old @preferences

  @answers.grow_to(question + 1, none)
  @answers[question] = answer
}

// One direction of a pair: what's known so far of how one person meets the other's wishes.
pub data Tally {
  is_broken: Bool,  // An answer fails a requirement.
  unchecked: Int,   // The number of requirements whose questions are unanswered.
  weight: Int,      // The weight of all the preferences.
  earned: Int,      // The sum of weight times credit, over the preferences that have answers.
  open: Int,        // The weight of the preferences that don't.
  at_best: Int,     // What the best answers to their questions would add to `earned`.
}
  where unchecked >= 0
    and earned >= 0
    and 0 <= at_best <= open * perfect
    and earned + open * perfect <= weight * perfect

// Measures the other's answers against this profile's wishes.
pub fn Profile.tally(self, other: Profile) -> Tally {
  claim result.is_broken == @requirements.any(wish => breaks(other, wish))
  claim result.unchecked == @requirements.count(wish => other.answer_to(wish.question) is none)
  claim result.weight == @preferences.sum(wish => wish.weight)
  claim result.earned == @preferences.sum(wish => earned_by(other, wish))
  claim result.open == @preferences.sum(wish => left_open_by(other, wish))
  claim result.at_best == @preferences.sum(wish => at_best_from(other, wish))

  var is_broken = false, unchecked = 0
  for wish in @requirements {
    if other.answer_to(wish.question) is some(answer) {
      if not wish.criterion.accepts(answer) { is_broken = true }
    } else {
      unchecked += 1
    }
  }

  var weight = 0, earned = 0, open = 0, at_best = 0
  for wish in @preferences {
    weight += wish.weight
    if other.answer_to(wish.question) is some(answer) {
      earned += wish.weight * wish.criterion.credit(answer)
    } else {
      open += wish.weight
      at_best += wish.weight * wish.best_credit
    }
  }

  Tally { is_broken, unchecked, weight, earned, open, at_best }
}

// The claims are written in terms of these definitions.

pub spec fn breaks(other: Profile, wish: Requirement) -> Bool {
  other.answer_to(wish.question) is some(answer) and not wish.criterion.accepts(answer)
}

pub spec fn earned_by(other: Profile, wish: Preference) -> Int {
  answer = other.answer_to(wish.question) else return 0
  wish.weight * wish.criterion.credit(answer)
}

pub spec fn left_open_by(other: Profile, wish: Preference) -> Int {
  if other.answer_to(wish.question) is none { wish.weight } else { 0 }
}

pub spec fn at_best_from(other: Profile, wish: Preference) -> Int {
  if other.answer_to(wish.question) is none { wish.weight * wish.best_credit } else { 0 }
}

// Whether this answer to a question would earn each preference about it its best credit.
pub spec fn earns_best(answer: Value, question: Int, preferences: [Preference]) -> Bool {
  every wish in preferences {
    if wish.question == question { wish.criterion.credit(answer) == wish.best_credit }
  }
}

// Whether the other has given an answer that meets each of the wisher's requirements.
pub spec fn meets_requirements(other: Profile, wisher: Profile) -> Bool {
  every wish in wisher.requirements {
    other.answer_to(wish.question) is some(answer) and wish.criterion.accepts(answer)
  }
}
