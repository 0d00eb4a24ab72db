// The rules that compare two scores, and the lemmas behind them.
part of scoring

spec fn is_in_order(fit: Fit) -> Bool { fit.low <= fit.score <= fit.high }

// Whether one direction's score is the weighted mean of the wisher's preferences, rounded down. A
// missing answer earns half of what the best one would, and a broken requirement makes the score 0.
pub spec fn is_weighted_mean(fit: Fit, wisher: Profile, other: Profile) -> Bool {
  if wisher.requirements.any(wish => breaks(other, wish)) { return fit.score == 0 }
  if wisher.preferences.is_empty() { return fit.score == 10_000 }
  earned = wisher.preferences.sum(wish => earned_by(other, wish))
  at_best = wisher.preferences.sum(wish => at_best_from(other, wish))
  weight = wisher.preferences.sum(wish => wish.weight)
  2 * fit.score * weight <= 2 * earned + at_best < 2 * (fit.score + 1) * weight
}

proof fn harmonic_mean_rises(a: Score, b: Score, larger_a: Score, larger_b: Score) {
  require a <= larger_a, b <= larger_b
  claim harmonic_mean(a, b) <= harmonic_mean(larger_a, larger_b)

  harmonic_mean_rises_with_one(a, larger_a, b)
  harmonic_mean_rises_with_one(b, larger_b, larger_a)
}

proof fn harmonic_mean_rises_with_one(a: Score, larger_a: Score, b: Score) {
  require a <= larger_a
  claim harmonic_mean(a, b) <= harmonic_mean(larger_a, b)

  spec mean = harmonic_mean(a, b)

  // The division rounds down.
  prove mean * (a + b) <= 2 * a * b

  // The mean is at most 2 * b, so raising a adds more to the right side than to the left.
  prove mean * (larger_a + b) <= 2 * larger_a * b
}

pub proof fn fit_is_symmetric(a: Profile, b: Profile) { claim mutual_fit(a, b) == mutual_fit(b, a) }

pub spec fn is_within(inner: Fit, outer: Fit) -> Bool {
  outer.low <= inner.low and inner.high <= outer.high
}

// Whether the later profile differs only by answering questions that were unanswered.
pub spec fn only_adds_answers(earlier: Profile, later: Profile) -> Bool {
  later.requirements == earlier.requirements
    and later.preferences == earlier.preferences
    and every question: Size {
      earlier.answer_to(question) is none
        or identical(later.answer_to(question), earlier.answer_to(question))
    }
}

pub proof fn answers_never_widen(earlier: Profile, later: Profile, other: Profile) {
  require only_adds_answers(earlier, later)
  claim is_within(mutual_fit(later, other), mutual_fit(earlier, other))

  answers_settle_tally(earlier, later, other)
  settling_narrows(other.tally(earlier), other.tally(later))
  combine_keeps_within(
    rate(earlier.tally(other)),
    rate(other.tally(later)),
    rate(other.tally(earlier)),
  )
}

spec fn is_more_settled(later: Tally, earlier: Tally) -> Bool {
  later.weight == earlier.weight
    and later.unchecked <= earlier.unchecked
    and (later.is_broken or not earlier.is_broken)
    and (earlier.unchecked > 0 or later.is_broken == earlier.is_broken)
    and later.earned >= earlier.earned
    and later.earned + later.open * perfect <= earlier.earned + earlier.open * perfect
}

proof fn answers_settle_tally(earlier: Profile, later: Profile, wisher: Profile) {
  require only_adds_answers(earlier, later)
  claim is_more_settled(wisher.tally(later), wisher.tally(earlier))

  prove every wish in wisher.preferences { earned_by(earlier, wish) <= earned_by(later, wish) }
  prove every wish in wisher.preferences {
    earned_by(later, wish) + left_open_by(later, wish) * perfect
      <= earned_by(earlier, wish) + left_open_by(earlier, wish) * perfect
  }
}

proof fn settling_narrows(earlier: Tally, later: Tally) {
  require is_more_settled(later, earlier)
  claim is_within(rate(later), rate(earlier))
}

proof fn combine_keeps_within(same: Fit, inner: Fit, outer: Fit) {
  require is_within(inner, outer)
  claim is_within(combine(same, inner), combine(same, outer))

  harmonic_mean_rises(same.low, outer.low, same.low, inner.low)
  harmonic_mean_rises(same.high, inner.high, same.high, outer.high)
}

// In an eligible pair, an answer that earns the wisher's best credits scores no less than silence.
pub proof fn best_answer_beats_silence(
  silent: Profile,
  later: Profile,
  wisher: Profile,
  question: Size,
  answer: Value,
) {
  require mutual_fit(silent, wisher).standing is :eligible
  require silent.answer_to(question) is none, only_adds_answers(silent, later)
  require later.answer_to(question) is some(given) and identical(given, answer)
  require every other: Size {
    other == question or identical(later.answer_to(other), silent.answer_to(other))
  }

  require earns_best(answer, question, wisher.preferences)
  claim mutual_fit(silent, wisher).score <= mutual_fit(later, wisher).score

  prove every wish in wisher.preferences {
    2 * earned_by(silent, wish) + at_best_from(silent, wish)
      <= 2 * earned_by(later, wish) + at_best_from(later, wish)
  }

  spec was = wisher.tally(silent)
  spec now = wisher.tally(later)
  prove 2 * was.earned + was.at_best <= 2 * now.earned + now.at_best
  prove not now.is_broken
  prove rate(was).score <= rate(now).score
  spec own = rate(silent.tally(wisher)).score
  prove own == rate(later.tally(wisher)).score
  harmonic_mean_rises(own, rate(was).score, own, rate(now).score)
}
