// Combines the two directions of a pair into one score, with a range for what's still unknown.
part scoring_laws

import ./criteria { Score, Value, perfect }
import ./profiles {
  Profile, Tally, at_best_from, breaks, earned_by, earns_best, left_open_by, meets_requirements,
}

pub type Standing =
  | eligible     // Both have given answers that meet all of the other's requirements.
  | unconfirmed  // No requirement is broken so far, but one rests on an unanswered question.
  | ruled_out    // An answer breaks a requirement.

// However the missing questions are answered, the score will end up between low and high.
pub data Fit { standing: Standing, low: Score, score: Score, high: Score }

pub fn Fit.width(self) -> Int { @high - @low }

// The fit of a pair, in both directions.
pub fn mutual_fit(a: Profile, b: Profile) -> Fit {
  claim (result.standing is :eligible) == (meets_requirements(a, b) and meets_requirements(b, a))
  claim result.low <= result.score <= result.high

  // A one-sided fit stays low.
  claim result.score <= 2 * min(one_way_fit(a, b).score, one_way_fit(b, a).score)

  combine(rate(a.tally(b)), rate(b.tally(a)))
}

// How well the other meets the wisher's wishes, whatever the other wishes for.
pub fn one_way_fit(wisher: Profile, other: Profile) -> Fit {
  claim is_weighted_mean(result, wisher, other)

  rate(wisher.tally(other))
}

pub fn rate(tally: Tally) -> Fit {
  claim result.low <= result.score <= result.high

  if tally.is_broken {
    return Fit { standing: :ruled_out, low: 0, score: 0, high: 0 }
  }

  // An unchecked requirement could still bring the score down to 0.
  is_confirmed = tally.unchecked == 0
  Fit {
    standing: if is_confirmed { :eligible } else { :unconfirmed },
    low: if is_confirmed { mean_credit(tally, 0) } else { 0 },
    score: mean_credit(tally, tally.at_best / 2),
    high: mean_credit(tally, tally.open * perfect),
  }
}

// The weighted mean over the preferences, supposing that the open ones earn this much in all.
// Someone who has no preferences is content with anyone.
fn mean_credit(tally: Tally, supposed: Int) -> Score {
  if tally.weight == 0 { perfect } else { (tally.earned + supposed) / tally.weight }
}

pub fn combine(a: Fit, b: Fit) -> Fit {
  claim if is_in_order(a) and is_in_order(b) { is_in_order(result) } by {
    harmonic_mean_rises(a.low, b.low, a.score, b.score)
    harmonic_mean_rises(a.score, b.score, a.high, b.high)
  }

  Fit {
    standing: worse(a.standing, b.standing),
    low: harmonic_mean(a.low, b.low),
    score: harmonic_mean(a.score, b.score),
    high: harmonic_mean(a.high, b.high),
  }
}

table worse(a: Standing, b: Standing) -> Standing {
  :ruled_out   | _            => :ruled_out
  _            | :ruled_out   => :ruled_out
  :unconfirmed | _            => :unconfirmed
  _            | :unconfirmed => :unconfirmed
  :eligible    | :eligible    => :eligible
}

// Unlike the plain or the geometric mean, this is never more than twice the smaller score.
fn harmonic_mean(a: Score, b: Score) -> Score {
  claim min(a, b) <= result <= min(max(a, b), 2 * min(a, b))

  if a + b == 0 { 0 } else { 2 * a * b / (a + b) }
}
