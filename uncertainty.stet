// Finds the missing answer that would narrow the ranges the most. What an answer does depends on
// what it is, so we take the mean of two cases: it meets all of the other person's wishes about
// that question, or it misses them all.
import ./criteria { perfect }
import ./profiles { Preference, Profile, Requirement, Tally }
import ./scoring { Fit, combine, rate }

// All that one person wishes about one question.
type Stake { question: Size, requirements: Size = 0, weight: Size = 0 }

// Someone whose wishes an answer would be judged by.
pub type Judge { profile: read Profile, stakes: List<Stake> }

pub fn Judge.new(profile: Profile) -> Judge {
  var stakes = Map<Size, Stake>()
  for Requirement { question, .. } in profile.requirements {
    stakes.get_or_insert(question, Stake { question }).requirements += 1
  }

  for Preference { question, weight, .. } in profile.preferences {
    stakes.get_or_insert(question, Stake { question }).weight += weight
  }

  Judge { profile, stakes: stakes.values() }
}

// `settles` is the width that the answer would take off the ranges, added up over the judges.
pub data Finding { question: Size, settles: Int }

// Adds up what each of one person's missing answers would settle, one judge at a time.
pub type Survey {
  pub readonly asked: read Profile,
  // For each question, how much the ranges narrow in both cases together.
  sums: List<Int>,
}

pub fn Survey.new(asked: Profile, question_count: Size) -> Survey {
  claim identical(result.asked, asked)

  Survey { asked, sums: List.filled(question_count, 0) }
}

// Counts the asked person's pair with this judge. It's inline because it runs for every pair.
pub inline fn Survey.add(edit self, judge: Judge) {
  claim identical(@asked, old @asked)

  if judge.stakes.is_empty() { return }
  tally = judge.profile.tally(@asked)
  if tally.is_broken or (tally.open == 0 and tally.unchecked == 0) { return }

  // The asked person's own view of the judge doesn't depend on what they answer.
  own_view = rate(@asked.tally(judge.profile))
  width = pair_width(own_view, tally)
  if width == 0 { return }

  for stake in judge.stakes {
    if @asked.answer_to(stake.question) is not none { continue }
    if_met = pair_width(own_view, suppose(tally, stake, is_met: true))
    if_missed = pair_width(own_view, suppose(tally, stake, is_met: false))
    @sums[stake.question] += 2 * width - if_met - if_missed
  }
}

// Returns none if no answer would narrow any of the judges' ranges. A tie goes to the first
// question.
pub fn Survey.best_question(self) -> Finding? {
  claim if result is some(finding) {
    @asked.answer_to(finding.question) is none and finding.settles > 0
  }

  var best: Finding? = none
  for question, sum in @sums {
    if @asked.answer_to(question) is not none { continue }
    settles = sum.ceil_div(2)
    if settles > (best?.settles else 0) { best = Finding { question, settles } }
  }

  best
}

fn pair_width(own_view: Fit, tally: Tally) -> Int { combine(own_view, rate(tally)).width() }

// The tally as it would be once the stake's question had an answer, as far as its range goes.
fn suppose(tally: Tally, stake: Stake, is_met: Bool) -> Tally {
  Tally {
    is_broken: tally.is_broken or (stake.requirements > 0 and not is_met),
    unchecked: tally.unchecked - stake.requirements,
    weight: tally.weight,
    earned: tally.earned + if is_met { stake.weight * perfect } else { 0 },
    open: tally.open - stake.weight,
    at_best: 0,  // It has no bearing on the range.
  }
}
