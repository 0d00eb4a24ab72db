// Ranks pairs from two sides, such as mentors and students, by how well each meets the other's
// wishes. Declare the questions with `Pool.new`, `add` the participants, and ask for `shortlists`.
// Record what comes of them with `add_match` and `decline`, and pair up the rest with `proposals`.

pub module

part sides
part shortlists
part prompts
part matches
part capacity
part in_play
part proposals
part given
part pool_laws
part shortlist_laws
part proposal_laws

import ./allocation { allocate }
import ./best_answers { are_attainable, attains, set_best_credits }
import ./board { has_no_repeats, is_allowed, served }
import ./criteria
import ./ledger { Ledger }
import ./pairing { Grid, Pair, pair_up }
import ./profiles { Profile, meets_requirements }
import ./questionnaire { Questionnaire }
import ./scoring { is_within, mutual_fit, one_way_fit }
import ./uncertainty { Judge, Survey }

// A score is in hundredths of a percent, from 0 to `perfect`.
pub const perfect = criteria.perfect

pub type Score = criteria.Score
pub type Weight = profiles.Weight
pub type Question = questionnaire.Question
pub type Kind = questionnaire.Kind
pub type Answer = questionnaire.Answer
pub type Want = questionnaire.Want
pub type Invalid = questionnaire.Invalid
pub type Reason = questionnaire.Reason
pub type Fit = scoring.Fit
pub type Standing = scoring.Standing

pub type Side = first | second

// A wish that has to be met. It doesn't add to the score.
pub data Requirement { question: Text, want: Want }

pub data Preference { question: Text, want: Want, weight: Weight = 1 }

pub data Participant {
  id: Text,  // It has to be unique across both sides.
  side: Side,
  limit: Size,                         // The most lists that they may appear on.
  places: Size = 1,                    // The most matches that they can have at once.
  answers: List<(Text, Answer)> = [],  // Each begins with the question's name.
  requirements: List<Requirement> = [],
  preferences: List<Preference> = [],
}

pub type IdProblem = unknown(Text) | taken(Text) | same_side(Text, Text)

IdProblem is Shown {
  fn text(self) -> Text {
    match self {
      :unknown(id) => "nobody has the id \"{id}\""
      :taken(id) => "somebody already has the id \"{id}\""
      :same_side(a, b) => "\"{a}\" and \"{b}\" are on the same side"
    }
  }
}

// `given` is what they told the pool, which only the proofs read.
type Member {
  id: Text,
  side: Side,
  limit: Size,
  places: Size,
  profile: Profile,
  given: ProofOnly<Given>,
}

// The questions, the participants of both sides, and what came of their lists. A call that fails
// changes nothing.
pub type Pool { form: Questionnaire, members: Map<Text, Member>, sides: Sides, ledger: Ledger }
  claim @sides.describes(@members.values())
  claim every id, member in @members { member.id == id }
  claim every _, member in @members { is_stored(@form, member.given, member.profile) }
  claim every _, member in @members {
    are_attainable(member.profile.preferences, @form.questions())
  }
  // Nobody has more matches than places, and partners are in the pool, on opposite sides.
  claim every id, member in @members { @ledger.partners.targets_of(id).size <= member.places }
  claim every a: Text, b: Text {
    if @ledger.partners.has(a, b) {
      @members.has(a) and @members.has(b) and @members[a].side != @members[b].side
    }
  }

pub fn Pool.new(questions: [Question]) -> Pool fails Invalid {
  claim succeeds == questionnaire.are_usable(questions)
  claim if succeeds {
    result.form.questions() == questions and result.members.is_empty() and result.ledger.is_empty()
  }

  Pool { form: Questionnaire(questions), members: Map(), sides: Sides {}, ledger: Ledger() }
}

pub fn Pool.add(edit self, participant: Participant) fails IdProblem | Invalid {
  claim succeeds == (not (old @members).has(participant.id) and is_valid(@form, participant))
  claim if succeeds {
    @members.get(participant.id) is some(member)
      and member.side == participant.side
      and member.limit == participant.limit
      and member.places == participant.places
      and identical(member.given, given_by(participant))
  }

  // The newcomer goes last, and nobody else changes.
  claim if succeeds {
    identical(@members.values(), (old @members).values() + [@members[participant.id]])
  }

  claim identical(@form, old @form) and identical(@ledger, old @ledger)
  claim if fails { identical(self, old self) }

  Participant { id, side, limit, places, .. } = participant
  if @members.has(id) { fail IdProblem.taken(id) }
  prove if @ledger.partners.targets_of(id).first() is some(partner) {
    not @ledger.partners.has(id, partner)
  }

  profile = read_profile(@form, participant)
  @sides.add(side, @members.size)
  @members[id] = Member {
    id,
    side,
    limit,
    places,
    profile,
    given: proof_only(given_by(participant)),
  }
}

// Takes someone out, and ends their matches. Declines are kept. To change their wishes, remove them
// and add them again.
pub fn Pool.remove(edit self, id: Str) fails IdProblem {
  claim fails == not (old @members).has(id)

  // Everyone else stays as they were, and in their order.
  claim identical(@members.values(), (old @members).values().filter(member => member.id != id))
  claim if succeeds { @ledger.ends_matches_of(old @ledger, id) }
  claim identical(@ledger.declines, old @ledger.declines)
  claim identical(@form, old @form)
  claim if fails { identical(self, old self) }

  gone = @members.position(id) else fail IdProblem.unknown(id)
  @members.retain((other, _) => other != id)
  prove identical(@members.values(), (old @members).values().filter(member => member.id != id))
  prove identical(@members.values(), (old @members).values().without(gone))
  @sides.remove(gone)
  @ledger.end_matches_of(id)
}

// Records an answer, in place of any earlier one to that question.
pub fn Pool.answer(edit self, id: Str, question: Str, answer: Answer) fails IdProblem | Invalid {
  claim succeeds == ((old @members).has(id) and @form.allows_answer(question, answer))
  claim if succeeds {
    spec was = (old @members)[id]
    @members[id].side == was.side
      and @members[id].limit == was.limit
      and @members[id].places == was.places
      and identical(@members[id].given, was.given.with_answer(question, answer))
  }

  // Nobody else changes, and nor does anyone's position in the order.
  claim @members.keys() == (old @members).keys()
  claim every other, member in old @members { other == id or identical(@members[other], member) }
  claim identical(@form, old @form) and identical(@ledger, old @ledger)
  claim if fails { identical(self, old self) }

  edit member = @members.get(id) else fail IdProblem.unknown(id)
  (position, value) = @form.read_answer(question, answer)
  member.profile.set_answer(position, value)
  member.given = proof_only(member.given.with_answer(question, answer))
}

// How well two people from opposite sides suit each other. Their order doesn't matter.
pub fn Pool.fit(self, a: Str, b: Str) -> Fit fails IdProblem {
  claim succeeds == @is_pair(a, b)
  claim if succeeds {
    (result.standing is :eligible) == @meet_each_others_requirements(a, b)
  }

  claim if succeeds { result.low <= result.score <= result.high }
  claim if succeeds {
    spec weaker = min(@one_way(a, b).score, @one_way(b, a).score)
    weaker <= result.score <= 2 * weaker
  }

  claim if succeeds and result.standing is :ruled_out { result.high == 0 }
  claim if succeeds and result.standing is :unconfirmed { result.low == 0 }

  claim if succeeds {
    result == mutual_fit(@members[a].profile, @members[b].profile)
  }

  @check_pair(a, b)
  proof eligible_as_given(self, a, b)
  mutual_fit(@members[a].profile, @members[b].profile)
}

// One half of `fit`: how well the other meets the wisher's wishes.
pub fn Pool.one_way(self, wisher: Str, other: Str) -> Fit fails IdProblem {
  claim succeeds == @is_pair(wisher, other)
  claim if succeeds {
    scoring.is_weighted_mean(result, @members[wisher].profile, @members[other].profile)
  }

  @check_pair(wisher, other)
  one_way_fit(@members[wisher].profile, @members[other].profile)
}

fn Pool.member(self, id: Str) -> read Member { @members.get(id) else fail IdProblem.unknown(id) }

fn Pool.check_pair(self, a: Str, b: Str) {
  if @member(a).side == @member(b).side { fail IdProblem.same_side(a, b) }
}

fn read_profile(form: Questionnaire, participant: Participant) -> Profile {
  claim succeeds == is_valid(form, participant)
  claim if succeeds { is_stored(form, given_by(participant), result) }
  claim if succeeds { are_attainable(result.preferences, form.questions()) }

  var profile = Profile {}
  for at, (name, answer) in participant.answers {
    invariant are_answers_stored(form, participant.answers[..at], profile)

    (question, value) = form.read_answer(name, answer)
    if profile.answer_to(question) is not none {
      fail Invalid { question: name, reason: :answered_twice }
    }

    profile.set_answer(question, value)
  }

  for wish in participant.requirements {
    (question, criterion) = form.read_want(wish.question, wish.want)
    profile.requirements.push(profiles.Requirement { question, criterion })
  }

  for wish in participant.preferences {
    (question, criterion) = form.read_want(wish.question, wish.want)
    profile.preferences.push(profiles.Preference { question, criterion, weight: wish.weight })
  }

  set_best_credits(edit profile.preferences, form)
  profile
}

// The claims are written in terms of these definitions.

pub spec fn Pool.is_pair(self, a: Str, b: Str) -> Bool {
  @members.has(a) and @members.has(b) and @members[a].side != @members[b].side
}

pub spec fn Pool.meet_each_others_requirements(self, a: Str, b: Str) -> Bool {
  @is_pair(a, b)
    and @members[a].given.meets_requirements_of(@members[b].given)
    and @members[b].given.meets_requirements_of(@members[a].given)
}
