// Ties the profiles that the pool stores to what each person gave it, so that the claims on Pool
// can be about people's own words. None of this is built into a program.
part of mutualfit

// A person's answers and wishes, by name.
spec data Given {
  answers: List<(Text, Answer)>,  // An answer hides any others to its question that follow it.
  requirements: List<Requirement>,
  preferences: List<Preference>,
}

spec fn given_by(participant: Participant) -> Given {
  Given {
    answers: participant.answers,
    requirements: participant.requirements,
    preferences: participant.preferences,
  }
}

spec fn Given.with_answer(self, question: Str, answer: Answer) -> Given {
  Given { ..self, answers: [(question, answer)] + @answers }
}

spec fn Given.answer_to(self, question: Str) -> Answer? { answer_in(@answers, question) }

spec fn answer_in(answers: [(Text, Answer)], question: Str) -> Answer? {
  at = try answers.find_where(entry => entry.0 == question)
  answers[at].1
}

// Whether this person has given an answer that meets each of the wisher's requirements.
spec fn Given.meets_requirements_of(self, wisher: Given) -> Bool {
  every wish in wisher.requirements {
    @answer_to(wish.question) is some(answer) and wish.want.is_met_by(answer)
  }
}

// Whether the profile has every answer and wish that was given, and no others.
spec fn is_stored(form: Questionnaire, given: Given, profile: Profile) -> Bool {
  are_answers_stored(form, given.answers, profile)
    and are_requirements_stored(form, given.requirements, profile.requirements)
    and are_preferences_stored(form, given.preferences, profile.preferences)
}

spec fn are_answers_stored(
  form: Questionnaire,
  answers: [(Text, Answer)],
  profile: Profile,
) -> Bool {
  every at, question in form.questions() {
    if answer_in(answers, question.name) is some(answer) {
      profile.answer_to(at) is some(value) and form.stores_answer(at, answer, value)
    } else {
      profile.answer_to(at) is none
    }
  }
}

spec fn are_requirements_stored(
  form: Questionnaire,
  wishes: [Requirement],
  stored: [profiles.Requirement],
) -> Bool {
  stored.size == wishes.size and every at, wish in wishes {
    form.find(wish.question) == stored[at].question
      and form.stores_want(stored[at].question, wish.want, stored[at].criterion)
  }
}

spec fn are_preferences_stored(
  form: Questionnaire,
  wishes: [Preference],
  stored: [profiles.Preference],
) -> Bool {
  stored.size == wishes.size and every at, wish in wishes {
    form.find(wish.question) == stored[at].question
      and form.stores_want(stored[at].question, wish.want, stored[at].criterion)
      and stored[at].weight == wish.weight
  }
}

// Whether each answer and wish suits its question, and no question is answered twice.
spec fn is_valid(form: Questionnaire, participant: Participant) -> Bool {
  participant.answers.all_distinct(entry => entry.0)
    and (every entry in participant.answers { form.allows_answer(entry.0, entry.1) })
    and (every wish in participant.requirements { form.allows_want(wish.question, wish.want) })
    and every wish in participant.preferences { form.allows_want(wish.question, wish.want) }
}

proof fn eligible_as_given(pool: Pool, a: Str, b: Str) {
  require pool.is_pair(a, b)

  spec one = pool.members[a]
  spec other = pool.members[b]
  claim pool.meet_each_others_requirements(a, b)
    == (meets_requirements(one.profile, other.profile)
      and meets_requirements(other.profile, one.profile))

  // Once for each person's requirements.
  stored_requirements_agree(pool.form, one, other)
  stored_requirements_agree(pool.form, other, one)
}

proof fn stored_requirements_agree(form: Questionnaire, wisher: Member, other: Member) {
  require is_stored(form, wisher.given, wisher.profile), is_stored(form, other.given, other.profile)
  claim meets_requirements(other.profile, wisher.profile)
    == other.given.meets_requirements_of(wisher.given)

  prove every at, wish in wisher.given.requirements {
    (other.given.answer_to(wish.question) is some(answer) and wish.want.is_met_by(answer))
      == (other.profile.answer_to(wisher.profile.requirements[at].question) is some(value)
        and wisher.profile.requirements[at].criterion.accepts(value))
  } by {
    spec stored = wisher.profile.requirements[at]
    if other.given.answer_to(wish.question) is some(answer)
        and other.profile.answer_to(stored.question) is some(value) {
      questionnaire.storing_keeps_verdict(
        form, stored.question, wish.want, stored.criterion, answer, value,
      )
    }
  }
}
