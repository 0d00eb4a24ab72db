// Names the question to ask next. Each call counts only the pairs that are in play, and returns
// none if no answer would narrow any of their ranges.
part of mutualfit

// Ask the participant with this id this question. `settles` estimates how much width the answer
// will take off the ranges, in the units of a Score and added up over the pairs that were
// considered.
pub data Prompt { id: Text, question: Text, settles: Int }

// The best question to ask anyone, over all pairs.
pub fn Pool.next_question(self) -> Prompt? {
  claim if result is some(prompt) { @is_worth_asking(prompt) }

  (firsts, seconds) = (@available_on(:first), @available_on(:second))
  better(@best_prompt_among(firsts.people, seconds), @best_prompt_among(seconds.people, firsts))
}

// The best question to ask one participant, over all of their pairs.
pub fn Pool.next_question_for(self, id: Str) -> Prompt? fails IdProblem {
  claim succeeds == @members.has(id)
  claim if succeeds and result is some(prompt) { prompt.id == id and @is_worth_asking(prompt) }

  asked = @member(id)
  var survey = @survey_of(asked)
  for other in @people_on(asked.side.other()) {
    if are_in_play(asked, other, @ledger) { survey.add(Judge(other.profile)) }
  }

  @prompt(asked, survey)
}

// The best question to ask either of two people, about just their own fit.
pub fn Pool.next_question_between(self, a: Str, b: Str) -> Prompt? fails IdProblem {
  claim succeeds == @is_pair(a, b)
  claim if succeeds and result is some(prompt) {
    (prompt.id == a or prompt.id == b) and @is_worth_asking(prompt) and @is_in_play(a, b)
  }

  @check_pair(a, b)
  if not are_in_play(@members[a], @members[b], @ledger) { return none }
  for_a = @prompt_about(@members[a], @members[b])
  for_b = @prompt_about(@members[b], @members[a])
  if @members[a].side is :first { better(for_a, for_b) } else { better(for_b, for_a) }
}

// The best question to ask any of these people, over their pairs with the others.
fn Pool.best_prompt_among(self, people: [read Member], others: Available) -> Prompt? {
  proved require every member in people {
    @members.has(member.id) and identical(@members[member.id], member)
  }

  claim if result is some(prompt) { @is_worth_asking(prompt) }

  judges = others.people.map(other => Judge(other.profile))
  var best: Prompt? = none
  for member in people {
    var survey = @survey_of(member)
    for at, in_play in others.lineup.in_play_with(member, @ledger) {
      if in_play { survey.add(judges[at]) }
    }

    best = better(best, @prompt(member, survey))
  }

  best
}

// The best question to ask someone about just their fit with the other.
fn Pool.prompt_about(self, asked: Member, other: Member) -> Prompt? {
  proved require @members.has(asked.id), identical(@members[asked.id], asked)
  claim if result is some(prompt) { prompt.id == asked.id and @is_worth_asking(prompt) }

  var survey = @survey_of(asked)
  survey.add(Judge(other.profile))
  @prompt(asked, survey)
}

fn Pool.survey_of(self, asked: Member) -> Survey { Survey(asked.profile, @form.indexed.size) }

fn Pool.prompt(self, asked: Member, survey: Survey) -> Prompt? {
  proved require @members.has(asked.id), identical(@members[asked.id], asked)
  proved require identical(survey.asked, asked.profile)
  claim if result is some(prompt) { prompt.id == asked.id and @is_worth_asking(prompt) }

  finding = try survey.best_question()
  Prompt {
    id: asked.id,
    question: @form.indexed[finding.question].declared.name,
    settles: finding.settles,
  }
}

// A tie goes to the earlier one.
fn better(take earlier: Prompt?, take later: Prompt?) -> Prompt? {
  if (later?.settles else 0) > (earlier?.settles else 0) { later } else { earlier }
}

// Whether it asks someone in the pool a declared question that they haven't answered.
pub spec fn Pool.is_worth_asking(self, prompt: Prompt) -> Bool {
  @members.has(prompt.id)
    and @form.find(prompt.question) is not none
    and not @has_answered(prompt.id, prompt.question)
    and prompt.settles > 0
}
