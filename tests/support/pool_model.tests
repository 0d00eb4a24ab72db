// A slow model of fits, matches, the next question and proposals, which works on the names
// themselves. list_model.tests has the model of the lists.
import mutualfit { Answer, Fit, Participant, Preference, Prompt, Proposal, Refusal, Want }
import ./random_people { colors, question_names }

// What we pretend that one person has answered, for the sake of weighing a question.
pub data Guess { id: Text, question: Text, credit: Int }

pub fn answer_of(person: Participant, question: Str) -> Answer? {
  person.answers.first_where(((name, _)) => name == question).map(((_, answer)) => answer)
}

fn credit(want: Want, answer: Answer) -> Int {
  chose = match answer {
    :choice(color) => Set.of([color])
    :choices(several) => Set.of(several)
    :number(_) => Set<Text>()
  }

  match (want, answer) {
    (:any_of(wanted), _) => 10_000 * Int(wanted.any(color => chose.has(color)))
    (:none_of(wanted), _) => 10_000 * Int(wanted.all(color => not chose.has(color)))
    (:all_of(wanted), _) => 10_000 * wanted.count(color => chose.has(color)) / wanted.size
    (:between(low, high), :number(age)) => 10_000 * Int(low <= age <= high)
    (:near(target, reach), :number(age)) =>
      10_000 * max(0, reach + 1 - (age - target).abs()) / (reach + 1)
    else => panic("a range is only wished of a number")
  }
}

fn known_credit(other: Participant, question: Str, want: Want, guess: Guess?) -> Int? {
  if guess is some(it) and it.id == other.id and it.question == question { return it.credit }
  credit(want, try answer_of(other, question))
}

// Whether each requirement is met, or none if that isn't known.
fn verdicts(wisher: Participant, other: Participant, guess: Guess?) -> List<Bool?> {
  wisher.requirements.map(wish => {
    earned = try known_credit(other, wish.question, wish.want, guess)
    if wish.want is :near(_, _) { earned > 0 } else { earned == 10_000 }
  })
}

// The most that one answer could earn from all of these preferences, which are about one question.
fn most_earned(question: Str, wishes: [Preference]) -> Int {
  if question == "wears" { return 10_000 * wishes.sum(wish => wish.weight) }
  var ages: List<Int> = [0, 5]
  for wish in wishes {
    if wish.want is :between(low, high) { ages.extend([low, high]) }
    if wish.want is :near(target, _) { ages.push(target) }
  }

  answers = if question == "age" {
    ages.filter(age => 0 <= age <= 5).map(age => Answer.number(age))
  } else {
    colors.map(color => Answer.choice(color))
  }

  totals = answers.map(answer => wishes.sum(wish => wish.weight * credit(wish.want, answer)))
  totals.max() else panic("every question has an answer")
}

type Figure = low | score | high

// It counts in halves, so that nothing is rounded before the end.
fn liking(wisher: Participant, other: Participant, guess: Guess?, figure: Figure) -> Int {
  if wisher.preferences.is_empty() { return 10_000 }
  var halves = 0
  for question, wishes in wisher.preferences.group_by(wish => copy wish.question) {
    known =
      wishes.filter_map(wish => wish.weight * try known_credit(other, question, wish.want, guess))
    halves += match figure {
      _ if not known.is_empty() => 2 * known.sum()
      :low => 0
      :score => most_earned(question, wishes)
      :high => 20_000 * wishes.sum(wish => wish.weight)
    }
  }

  halves / (2 * wisher.preferences.sum(wish => wish.weight))
}

fn both_ways(a: Participant, b: Participant, guess: Guess?, figure: Figure) -> Int {
  (x, y) = (liking(a, b, guess, figure), liking(b, a, guess, figure))
  if x == 0 or y == 0 { 0 } else { 2 * x * y / (x + y) }
}

pub fn model_fit(a: Participant, b: Participant, guess: Guess? = none) -> Fit {
  all = verdicts(a, b, guess) + verdicts(b, a, guess)
  if all.has(false) {
    return Fit { standing: :ruled_out, low: 0, score: 0, high: 0 }
  }

  (score, high) = (both_ways(a, b, guess, :score), both_ways(a, b, guess, :high))
  if all.has(none) { return Fit { standing: :unconfirmed, low: 0, score, high } }
  Fit { standing: :eligible, low: both_ways(a, b, guess, :low), score, high }
}

pub fn model_one_way(wisher: Participant, other: Participant) -> Fit {
  all = verdicts(wisher, other, none)
  if all.has(false) {
    return Fit { standing: :ruled_out, low: 0, score: 0, high: 0 }
  }

  (score, high) = (liking(wisher, other, none, :score), liking(wisher, other, none, :high))
  if all.has(none) { return Fit { standing: :unconfirmed, low: 0, score, high } }
  Fit { standing: :eligible, low: liking(wisher, other, none, :low), score, high }
}

// The matches and declines that stand, in the order that they were recorded.
pub data History { matches: List<(Text, Text)> = [], declines: List<(Text, Text)> = [] }

pub fn joins(pair: (Text, Text), a: Str, b: Str) -> Bool {
  (pair.0 == a and pair.1 == b) or (pair.0 == b and pair.1 == a)
}

pub fn History.partners_of(self, id: Str) -> List<Text> {
  @matches
    .filter(((a, b)) => a == id or b == id)
    .map(((a, b)) => if a == id { copy b } else { copy a })
}

fn History.free_places(self, person: Participant) -> Int {
  person.places - @partners_of(person.id).size
}

pub fn History.is_in_play(self, a: Participant, b: Participant) -> Bool {
  a.side != b.side
    and not (@matches + @declines).any(pair => joins(pair, a.id, b.id))
    and @free_places(a) > 0
    and @free_places(b) > 0
}

pub fn History.refusal_to_match(self, a: Participant, b: Participant) -> Refusal? {
  if @matches.any(pair => joins(pair, a.id, b.id)) { return :already_matched(a.id, b.id) }
  if @declines.any(pair => joins(pair, a.id, b.id)) { return :declined(a.id, b.id) }
  if model_fit(a, b).standing != :eligible { return :not_eligible(a.id, b.id) }
  if @free_places(a) == 0 { :full(a.id) } else if @free_places(b) == 0 { :full(b.id) } else { none }
}

fn model_prompts(asked: Participant, people: [Participant], history: History) -> List<Prompt> {
  others = people.filter(other => history.is_in_play(asked, other))
  question_names.filter(question => answer_of(asked, question) is none).map(question => {
    sum = [0, 10_000].sum(credit => {
      guess = Guess { id: asked.id, question, credit }
      others.sum(other => model_fit(asked, other).width() - model_fit(asked, other, guess).width())
    })

    Prompt { id: asked.id, question, settles: (sum + 1) / 2 }
  })
}

// The best question for any of those asked, judged by their pairs with the others. A tie goes to
// the first side, then to whoever was added first, then to the question declared first.
pub fn model_question(asked: [Participant], others: [Participant], history: History) -> Prompt? {
  prompts = by_side(asked).flat_map(person => model_prompts(person, others, history))
  prompts.first_where(it => it.settles > 0 and prompts.all(other => other.settles <= it.settles))
}

pub fn by_side(people: [Participant]) -> List<Participant> {
  people.sorted_by(person => Int(person.side))
}

pub fn model_proposals(people: [Participant], history: History, min_score: Int) -> List<Proposal> {
  var pairs = List<(Participant, Participant, Fit)>(), proposals = List<Proposal>()
  for a in people.filter(person => person.side == :first) {
    for b in people.filter(person => history.is_in_play(a, person)) {
      fit = model_fit(a, b)
      if fit.standing == :eligible and fit.score >= min_score { pairs.push((a, b, fit)) }
    }
  }

  // The sort is stable, so ties stay in the order that people were added.
  for (a, b, fit) in pairs.sorted_by(((_, _, it)) => (-it.score, -it.low)) {
    if proposals.count(it => it.first == a.id) < min(history.free_places(a), a.limit)
        and proposals.count(it => it.second == b.id) < min(history.free_places(b), b.limit) {
      proposals.push(Proposal { first: a.id, second: b.id, fit })
    }
  }

  proposals
}
