// Compares the package, as a user sees it, with a slow model that works on the names themselves.
import mutualfit {
  Answer, Fit, IdProblem, Options, Participant, Pool, Preference, Prompt, Proposal, Question,
  Refusal, Requirement, Shortlist, Side, TooFewPlaces, Want,
}
import random { Rng }
import ./support/list_model { Market }

const colors: List<Text> = ["red", "green", "blue"]
const question_names: List<Text> = ["favorite", "wears", "age"]

fn pool_of(people: [Participant]) -> Pool {
  var pool = Pool([
    Question { name: "favorite", kind: :pick_one(colors) },
    Question { name: "wears", kind: :pick_many(colors) },
    Question { name: "age", kind: :number(0, 5) },
  ])

  for person in people { pool.add(person) }
  pool
}

// Random participants.

fn some_colors(edit rng: Rng, count: Int) -> List<Text> {
  var shuffled = copy colors
  rng.shuffle(edit shuffled)
  copy shuffled[..count]
}

fn random_answer(edit rng: Rng, question: Str) -> Answer {
  match question {
    "favorite" => :choice(colors[rng.below(3)])
    "wears" => :choices(some_colors(edit rng, rng.below(4)))
    else => :number(rng.below(6))
  }
}

fn random_want(edit rng: Rng, question: Str) -> Want {
  if question == "age" {
    (age, span) = (rng.below(10) - 2, rng.below(5))
    return if rng.below(2) == 0 { :between(age, age + span) } else { :near(age, span) }
  }

  count = 1 + rng.below(2)
  match rng.below(3) {
    0 => :any_of(some_colors(edit rng, count))
    1 => :none_of(some_colors(edit rng, count))
    else => :all_of(some_colors(edit rng, if question == "wears" { count } else { 1 }))
  }
}

fn random_person(edit rng: Rng, id: Str) -> Participant {
  var person = Participant { id, side: Side.all[rng.below(2)], limit: rng.below(4) }
  for question in question_names {
    if rng.below(3) > 0 {
      person.answers.push((question, random_answer(edit rng, question)))
    }

    while rng.below(7) == 0 {
      person.requirements.push(Requirement { question, want: random_want(edit rng, question) })
    }

    while rng.below(2) == 0 {
      want = random_want(edit rng, question)
      person.preferences.push(Preference { question, want, weight: 1 + rng.below(9) })
    }
  }

  // Nothing may depend on these being in the questionnaire's order.
  rng.shuffle(edit person.answers)
  rng.shuffle(edit person.requirements)
  rng.shuffle(edit person.preferences)
  person
}

// The ids are shuffled, so that an order by id isn't taken for the order they were added in.
fn random_people(edit rng: Rng) -> List<Participant> {
  var people = List.filled_by(2 + rng.below(7), n => random_person(edit rng, "p{n}"))
  rng.shuffle(edit people)
  people
}

fn random_options(edit rng: Rng) -> Options {
  Options { length: rng.below(4), min_score: 2500 * rng.below(3), spread: rng.below(3000) }
}

// The model.

// What we pretend that one person has answered, for the sake of weighing a question.
data Guess { id: Text, question: Text, credit: Int }

fn answer_of(person: Participant, question: Str) -> Answer? {
  person.answers.first_where(((name, _)) => name == question).map(((_, answer)) => answer)
}

fn credit(want: Want, answer: Answer) -> Int {
  chose = match answer {
    :choice(color) => Set.of([color])
    :choices(several) => Set.of(several)
    :number(_) => Set<Text>()
  }

  match (want, answer) {
    (:any_of(wanted), _) => 10_000 * Int(wanted.any(color => chose.has(color)))
    (:none_of(wanted), _) => 10_000 * Int(wanted.all(color => not chose.has(color)))
    (:all_of(wanted), _) => 10_000 * wanted.count(color => chose.has(color)) / wanted.size
    (:between(low, high), :number(age)) => 10_000 * Int(low <= age <= high)
    (:near(target, reach), :number(age)) =>
      10_000 * max(0, reach + 1 - (age - target).abs()) / (reach + 1)
    else => panic("a range is only wished of a number")
  }
}

fn known_credit(other: Participant, question: Str, want: Want, guess: Guess?) -> Int? {
  if guess is some(it) and it.id == other.id and it.question == question { return it.credit }
  credit(want, try answer_of(other, question))
}

// Whether each requirement is met, or none if that isn't known.
fn verdicts(wisher: Participant, other: Participant, guess: Guess?) -> List<Bool?> {
  wisher.requirements.map(wish => {
    earned = try known_credit(other, wish.question, wish.want, guess)
    if wish.want is :near(_, _) { earned > 0 } else { earned == 10_000 }
  })
}

// The most that one answer could earn from all of these preferences, which are about one question.
fn most_earned(question: Str, wishes: [Preference]) -> Int {
  if question == "wears" { return 10_000 * wishes.sum(wish => wish.weight) }
  var ages: List<Int> = [0, 5]
  for wish in wishes {
    if wish.want is :between(low, high) { ages.extend([low, high]) }
    if wish.want is :near(target, _) { ages.push(target) }
  }

  answers = if question == "age" {
    ages.filter(age => 0 <= age <= 5).map(age => Answer.number(age))
  } else {
    colors.map(color => Answer.choice(color))
  }

  totals = answers.map(answer => wishes.sum(wish => wish.weight * credit(wish.want, answer)))
  totals.max() else panic("every question has an answer")
}

type Figure = low | score | high

// It counts in halves, so that nothing is rounded before the end.
fn liking(wisher: Participant, other: Participant, guess: Guess?, figure: Figure) -> Int {
  if wisher.preferences.is_empty() { return 10_000 }
  var halves = 0
  for question, wishes in wisher.preferences.group_by(wish => copy wish.question) {
    known =
      wishes.filter_map(wish => wish.weight * try known_credit(other, question, wish.want, guess))
    halves += match figure {
      _ if not known.is_empty() => 2 * known.sum()
      :low => 0
      :score => most_earned(question, wishes)
      :high => 20_000 * wishes.sum(wish => wish.weight)
    }
  }

  halves / (2 * wisher.preferences.sum(wish => wish.weight))
}

fn both_ways(a: Participant, b: Participant, guess: Guess?, figure: Figure) -> Int {
  (x, y) = (liking(a, b, guess, figure), liking(b, a, guess, figure))
  if x == 0 or y == 0 { 0 } else { 2 * x * y / (x + y) }
}

fn model_fit(a: Participant, b: Participant, guess: Guess? = none) -> Fit {
  all = verdicts(a, b, guess) + verdicts(b, a, guess)
  if all.has(false) {
    return Fit { standing: :ruled_out, low: 0, score: 0, high: 0 }
  }

  (score, high) = (both_ways(a, b, guess, :score), both_ways(a, b, guess, :high))
  if all.has(none) { return Fit { standing: :unconfirmed, low: 0, score, high } }
  Fit { standing: :eligible, low: both_ways(a, b, guess, :low), score, high }
}

fn model_one_way(wisher: Participant, other: Participant) -> Fit {
  all = verdicts(wisher, other, none)
  if all.has(false) {
    return Fit { standing: :ruled_out, low: 0, score: 0, high: 0 }
  }

  (score, high) = (liking(wisher, other, none, :score), liking(wisher, other, none, :high))
  if all.has(none) { return Fit { standing: :unconfirmed, low: 0, score, high } }
  Fit { standing: :eligible, low: liking(wisher, other, none, :low), score, high }
}

// The matches and declines that stand, in the order that they were recorded.
data History { matches: List<(Text, Text)> = [], declines: List<(Text, Text)> = [] }

fn joins(pair: (Text, Text), a: Str, b: Str) -> Bool {
  (pair.0 == a and pair.1 == b) or (pair.0 == b and pair.1 == a)
}

fn History.partners_of(self, id: Str) -> List<Text> {
  @matches
    .filter(((a, b)) => a == id or b == id)
    .map(((a, b)) => if a == id { copy b } else { copy a })
}

fn History.free_places(self, person: Participant) -> Int {
  person.places - @partners_of(person.id).size
}

fn History.is_in_play(self, a: Participant, b: Participant) -> Bool {
  a.side != b.side
    and not (@matches + @declines).any(pair => joins(pair, a.id, b.id))
    and @free_places(a) > 0
    and @free_places(b) > 0
}

fn History.refusal_to_match(self, a: Participant, b: Participant) -> Refusal? {
  if @matches.any(pair => joins(pair, a.id, b.id)) { return :already_matched(a.id, b.id) }
  if @declines.any(pair => joins(pair, a.id, b.id)) { return :declined(a.id, b.id) }
  if model_fit(a, b).standing != :eligible { return :not_eligible(a.id, b.id) }
  if @free_places(a) == 0 { :full(a.id) } else if @free_places(b) == 0 { :full(b.id) } else { none }
}

fn model_prompts(asked: Participant, people: [Participant], history: History) -> List<Prompt> {
  others = people.filter(other => history.is_in_play(asked, other))
  question_names.filter(question => answer_of(asked, question) is none).map(question => {
    sum = [0, 10_000].sum(credit => {
      guess = Guess { id: asked.id, question, credit }
      others.sum(other => model_fit(asked, other).width() - model_fit(asked, other, guess).width())
    })

    Prompt { id: asked.id, question, settles: (sum + 1) / 2 }
  })
}

// The best question for any of those asked, judged by their pairs with the others. A tie goes to
// the first side, then to whoever was added first, then to the question declared first.
fn model_question(asked: [Participant], others: [Participant], history: History) -> Prompt? {
  prompts = by_side(asked).flat_map(person => model_prompts(person, others, history))
  prompts.first_where(it => it.settles > 0 and prompts.all(other => other.settles <= it.settles))
}

fn by_side(people: [Participant]) -> List<Participant> {
  people.sorted_by(person => Int(person.side))
}

fn model_proposals(people: [Participant], history: History, min_score: Int) -> List<Proposal> {
  var pairs = List<(Participant, Participant, Fit)>(), proposals = List<Proposal>()
  for a in people.filter(person => person.side == :first) {
    for b in people.filter(person => history.is_in_play(a, person)) {
      fit = model_fit(a, b)
      if fit.standing == :eligible and fit.score >= min_score { pairs.push((a, b, fit)) }
    }
  }

  // The sort is stable, so ties stay in the order that people were added.
  for (a, b, fit) in pairs.sorted_by(((_, _, it)) => (-it.score, -it.low)) {
    if proposals.count(it => it.first == a.id) < min(history.free_places(a), a.limit)
        and proposals.count(it => it.second == b.id) < min(history.free_places(b), b.limit) {
      proposals.push(Proposal { first: a.id, second: b.id, fit })
    }
  }

  proposals
}

// The comparisons.

test "every pair's fit and next question are the model's" (seed: u64) {
  var rng = random.new(seed)
  people = random_people(edit rng)
  check_pairs(pool_of(people), people)
}

fn check_pairs(pool: Pool, people: [Participant], history: History = History {}) {
  expect pool.next_question() == model_question(people, people, history)
  for a in people {
    expect pool.next_question_for(a.id) == model_question([a], people, history)
    for b in people.filter(other => other.side != a.side) {
      expect pool.fit(a.id, b.id) == model_fit(a, b)
      expect pool.one_way(a.id, b.id) == model_one_way(a, b)
      expect pool.next_question_between(a.id, b.id) == model_question([a, b], [a, b], history)
    }
  }
}

test "everyone gets a list that's allowed, in order and as full as it can be" (seed: u64) {
  var rng = random.new(seed)
  people = random_people(edit rng)
  check_lists(pool_of(people), people, random_options(edit rng))
}

fn check_lists(pool: Pool, people: [Participant], options: Options, history: History = History {}) {
  lists = pool.shortlists(options)
  viewers = by_side(people)
  expect lists.map(list => list.id) == viewers.map(person => person.id)

  for at, list in lists {
    expect list.suggestions.size <= options.length
    expect list.suggestions
      .map(it => {
        (-it.fit.score, -it.fit.low, people.find_where(person => person.id == it.id) else -1)
      })
      .is_sorted()

    for other in people {
      fit = model_fit(viewers[at], other)
      is_allowed = history.is_in_play(viewers[at], other)
        and fit.standing == :eligible
        and fit.score >= options.min_score
      appearances = lists.count(each => each.has(other.id))
      expect appearances <= other.limit
      if list.has(other.id) {
        expect is_allowed
          and list.suggestions.filter(it => it.id == other.id).map(it => it.fit) == [fit]
      } else if is_allowed {
        expect list.suggestions.size == options.length or appearances == other.limit
      }
    }
  }
}

test "each side's lists have the names that the model chooses" (seed: u64) {
  var rng = random.new(seed)
  people = random_people(edit rng)
  check_choices(pool_of(people), people, random_options(edit rng))
}

fn check_choices(
  pool: Pool,
  people: [Participant],
  options: Options,
  history: History = History {},
) {
  for side in Side.all {
    candidates = people.filter(person => person.side != side)
    scores = people.filter(person => person.side == side).map(viewer => candidates.map(other => {
      fit = model_fit(viewer, other)
      if history.is_in_play(viewer, other)
          and fit.standing == :eligible
          and fit.score >= options.min_score {
        some(Int(fit.score))
      } else {
        none
      }
    }))

    market = Market { scores, limits: candidates.map(it => it.limit), spread: options.spread }
    firsts = pool.shortlists_for(side, Options { ..options, length: 1 })
    lists = pool.shortlists_for(side, options)
    market.check(positions(firsts, candidates), positions(lists, candidates), options.length)
  }

  expect pool.shortlists(options)
    == pool.shortlists_for(:first, options) + pool.shortlists_for(:second, options)
}

fn positions(lists: [Shortlist], candidates: [Participant]) -> List<List<Size>> {
  lists.map(list => list.suggestions.map(suggestion => {
    candidates.find_where(it => it.id == suggestion.id) else panic("not a candidate")
  }))
}

test "a larger pool with long lists agrees with the model" {
  var rng = random.new(1)
  people =
    List.filled_by(60, n => Participant { ..random_person(edit rng, "p{n}"), limit: rng.below(20) })
  pool = pool_of(people)
  options = Options { length: 12 }
  expect pool.shortlists(options).any(list => list.suggestions.size == 12)
  check_pairs(pool, people)
  check_lists(pool, people, options)
  check_choices(pool, people, options)
}

type Step = add | remove | answer

test "the pool follows the model as people come, go and change their answers" (seed: u64) {
  var rng = random.new(seed)
  var people = random_people(edit rng)
  var pool = pool_of(people)
  for _ in 0..8 {
    id = "p{rng.below(8)}"
    found = people.find_where(person => person.id == id)
    match Step.all[rng.below(3)] {
      :add => {
        person = random_person(edit rng, id)
        if found is none {
          pool.add(person)
          people.push(person)
        } else {
          expect pool.add(person) fails IdProblem.taken(id)
        }
      }
      :remove => if found is some(at) {
        pool.remove(id)
        _ = people.remove(at)
      } else {
        expect pool.remove(id) fails IdProblem.unknown(id)
      }
      :answer => {
        question = question_names[rng.below(3)]
        answer = random_answer(edit rng, question)
        if found is some(at) {
          pool.answer(id, question, answer)
          people[at].answers.retain(((name, _)) => name != question)
          people[at].answers.push((question, answer))
        } else {
          expect pool.answer(id, question, answer) fails IdProblem.unknown(id)
        }
      }
    }

    options = random_options(edit rng)
    check_pairs(pool, people)
    check_lists(pool, people, options)
    check_choices(pool, people, options)
  }
}

type Outcome = add_match | end_match | decline | withdraw_decline

// Makes the call on the pool, and does the same to the history. The ids are good.
fn record(
  edit pool: Pool,
  edit history: History,
  outcome: Outcome,
  a: Participant,
  b: Participant,
) {
  pair = (copy a.id, copy b.id)
  match outcome {
    :add_match => if history.refusal_to_match(a, b) is some(expected) {
      expect pool.add_match(a.id, b.id) fails Refusal(given) and given == expected
    } else {
      pool.add_match(a.id, b.id)
      history.matches.push(pair)
    }
    :end_match => if history.matches.find_where(it => joins(it, a.id, b.id)) is some(at) {
      pool.end_match(a.id, b.id)
      _ = history.matches.remove(at)
    } else {
      expect pool.end_match(a.id, b.id) fails Refusal.not_matched(a.id, b.id)
    }
    :decline => {
      pool.decline(a.id, b.id)
      history.matches.retain(it => not joins(it, a.id, b.id))
      history.declines.push_unique(pair)
    }
    :withdraw_decline => if history.declines.find(pair) is some(at) {
      pool.withdraw_decline(a.id, b.id)
      _ = history.declines.remove(at)
    } else {
      expect pool.withdraw_decline(a.id, b.id) fails Refusal.not_declined(a.id, b.id)
    }
  }
}

fn record_random_outcome(
  edit rng: Rng,
  edit pool: Pool,
  edit history: History,
  people: [Participant],
) {
  a = rng.choice(people) else return
  others = people.filter(other => other.side != a.side)
  b = rng.choice(others) else return

  // Many matches are refused, so they're tried most often.
  outcome = if rng.below(3) == 0 { Outcome.add_match } else { Outcome.all[rng.below(4)] }
  record(edit pool, edit history, outcome, a, b)
}

fn check_everything(pool: Pool, people: [Participant], options: Options, history: History) {
  for person in people {
    declined = history.declines.filter(((decliner, id)) => {
      decliner == person.id and people.any(other => other.id == id and other.side != person.side)
    })

    expect pool.declines_of(person.id) == declined.map(((_, id)) => id)
    expect pool.partners_of(person.id) == history.partners_of(person.id)
    expect pool.limit_of(person.id) == person.limit and pool.places_of(person.id) == person.places
  }

  check_pairs(pool, people, history)
  check_lists(pool, people, options, history)
  check_choices(pool, people, options, history)

  proposals = pool.proposals(options.min_score)
  expect proposals == model_proposals(people, history, options.min_score)
  var later = copy pool
  for proposal in proposals {
    expect later.add_match(proposal.second, proposal.first) succeeds
  }
}

test "the pool follows the model as people match, decline, leave and come back" (seed: u64) {
  var rng = random.new(seed)
  var people = random_people(edit rng).map(person => Participant { ..person, places: rng.below(4) })
  var pool = pool_of(people), history = History {}
  for _ in 0..6 {
    for _ in 0..5 {
      record_random_outcome(edit rng, edit pool, edit history, people)
    }

    check_everything(pool, people, random_options(edit rng), history)

    // Whoever comes back may be on the other side.
    id = "p{rng.below(8)}"
    if people.find_where(person => person.id == id) is some(at) {
      pool.remove(id)
      _ = people.remove(at)
      history.matches.retain(((a, b)) => a != id and b != id)
    }

    if rng.below(4) > 0 {
      person = Participant { ..random_person(edit rng, id), places: rng.below(4) }
      pool.add(person)
      people.push(person)
    }
  }
}

// Sets a random limit or number of places in the pool, and does the same to the person.
fn change_random_number(
  edit rng: Rng,
  edit pool: Pool,
  edit person: Participant,
  history: History,
) {
  (id, number) = (copy person.id, rng.below(4))
  matches = history.partners_of(id).size
  if rng.below(3) == 0 {
    pool.set_limit(id, number)
    person.limit = number
  } else if number < matches {
    expect pool.set_places(id, number) fails TooFewPlaces { id, matches }
  } else {
    pool.set_places(id, number)
    person.places = number
  }
}

test "the pool follows the model as limits and places change between matches" (seed: u64) {
  var rng = random.new(seed)
  var people = random_people(edit rng)
  var pool = pool_of(people), history = History {}
  for _ in 0..6 {
    for _ in 0..5 {
      record_random_outcome(edit rng, edit pool, edit history, people)
      at = rng.below(people.size)
      change_random_number(edit rng, edit pool, edit people[at], history)
    }

    check_everything(pool, people, random_options(edit rng), history)
  }
}

test "a larger pool with many matches and declines agrees with the model" {
  var rng = random.new(1)
  people = List.filled_by(140, n => Participant {
    ..random_person(edit rng, "p{n}"),
    places: rng.below(5),
  })

  var pool = pool_of(people), history = History {}
  for _ in 0..250 {
    record_random_outcome(edit rng, edit pool, edit history, people)
  }

  expect history.matches.size > 20 and history.declines.size > 20
  check_everything(pool, people, Options { length: 2 }, history)
}

test "as the answers come in, each range closes in on the final score" (seed: u64) {
  var rng = random.new(seed)
  people = random_people(edit rng)
  var pool = pool_of(people)
  for asked in people {
    for question in question_names.filter(name => answer_of(asked, name) is none) {
      before = copy pool
      pool.answer(asked.id, question, random_answer(edit rng, question))
      for other in people.filter(person => person.side != asked.side) {
        (was, now) = (before.fit(asked.id, other.id), pool.fit(asked.id, other.id))
        expect was.low <= now.low <= now.score <= now.high <= was.high
      }
    }
  }

  expect pool.next_question() is none
  expect people.all(a => people.all(b => a.side == b.side or pool.fit(a.id, b.id).width() == 0))
}
