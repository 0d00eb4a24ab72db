// Expects a pool to answer as the models do for the same people and history.
import mutualfit { Options, Participant, Pool, Shortlist, Side }
import ./list_model { Market }
import ./pool_model { History, by_side, model_fit, model_one_way, model_proposals, model_question }

pub fn check_pairs(pool: Pool, people: [Participant], history: History = History {}) {
  expect pool.next_question() == model_question(people, people, history)
  for a in people {
    expect pool.next_question_for(a.id) == model_question([a], people, history)
    for b in people.filter(other => other.side != a.side) {
      expect pool.fit(a.id, b.id) == model_fit(a, b)
      expect pool.one_way(a.id, b.id) == model_one_way(a, b)
      expect pool.next_question_between(a.id, b.id) == model_question([a, b], [a, b], history)
    }
  }
}

pub fn check_lists(
  pool: Pool,
  people: [Participant],
  options: Options,
  history: History = History {},
) {
  lists = pool.shortlists(options)
  viewers = by_side(people)
  expect lists.map(list => list.id) == viewers.map(person => person.id)

  for at, list in lists {
    expect list.suggestions.size <= options.length
    expect list.suggestions
      .map(it => {
        (-it.fit.score, -it.fit.low, people.find_where(person => person.id == it.id) else -1)
      })
      .is_sorted()

    for other in people {
      fit = model_fit(viewers[at], other)
      is_allowed = history.is_in_play(viewers[at], other)
        and fit.standing == :eligible
        and fit.score >= options.min_score
      appearances = lists.count(each => each.has(other.id))
      expect appearances <= other.limit
      if list.has(other.id) {
        expect is_allowed
          and list.suggestions.filter(it => it.id == other.id).map(it => it.fit) == [fit]
      } else if is_allowed {
        expect list.suggestions.size == options.length or appearances == other.limit
      }
    }
  }
}

pub fn check_choices(
  pool: Pool,
  people: [Participant],
  options: Options,
  history: History = History {},
) {
  for side in Side.all {
    candidates = people.filter(person => person.side != side)
    scores = people.filter(person => person.side == side).map(viewer => candidates.map(other => {
      fit = model_fit(viewer, other)
      if history.is_in_play(viewer, other)
          and fit.standing == :eligible
          and fit.score >= options.min_score {
        some(Int(fit.score))
      } else {
        none
      }
    }))

    market = Market { scores, limits: candidates.map(it => it.limit), spread: options.spread }
    firsts = pool.shortlists_for(side, Options { ..options, length: 1 })
    lists = pool.shortlists_for(side, options)
    market.check(positions(firsts, candidates), positions(lists, candidates), options.length)
  }

  expect pool.shortlists(options)
    == pool.shortlists_for(:first, options) + pool.shortlists_for(:second, options)
}

fn positions(lists: [Shortlist], candidates: [Participant]) -> List<List<Size>> {
  lists.map(list => list.suggestions.map(suggestion => {
    candidates.find_where(it => it.id == suggestion.id) else panic("not a candidate")
  }))
}

pub fn check_everything(pool: Pool, people: [Participant], options: Options, history: History) {
  for person in people {
    declined = history.declines.filter(((decliner, id)) => {
      decliner == person.id and people.any(other => other.id == id and other.side != person.side)
    })

    expect pool.declines_of(person.id) == declined.map(((_, id)) => id)
    expect pool.partners_of(person.id) == history.partners_of(person.id)
    expect pool.limit_of(person.id) == person.limit and pool.places_of(person.id) == person.places
  }

  check_pairs(pool, people, history)
  check_lists(pool, people, options, history)
  check_choices(pool, people, options, history)

  proposals = pool.proposals(options.min_score)
  expect proposals == model_proposals(people, history, options.min_score)
  var later = copy pool
  for proposal in proposals {
    expect later.add_match(proposal.second, proposal.first) succeeds
  }
}
