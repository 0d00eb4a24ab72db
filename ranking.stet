// Finds one viewer's best pick from their row in order of score. The names that may be picked are
// then together at the top, in tiers of equal score. A tier's best pick is the first of its least
// listed names, so the search for the next can carry on from where the last one stopped.
part ranking_laws

import ./board { Board, Pick, Terms, by_score }

// Names and tiers are kept in 32-bit numbers, since their size decides how many fit in the cache.
pub const most_people = (1 << 32) - 1

// It only stays true of a board while names are added.
pub type Ranking {
  // Those who were open when it was made. The highest score is first, and then the earlier name.
  names: List<u32>,
  // Nobody before this position is open any more.
  top: Size = 0,
  // The names before this position are close to the best open one, and have been put in tiers.
  close: Size = 0,
  tiers: Heap<Tier> = Heap(),
}

// The names at from..to, which have the same score.
type Tier {
  from: u32,
  to: u32,
  score: u16,
  // Its best pick, as of when that was last looked for, and how many lists that name was on.
  at: u32,
  candidate: u32,
  appearances: u32,
  worth: Int,
}

pub fn Ranking.new(board: Board, viewer: Size) -> Ranking {
  proved require viewer < board.lists.size <= most_people, board.limits.size <= most_people
  claim result.describes(board, viewer)

  row = board.scores[viewer]
  var names = List<u32>()
  names.reserve(row.size)
  for candidate in 0..row.size {
    invariant names.size <= candidate and every name in names { name < candidate and row[name] > 0 }
    invariant every later in 0..names.size {
      every earlier in 0..later { names[earlier] < names[later] }
    }

    invariant every each in 0..candidate {
      if board.is_open(viewer, each) { names.has(u32(each)) }
    }

    if board.offer(viewer, candidate, by_score) is not none { names.push(u32(candidate)) }
  }

  names.sort_by_int(name => -Int(row[name]))
  Ranking { names }
}

// Returns what `Board.top_pick` would.
pub fn Ranking.top_pick(edit self, board: Board, viewer: Size) -> Pick? {
  proved require @describes(board, viewer)
  claim @describes(board, viewer) and board.is_top_pick(viewer, result)

  while @top < @names.size {
    if board.offer(viewer, @names[@top], by_score) is some(pick) { return pick }
    @top += 1
  }

  none
}

// Returns what `Board.best_pick` would.
pub fn Ranking.best_pick(edit self, board: Board, viewer: Size) -> Pick? {
  proved require @describes(board, viewer)
  claim @describes(board, viewer) and board.is_best_pick(viewer, result)

  // Nobody is worth more than their score.
  top = try @top_pick(board, viewer)
  if board.spread == 0 or board.audiences[top.candidate].is_empty() { return top }

  floor = board.terms_under(top.worth).floor
  while @close < @names.size and board.scores[viewer][@names[@close]] >= floor {
    decreases @names.size - @close

    @add_tier(board, viewer)
  }

  // The tiers now have every open name that may be picked.
  prove every at in @close..@names.size { not board.is_close(viewer, @names[at]) }
  @best_of_tiers(board, viewer)
}

fn Ranking.add_tier(edit self, board: Board, viewer: Size) {
  proved require @describes(board, viewer),
    @close < @names.size,
    board.is_close(viewer, @names[@close])
  claim @describes(board, viewer) and @names == old @names and @close > old @close

  row = board.scores[viewer]
  (from, candidate) = (@close, @names[@close])
  score = row[candidate]
  var to = from + 1
  while to < @names.size and row[@names[to]] == score { to += 1 }

  tier = Tier {
    from: u32(from),
    to: u32(to),
    score,
    at: u32(from),
    candidate,
    appearances: 0,
    worth: score,
  }

  @tiers.push(tier, comes_before)
  @close = to
}

// A tier's pick can only get worse, so it's brought up to date only when it's in the lead.
fn Ranking.best_of_tiers(edit self, board: Board, viewer: Size) -> Pick? {
  proved require @describes(board, viewer), board.spread > 0
  claim @describes(board, viewer) and @names == old @names and @close == old @close
  claim @is_best_of_close(result, board, viewer)

  loop {
    invariant @describes(board, viewer) and @names == old @names and @close == old @close
    decreases @tiers.items().count(each => not each.is_current(board, viewer))

    proof heap_root_is_minimum(@tiers.items(), comes_before)
    tier = copy try @tiers.peek()
    if tier.is_current(board, viewer) {
      pick = Pick { viewer, candidate: tier.candidate, worth: tier.worth }
      prove every each in @tiers.items() {
        every at in each.from..each.to { is_no_better(@names[at], pick, board) }
      } by {
        tier_is_bounded(each, @names, board, viewer, at)
      }

      return pick
    }

    spec before = @tiers.items()
    if tier.updated(@names, board, viewer) is some(updated) {
      @tiers.replace_first(updated, comes_before)
      prove @tiers.items().has(updated)
    } else {
      @tiers.pop(comes_before)
    }

    prove every each in before { each == tier or @tiers.items().has(each) }
  }
}

fn Tier.is_current(self, board: Board, viewer: Size) -> Bool {
  board.audiences[@candidate].size == @appearances and board.is_free(viewer, @candidate)
}

// The tier with its best pick as it is now, or none if it has no open name.
fn Tier.updated(self, names: [u32], board: Board, viewer: Size) -> Tier? {
  proved require are_ranked(names, board, viewer), @describes(names, board, viewer)
  claim if result is some(tier) {
    tier.from == @from
      and tier.to == @to
      and tier.describes(names, board, viewer)
      and tier.is_current(board, viewer)
  }

  claim if result is none {
    every at in @from..@to { not board.is_open(viewer, names[at]) }
  }

  for at in @at..@to {
    invariant @is_least_listed(names, board, viewer, @appearances, at, @to)

    if board.audiences[names[at]].size == @appearances and board.is_free(viewer, names[at]) {
      return Tier { ..self, at, candidate: names[at] }
    }
  }

  // They're all on more lists now, so one that's on just one more can't be beaten.
  var best: u32? = none, fewest = Int.max_value()
  for at in @from..@to {
    invariant if best is some(it) {
      @from <= it < at
        and board.is_open(viewer, names[it])
        and fewest == board.audiences[names[it]].size
        and @is_least_listed(names, board, viewer, fewest, it, at)
    } else {
      fewest == Int.max_value()
        and every each in @from..at { not board.is_open(viewer, names[each]) }
    }

    appearances = board.audiences[names[at]].size
    if appearances >= fewest or not board.is_free(viewer, names[at]) { continue }
    (best, fewest) = (at, appearances)
    if fewest - 1 == @appearances { break }
  }

  at = try best
  Tier {
    ..self,
    at,
    candidate: names[at],
    appearances: u32(fewest),
    worth: @score - board.spread * fewest,
  }
}

fn comes_before(a: Tier, b: Tier) -> Bool {
  a.worth > b.worth or (a.worth == b.worth and a.candidate < b.candidate)
}
