// A slow model of who goes on which list, written from README.md and NOTES.md. Each viewer
// has a row with a score for each candidate, or none if the pair can't be suggested.

pub data Market { scores: List<List<Int?>>, limits: List<Size>, spread: Int }

// Checks the lists that were built at a length of 1, and those that were built at the given length.
pub fn Market.check(self, firsts: [List<Size>], lists: [List<Size>], length: Size) {
  // However the names were chosen, none is far worse than one that the viewer could still have.
  for viewer, list in lists {
    best = @best_open(lists, viewer) else continue
    expect list.all(name => @scores[viewer][name] is some(score) and best - score <= 10 * @spread)
  }

  // If the first round serves as many as can be served, nobody is moved. Otherwise the moves make
  // up the difference, and cost nobody their only name.
  unmoved = @after_round(List.filled(@scores.size, List<Size>()))
  most = @most_served()
  expect served(firsts) == most
  expect served(unmoved) < most or firsts == unmoved
  expect every viewer, list in firsts { unmoved[viewer].size <= list.size <= 1 }
  expect @after_moves(unmoved).has(copy firsts)

  // The later rounds only add names.
  var expected = firsts.map(list => copy list.first_items(length))
  for _ in 1..length { expected = @after_round(expected) }
  expect lists.map(list => list.sorted()) == expected.map(list => list.sorted())
}

fn served(lists: [List<Size>]) -> Int { lists.count(list => not list.is_empty()) }

// The next turn goes to whoever's best open name scores highest, and a tie to the earlier viewer.
fn Market.after_round(self, before: [List<Size>]) -> List<List<Size>> {
  var lists = copy before
  var waiting = List<Size>.filled_by(before.size, viewer => viewer)
  while waiting.find_min_by(viewer => (-(@best_open(lists, viewer) else -1), viewer)) is some(at) {
    viewer = waiting.remove(at)
    if @pick(lists, viewer) is some(pick) { lists[viewer].push(pick.candidate) }
  }

  lists
}

data Offer { candidate: Size, score: Int, worth: Int }

fn Market.best_open(self, lists: [List<Size>], viewer: Size) -> Int? {
  @open_to(lists, viewer).map(offer => offer.score).max()
}

fn Market.open_to(self, lists: [List<Size>], viewer: Size) -> List<Offer> {
  var offers = List<Offer>()
  for candidate, limit in @limits {
    score = @scores[viewer][candidate] else continue
    appearances = lists.count(list => list.has(candidate))
    if appearances < limit and not lists[viewer].has(candidate) {
      offers.push(Offer { candidate, score, worth: score - @spread * appearances })
    }
  }

  offers
}

fn Market.pick(self, lists: [List<Size>], viewer: Size) -> Offer? {
  best = try @best_open(lists, viewer)
  close = @open_to(lists, viewer).filter(offer => best - offer.score <= 10 * @spread)
  close.sorted_by(offer => -offer.worth).first()
}

// Every way that the empty lists could be filled. The rules leave a choice only where several moves
// are needed, and several chains are equally short.
fn Market.after_moves(self, unmoved: [List<Size>]) -> Set<List<List<Size>>> {
  var outcomes = Set.of([copy unmoved])
  for viewer in 0..unmoved.size {
    if not unmoved[viewer].is_empty() { continue }
    outcomes = Set.of(outcomes.keys().flat_map(lists => @ways_to_fill(lists, viewer)))
  }

  outcomes
}

// The viewer gets the best of the names that take the fewest moves to free.
fn Market.ways_to_fill(self, lists: [List<Size>], viewer: Size) -> List<List<List<Size>>> {
  moves = @moves_to_free(lists)
  names = moves.keys().filter(name => @scores[viewer][name] is not none)
  name = names.min_by(it => (moves[it], -@score(viewer, it), it)) else return [copy lists]
  @ways_to_give(lists, viewer, name, moves)
}

fn Market.ways_to_give(
  self,
  lists: [List<Size>],
  viewer: Size,
  name: Size,
  moves: Map<Size, Int>,
) -> List<List<List<Size>>> {
  holders = List<Size>.filled_by(lists.size, it => it).filter(it => lists[it].has(name))
  var ways = List<List<List<Size>>>()
  if moves[name] == 1 {
    picks = holders.filter_map(holder => (holder, (try @pick(lists, holder)).candidate))
    (mover, next) = picks.min_by(
      ((holder, pick)) => (@score(holder, name) - @score(holder, pick), -holder)
    ) else panic("someone can move")
    ways.push(copy lists)
    ways[0][mover] = [next]
  } else {
    for holder in holders {
      for next, count in moves {
        if count == moves[name] - 1 and @scores[holder][next] is not none {
          ways.append(@ways_to_give(lists, holder, next, moves))
        }
      }
    }
  }

  for edit way in ways { way[viewer] = [name] }
  ways
}

// For each name that someone holds, the fewest moves that would free a spot, if any would.
fn Market.moves_to_free(self, lists: [List<Size>]) -> Map<Size, Int> {
  var moves = Map<Size, Int>()
  for count in 1..=lists.size {
    nearer = moves.keys()
    for holder, list in lists {
      held = list.first() else continue
      if moves.has(held) { continue }
      if @best_open(lists, holder) is not none
          or nearer.any(it => @scores[holder][it] is not none) {
        moves[held] = count
      }
    }

    if moves.size == nearer.size { break }
  }

  moves
}

fn Market.score(self, viewer: Size, name: Size) -> Int {
  @scores[viewer][name] else panic("the pair can't be suggested")
}

// The most viewers who can each have a name. Each search starts afresh, and remembers nothing.
pub fn Market.most_served(self) -> Int {
  var holders = List.filled(@limits.size, List<Size>())
  for viewer in 0..@scores.size {
    var tried = Set<Size>()
    _ = @seat(viewer, edit holders, edit tried)
  }

  holders.sum(viewers => viewers.size)
}

fn Market.seat(self, viewer: Size, edit holders: List<List<Size>>, edit tried: Set<Size>) -> Bool {
  for candidate, limit in @limits {
    if @scores[viewer][candidate] is none or not tried.add(candidate) { continue }
    if holders[candidate].size < limit {
      holders[candidate].push(viewer)
      return true
    }

    for spot in 0..limit {
      if @seat(holders[candidate][spot], edit holders, edit tried) {
        holders[candidate][spot] = viewer
        return true
      }
    }
  }

  false
}
