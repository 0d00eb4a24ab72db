// A slow model of how the places on the lists are shared out, written from NOTES.md. Each viewer
// has a row with a score for each candidate, or none if the pair can't be suggested.

pub data Market { scores: List<List<Int?>>, limits: List<Size>, spread: Int }

// Checks the lists that were built at a length of 1, and those that were built at the given length.
pub fn Market.check(self, firsts: [List<Size>], lists: [List<Size>], length: Size) {
  // However the names were chosen, none is far worse than one that the viewer could still have.
  for viewer, list in lists {
    best = @best_open(lists, viewer) else continue
    expect list.all(name => @scores[viewer][name] is some(score) and best - score <= 10 * @spread)
  }

  // If the first round serves as many as can be served, nobody is moved. Otherwise the moves make
  // up the difference, and cost nobody their only name.
  unmoved = @after_round(List.filled(@scores.size, List<Size>()))
  most = @most_served()
  expect served(firsts) == most
  expect served(unmoved) < most or firsts == unmoved
  expect every viewer, list in firsts { unmoved[viewer].size <= list.size <= 1 }

  // The later rounds only add names.
  var expected = firsts.map(list => copy list.first_items(length))
  for _ in 1..length { expected = @after_round(expected) }
  expect lists.map(list => list.sorted()) == expected.map(list => list.sorted())
}

fn served(lists: [List<Size>]) -> Int { lists.count(list => not list.is_empty()) }

// The next turn goes to whoever's best open name scores highest, and a tie to the earlier viewer.
fn Market.after_round(self, before: [List<Size>]) -> List<List<Size>> {
  var lists = copy before
  var waiting = List<Size>.filled_by(before.size, viewer => viewer)
  while waiting.find_min_by(viewer => (-(@best_open(lists, viewer) else -1), viewer)) is some(at) {
    viewer = waiting.remove(at)
    if @pick(lists, viewer) is some(pick) { lists[viewer].push(pick.candidate) }
  }

  lists
}

data Offer { candidate: Size, score: Int, worth: Int }

fn Market.best_open(self, lists: [List<Size>], viewer: Size) -> Int? {
  @open_to(lists, viewer).map(offer => offer.score).max()
}

fn Market.open_to(self, lists: [List<Size>], viewer: Size) -> List<Offer> {
  var offers = List<Offer>()
  for candidate, limit in @limits {
    score = @scores[viewer][candidate] else continue
    appearances = lists.count(list => list.has(candidate))
    if appearances < limit and not lists[viewer].has(candidate) {
      offers.push(Offer { candidate, score, worth: score - @spread * appearances })
    }
  }

  offers
}

fn Market.pick(self, lists: [List<Size>], viewer: Size) -> Offer? {
  best = try @best_open(lists, viewer)
  close = @open_to(lists, viewer).filter(offer => best - offer.score <= 10 * @spread)
  close.sorted_by(offer => -offer.worth).first()
}

// The most viewers who can each have a name. Each search starts afresh, and remembers nothing.
pub fn Market.most_served(self) -> Int {
  var holders = List.filled(@limits.size, List<Size>())
  for viewer in 0..@scores.size {
    var tried = Set<Size>()
    _ = @seat(viewer, edit holders, edit tried)
  }

  holders.sum(viewers => viewers.size)
}

fn Market.seat(self, viewer: Size, edit holders: List<List<Size>>, edit tried: Set<Size>) -> Bool {
  for candidate, limit in @limits {
    if @scores[viewer][candidate] is none or not tried.add(candidate) { continue }
    if holders[candidate].size < limit {
      holders[candidate].push(viewer)
      return true
    }

    for place in 0..limit {
      if @seat(holders[candidate][place], edit holders, edit tried) {
        holders[candidate][place] = viewer
        return true
      }
    }
  }

  false
}
