// The lists of one side while they're being filled. A viewer is someone who gets a list, and a
// candidate is someone from the other side who may be put on it. Both are known by position.
// A candidate has as many spots on the lists as their limit, and has room while one is left.
import bitset { BitSet }
import ./criteria { Score }

// The fields can only be changed here, so no way of choosing can break the claims below.
pub type Board {
  // A row for each viewer, with a column for each candidate. 0 bars the pair.
  pub readonly scores: List<List<u16>>,
  pub readonly limits: List<Size>,
  // How much less a candidate is worth for each list that they're already on.
  pub readonly spread: Score,
  // The candidates on each viewer's list, and the viewers who have each candidate on theirs.
  pub readonly lists: List<List<Size>>,
  pub readonly audiences: List<List<Size>>,
  // The lists again, as sets, since a list may be too long to search for each candidate.
  listed: List<BitSet>,
}
  claim @lists.size == @scores.size and @audiences.size == @limits.size
  claim every row in @scores { row.size == @limits.size }
  claim every viewer, list in @lists {
    every candidate in list { candidate < @limits.size and @scores[viewer][candidate] > 0 }
  }
  claim every list in @lists { has_no_repeats(list) }
  claim every candidate, audience in @audiences {
    @lists.count(list => list.has(candidate)) == audience.size <= @limits[candidate]
  }
  // The audiences mirror the lists.
  claim every viewer, list in @lists {
    every candidate in list { @audiences[candidate].has(viewer) }
  }
  claim every candidate, audience in @audiences {
    has_no_repeats(audience)
      and every viewer in audience { viewer < @lists.size and @lists[viewer].has(candidate) }
  }
  claim @listed.size == @lists.size and every viewer, list in @lists {
    every candidate: Size { @listed[viewer].has(candidate) == list.has(candidate) }
  }

// What a viewer goes by in a pick. They pass over anyone who scores less than the floor.
pub data Terms { spread: Score, floor: Floor }

pub type Floor = Int where it >= 1

// On these terms, the best pick is the open name that scores highest, and is worth just its score.
pub const by_score = Terms { spread: 0, floor: 1 }

pub data Pick { viewer: Size, candidate: Size, worth: Int }

// Of two picks that are worth the same, the earlier candidate wins. Any pick beats none.
pub fn Pick.beats(self, rival: Pick?) -> Bool {
  other = rival else return true
  @worth > other.worth or (@worth == other.worth and @candidate < other.candidate)
}

pub fn Board.new(take scores: List<List<u16>>, take limits: List<Size>, spread: Score) -> Board {
  require every row in scores { row.size == limits.size }
  claim result.scores == old scores and result.limits == old limits and result.spread == spread
  claim every list in result.lists { list.is_empty() }

  lists = List.filled(scores.size, List<Size>())
  audiences = List.filled(limits.size, List<Size>())
  listed = List.filled(scores.size, BitSet.new())
  Board { scores, limits, spread, lists, audiences, listed }
}

pub fn Board.has_room(self, candidate: Size) -> Bool {
  @audiences[candidate].size < @limits[candidate]
}

// Whether a candidate has room and isn't on the viewer's list, whatever their score.
pub inline fn Board.is_free(self, viewer: Size, candidate: Size) -> Bool {
  claim result == (@has_room(candidate) and not @lists[viewer].has(candidate))

  @has_room(candidate) and not @listed[viewer].has(candidate)
}

// What a candidate is worth as the next on a viewer's list, or none if they can't be picked.
pub fn Board.offer(self, viewer: Size, candidate: Size, terms: Terms) -> Pick? {
  proved require viewer < @lists.size, candidate < @limits.size
  claim (result is not none) == @can_pick(viewer, candidate, terms)
  claim if result is some(pick) {
    pick.viewer == viewer
      and pick.candidate == candidate
      and pick.worth == @worth(viewer, candidate, terms)
  }

  score = Int(@scores[viewer][candidate])
  if score < terms.floor or not @is_free(viewer, candidate) { return none }

  Pick { viewer, candidate, worth: score - terms.spread * @audiences[candidate].size }
}

// The terms for a viewer whose best open name has this score. The floor keeps the spread from
// outweighing a far better fit.
pub fn Board.terms_under(self, top_score: Int) -> Terms {
  Terms { spread: @spread, floor: max(1, top_score - 10 * @spread) }
}

// The candidate who would be worth the most as the next on a viewer's list, of those who score
// nearly as well as their best open name. A tie goes to the first.
pub fn Board.best_pick(self, viewer: Size) -> Pick? {
  proved require viewer < @lists.size
  claim @is_best_pick(viewer, result)

  @pick_close_to(try @top_pick(viewer))
}

// The viewer's open name that scores highest.
pub fn Board.top_pick(self, viewer: Size) -> Pick? {
  proved require viewer < @lists.size
  claim @is_top_pick(viewer, result)

  @best_pick_among(viewer, by_score, 0, @limits.size)
}

// The best pick of the viewer whose top pick this is.
pub fn Board.pick_close_to(self, top: Pick) -> Pick {
  proved require @is_top_pick(top.viewer, top)
  claim @is_best_pick(top.viewer, result)

  terms = @terms_under(top.worth)
  @best_pick_among(top.viewer, terms, 0, @limits.size) else panic("the top pick is close to itself")
}

// The best pick on these terms, of the candidates in from..to.
pub fn Board.best_pick_among(self, viewer: Size, terms: Terms, from: Size, to: Size) -> Pick? {
  proved require viewer < @lists.size, from <= to <= @limits.size
  claim if result is some(pick) { from <= pick.candidate < to }
  claim @is_offered(viewer, result, terms) and @is_unbeaten(viewer, result, terms, from, to)

  // Nobody is worth more than their score, so most of a row can be passed over on that alone.
  var best: Pick? = none, needed: Int = terms.floor
  row = @scores[viewer][..to]
  for candidate in from..to {
    // It's the best of those that have been read so far.
    invariant @is_offered(viewer, best, terms)
      and @is_unbeaten(viewer, best, terms, from, candidate)
    invariant needed == terms.floor or (best is some(it) and needed <= it.worth + 1)
    invariant if best is some(it) { from <= it.candidate < candidate }

    if row[candidate] < needed { continue }
    if @offer(viewer, candidate, terms) is some(pick) and pick.beats(best) {
      best = pick
      needed = max(needed, pick.worth + 1)
    }
  }

  best
}

pub fn Board.add(edit self, viewer: Size, candidate: Size) {
  proved require @is_open(viewer, candidate)
  claim @lists == (old @lists).with_item_at(viewer, old @lists[viewer] + [candidate])
  claim every other, audience in @audiences {
    audience.size == (old @audiences)[other].size + Int(other == candidate)
  }

  @lists[viewer].push(candidate)
  @listed[viewer].add(candidate)
  @audiences[candidate].push(viewer)
}

// Empties a list that has at most one name, and returns that name.
pub fn Board.withdraw(edit self, viewer: Size) -> Size? {
  require @lists[viewer].size <= 1
  claim never panics
  claim result == (old @lists)[viewer].first()
  claim @lists == (old @lists).with_item_at(viewer, [])
  claim if result is some(candidate) { @has_room(candidate) }
  claim every candidate, audience in @audiences {
    audience.size == (old @audiences)[candidate].size - Int(result == candidate)
  }

  candidate = try @lists[viewer].pop()
  @listed[viewer].remove(candidate)
  at = @audiences[candidate].find(viewer) else panic("the audiences mirror the lists")
  _ = @audiences[candidate].swap_remove(at)
  candidate
}

// Whether the candidate may be suggested to the viewer, isn't on their list and has room.
pub spec fn Board.is_open(self, viewer: Size, candidate: Int) -> Bool {
  viewer < @lists.size
    and 0 <= candidate < @limits.size
    and @scores[viewer][candidate] > 0
    and @audiences[candidate].size < @limits[candidate]
    and not @lists[viewer].has(candidate)
}

pub spec fn Board.can_pick(self, viewer: Size, candidate: Int, terms: Terms) -> Bool {
  @is_open(viewer, candidate) and @scores[viewer][candidate] >= terms.floor
}

pub spec fn Board.worth(self, viewer: Size, candidate: Int, terms: Terms) -> Int {
  @scores[viewer][candidate] - terms.spread * @audiences[candidate].size
}

// Whether the pick, if there is one, is what `offer` gives this viewer on these terms.
pub spec fn Board.is_offered(self, viewer: Size, pick: Pick?, terms: Terms) -> Bool {
  if pick is some(it) {
    it.viewer == viewer
      and @can_pick(viewer, it.candidate, terms)
      and it.worth == @worth(viewer, it.candidate, terms)
  }
}

// Whether nobody in from..to who can be picked is worth more than the pick, or ties and is earlier.
pub spec fn Board.is_unbeaten(
  self,
  viewer: Size,
  pick: Pick?,
  terms: Terms,
  from: Int,
  to: Int,
) -> Bool {
  every candidate in from..to {
    if @can_pick(viewer, candidate, terms) {
      pick is some(it)
        and @worth(viewer, candidate, terms) + Int(candidate < it.candidate) <= it.worth
    }
  }
}

pub spec fn Board.is_top_pick(self, viewer: Size, pick: Pick?) -> Bool {
  @is_offered(viewer, pick, by_score) and @is_unbeaten(viewer, pick, by_score, 0, @limits.size)
}

// Whether the candidate scores at most ten times the spread below each of the viewer's open names.
pub spec fn Board.is_close(self, viewer: Size, candidate: Int) -> Bool {
  every other in 0..@limits.size {
    if @is_open(viewer, other) {
      @scores[viewer][other] - @scores[viewer][candidate] <= 10 * @spread
    }
  }
}

// Whether nobody on a list is far worse than someone who could still be added to it.
pub spec fn Board.has_close_names(self) -> Bool {
  every viewer, list in @lists {
    every candidate in list { @is_close(viewer, candidate) }
  }
}

// Whether the pick is the one that's worth the most of the open names that are close to the best.
pub spec fn Board.is_best_pick(self, viewer: Size, pick: Pick?) -> Bool {
  it = pick else return @is_stuck(viewer)
  terms = Terms { spread: @spread, floor: 1 }
  @is_offered(viewer, it, terms)
    and @is_close(viewer, it.candidate)
    and every candidate in 0..@limits.size {
      if @is_open(viewer, candidate) and @is_close(viewer, candidate) {
        @worth(viewer, candidate, terms) + Int(candidate < it.candidate) <= it.worth
      }
    }
}

// Whether nobody can be added to the viewer's list.
pub spec fn Board.is_stuck(self, viewer: Size) -> Bool {
  every candidate in 0..@limits.size { not @is_open(viewer, candidate) }
}

// Whether everyone that the viewer could have is at their limit.
pub spec fn Board.is_cornered(self, viewer: Size) -> Bool {
  every candidate in 0..@limits.size { @scores[viewer][candidate] == 0 or not @has_room(candidate) }
}

// Whether no list has a second name, and no empty one could be given a first without a move.
pub spec fn Board.has_first_names(self) -> Bool {
  every viewer, list in @lists { list.size == 1 or (list.size == 0 and @is_cornered(viewer)) }
}

// Whether these lists, one for each viewer, have no barred pair and keep every limit.
pub spec fn is_allowed(lists: [List<Size>], scores: [List<u16>], limits: [Size]) -> Bool {
  lists.size == scores.size
    and (every viewer, list in lists {
      every candidate in list {
        candidate < limits.size
          and candidate < scores[viewer].size
          and scores[viewer][candidate] > 0
      }
    })
    and every candidate, limit in limits { lists.count(list => list.has(candidate)) <= limit }
}

// Whether no lists that are allowed would give more viewers a name than these do.
pub spec fn serves_most(lists: [List<Size>], scores: [List<u16>], limits: [Size]) -> Bool {
  every rival: List<List<Size>> {
    if is_allowed(rival, scores, limits) { served(rival) <= served(lists) }
  }
}

pub spec fn served(lists: [List<Size>]) -> Int { lists.count(list => list.size > 0) }

pub spec fn has_no_repeats(list: [Size]) -> Bool {
  every i in 0..list.size {
    every j in 0..i { list[i] != list[j] }
  }
}
