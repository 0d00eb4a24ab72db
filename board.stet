// The lists of one side while they're being filled. A viewer is someone who gets a list, and a
// candidate is someone from the other side who may be put on it. Both are known by position.
import ./criteria { Score }

// The fields can only be changed here, so no way of choosing can break the claims below.
pub type Board {
  // A row for each viewer, with a column for each candidate. 0 bars the pair.
  pub readonly scores: List<List<u16>>,
  pub readonly limits: List<Size>,
  // How much less a candidate is worth for each list that they're already on.
  spread: Score,
  // The candidates on each viewer's list, and the viewers who have each candidate on theirs.
  pub readonly lists: List<List<Size>>,
  pub readonly audiences: List<List<Size>>,
}
  claim @lists.size == @scores.size and @audiences.size == @limits.size
  claim every row in @scores { row.size == @limits.size }
  claim every viewer, list in @lists {
    every candidate in list { candidate < @limits.size and @scores[viewer][candidate] > 0 }
  }
  claim every list in @lists { has_no_repeats(list) }
  claim every candidate, audience in @audiences {
    @lists.count(list => list.has(candidate)) == audience.size <= @limits[candidate]
  }
  // The audiences mirror the lists.
  claim every viewer, list in @lists {
    every candidate in list { @audiences[candidate].has(viewer) }
  }
  claim every candidate, audience in @audiences {
    has_no_repeats(audience)
      and every viewer in audience { viewer < @lists.size and @lists[viewer].has(candidate) }
  }

pub data Pick { viewer: Size, candidate: Size, worth: Int }

pub fn Board.new(take scores: List<List<u16>>, take limits: List<Size>, spread: Score) -> Board {
  require every row in scores { row.size == limits.size }
  claim result.scores == old scores and result.limits == old limits
  claim every list in result.lists { list.is_empty() }

  lists = List.filled(scores.size, List<Size>())
  audiences = List.filled(limits.size, List<Size>())
  Board { scores, limits, spread, lists, audiences }
}

pub fn Board.has_room(self, candidate: Size) -> Bool {
  @audiences[candidate].size < @limits[candidate]
}

// The candidate who would be worth the most as the next on a viewer's list. A tie goes to the
// first.
pub fn Board.best_pick(self, viewer: Size) -> Pick? {
  claim if result is some(pick) { pick.viewer == viewer and @can_add(viewer, pick.candidate) }
  claim if result is some(pick) {
    pick.worth == @scores[viewer][pick.candidate] - @spread * @audiences[pick.candidate].size
  }

  claim if result is none { @is_stuck(viewer) }

  // Striking out a copy of the row is cheaper than searching the list for each candidate.
  var row = copy @scores[viewer]
  for at, listed in @lists[viewer] {
    invariant every candidate, score in row {
      score == if @lists[viewer][..at].has(candidate) { 0 } else { @scores[viewer][candidate] }
    }

    row[listed] = 0
  }

  var best: Pick? = none
  for candidate, score in row {
    invariant if best is some(pick) { pick.viewer == viewer and @can_add(viewer, pick.candidate) }
    invariant if best is some(pick) {
      pick.worth == @scores[viewer][pick.candidate] - @spread * @audiences[pick.candidate].size
    }

    if score == 0 or not @has_room(candidate) { continue }
    worth = Int(score) - @spread * @audiences[candidate].size
    if best is some(pick) and pick.worth >= worth { continue }
    best = Pick { viewer, candidate, worth }
  }

  best
}

pub fn Board.add(edit self, viewer: Size, candidate: Size) {
  proved require @can_add(viewer, candidate)
  claim @lists == (old @lists).with_item_at(viewer, old @lists[viewer] + [candidate])
  claim every other, audience in @audiences {
    audience.size == (old @audiences)[other].size + Int(other == candidate)
  }

  @lists[viewer].push(candidate)
  @audiences[candidate].push(viewer)
}

// Empties a list that has at most one name, and returns that name.
pub fn Board.withdraw(edit self, viewer: Size) -> Size? {
  require @lists[viewer].size <= 1
  claim never panics
  claim result == (old @lists)[viewer].first()
  claim @lists == (old @lists).with_item_at(viewer, [])
  claim if result is some(candidate) { @has_room(candidate) }
  claim every candidate, audience in @audiences {
    audience.size == (old @audiences)[candidate].size - Int(result == candidate)
  }

  candidate = try @lists[viewer].pop()
  seat = @audiences[candidate].find(viewer) else panic("the audiences mirror the lists")
  _ = @audiences[candidate].swap_remove(seat)
  candidate
}

pub spec fn Board.can_add(self, viewer: Size, candidate: Int) -> Bool {
  viewer < @lists.size
    and 0 <= candidate < @limits.size
    and @scores[viewer][candidate] > 0
    and @audiences[candidate].size < @limits[candidate]
    and not @lists[viewer].has(candidate)
}

// Whether nobody can be added to the viewer's list.
pub spec fn Board.is_stuck(self, viewer: Size) -> Bool {
  every candidate in 0..@limits.size { not @can_add(viewer, candidate) }
}

// Whether everyone that the viewer could have is at their limit.
pub spec fn Board.is_cornered(self, viewer: Size) -> Bool {
  every candidate in 0..@limits.size { @scores[viewer][candidate] == 0 or not @has_room(candidate) }
}

// Whether no list has a second name, and no empty one could be given a first without a move.
pub spec fn Board.has_first_names(self) -> Bool {
  every viewer, list in @lists { list.size == 1 or (list.size == 0 and @is_cornered(viewer)) }
}

// Whether these lists, one for each viewer, have no barred pair and keep every limit.
pub spec fn is_allowed(lists: [List<Size>], scores: [List<u16>], limits: [Size]) -> Bool {
  lists.size == scores.size
    and (every viewer, list in lists {
      every candidate in list {
        candidate < limits.size
          and candidate < scores[viewer].size
          and scores[viewer][candidate] > 0
      }
    })
    and every candidate, limit in limits { lists.count(list => list.has(candidate)) <= limit }
}

// Whether no lists that are allowed would give more viewers a name than these do.
pub spec fn serves_most(lists: [List<Size>], scores: [List<u16>], limits: [Size]) -> Bool {
  every rival: List<List<Size>> {
    if is_allowed(rival, scores, limits) { served(rival) <= served(lists) }
  }
}

pub spec fn served(lists: [List<Size>]) -> Int { lists.count(list => list.size > 0) }

pub spec fn has_no_repeats(list: [Size]) -> Bool {
  every i in 0..list.size {
    every j in 0..i { list[i] != list[j] }
  }
}
