// Builds everyone's list: scores the pairs, chooses who goes on each, and puts the names back.
part of mutualfit

pub data Options {
  // The most names on one list.
  length: Size = 5,
  // Pairs that score less aren't suggested. The default leaves out only those that score 0.
  min_score: Score = 1,
  // In choosing a name, each list that it's already on counts this much against its score. The
  // choice is only among the open names that score at most ten times this below the best open one.
  spread: Score = 200,
}

pub data Suggestion { id: Text, fit: Fit }

// The list of the participant with this id, with the highest score first.
pub data Shortlist { id: Text, suggestions: List<Suggestion> }

pub fn Shortlist.has(self, id: Str) -> Bool { @suggestions.any(suggestion => suggestion.id == id) }

// A list for everyone: the first side and then the second, each in the order they were added. Only
// pairs in play are suggested, so a full person's list is empty.
pub fn Pool.shortlists(self, options: Options = Options {}) -> List<Shortlist> {
  claim every list in result {
    every suggestion in list.suggestions { @is_sound(list.id, suggestion) }
  }

  claim every id, member in @members { result.count(list => list.has(id)) <= member.limit }
  claim result == @shortlists_for(:first, options) + @shortlists_for(:second, options)

  @shortlists_for(:first, options) + @shortlists_for(:second, options)
}

// The lists of just one side. The sides don't affect each other, so each can have its own options.
pub fn Pool.shortlists_for(self, side: Side, options: Options = Options {}) -> List<Shortlist> {
  claim every list in result {
    every suggestion in list.suggestions { @is_sound(list.id, suggestion) }
  }

  claim every id, member in @members {
    result.count(list => list.has(id)) <= if member.side == side { 0 } else { member.limit }
  }

  // Everyone on the side gets a list, which keeps to the options.
  claim result.map(list => list.id) == @ids_on(side)
  claim every list in result { list.keeps_to(options) }

  claim @are_filled(result, options)
  claim @are_close(result, options)

  // However else the lists were filled, no more people would get a name.
  claim every names: List<Text?> {
    if options.length > 0 and @could_give(side, names, options) {
      names.count(name => name is not none) <= count_served(result)
    }
  }

  (viewers, candidates) = (@people_on(side), @copies_of(side.other()))
  prove @splits_into(side, viewers, candidates)
  lists = build_lists(viewers, candidates, @lineup_of(side.other()), @ledger, options)
  proof sound_by_id(self, side, viewers, candidates, lists)
  proof limited_by_id(self, side, viewers, candidates, lists)
  proof filled_by_id(self, side, viewers, candidates, lists, options)
  proof close_by_id(self, side, viewers, candidates, lists, options)
  prove every names: List<Text?> {
    if options.length > 0 and @could_give(side, names, options) {
      names.count(name => name is not none) <= count_served(lists)
    }
  } by {
    most_served_by_id(self, side, viewers, candidates, options, count_served(lists), names)
  }

  lists
}

fn build_lists(
  viewers: [read Member],
  candidates: [Member],
  lineup: Lineup,
  ledger: Ledger,
  options: Options,
) -> List<Shortlist> {
  proved require has_distinct_ids(candidates), lineup.describes(candidates, ledger)
  claim are_sound(result, viewers, candidates, ledger)
  claim every list in result { list.keeps_to(options) }
  claim are_filled(result, viewers, candidates, ledger, options)
  claim are_close(result, viewers, candidates, ledger, options)
  claim if options.length > 0 {
    is_most_served(count_served(result), viewers, candidates, ledger, options.min_score)
  }

  claim every candidate in candidates {
    result.count(list => list.has(candidate.id)) <= candidate.limit
  }

  scores = viewers.map(viewer => board_row(viewer, candidates, lineup, ledger, options.min_score))
  prove every at, row in scores {
    is_row_of(row, viewers[at], candidates, ledger, options.min_score)
  }

  limits = candidates.map(member => member.limit)
  prove every rival: List<List<Size>> {
    if is_possible(rival, viewers, candidates, ledger, options.min_score) {
      is_allowed(rival, scores, limits)
    }
  }

  chosen = allocate(scores, limits, options.length, options.spread)
  lists = List.filled_by(viewers.size, at => shortlist(viewers[at], candidates, chosen[at]))
  prove every position, candidate in candidates {
    every at in 0..lists.size { lists[at].has(candidate.id) == chosen[at].has(position) }
  }

  prove every position, candidate in candidates {
    lists.count(list => list.has(candidate.id)) == chosen.count(list => list.has(position))
  }

  prove count_served(lists) == served(chosen)

  lists
}

fn board_row(
  viewer: Member,
  candidates: [Member],
  lineup: Lineup,
  ledger: Ledger,
  min_score: Score,
) -> List<u16> {
  proved require lineup.describes(candidates, ledger)
  claim is_row_of(result, viewer, candidates, ledger, min_score)

  in_play = lineup.in_play_with(viewer, ledger)
  List.filled_by(candidates.size, at => {
    if in_play[at] { board_score(viewer, candidates[at], min_score) } else { 0 }
  })
}

// On the board, 0 bars a pair, so the scores of the others are moved up by 1.
fn board_score(viewer: Member, candidate: Member, min_score: Score) -> u16 {
  fit = mutual_fit(viewer.profile, candidate.profile)
  if fit.standing is :eligible and fit.score >= min_score { u16(fit.score + 1) } else { 0 }
}

fn shortlist(viewer: Member, candidates: [Member], chosen: [Size]) -> Shortlist {
  proved require has_distinct_ids(candidates), has_no_repeats(chosen)
  claim result.id == viewer.id and result.suggestions.size == chosen.size
  claim every at in chosen { result.has(candidates[at].id) }
  claim result.suggestions.all_distinct(suggestion => suggestion.id) and result.is_in_order()
  claim every suggestion in result.suggestions {
    any at in chosen {
      suggestion.id == candidates[at].id
        and suggestion.fit == mutual_fit(viewer.profile, candidates[at].profile)
    }
  }

  var suggestions = chosen.sorted().map(at => {
    Suggestion { id: candidates[at].id, fit: mutual_fit(viewer.profile, candidates[at].profile) }
  })

  // Of two equal scores, the surer one comes first, and then the one who was added first.
  suggestions.sort_by(suggestion => (-suggestion.fit.score, -suggestion.fit.low))
  Shortlist { id: viewer.id, suggestions }
}

// Whether the two are in play and meet each other's requirements, and the fit that's shown is their
// own.
pub spec fn Pool.is_sound(self, viewer: Str, suggestion: Suggestion) -> Bool {
  @meet_each_others_requirements(viewer, suggestion.id)
    and @is_in_play(viewer, suggestion.id)
    and suggestion.fit == mutual_fit(@members[viewer].profile, @members[suggestion.id].profile)
}

pub spec fn Pool.ids_on(self, side: Side) -> [Text] {
  @members.values().filter(member => member.side == side).map(member => member.id)
}

pub spec fn Pool.may_suggest(self, viewer: Str, other: Str, options: Options) -> Bool {
  @meet_each_others_requirements(viewer, other)
    and @is_in_play(viewer, other)
    and if mutual_fit(@members[viewer].profile, @members[other].profile) returns fit {
      fit.score >= options.min_score
    }
}

// Whether a list is short only if everyone else who could be on it is at their limit.
pub spec fn Pool.are_filled(self, lists: [Shortlist], options: Options) -> Bool {
  opaque
  every list in lists {
    every id, member in @members {
      if list.suggestions.size != options.length and @may_suggest(list.id, id, options) {
        list.has(id) or lists.count(each => each.has(id)) == member.limit
      }
    }
  }
}

// Whether nobody on a list scores more than ten times the spread below someone who could be on it,
// isn't, and has room.
pub spec fn Pool.are_close(self, lists: [Shortlist], options: Options) -> Bool {
  opaque
  every list in lists {
    every id, member in @members {
      if @may_suggest(list.id, id, options)
          and not list.has(id)
          and lists.count(each => each.has(id)) < member.limit {
        list.comes_close_to(@members[list.id], member, options.spread)
      }
    }
  }
}

// Whether the people on this side, in order, could each be given this name, or none.
pub spec fn Pool.could_give(self, side: Side, names: [Text?], options: Options) -> Bool {
  opaque
  names.size == @ids_on(side).size
    and (every at, name in names {
      if name is some(id) { @may_suggest(@ids_on(side)[at], id, options) }
    })
    and every id, member in @members { names.count(name => name == id) <= member.limit }
}

pub spec fn count_served(lists: [Shortlist]) -> Int {
  lists.count(list => list.suggestions.size > 0)
}

pub spec fn Shortlist.keeps_to(self, options: Options) -> Bool {
  @suggestions.size <= options.length
    and @suggestions.all_distinct(suggestion => suggestion.id)
    and @is_in_order()
    and every suggestion in @suggestions { suggestion.fit.score >= options.min_score }
}

spec fn Shortlist.comes_close_to(self, viewer: Member, other: Member, spread: Score) -> Bool {
  if mutual_fit(viewer.profile, other.profile) returns fit {
    every suggestion in @suggestions { fit.score - suggestion.fit.score <= 10 * spread }
  }
}

// The higher score comes first, and of two equal scores, the one with the higher low.
pub spec fn Shortlist.is_in_order(self) -> Bool {
  every at in 1..@suggestions.size {
    spec above = @suggestions[at - 1].fit
    spec below = @suggestions[at].fit
    above.score > below.score or (above.score == below.score and above.low >= below.low)
  }
}
