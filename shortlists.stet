// Builds everyone's list: scores the pairs, shares out the places, and puts the names back.
part of mutualfit

pub data Options {
  // The most names on one list.
  length: Size = 5,
  // Pairs that score less aren't suggested. The default leaves out only those that score 0.
  min_score: Score = 1,
  // In choosing a name, each list that it's already on counts this much against its score.
  spread: Score = 200,
}

pub data Suggestion { id: Text, fit: Fit }

// The list of the participant with this id, with the highest score first.
pub data Shortlist { id: Text, suggestions: List<Suggestion> }

pub fn Shortlist.has(self, id: Str) -> Bool { @suggestions.any(suggestion => suggestion.id == id) }

// A list for everyone: the first side and then the second, each in the order they were added.
pub fn Pool.shortlists(self, options: Options = Options {}) -> List<Shortlist> {
  claim every list in result {
    every suggestion in list.suggestions { @is_sound(list.id, suggestion) }
  }

  claim every id, member in @members { result.count(list => list.has(id)) <= member.limit }

  @shortlists_for(:first, options) + @shortlists_for(:second, options)
}

// The lists of just one side. The sides don't affect each other, so each can have its own options.
pub fn Pool.shortlists_for(self, side: Side, options: Options = Options {}) -> List<Shortlist> {
  claim every list in result {
    every suggestion in list.suggestions { @is_sound(list.id, suggestion) }
  }

  claim every id, member in @members {
    result.count(list => list.has(id)) <= if member.side == side { 0 } else { member.limit }
  }

  viewers = @members.values().filter(member => member.side == side)
  candidates = @members.values().filter(member => member.side != side)
  lists = build_lists(viewers, candidates, options)
  prove every list in lists {
    every suggestion in list.suggestions { @is_sound(list.id, suggestion) }
  } by {
    eligible_as_given(self, list.id, suggestion.id)
  }

  prove every id, member in @members {
    lists.count(list => list.has(id)) <= if member.side == side { 0 } else { member.limit }
  } by {
    if member.side == side {
      prove every candidate in candidates { candidate.id != id }
      prove every list in lists { not list.has(id) }
    } else {
      prove candidates.has(member)
      prove lists.count(list => list.has(member.id)) <= member.limit
    }
  }

  lists
}

fn build_lists(viewers: [Member], candidates: [Member], options: Options) -> List<Shortlist> {
  proved require has_distinct_ids(candidates)
  claim result.size == viewers.size
  claim every at, list in result {
    list.id == viewers[at].id and every suggestion in list.suggestions {
      any candidate in candidates {
        candidate.id == suggestion.id
          and suggestion.fit == mutual_fit(viewers[at].profile, candidate.profile)
          and suggestion.fit.standing is :eligible
      }
    }
  }

  claim every candidate in candidates {
    result.count(list => list.has(candidate.id)) <= candidate.limit
  }

  scores =
    viewers.map(viewer => candidates.map(other => board_score(viewer, other, options.min_score)))
  chosen = allocate(scores, candidates.map(member => member.limit), options.length, options.spread)
  List.filled_by(viewers.size, at => shortlist(viewers[at], candidates, chosen[at]))
}

// On the board, 0 bars a pair, so the scores of the others are moved up by 1.
fn board_score(viewer: Member, candidate: Member, min_score: Score) -> u16 {
  fit = mutual_fit(viewer.profile, candidate.profile)
  if fit.standing is :eligible and fit.score >= min_score { u16(fit.score + 1) } else { 0 }
}

fn shortlist(viewer: Member, candidates: [Member], chosen: [Size]) -> Shortlist {
  claim result.id == viewer.id
  claim every suggestion in result.suggestions {
    any at in chosen {
      suggestion.id == candidates[at].id
        and suggestion.fit == mutual_fit(viewer.profile, candidates[at].profile)
    }
  }

  var suggestions = chosen.sorted().map(at => {
    Suggestion { id: candidates[at].id, fit: mutual_fit(viewer.profile, candidates[at].profile) }
  })

  // Of two equal scores, the surer one comes first, and then the one who was added first.
  suggestions.sort_by(suggestion => (-suggestion.fit.score, -suggestion.fit.low))
  Shortlist { id: viewer.id, suggestions }
}

// Whether the two meet each other's requirements, and the fit that's shown is their own.
pub spec fn Pool.is_sound(self, viewer: Str, suggestion: Suggestion) -> Bool {
  @meet_each_others_requirements(viewer, suggestion.id)
    and suggestion.fit == mutual_fit(@members[viewer].profile, @members[suggestion.id].profile)
}
