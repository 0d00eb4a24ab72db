// What `build_lists` says of two lists of members, and the lemmas that restate it for a pool's ids.
part of mutualfit

spec fn are_compatible(a: Member, b: Member) -> Bool {
  meets_requirements(a.profile, b.profile) and meets_requirements(b.profile, a.profile)
}

spec fn is_suggestible(
  viewer: Member,
  candidate: Member,
  ledger: Ledger,
  min_score: Score,
) -> Bool {
  are_compatible(viewer, candidate)
    and is_in_play(viewer, candidate, ledger)
    and if mutual_fit(viewer.profile, candidate.profile) returns fit { fit.score >= min_score }
}

// Whether the row has 1 more than the score of each who may be suggested, and 0 for the others.
spec fn is_row_of(
  row: [u16],
  viewer: Member,
  candidates: [Member],
  ledger: Ledger,
  min_score: Score,
) -> Bool {
  row.size == candidates.size and every at, candidate in candidates {
    (row[at] > 0) == is_suggestible(viewer, candidate, ledger, min_score)
      and if row[at] > 0 {
        mutual_fit(viewer.profile, candidate.profile) returns _
          and row[at] == mutual_fit(viewer.profile, candidate.profile).score + 1
      }
  }
}

spec fn are_sound(
  lists: [Shortlist],
  viewers: [Member],
  candidates: [Member],
  ledger: Ledger,
) -> Bool {
  lists.size == viewers.size and every at, list in lists {
    list.id == viewers[at].id and every suggestion in list.suggestions {
      any candidate in candidates {
        candidate.id == suggestion.id
          and suggestion.fit == mutual_fit(viewers[at].profile, candidate.profile)
          and are_compatible(viewers[at], candidate)
          and is_in_play(viewers[at], candidate, ledger)
      }
    }
  }
}

spec fn are_filled(
  lists: [Shortlist],
  viewers: [Member],
  candidates: [Member],
  ledger: Ledger,
  options: Options,
) -> Bool {
  lists.size == viewers.size and every at, list in lists {
    list.suggestions.size == options.length or every candidate in candidates {
      if is_suggestible(viewers[at], candidate, ledger, options.min_score) {
        list.has(candidate.id) or lists.count(each => each.has(candidate.id)) == candidate.limit
      }
    }
  }
}

spec fn are_close(
  lists: [Shortlist],
  viewers: [Member],
  candidates: [Member],
  ledger: Ledger,
  options: Options,
) -> Bool {
  lists.size == viewers.size and every at, list in lists {
    every candidate in candidates {
      if is_suggestible(viewers[at], candidate, ledger, options.min_score) {
        list.has(candidate.id)
          or lists.count(each => each.has(candidate.id)) == candidate.limit
          or list.comes_close_to(viewers[at], candidate, options.spread)
      }
    }
  }
}

// Whether these lists of positions, one for each viewer, could be suggested within the limits.
spec fn is_possible(
  rival: [List<Size>],
  viewers: [Member],
  candidates: [Member],
  ledger: Ledger,
  min_score: Score,
) -> Bool {
  rival.size == viewers.size
    and (every at, list in rival {
      every position in list {
        position < candidates.size
          and is_suggestible(viewers[at], candidates[position], ledger, min_score)
      }
    })
    and every position, candidate in candidates {
      rival.count(list => list.has(position)) <= candidate.limit
    }
}

spec fn is_most_served(
  count: Int,
  viewers: [Member],
  candidates: [Member],
  ledger: Ledger,
  min_score: Score,
) -> Bool {
  every rival: List<List<Size>> {
    if is_possible(rival, viewers, candidates, ledger, min_score) { served(rival) <= count }
  }
}

// Whether the viewers are on this side of the pool, and the candidates are all of the other side.
spec fn Pool.splits_into(self, side: Side, viewers: [Member], candidates: [Member]) -> Bool {
  (every viewer in viewers {
    viewer.side == side and @members.has(viewer.id) and identical(@members[viewer.id], viewer)
  })
    and (every candidate in candidates {
      candidate.side != side
        and @members.has(candidate.id)
        and identical(@members[candidate.id], candidate)
    })
    and every id, member in @members {
      member.side == side or any candidate in candidates { candidate.id == id }
    }
}

proof fn sound_by_id(
  pool: Pool,
  side: Side,
  viewers: [Member],
  candidates: [Member],
  lists: [Shortlist],
) {
  require pool.splits_into(side, viewers, candidates),
    are_sound(lists, viewers, candidates, pool.ledger)
  claim every list in lists {
    every suggestion in list.suggestions { pool.is_sound(list.id, suggestion) }
  } by {
    eligible_as_given(pool, list.id, suggestion.id)
  }
}

proof fn limited_by_id(
  pool: Pool,
  side: Side,
  viewers: [Member],
  candidates: [Member],
  lists: [Shortlist],
) {
  require pool.splits_into(side, viewers, candidates),
    are_sound(lists, viewers, candidates, pool.ledger)
  require every candidate in candidates {
    lists.count(list => list.has(candidate.id)) <= candidate.limit
  }

  claim every id, member in pool.members {
    lists.count(list => list.has(id)) <= if member.side == side { 0 } else { member.limit }
  }
}

proof fn filled_by_id(
  pool: Pool,
  side: Side,
  viewers: [Member],
  candidates: [Member],
  lists: [Shortlist],
  options: Options,
) {
  require pool.splits_into(side, viewers, candidates),
    are_filled(lists, viewers, candidates, pool.ledger, options)
  require every at, list in lists { list.id == viewers[at].id }
  claim pool.are_filled(lists, options)

  prove every at, list in lists {
    every id, member in pool.members {
      if list.suggestions.size != options.length and pool.may_suggest(list.id, id, options) {
        list.has(id) or lists.count(each => each.has(id)) == member.limit
      }
    }
  } by {
    eligible_as_given(pool, list.id, id)
    if candidates.first_where(each => each.id == id) is some(candidate) {
      prove is_suggestible(viewers[at], candidate, pool.ledger, options.min_score)
    }
  }
}

proof fn close_by_id(
  pool: Pool,
  side: Side,
  viewers: [Member],
  candidates: [Member],
  lists: [Shortlist],
  options: Options,
) {
  require pool.splits_into(side, viewers, candidates),
    are_close(lists, viewers, candidates, pool.ledger, options)
  require every at, list in lists { list.id == viewers[at].id }
  claim pool.are_close(lists, options)

  prove every at, list in lists {
    every id, member in pool.members {
      if pool.may_suggest(list.id, id, options)
          and not list.has(id)
          and lists.count(each => each.has(id)) < member.limit {
        list.comes_close_to(pool.members[list.id], member, options.spread)
      }
    }
  } by {
    eligible_as_given(pool, list.id, id)
    if candidates.first_where(each => each.id == id) is some(candidate) {
      prove is_suggestible(viewers[at], candidate, pool.ledger, options.min_score)
    }
  }
}

proof fn most_served_by_id(
  pool: Pool,
  side: Side,
  viewers: [Member],
  candidates: [Member],
  options: Options,
  count: Int,
  names: [Text?],
) {
  require pool.splits_into(side, viewers, candidates),
    pool.ids_on(side) == viewers.map(viewer => viewer.id)
  require is_most_served(count, viewers, candidates, pool.ledger, options.min_score)
  require pool.could_give(side, names, options)
  claim names.count(name => name is not none) <= count

  spec rival = names.map(name => position_as_list(name, candidates))
  prove every at, name in names {
    if name is some(id) {
      rival[at].size == 1
        and rival[at][0] < candidates.size
        and candidates[rival[at][0]].id == id
        and is_suggestible(viewers[at], candidates[rival[at][0]], pool.ledger, options.min_score)
    } else {
      rival[at].size == 0
    }
  } by {
    if name is some(id) { eligible_as_given(pool, viewers[at].id, id) }
  }

  prove is_possible(rival, viewers, candidates, pool.ledger, options.min_score)
}

// A list of just this name's position among the candidates, or an empty one.
spec fn position_as_list(name: Text?, candidates: [Member]) -> List<Size> {
  position = candidates.find_where(each => name == each.id) else return []
  [Size.of(position) else 0]
}
