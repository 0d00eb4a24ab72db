// The order of turns in one round. Whoever's best open name scores highest goes next, so a scarce
// candidate tends to go where they fit best.
import ./board { Board, Pick, by_score }
import ./picker { Picker }

// It only stays true of a board while names are added.
pub type Turns {
  // The best open name of each viewer who is waiting, as of when it was last looked up.
  tops: Heap<Pick>,
}

pub fn Turns.new(board: Board, edit picker: Picker) -> Turns {
  proved require picker.describes(board)
  claim picker.describes(board) and result.describes(board)
  claim every viewer in 0..board.lists.size { result.waits(viewer) == not board.is_stuck(viewer) }

  var tops = Heap<Pick>()
  for viewer in 0..board.lists.size {
    invariant every each in 0..board.lists.size {
      turns_of(tops.items(), each) == Int(each < viewer and not board.is_stuck(each))
    }

    if picker.top_pick(board, viewer) is some(top) { tops.push(top, goes_before) }
  }

  Turns { tops }
}

// Ends the wait of the viewer who goes next, and returns their best open name.
pub fn Turns.next(edit self, board: Board, edit picker: Picker) -> Pick? {
  proved require @describes(board), picker.describes(board)
  claim @describes(board) and picker.describes(board)
  claim if result is some(top) {
    board.is_offered(top.viewer, top, by_score)
      and (old self).waits(top.viewer)
      and not @waits(top.viewer)
      and @count() < (old self).count()
  }

  // Nobody else loses their turn, unless they have no open name.
  claim every viewer in 0..board.lists.size {
    @waits(viewer) == (old self).waits(viewer)
      or (not @waits(viewer) and (board.is_stuck(viewer) or result?.viewer == viewer))
  }

  // Nobody who was waiting has a better open name, or one as good and an earlier position.
  claim every viewer in 0..board.lists.size {
    every candidate in 0..board.limits.size {
      if (old self).waits(viewer) and board.is_open(viewer, candidate) {
        result is some(top)
          and board.scores[viewer][candidate] + Int(viewer < top.viewer) <= top.worth
      }
    }
  }

  loop {
    invariant @describes(board) and picker.describes(board) and @count() <= (old self).count()
    invariant every viewer in 0..board.lists.size {
      @waits(viewer) == (old self).waits(viewer) or (not @waits(viewer) and board.is_stuck(viewer))
    }

    // Each pass drops a viewer, or puts them back with a lower score.
    decreases @tops.items().sum(top => top.worth)

    proof heap_root_is_minimum(@tops.items(), goes_before)
    spec before = @tops.items()
    first = try @tops.pop(goes_before)
    prove every viewer in 0..board.lists.size {
      turns_of(@tops.items(), viewer) == turns_of(before, viewer) - Int(viewer == first.viewer)
    }

    // Earlier turns may have filled that name. The next can't score more, so it can be found late.
    top = picker.top_pick(board, first.viewer) else continue
    if top.worth == first.worth { return top }
    prove 0 < top.worth < first.worth
    spec rest = @tops.items()
    @tops.push(top, goes_before)
    prove every viewer in 0..board.lists.size {
      turns_of(@tops.items(), viewer) == turns_of(before, viewer)
    }

    prove @tops.items().sum(each => each.worth) == rest.sum(each => each.worth) + top.worth
  }
}

fn goes_before(a: Pick, b: Pick) -> Bool {
  a.worth > b.worth or (a.worth == b.worth and a.viewer < b.viewer)
}

pub spec fn Turns.describes(self, board: Board) -> Bool {
  are_tops(@tops.items(), board)
    and every viewer in 0..board.lists.size { turns_of(@tops.items(), viewer) <= 1 }
}

pub spec fn Turns.waits(self, viewer: Int) -> Bool { turns_of(@tops.items(), viewer) > 0 }

pub spec fn Turns.count(self) -> Int { @tops.items().size }

// Whether the heap is in order, and no viewer has an open name that scores more than it says.
spec fn are_tops(tops: [Pick], board: Board) -> Bool {
  is_heap(tops, goes_before) and every top in tops {
    top.viewer < board.lists.size and top.worth > 0 and every candidate in 0..board.limits.size {
      if board.is_open(top.viewer, candidate) { board.scores[top.viewer][candidate] <= top.worth }
    }
  }
}

spec fn turns_of(tops: [Pick], viewer: Int) -> Int { tops.count(top => top.viewer == viewer) }
