// Finds the people on one side, without reading those on the other.
part of mutualfit

fn Side.other(self) -> Side {
  if self is :first { :second } else { :first }
}

// The people on this side, in the order that they were added.
fn Pool.people_on(self, side: Side) -> List<read Member> {
  claim identical(result, @members.values().filter(member => member.side == side))

  positions = @sides.positions[Int(side)]
  proof positions_filter(positions, @members.values(), side, positions.size, @members.size)
  positions.map(at => @members.value_at(at))
}

// The same people, for a loop that reads them all again for each person on the other side. Fresh
// copies lie close together in memory, which makes scoring them about a tenth faster.
fn Pool.copies_of(self, side: Side) -> List<Member> {
  claim identical(result, @members.values().filter(member => member.side == side))

  @people_on(side).map(member => copy member)
}

// For each side, its people's positions among the pool's members.
type Sides { positions: [List<Size>; 2] = [[], []] }

fn Sides.add(edit self, side: Side, position: Size) { @positions[Int(side)].push(position) }

fn Sides.remove(edit self, gone: Size) {
  proved require every positions in @positions { are_rising(positions) }
  claim every members: List<Member> {
    if (old self).describes(members) and gone < members.size { @describes(members.without(gone)) }
  }

  @positions = [without_position(@positions[0], gone), without_position(@positions[1], gone)]
}

// Those who came after the one who has gone each move up by one.
fn without_position(positions: [Size], gone: Size) -> List<Size> {
  proved require are_rising(positions)
  claim are_rising(result)
  claim every at in positions { at == gone or result.has(at - Int(at > gone)) }
  claim every at in result {
    any was in positions { was == at + Int(at >= gone) }
  }

  var kept = positions.filter(at => at != gone)
  for edit at in kept { at -= Int(at > gone) }
  kept
}

// Whether each member's position is listed under just their own side, in order.
spec fn Sides.describes(self, members: [Member]) -> Bool {
  opaque
  (every at, member in members { @positions[Int(member.side)].has(at) })
    and every side, positions in @positions {
      are_rising(positions)
        and every at in positions { at < members.size and Int(members[at].side) == side }
    }
}

spec fn are_rising(positions: [Size]) -> Bool {
  every later in 0..positions.size {
    every earlier in 0..later { positions[earlier] < positions[later] }
  }
}

// Of the members before `end`, those on the side are the ones at its first `count` positions.
proof fn positions_filter(positions: [Size], members: [Member], side: Side, count: Int, end: Int) {
  require 0 <= count <= positions.size, 0 <= end <= members.size, are_rising(positions)
  require every at, member in members { (member.side == side) == positions.has(at) }
  require every nth, at in positions { (at < end) == (nth < count) }

  spec people = members[..end].filter(member => member.side == side)
  claim people.size == count
    and every nth in 0..count { identical(people[nth], members[positions[nth]]) }

  decreases end

  if end > 0 {
    positions_filter(positions, members, side, count - Int(members[end - 1].side == side), end - 1)
  }
}
