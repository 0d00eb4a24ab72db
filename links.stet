// For each id, the other ids that it's linked to, in the order that the links were made.

pub type Links { targets: Map<Text, Set<Text>> = Map() }

pub fn Links.new() -> Links {
  claim every id: Text { result.targets_of(id).is_empty() }

  Links {}
}

pub fn Links.has(self, id: Str, target: Str) -> Bool {
  claim result == @targets_of(id).has(target)

  @targets.get(id) is some(targets) and targets.has(target)
}

// This is asked about everyone in a pool, which shouldn't slow one that has no links.
pub inline fn Links.count(self, id: Str) -> Size {
  claim result == @targets_of(id).size

  if @targets.is_empty() { 0 } else { @targets.get(id)?.size else 0 }
}

pub fn Links.list(self, id: Str) -> List<Text> {
  claim result == @targets_of(id) and result.all_distinct(target => target)

  targets = @targets.get(id) else return []
  targets.keys()
}

// A link that's already there keeps its position.
pub fn Links.add(edit self, id: Str, target: Str) {
  claim @targets_of(id)
    == (old self).targets_of(id) + if (old self).has(id, target) { [] } else { [target] }
  claim every other: Text {
    other == id or @targets_of(other) == (old self).targets_of(other)
  }

  claim every a: Text, b: Text {
    @has(a, b) == ((old self).has(a, b) or (a == id and b == target))
  }

  @targets.get_or_insert(id, Set()).add(target)
}

pub fn Links.remove(edit self, id: Str, target: Str) {
  claim @targets_of(id) == (old self).targets_of(id).filter(each => each != target)
  claim every other: Text {
    other == id or @targets_of(other) == (old self).targets_of(other)
  }

  claim every a: Text, b: Text {
    @has(a, b) == ((old self).has(a, b) and (a != id or b != target))
  }

  edit targets = @targets.get(id) else return
  targets.retain(each => each != target)
  if targets.is_empty() { @targets.swap_remove(id) }
}

pub fn Links.remove_all(edit self, id: Str) {
  claim @targets_of(id).is_empty()
  claim every other: Text {
    other == id or @targets_of(other) == (old self).targets_of(other)
  }

  claim every a: Text, b: Text { @has(a, b) == ((old self).has(a, b) and a != id) }

  @targets.swap_remove(id)
}

// The ids that this one is linked to, in order.
pub spec fn Links.targets_of(self, id: Str) -> [Text] {
  targets = @targets.get(id) else return []
  targets.keys()
}
