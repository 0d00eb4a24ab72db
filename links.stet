// For each id, the other ids that it's linked to, in the order that the links were made.

pub type Links { targets: Map<Text, Set<Text>> = Map() }

pub fn Links.new() -> Links { Links {} }

pub fn Links.has(self, from: Str, to: Str) -> Bool {
  @targets.get(from) is some(targets) and targets.has(to)
}

// This is asked about everyone in a pool, which shouldn't slow one that has no links.
pub inline fn Links.count(self, from: Str) -> Size {
  if @targets.is_empty() { 0 } else { @targets.get(from)?.size else 0 }
}

pub fn Links.list(self, from: Str) -> List<Text> {
  targets = @targets.get(from) else return []
  targets.keys()
}

// A link that's already there keeps its place.
pub fn Links.add(edit self, from: Str, to: Str) { @targets.get_or_insert(from, Set()).add(to) }

pub fn Links.remove(edit self, from: Str, to: Str) {
  edit targets = @targets.get(from) else return
  targets.retain(id => id != to)
  if targets.is_empty() { @targets.swap_remove(from) }
}

pub fn Links.remove_all(edit self, from: Str) { @targets.swap_remove(from) }
