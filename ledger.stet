// What came of the lists: who is matched to whom, and who has declined whom. It only knows ids, so
// a decline outlasts the removal of either person.
import ./links { Links }

pub type Ledger {
  pub readonly partners: Links,
  pub readonly declines: Links,
  decliners: Links,  // The declines again, from the side of whoever was declined.
}
  claim every a: Text, b: Text { @partners.has(a, b) == @partners.has(b, a) }
  claim every a: Text, b: Text { not (@partners.has(a, b) and @declines.has(a, b)) }
  claim every a: Text, b: Text { @declines.has(a, b) == @decliners.has(b, a) }

pub fn Ledger.new() -> Ledger {
  Ledger { partners: Links(), declines: Links(), decliners: Links() }
}

// Whether either has declined the other.
pub fn Ledger.is_declined(self, a: Str, b: Str) -> Bool {
  @declines.has(a, b) or @declines.has(b, a)
}

// Everyone who is matched to this id, has declined it or was declined by it.
pub fn Ledger.kept_from(self, id: Str) -> List<Text> {
  @partners.list(id) + @declines.list(id) + @decliners.list(id)
}

// Whether this id is in any match or decline.
pub fn Ledger.mentions(self, id: Str) -> Bool {
  @partners.count(id) > 0 or @declines.count(id) > 0 or @decliners.count(id) > 0
}

pub fn Ledger.add_match(edit self, a: Str, b: Str) {
  proved require not @is_declined(a, b)

  @partners.add(a, b)
  @partners.add(b, a)
}

pub fn Ledger.end_match(edit self, a: Str, b: Str) {
  @partners.remove(a, b)
  @partners.remove(b, a)
}

pub fn Ledger.end_matches_of(edit self, id: Str) {
  for partner in @partners.list(id) { @partners.remove(partner, id) }
  @partners.remove_all(id)
}

pub fn Ledger.decline(edit self, decliner: Str, other: Str) {
  if @partners.has(decliner, other) { @end_match(decliner, other) }
  @declines.add(decliner, other)
  @decliners.add(other, decliner)
}

pub fn Ledger.withdraw_decline(edit self, decliner: Str, other: Str) {
  @declines.remove(decliner, other)
  @decliners.remove(other, decliner)
}
