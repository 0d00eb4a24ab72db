// What came of the lists: who is matched to whom.
import ./links { Links }

pub type Ledger { pub readonly partners: Links }
  claim every a: Text, b: Text { @partners.has(a, b) == @partners.has(b, a) }

pub fn Ledger.new() -> Ledger { Ledger { partners: Links() } }

pub fn Ledger.add_match(edit self, a: Str, b: Str) {
  @partners.add(a, b)
  @partners.add(b, a)
}

pub fn Ledger.end_match(edit self, a: Str, b: Str) {
  @partners.remove(a, b)
  @partners.remove(b, a)
}

pub fn Ledger.end_matches_of(edit self, id: Str) {
  for partner in @partners.list(id) { @partners.remove(partner, id) }
  @partners.remove_all(id)
}
