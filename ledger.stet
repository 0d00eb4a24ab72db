// What came of the lists: who is matched to whom, and who has declined whom. It only knows ids, so
// a decline outlasts the removal of either person.
import ./links { Links }

pub type Ledger {
  pub readonly partners: Links,
  pub readonly declines: Links,
  decliners: Links,  // The declines again, from the side of whoever was declined.
}
  claim every a: Text, b: Text { @partners.has(a, b) == @partners.has(b, a) }
  claim every a: Text, b: Text { not (@partners.has(a, b) and @declines.has(a, b)) }
  claim every a: Text, b: Text { @declines.has(a, b) == @decliners.has(b, a) }

pub fn Ledger.new() -> Ledger {
  claim result.is_empty()

  Ledger { partners: Links(), declines: Links(), decliners: Links() }
}

// Whether either has declined the other.
pub fn Ledger.is_declined(self, a: Str, b: Str) -> Bool {
  @declines.has(a, b) or @declines.has(b, a)
}

// Everyone who is matched to this id, has declined it or was declined by it.
pub fn Ledger.kept_from(self, id: Str) -> List<Text> {
  claim every other: Text { result.has(other) == @keeps_apart(id, other) }

  @partners.list(id) + @declines.list(id) + @decliners.list(id)
}

// Whether this id is in any match or decline.
pub fn Ledger.mentions(self, id: Str) -> Bool {
  claim result or every other: Text { not @keeps_apart(id, other) and not @keeps_apart(other, id) }

  @partners.count(id) > 0 or @declines.count(id) > 0 or @decliners.count(id) > 0
}

pub fn Ledger.add_match(edit self, a: Str, b: Str) {
  proved require a != b, not @keeps_apart(a, b)
  claim @adds_match(old self, a, b) and identical(@declines, old @declines)

  @partners.add(a, b)
  @partners.add(b, a)
}

pub fn Ledger.end_match(edit self, a: Str, b: Str) {
  claim @ends_match(old self, a, b) and identical(@declines, old @declines)

  @partners.remove(a, b)
  @partners.remove(b, a)
}

pub fn Ledger.end_matches_of(edit self, id: Str) {
  claim @ends_matches_of(old self, id) and identical(@declines, old @declines)

  partners = @partners.list(id)
  for at, partner in partners {
    invariant every each: Text {
      spec was = (old @partners).targets_of(each)
      @partners.targets_of(each)
        == if partners[..at].has(each) { was.filter(other => other != id) } else { was }
    }

    @partners.remove(partner, id)
  }

  @partners.remove_all(id)
}

pub fn Ledger.decline(edit self, decliner: Str, other: Str) {
  claim @adds_decline(old self, decliner, other) and @ends_match(old self, decliner, other)

  if @partners.has(decliner, other) { @end_match(decliner, other) }
  @declines.add(decliner, other)
  @decliners.add(other, decliner)
}

pub fn Ledger.withdraw_decline(edit self, decliner: Str, other: Str) {
  claim @drops_decline(old self, decliner, other) and identical(@partners, old @partners)

  @declines.remove(decliner, other)
  @decliners.remove(other, decliner)
}

// The claims are written in terms of these definitions.

pub spec fn Ledger.is_empty(self) -> Bool {
  every id: Text {
    @partners.targets_of(id).is_empty() and @declines.targets_of(id).is_empty()
  }
}

pub spec fn Ledger.keeps_apart(self, a: Str, b: Str) -> Bool {
  @partners.has(a, b) or @declines.has(a, b) or @declines.has(b, a)
}

// Each of these says how everyone's partners, or everyone's declines, differ from what they were.

pub spec fn Ledger.adds_match(self, earlier: Ledger, a: Str, b: Str) -> Bool {
  every id: Text {
    @partners.targets_of(id)
      == earlier.partners.targets_of(id) + if id == a { [b] } else if id == b { [a] } else { [] }
  }
}

pub spec fn Ledger.ends_match(self, earlier: Ledger, a: Str, b: Str) -> Bool {
  @partners.targets_of(a) == earlier.partners.targets_of(a).filter(id => id != b)
    and @partners.targets_of(b) == earlier.partners.targets_of(b).filter(id => id != a)
    and every id: Text {
      id == a or id == b or @partners.targets_of(id) == earlier.partners.targets_of(id)
    }
}

pub spec fn Ledger.ends_matches_of(self, earlier: Ledger, id: Str) -> Bool {
  @partners.targets_of(id).is_empty() and every each: Text {
    each == id
      or @partners.targets_of(each)
        == earlier.partners.targets_of(each).filter(other => other != id)
  }
}

pub spec fn Ledger.adds_decline(self, earlier: Ledger, decliner: Str, other: Str) -> Bool {
  every id: Text {
    spec is_new = id == decliner and not earlier.declines.has(decliner, other)
    @declines.targets_of(id) == earlier.declines.targets_of(id) + if is_new { [other] } else { [] }
  }
}

pub spec fn Ledger.drops_decline(self, earlier: Ledger, decliner: Str, other: Str) -> Bool {
  @declines.targets_of(decliner) == earlier.declines.targets_of(decliner).filter(id => id != other)
    and every id: Text {
      id == decliner or @declines.targets_of(id) == earlier.declines.targets_of(id)
    }
}
