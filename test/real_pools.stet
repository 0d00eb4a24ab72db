// Checks the answers and the times of pools that a user has had, at their real size.
import mutualfit { Invalid, Participant, Pool, Preference, Question, Requirement, Side, Want }
import ./stopwatch { check_ratio }

fn check(is_right: Bool) {
  if not is_right { panic("wrong answer") }
}

// Each wants one of 500 codes in a row, and lives in the middle of those.
fn neighbors(codes: [Text], is_firm: Bool) -> List<Participant> {
  Side.all.flat_map(side => List.filled_by(2500, n => {
    from = n * 39_000 / 2500
    want = Want.any_of(copy codes[from..from + 500])
    Participant {
      id: "{side.name} {n}",
      side,
      limit: 5,
      answers: [("zip", :choice(codes[from + 250]))],
      requirements: if is_firm { [Requirement { question: "zip", want }] } else { [] },
      preferences: if is_firm { [] } else { [Preference { question: "zip", want }] },
    }
  }))
}

// Adding people takes a small multiple of the time to write out their forms.
fn check_postcodes(is_firm: Bool) {
  codes = List.filled_by(40_000, n => n.zero_pad(5))
  people = neighbors(codes, is_firm)
  var pool = Pool([])
  check_ratio(
    "postcodes, is_firm {is_firm}",
    30,
    () => check(neighbors(codes, is_firm).size == 5000),
    () => {
      pool = Pool([Question { name: "zip", kind: :pick_one(codes) }])
      for person in people { pool.add(person) }
    },
  )

  (near, far) = (pool.fit("first 0", "second 16"), pool.fit("first 0", "second 17"))
  check(near.standing == :eligible and near.score == 10_000 and far.score == 0)
  check(far.standing == if is_firm { :ruled_out } else { :eligible })
  pool.answer("first 0", "zip", :choice("40000")) catch Invalid(refusal) {
    check(refusal.reason == :unknown_option("40000"))
    return
  }

  panic("an unknown option was accepted")
}

fn main() {
  for is_firm in [false, true] { check_postcodes(is_firm) }
}
