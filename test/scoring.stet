// Times the scoring of wishes that name many options.
import mutualfit { Participant, Pool, Preference, Question, Requirement, Side, Want }
import random
import ./support/stopwatch { check_ratio }

type Wish = all_of | any_of | none_of

// No wish can be judged before the last of its options.
fn Wish.about(self, chosen: [Text], others: [Text]) -> Want {
  match self {
    :all_of => :all_of(copy chosen)
    :any_of => :any_of(copy others)
    :none_of => :none_of(copy others)
  }
}

// Everyone is free in the same half of the slots, and has one wish about the other's.
fn pool_with_slots(slot_count: Size, wish: Wish, is_firm: Bool) -> Pool {
  var slots = List.filled_by(slot_count, n => "slot {n}")
  var pool = Pool([Question { name: "free", kind: :pick_many(slots) }])
  var rng = random.new(1)
  rng.shuffle(edit slots)
  free = slots[..slot_count / 2]
  want = wish.about(free, slots[slot_count / 2..])
  person = Participant {
    id: "",
    side: :first,
    limit: 5,
    answers: [("free", :choices(copy free))],
    requirements: if is_firm { [Requirement { question: "free", want }] } else { [] },
    preferences: if is_firm { [] } else { [Preference { question: "free", want }] },
  }

  for side in Side.all {
    for n in 0..100 {
      pool.add(Participant { ..copy person, id: "{side.name} {n}", side })
    }
  }

  pool
}

// With 32 times the options, the lists take about 32 times as long, and not its square.
fn check_many_options(wish: Wish, is_firm: Bool) {
  (few, many) = (pool_with_slots(64, wish, is_firm), pool_with_slots(32 * 64, wish, is_firm))
  check_ratio(
    "{wish}, is_firm {is_firm}",
    32 * 4,
    () => { _ = few.shortlists() },
    () => { _ = many.shortlists() },
  )
}

fn main() {
  for wish in Wish.all {
    for is_firm in [false, true] { check_many_options(wish, is_firm) }
  }
}
