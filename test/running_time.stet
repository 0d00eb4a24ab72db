// Checks that a call's time keeps in step with its input. Each time is compared with another from
// the same run, so that the machine's speed doesn't matter.
import mutualfit {
  Answer, Options, Participant, Pool, Preference, Question, Requirement, Score, Side, Want,
}
import random
import ./support/crowds { agreeing_pool, mixed_pool, unlimited }
import ./support/stopwatch { check_ratio, check_time, time_of }

fn pool_with(people: [Participant]) -> Pool {
  var pool = Pool([])
  for person in people { pool.add(person) }
  pool
}

// People with no answers or wishes are the quickest to add, and matches make places slower to set.
fn check_new_numbers(size: Size) {
  people =
    List.filled_by(size, n => Participant { id: "person {n}", side: Side.all[n % 2], limit: 3 })
  var pool = pool_with(people)
  for n in 1..size by 2 { pool.add_match(people[n - 1].id, people[n].id) }
  check_ratio(
    "new numbers for {size}",
    2,
    () => { _ = pool_with(people) },
    () => {
      for person in people {
        pool.set_limit(person.id, 5)
        pool.set_places(person.id, 2)
      }
    },
  )

  if people.any(person => pool.limit_of(person.id) != 5 or pool.places_of(person.id) != 2) {
    panic("a number wasn't set")
  }
}

type Wish = all_of | any_of | none_of

// No wish can be judged before the last of its options.
fn Wish.about(self, chosen: [Text], others: [Text]) -> Want {
  match self {
    :all_of => :all_of(copy chosen)
    :any_of => :any_of(copy others)
    :none_of => :none_of(copy others)
  }
}

// Everyone is free in the same half of the slots, and has one wish about the other's.
fn pool_with_slots(slot_count: Size, wish: Wish, is_firm: Bool) -> Pool {
  var slots = List.filled_by(slot_count, n => "slot {n}")
  var pool = Pool([Question { name: "free", kind: :pick_many(slots) }])
  var rng = random.new(1)
  rng.shuffle(edit slots)
  free = slots[..slot_count / 2]
  want = wish.about(free, slots[slot_count / 2..])
  person = Participant {
    id: "",
    side: :first,
    limit: 5,
    answers: [("free", :choices(copy free))],
    requirements: if is_firm { [Requirement { question: "free", want }] } else { [] },
    preferences: if is_firm { [] } else { [Preference { question: "free", want }] },
  }

  for side in Side.all {
    for n in 0..100 {
      pool.add(Participant { ..copy person, id: "{side.name} {n}", side })
    }
  }

  pool
}

// With 32 times the options, the lists take about 32 times as long, and not its square.
fn check_many_options(wish: Wish, is_firm: Bool) {
  (few, many) = (pool_with_slots(64, wish, is_firm), pool_with_slots(32 * 64, wish, is_firm))
  allowed = time_of(() => { _ = few.shortlists() }) * 32 * 4
  check_time("{wish}, is_firm {is_firm}", allowed, () => { _ = many.shortlists() })
}

fn main() {
  check_new_numbers(100_000)
  for wish in Wish.all {
    for is_firm in [false, true] { check_many_options(wish, is_firm) }
  }
}
