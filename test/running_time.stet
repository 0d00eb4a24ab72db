// Checks that a call's time keeps in step with its input. Each time is compared with another from
// the same run, so that the machine's speed doesn't matter.
import mutualfit {
  Answer, Options, Participant, Pool, Preference, Question, Requirement, Score, Side, Want,
}
import ./support/crowds { agreeing_pool, mixed_pool, unlimited }
import ./support/stopwatch { check_ratio, check_time, time_of }

fn pool_with(people: [Participant]) -> Pool {
  var pool = Pool([])
  for person in people { pool.add(person) }
  pool
}

// People with no answers or wishes are the quickest to add, and matches make places slower to set.
fn check_new_numbers(size: Size) {
  people =
    List.filled_by(size, n => Participant { id: "person {n}", side: Side.all[n % 2], limit: 3 })
  var pool = pool_with(people)
  for n in 1..size by 2 { pool.add_match(people[n - 1].id, people[n].id) }
  check_ratio(
    "new numbers for {size}",
    2,
    () => { _ = pool_with(people) },
    () => {
      for person in people {
        pool.set_limit(person.id, 5)
        pool.set_places(person.id, 2)
      }
    },
  )

  if people.any(person => pool.limit_of(person.id) != 5 or pool.places_of(person.id) != 2) {
    panic("a number wasn't set")
  }
}

fn main() { check_new_numbers(100_000) }
