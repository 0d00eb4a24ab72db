// Checks that a call's time keeps in step with its input. Each time is compared with another from
// the same run, so that the machine's speed doesn't matter.
import mutualfit { Options, Participant, Pool, Preference, Question, Side }
import random

const unlimited = 1_000_000

fn time_of(work: fn()) -> Duration {
  start = Clock.monotonic()
  work()
  Clock.monotonic() - start
}

// A busy machine can slow any one run, so the work gets three tries.
fn check_time(name: Str, allowed: Duration, work: fn()) {
  for _ in 0..3 {
    taken = time_of(work)
    Console.print("{name}: took {taken}, and may take {allowed}")
    if taken <= allowed { return }
  }

  panic("too slow")
}

// Every pair may be suggested, and the scores vary.
fn pool_of(firsts: Size, seconds: Size, limit: Size) -> Pool {
  var rng = random.new(1)
  var pool = Pool([Question { name: "taste", kind: :number(0, 999) }])
  for (side, size) in [(Side.first, firsts), (Side.second, seconds)] {
    for n in 0..size {
      pool.add(Participant {
        id: "{side.name} {n}",
        side,
        limit,
        answers: [("taste", :number(rng.below(1000)))],
        preferences: [Preference { question: "taste", want: :near(rng.below(1000), 1000) }],
      })
    }
  }

  pool
}

// However long the lists are, they take a small multiple of the time for lists of five.
fn check_long_lists(name: Str, pool: Pool, name_count: Int) {
  allowed = time_of(() => { _ = pool.shortlists_for(:first) }) * 30
  check_time(name, allowed, () => {
    lists = pool.shortlists_for(:first, Options { length: unlimited })
    if lists.sum(list => list.suggestions.size) != name_count { panic("names are missing") }
  })
}

fn main() {
  check_long_lists("a full ranking", pool_of(1000, 1000, unlimited), 1000 * 1000)
  check_long_lists("applicants shared among reviewers", pool_of(10, 20_000, 3), 3 * 20_000)
}
