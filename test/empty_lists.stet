// Times the filling of empty lists, of which there are more or fewer by the order of signing up.
import mutualfit { Answer, Participant, Pool, Question, Requirement }
import random
import ./support/checks { check_equal }
import ./support/crowds { Order }
import ./support/stopwatch { check_ratio }

// The limits are just enough, and each guest needs a host of their own day or the one before.
fn week_of_guests(is_latest_first: Bool) -> Pool {
  var pool = Pool([Question { name: "day", kind: :number(0, 6) }])
  for n in 0..1000 {
    answers: List<(Text, Answer)> = [("day", :number(n * 7 / 1000))]
    pool.add(Participant { id: "host {n}", side: :first, limit: 100, answers })
  }

  for n in 0..100_000 {
    day = if is_latest_first { 6 - n * 7 / 100_000 } else { n * 7 / 100_000 }
    wish = Requirement { question: "day", want: :between(day - 1, day) }
    pool.add(Participant { id: "guest {n}", side: :second, limit: 5, requirements: [wish] })
  }

  pool
}

fn check_one_name_each(pool: Pool) {
  served = pool.shortlists_for(:second).count(list => list.suggestions.size == 1)
  check_equal("the guests with one name", served, 100_000)
}

fn check_week() {
  (earliest_first, latest_first) = (week_of_guests(false), week_of_guests(true))
  check_ratio(
    "the latest day first",
    3,
    () => check_one_name_each(earliest_first),
    () => check_one_name_each(latest_first),
  )
}

const guest_count = 30_000

// The hosts' limits are just enough. Each guest needs a host of their own day, or of one of the few
// before it, and may also need one in a part of town.
fn pool_of_days(seed: u64, hosts: Size, order: Order) -> Pool {
  var rng = random.new(seed)
  (days, span, is_local) = (4 + rng.below(12), 1 + rng.below(2), rng.below(2) == 0)
  var pool = Pool(["day", "x"].map(name => Question { name, kind: :number(0, 99) }))
  for n in 0..hosts {
    answers: List<(Text, Answer)> = [
      ("day", :number(n * days / hosts)),
      ("x", :number(rng.below(100))),
    ]
    pool.add(Participant { id: "host {n}", side: :first, limit: guest_count / hosts, answers })
  }

  streets = List.filled_by(guest_count, _ => rng.below(100))
  for n in order.numbers(edit rng, guest_count) {
    day = n * days / guest_count
    requirements: List<Requirement> = [
      Requirement { question: "day", want: :between(day - span, day) },
      Requirement { question: "x", want: :near(streets[n], if is_local { 40 } else { 99 }) },
    ]

    pool.add(Participant { id: "guest {n}", side: :second, limit: 5, requirements })
  }

  pool
}

// No order of signing up makes the lists much slower than the one in which few have to be moved.
fn check_moves(seed: u64, hosts: Size, order: Order) {
  (easy, hard) = (pool_of_days(seed, hosts, :rising), pool_of_days(seed, hosts, order))
  check_ratio(
    "guests of {hosts} hosts, {order}, seed {seed}",
    4,
    () => { _ = easy.shortlists_for(:second) },
    () => { _ = hard.shortlists_for(:second) },
  )
}

fn main() {
  check_week()
  for (hosts, seed, other_seed) in [(100, 702, 520), (300, 574, 391), (600, 697, 143)] {
    check_moves(u64(seed), hosts, :falling)
    check_moves(u64(other_seed), hosts, :shuffled)
  }
}
