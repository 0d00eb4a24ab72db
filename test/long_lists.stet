// Times lists of far more than five names. It leaves out two large sides that compete for long
// lists, which README.md says are slower.
import mutualfit { Options, Pool, Score, Shortlist, Side }
import ./support/checks { appearances_in, check, check_equal }
import ./support/crowds { Crowd, Order, Taste, mixed_pool, pool_of, unlimited }
import ./support/stopwatch { check_ratio }

type Limits = all_low | some_low | none_low

fn Limits.of_nth(self, n: Int) -> Size {
  match self {
    :all_low => 3
    :some_low => if n % 10 == 0 { 3 } else { unlimited }
    :none_low => unlimited
  }
}

fn pool_with_limits(firsts: Size, seconds: Size, limits: Limits) -> Pool {
  var pool = mixed_pool(firsts, seconds, unlimited)
  for (side, size) in [(Side.first, firsts), (Side.second, seconds)] {
    for n in 0..size { pool.set_limit("{side.name} {n}", limits.of_nth(n)) }
  }

  pool
}

// With no cap on their length, lists take a small multiple of the time for lists of five.
fn check_uncapped(viewers: Size, candidates: Size, limits: Limits, spread: Score) {
  pool = pool_with_limits(viewers, candidates, limits)
  most_names = List.filled_by(candidates, n => min(limits.of_nth(n), viewers)).sum()
  check_ratio(
    "{viewers} by {candidates}, {limits}, spread {spread}",
    30,
    () => { _ = pool.shortlists_for(:first, Options { spread }) },
    () => {
      lists = pool.shortlists_for(:first, Options { length: unlimited, spread })
      check_equal("the names on the lists", lists.sum(list => list.suggestions.size), most_names)
    },
  )
}

// Whatever a small side's taste, the limits and the length, its lists take a small multiple of the
// time for lists of five. These scores are nearly all different, so as README.md says, the multiple
// grows with the hosts. The order and the limit are the guests'.
fn check_small_side(hosts: Size, taste: Taste, order: Order, limit: Size, options: Options) {
  guests = min(2_000_000 / hosts, 150_000)
  pool = pool_of(
    Crowd { size: hosts, limit: 5, taste },
    Crowd { size: guests, limit, order },
    range: guests,
  )

  check_ratio(
    "{hosts} hosts, {taste}, limits of {limit}, {options}",
    max(30, hosts),
    () => { _ = pool.shortlists_for(:first) },
    () => { _ = pool.shortlists_for(:first, options) },
  )
}

fn check_small_sides() {
  check_small_side(2, :indifferent, :falling, 2, Options { length: 150_000, spread: 2000 })
  check_small_side(2, :alike, :falling, 1, Options { length: 7500, spread: 0 })
  check_small_side(2, :nearly_alike, :falling, 1, Options { length: 50_000, spread: 20 })
  check_small_side(2, :own, :rising, 1, Options { length: 149_999, spread: 200 })
  check_small_side(20, :indifferent, :rising, 19, Options { length: 33_333, spread: 20 })
  check_small_side(20, :alike, :shuffled, 20, Options { length: 5000, spread: 200 })
  check_small_side(20, :nearly_alike, :rising, 20, Options { length: 33_333, spread: 200 })
  check_small_side(20, :own, :rising, 1, Options { length: 33_333, spread: 200 })
  check_small_side(50, :indifferent, :falling, 49, Options { length: 2000, spread: 20 })
  check_small_side(50, :alike, :falling, 25, Options { length: 39_999, spread: 20 })
  check_small_side(50, :nearly_alike, :falling, 50, Options { length: 40_000, spread: 0 })
  check_small_side(50, :own, :shuffled, 25, Options { length: 40_000, spread: 2000 })
  check_small_side(100, :indifferent, :rising, 50, Options { length: 1000, spread: 0 })
  check_small_side(100, :alike, :rising, 50, Options { length: 19_999, spread: 200 })
  check_small_side(100, :nearly_alike, :rising, 100, Options { length: 1000, spread: 200 })
  check_small_side(100, :own, :rising, 99, Options { length: 1000, spread: 0 })
}

// A hundred hosts each have their own taste in 100,000 guests, who give 1,000 different answers.
fn hundred_hosts(limit: Size) -> Pool {
  hosts = Crowd { size: 100, limit: 5, taste: :own }
  pool_of(hosts, Crowd { size: 100_000, limit, order: :shuffled }, range: 1000)
}

fn check_lengths(pool: Pool, length: Size) {
  lists = pool.shortlists_for(:first, Options { length })
  check_equal(
    "the lists' lengths",
    lists.map(it => Int(it.suggestions.size)),
    List.filled(100, Int(length)),
  )
}

// Lists that leave some names out take a small multiple of the time for a full ranking.
fn check_nearly_everyone() {
  (roomy, tight) = (hundred_hosts(100), hundred_hosts(50))
  check_ratio(
    "all names but one",
    5,
    () => check_lengths(roomy, 100_000),
    () => check_lengths(roomy, 99_999),
  )

  var lists = List<Shortlist>()
  check_ratio(
    "limits of 50",
    5,
    () => check_lengths(roomy, 100_000),
    () => {
      lists = tight.shortlists_for(:first, Options { length: 100_000 })
    },
  )

  appearances = appearances_in(lists)
  check_equal("the guests who are listed", appearances.size, 100_000)
  check("each guest is on 50 lists", appearances.all((_, count) => count == 50))
}

fn two_hosts(guests: Size) -> Pool {
  pool_of(Crowd { size: 2, limit: 5 }, Crowd { size: guests, limit: 1 }, range: 0)
}

fn check_taking_turns(pool: Pool, guests: Size) {
  lists = pool.shortlists_for(:first, Options { length: guests })
  for host in 0..2 {
    ids = lists[host].suggestions.map(it => it.id)
    expected = List.filled_by(guests / 2, n => "second {2 * n + host}")
    check("host {host} has every other guest", ids == expected)
  }
}

// Four times the guests take about four times as long, and not sixteen.
fn check_equal_guests() {
  (few, many) = (two_hosts(100_000), two_hosts(400_000))
  check_ratio(
    "400,000 equal guests",
    8,
    () => check_taking_turns(few, 100_000),
    () => check_taking_turns(many, 400_000),
  )
}

fn main() {
  for (viewers, candidates) in [(1000, 1000), (10, 20_000), (20_000, 10)] {
    for limits in Limits.all {
      for spread in [0, 200] { check_uncapped(viewers, candidates, limits, spread) }
    }
  }

  check_small_sides()
  check_nearly_everyone()
  check_equal_guests()
}
