// Times lists of five.
import mutualfit { Pool, Shortlist }
import random
import ./support/checks { appearances_in, check, check_equal }
import ./support/crowds { agreeing_pool, mixed_pool }
import ./support/large_pools { crowded_pool, varied_pool }
import ./support/stopwatch { check_ratio, print_time }

// The pool has this many people on each side, who all have this limit.
pub fn measure_lists(name: Str, pool: Pool, size: Size, limit: Int) {
  var lists = List<Shortlist>()
  print_time("{name} lists", () => { lists = pool.shortlists() })
  check_equal("the number of lists", lists.size, 2 * size)
  check("everyone has a name", lists.all(list => not list.suggestions.is_empty()))
  check("nobody is over their limit", appearances_in(lists).all((_, count) => count <= limit))
}

// Each turn takes the best open name of everyone who is waiting, and so puts them all back in the
// queue. That mustn't have each of them read their whole row again.
fn check_one_ranking(size: Size) {
  (equal, ranked) = (agreeing_pool(size, 1, :stepped(0)), agreeing_pool(size, 1, :rising))
  check_ratio(
    "one ranking of {size}",
    15,
    () => { _ = equal.shortlists_for(:first) },
    () => { _ = ranked.shortlists_for(:first) },
  )
}

fn check_declines(size: Size) {
  plain = mixed_pool(size, size, 3)
  var pool = copy plain, rng = random.new(2)
  for n in 0..size {
    for _ in 0..10 {
      pool.decline("first {n}", "second {rng.below(size)}")
      pool.decline("second {n}", "first {rng.below(size)}")
    }
  }

  check_ratio(
    "ten declines each",
    2,
    () => { _ = plain.shortlists() },
    () => { _ = pool.shortlists() },
  )
}

fn main() {
  measure_lists("varied", varied_pool(1000), 1000, 5)
  measure_lists("crowded", crowded_pool(1000), 1000, 1)
  check_one_ranking(2000)
  check_declines(2000)
}
