// Times proposals against the lists of the same pool.
import mutualfit { Options, Pool, Proposal }
import random { Rng }
import ./support/checks { check, check_equal }
import ./support/crowds {
  Crowd, Order, Taste, agreeing_pool, mixed_pool, orders, pool_of, unlimited,
}
import ./support/large_pools { crowded_pool, varied_pool }
import ./support/stopwatch { check_ratio, print_time }

// Proposals take at most twice as long as all the lists. Returns them.
fn check_against_lists(name: Str, pool: Pool, length: Size = 5) -> List<Proposal> {
  var proposals = List<Proposal>()
  check_ratio(
    "proposals for {name}",
    2,
    () => { _ = pool.shortlists(Options { length }) },
    () => { proposals = pool.proposals() },
  )

  check("someone is proposed", not proposals.is_empty())
  proposals
}

// The first side ranks the second alike, and not in the order that they were added.
pub fn check_scattered_ranking(size: Size) {
  pool = agreeing_pool(size, 100, :stepped(1237))
  proposals = check_against_lists("{size} who agree", pool)
  check_equal("the number of lists", pool.shortlists().size, 2 * size)
  check_equal("the number of proposals", proposals.size, size)
  if size != 5000 { return }
  check_equal(
    "the best proposals",
    proposals[..3].map(it => "{it.first}, {it.second}, {it.fit.score}").join("; "),
    "first 0, second 0, 10000; first 1, second 3173, 9998; first 2, second 1346, 9997",
  )
}

// Whatever the order and either side's taste, proposals take at most three times as long as the
// lists of just one side. The limits are high, since low ones slow the lists.
fn check_tastes(edit rng: Rng, first: Taste, second: Taste, order: Order) {
  places = [1, 1, 10][rng.below(3)]
  pool = pool_of(
    Crowd { size: 2500, taste: first, order: orders[rng.below(3)], limit: 100, places },
    Crowd { size: 2500, taste: second, order, limit: 100, places },
    range: 2500,
  )

  check_ratio(
    "proposals for {first} and {second}, {order}, with {places} places",
    3,
    () => { _ = pool.shortlists_for(:first) },
    () => { _ = pool.proposals() },
  )
}

// Once they're all matched, there's nobody left to propose, since everyone has one place.
pub fn measure_proposals(name: Str, take pool: Pool) {
  var proposals = List<Proposal>()
  print_time("{name} proposals", () => { proposals = pool.proposals() })
  check("someone is proposed", not proposals.is_empty())
  for proposal in proposals { pool.add_match(proposal.first, proposal.second) }
  check_equal("the proposals that were left out", pool.proposals().size, 0)
}

fn main() {
  measure_proposals("varied", varied_pool(1000))
  measure_proposals("crowded", crowded_pool(1000))

  _ = check_against_lists("one ranking", agreeing_pool(2000, 1, :rising))
  _ = check_against_lists("equal scores", agreeing_pool(2000, 1, :stepped(0)))
  _ = check_against_lists("every pair", mixed_pool(500, 500, unlimited), length: unlimited)
  for (firsts, seconds) in [(1000, 1000), (10, 20_000), (20_000, 10)] {
    _ = check_against_lists("{firsts} by {seconds}", mixed_pool(firsts, seconds, 3))
  }

  check_scattered_ranking(5000)

  var rng = random.new(1)
  for order in orders {
    check_tastes(edit rng, :alike, :indifferent, order)
    check_tastes(edit rng, :indifferent, :alike, order)
    for taste in Taste.all { check_tastes(edit rng, taste, taste, order) }
  }
}
