// Proposals, as a user sees them.
import ./support/mentors { five_people, gus, mentor, pool_of, student, students }
import ./support/printing { pairs }

test "the best pairs are proposed first, and asking records nothing" {
  pool = five_people()
  proposals = pool.proposals()
  expect pairs(proposals) == "Ada Dev, Ada Eve, Ben Fay"
  expect proposals.map(it => it.fit.score) == [10_000, 9473, 8235]
  expect pool.proposals() == proposals
  expect ["Ada", "Ben", "Dev", "Eve", "Fay"].all(id => pool.partners_of(id).is_empty())
}

test "a proposal has to reach the minimum score, which is 1 unless given" {
  expect pairs(five_people().proposals(min_score: 9473)) == "Ada Dev, Ada Eve"
  expect pairs(five_people().proposals(min_score: 9474)) == "Ada Dev"

  hopeless = pool_of([mentor("Ada", 100), student("Dev", 0)])
  expect hopeless.proposals().is_empty() and pairs(hopeless.proposals(min_score: 0)) == "Ada Dev"
}

test "someone has no more openings than their limit" {
  ada = mentor("Ada", 0, limit: 1, places: 2)
  expect pairs(pool_of([ada, mentor("Ben", 50)] + students()).proposals()) == "Ada Dev, Ben Fay"
}

test "equal proposals go by the low end, and then by who was added first" {
  alike = pool_of([mentor("Ada", 0), mentor("Ben", 0), student("Dev", 0), student("Eve", 0)])
  expect pairs(alike.proposals()) == "Ada Dev, Ben Eve"

  unsure = pool_of([mentor("Cy", none), mentor("Ben", 50), student("Dev", 0)])
  expect unsure.fit("Cy", "Dev").score == 6666 and unsure.fit("Ben", "Dev").score == 6666
  expect pairs(unsure.proposals()) == "Ben Dev"
}

test "the proposals may place fewer people than possible" {
  var pool = pool_of([mentor("Ada", 0), mentor("Ben", 50), student("Dev", 0), gus()])
  expect pairs(pool.proposals()) == "Ada Dev"
  expect pool.add_match("Ada", "Gus") succeeds and pool.add_match("Ben", "Dev") succeeds
}

test "40 mentors who take three each place all of 120 students" {
  mentors = List.filled_by(40, n => mentor("mentor {n}", 2 * n, places: 3))
  var pool = pool_of(mentors + List.filled_by(120, n => student("student {n}", n % 50)))
  for proposal in pool.proposals() { pool.add_match(proposal.first, proposal.second) }
  expect mentors.all(it => pool.partners_of(it.id).size == 3)
  expect pool.proposals().is_empty() and pool.shortlists().all(it => it.suggestions.is_empty())
}
