// Places, matches, declines and proposals, as a user sees them.
import mutualfit { IdProblem, Participant, Prompt, Refusal, TooFewPlaces }
import ./support/mentors { five_people, gus, mentor, pool_of, student, students }
import ./support/printing { names, pairs }

test "partners are read back from both sides, in the order that they were matched" {
  var pool = five_people()
  pool.add_match("Eve", "Ada")
  pool.add_match("Ada", "Dev")
  expect pool.partners_of("Ada") == ["Eve", "Dev"]
  expect pool.partners_of("Dev") == ["Ada"] and pool.partners_of("Eve") == ["Ada"]

  pool.end_match("Ada", "Eve")
  expect pool.partners_of("Ada") == ["Dev"] and pool.partners_of("Eve").is_empty()
  pool.add_match("Ada", "Eve")
  expect pool.partners_of("Ada") == ["Dev", "Eve"]
}

test "a match is refused for the first reason that applies" {
  var pool = five_people()
  pool.add_match("Ada", "Dev")
  pool.add_match("Ben", "Fay")
  expect pool.add_match("Zed", "Yan") fails IdProblem.unknown("Zed")
  expect pool.add_match("Ada", "Ben") fails IdProblem.same_side("Ada", "Ben")
  expect pool.add_match("Dev", "Ada") fails Refusal.already_matched("Dev", "Ada")
  expect pool.add_match("Ada", "Fay") fails Refusal.full("Fay")
  expect pool.add_match("Dev", "Ben") fails Refusal.full("Dev")
  expect pool.add_match("Ben", "Dev") fails Refusal.full("Ben")
  expect pool.end_match("Ada", "Eve") fails Refusal.not_matched("Ada", "Eve")

  pool.decline("Ben", "Dev")
  expect pool.add_match("Dev", "Ben") fails Refusal.declined("Dev", "Ben")
  pool.add(gus())
  pool.decline("Gus", "Ben")
  expect pool.add_match("Gus", "Ben") fails Refusal.declined("Gus", "Ben")
}

test "only an eligible pair can be matched, but the match outlasts a later answer" {
  var pool = five_people()
  pool.add(mentor("Cy", none))
  pool.add(gus())
  expect pool.add_match("Gus", "Ben") fails Refusal.not_eligible("Gus", "Ben")
  expect pool.add_match("Gus", "Cy") fails Refusal.not_eligible("Gus", "Cy")

  pool.add_match("Gus", "Ada")
  pool.answer("Ada", "x", :number(90))
  expect pool.fit("Gus", "Ada").standing == :ruled_out
  expect pool.partners_of("Gus") == ["Ada"] and pool.partners_of("Ada") == ["Gus"]
  expect pool.add_match("Gus", "Ada") fails Refusal.already_matched("Gus", "Ada")
  expect pool.add_match("Gus", "Ben") fails Refusal.not_eligible("Gus", "Ben")
}

test "places limit matches, and scores and limits don't" {
  var pool = pool_of([mentor("Ada", 100, limit: 0), mentor("Ben", 0, places: 0)])
  pool.add(student("Dev", 0))
  expect pool.add_match("Dev", "Ben") fails Refusal.full("Ben")
  expect pool.fit("Ada", "Dev").score == 0 and pool.add_match("Ada", "Dev") succeeds
}

test "removing someone ends their matches, and no others" {
  var pool = five_people()
  for (a, b) in [("Ada", "Dev"), ("Ada", "Eve"), ("Ben", "Fay")] { pool.add_match(a, b) }
  pool.remove("Ada")
  expect pool.partners_of("Ada") fails IdProblem.unknown("Ada")
  pool.add(mentor("Ada", 0))
  expect ["Ada", "Dev", "Eve"].all(id => pool.partners_of(id).is_empty())
  expect pool.partners_of("Ben") == ["Fay"]
}

test "a decline can be withdrawn only by whoever made it" {
  var pool = five_people()
  pool.decline("Eve", "Ada")
  expect names(pool.shortlists())
    == "Ada: Dev Fay, Ben: Fay Eve Dev, Dev: Ada Ben, Eve: Ben, Fay: Ada Ben"
  expect pairs(pool.proposals()) == "Ada Dev, Ada Fay, Ben Eve"
  expect pool.withdraw_decline("Ada", "Eve") fails Refusal.not_declined("Ada", "Eve")

  pool.decline("Ada", "Eve")
  pool.withdraw_decline("Eve", "Ada")
  expect pool.withdraw_decline("Eve", "Ada") fails Refusal.not_declined("Eve", "Ada")
  expect pool.add_match("Eve", "Ada") fails Refusal.declined("Eve", "Ada")
  expect pairs(pool.proposals()) == "Ada Dev, Ada Fay, Ben Eve"

  pool.withdraw_decline("Ada", "Eve")
  expect pairs(pool.proposals()) == "Ada Dev, Ada Eve, Ben Fay"
  expect pool.add_match("Eve", "Ada") succeeds
}

test "declines are read back in the order that they were first made" {
  var pool = five_people()
  for id in ["Fay", "Dev", "Eve", "Fay"] { pool.decline("Ada", id) }
  expect pool.declines_of("Ada") == ["Fay", "Dev", "Eve"] and pool.declines_of("Fay").is_empty()

  pool.remove("Dev")
  pool.add(student("Dev", 0))
  pool.withdraw_decline("Ada", "Fay")
  pool.decline("Ada", "Fay")
  expect pool.declines_of("Ada") == ["Dev", "Eve", "Fay"]
}

test "a decline ends a match, and outlasts a removal" {
  var pool = five_people()
  pool.add_match("Ada", "Dev")
  pool.add_match("Ben", "Fay")
  pool.decline("Dev", "Ada")
  expect pool.partners_of("Ada").is_empty() and pool.partners_of("Dev").is_empty()

  pool.remove("Ben")
  expect pool.partners_of("Fay").is_empty()
  pool.remove("Ada")
  expect pool.declines_of("Dev").is_empty()
  pool.add(mentor("Ada", 0, places: 2))
  expect pool.declines_of("Dev") == ["Ada"]
  expect names(pool.shortlists()) == "Ada: Eve Fay, Dev: , Eve: Ada, Fay: Ada"
  expect pairs(pool.proposals()) == "Ada Eve, Ada Fay"
}

test "a decline holds whenever its two ids are on opposite sides" {
  var pool = five_people()
  pool.decline("Dev", "Ada")
  pool.remove("Dev")
  expect pool.withdraw_decline("Dev", "Ada") fails IdProblem.unknown("Dev")
  pool.add(mentor("Dev", 0))
  expect pool.declines_of("Dev").is_empty()
  expect pool.withdraw_decline("Dev", "Ada") fails IdProblem.same_side("Dev", "Ada")

  pool.remove("Ada")
  pool.add(student("Ada", 0))
  expect pool.declines_of("Dev") == ["Ada"]
  expect pool.add_match("Ada", "Dev") fails Refusal.declined("Ada", "Dev")
}

test "bad ids are refused before anything else" {
  var pool = five_people()
  for (a, b, problem) in [
    ("Zed", "Dev", IdProblem.unknown("Zed")),
    ("Ada", "Zed", :unknown("Zed")),
    ("Dev", "Eve", :same_side("Dev", "Eve")),
    ("Ada", "Ada", :same_side("Ada", "Ada")),
  ] {
    expect pool.add_match(a, b) fails IdProblem(found) and found == problem
    expect pool.end_match(a, b) fails IdProblem(found) and found == problem
    expect pool.decline(a, b) fails IdProblem(found) and found == problem
    expect pool.withdraw_decline(a, b) fails IdProblem(found) and found == problem
  }

  expect pool.declines_of("Zed") fails IdProblem.unknown("Zed")
}

test "nobody is suggested to their partner, and a full person is off the lists" {
  var pool = five_people()
  pool.add_match("Ada", "Dev")
  expect names(pool.shortlists()) == "Ada: Eve Fay, Ben: Fay Eve, Dev: , Eve: Ada Ben, Fay: Ada Ben"
  expect pairs(pool.proposals()) == "Ada Eve, Ben Fay"

  pool.add_match("Eve", "Ada")
  expect pool.partners_of("Ada") == ["Dev", "Eve"] and pool.fit("Ada", "Dev").score == 10_000
  expect names(pool.shortlists()) == "Ada: , Ben: Fay, Dev: , Eve: , Fay: Ben"

  pool.end_match("Dev", "Ada")
  expect names(pool.shortlists()) == "Ada: Dev Fay, Ben: Fay Dev, Dev: Ada Ben, Eve: , Fay: Ada Ben"
  expect pairs(pool.proposals()) == "Ada Dev, Ben Fay"
}

test "partners who both have a free place aren't suggested or proposed to each other" {
  var pool = pool_of([mentor("Ada", 0, places: 2), Participant { ..student("Dev", 0), places: 2 }])
  pool.add_match("Ada", "Dev")
  expect names(pool.shortlists()) == "Ada: , Dev: " and pool.proposals().is_empty()
}

test "the next question counts only the pairs in play" {
  var pool = pool_of([mentor("Cy", none)] + students())
  expect pool.next_question() == Prompt { id: "Cy", question: "x", settles: 30_000 }

  pool.decline("Dev", "Cy")
  expect pool.next_question() == Prompt { id: "Cy", question: "x", settles: 20_000 }
  expect pool.next_question_for("Cy") == pool.next_question()
  expect pool.next_question_between("Cy", "Dev") is none
  expect pool.next_question_between("Cy", "Fay")?.settles == 10_000

  pool.add_match("Cy", "Eve")
  expect pool.next_question() is none and pool.next_question_for("Cy") is none
  expect pool.next_question_between("Cy", "Fay") is none
}

test "the best pairs are proposed first, and asking records nothing" {
  pool = five_people()
  proposals = pool.proposals()
  expect pairs(proposals) == "Ada Dev, Ada Eve, Ben Fay"
  expect proposals.map(it => it.fit.score) == [10_000, 9473, 8235]
  expect pool.proposals() == proposals
  expect ["Ada", "Ben", "Dev", "Eve", "Fay"].all(id => pool.partners_of(id).is_empty())
}

test "a proposal has to reach the minimum score, which is 1 unless given" {
  expect pairs(five_people().proposals(min_score: 9473)) == "Ada Dev, Ada Eve"
  expect pairs(five_people().proposals(min_score: 9474)) == "Ada Dev"

  hopeless = pool_of([mentor("Ada", 100), student("Dev", 0)])
  expect hopeless.proposals().is_empty() and pairs(hopeless.proposals(min_score: 0)) == "Ada Dev"
}

test "someone has no more openings than their limit" {
  ada = mentor("Ada", 0, limit: 1, places: 2)
  expect pairs(pool_of([ada, mentor("Ben", 50)] + students()).proposals()) == "Ada Dev, Ben Fay"
}

test "equal proposals go by the low end, and then by who was added first" {
  alike = pool_of([mentor("Ada", 0), mentor("Ben", 0), student("Dev", 0), student("Eve", 0)])
  expect pairs(alike.proposals()) == "Ada Dev, Ben Eve"

  unsure = pool_of([mentor("Cy", none), mentor("Ben", 50), student("Dev", 0)])
  expect unsure.fit("Cy", "Dev").score == 6666 and unsure.fit("Ben", "Dev").score == 6666
  expect pairs(unsure.proposals()) == "Ben Dev"
}

test "the proposals may place fewer people than possible" {
  var pool = pool_of([mentor("Ada", 0), mentor("Ben", 50), student("Dev", 0), gus()])
  expect pairs(pool.proposals()) == "Ada Dev"
  expect pool.add_match("Ada", "Gus") succeeds and pool.add_match("Ben", "Dev") succeeds
}

test "40 mentors who take three each place all of 120 students" {
  mentors = List.filled_by(40, n => mentor("mentor {n}", 2 * n, places: 3))
  var pool = pool_of(mentors + List.filled_by(120, n => student("student {n}", n % 50)))
  for proposal in pool.proposals() { pool.add_match(proposal.first, proposal.second) }
  expect mentors.all(it => pool.partners_of(it.id).size == 3)
  expect pool.proposals().is_empty() and pool.shortlists().all(it => it.suggestions.is_empty())
}

test "a new limit counts at once, and can be put back" {
  var pool = five_people()
  pool.set_limit("Ada", 1)
  expect pool.limit_of("Ada") == 1 and pool.places_of("Ada") == 2
  expect names(pool.shortlists())
    == "Ada: Dev Eve Fay, Ben: Fay Eve Dev, Dev: Ada Ben, Eve: Ben, Fay: Ben"
  expect pairs(pool.proposals()) == "Ada Dev, Ben Fay"

  pool.set_limit("Ada", 3)
  expect pool.shortlists() == five_people().shortlists()
  expect pool.proposals() == five_people().proposals()
}

test "a limit of 0 ends no match, and refuses none" {
  var pool = five_people()
  pool.add_match("Ada", "Dev")
  pool.set_limit("Ada", 0)
  expect pool.partners_of("Ada") == ["Dev"] and pool.partners_of("Dev") == ["Ada"]
  expect pool.shortlists().all(list => not list.has("Ada"))
  expect pairs(pool.proposals()) == "Ben Fay"
  expect pool.add_match("Ada", "Eve") succeeds
}

test "an unknown id, or the number that someone already has, changes nothing" {
  var pool = five_people()
  expect pool.set_limit("Zed", 1) fails IdProblem.unknown("Zed")
  expect pool.set_places("Zed", 1) fails IdProblem.unknown("Zed")
  expect pool.limit_of("Zed") fails IdProblem.unknown("Zed")
  expect pool.places_of("Zed") fails IdProblem.unknown("Zed")

  pool.set_limit("Ada", 3)
  pool.set_places("Ada", 2)
  expect pool.shortlists() == five_people().shortlists()
  expect pool.proposals() == five_people().proposals()
}

test "someone who was full and gains a place is back in play" {
  var pool = five_people()
  pool.add_match("Ben", "Fay")
  expect names(pool.shortlists()) == "Ada: Dev Eve, Ben: , Dev: Ada, Eve: Ada, Fay: "

  pool.set_places("Ben", 2)
  expect pool.partners_of("Ben") == ["Fay"]
  expect names(pool.shortlists()) == "Ada: Dev Eve, Ben: Eve Dev, Dev: Ada Ben, Eve: Ada Ben, Fay: "
  expect pool.limit_of("Ben") == 3 and pool.places_of("Ben") == 2
  expect pool.add_match("Ben", "Eve") succeeds
}

test "places can go up, and down to 0" {
  var pool = five_people()
  pool.set_places("Ada", 3)
  expect pairs(pool.proposals()) == "Ada Dev, Ada Eve, Ada Fay"

  pool.set_places("Ada", 0)
  expect names(pool.shortlists()) == "Ada: , Ben: Fay Eve Dev, Dev: Ben, Eve: Ben, Fay: Ben"
  expect pairs(pool.proposals()) == "Ben Fay"
  expect pool.add_match("Ada", "Dev") fails Refusal.full("Ada")
}

test "places can go down to the number of matches, and no further" {
  var pool = five_people()
  pool.set_places("Ada", 3)
  pool.add_match("Ada", "Dev")
  pool.add_match("Eve", "Ada")
  expect pool.set_places("Ada", each(0, 1)) fails TooFewPlaces { id: "Ada", matches: 2 }
  expect pool.set_places("Dev", 0) fails TooFewPlaces { id: "Dev", matches: 1 }
  expect pool.places_of("Ada") == 3 and pool.places_of("Dev") == 1
  expect pool.partners_of("Ada") == ["Dev", "Eve"]

  pool.set_places("Ada", 2)
  expect pool.add_match("Ada", "Fay") fails Refusal.full("Ada")
  pool.end_match("Ada", "Dev")
  pool.set_places("Ada", 1)
  expect pool.places_of("Ada") == 1 and pool.partners_of("Ada") == ["Eve"]
}

test "a mentor who is winding down sets her limit to 0, and isn't offered as her matches end" {
  var pool = pool_of([Participant { id: "Ada", side: :first, limit: 5, places: 2 }])
  for id in ["Dev", "Eve", "Fay"] { pool.add(Participant { id, side: :second, limit: 5 }) }
  pool.add_match("Ada", "Dev")
  pool.add_match("Ada", "Eve")
  expect pool.set_places("Ada", 1) fails TooFewPlaces { id: "Ada", matches: 2 }
  expect pool.places_of("Ada") == 2 and pool.partners_of("Ada") == ["Dev", "Eve"]

  pool.set_limit("Ada", 0)
  pool.end_match("Ada", "Eve")
  expect pool.proposals().is_empty()
  expect pool.shortlists_for(:second).all(list => not list.has("Ada"))
  expect pool.set_places("Ada", 1) succeeds
}

expect "{TooFewPlaces { id: "Ada", matches: 2 }}"
  == "\"Ada\" can't have fewer places than their 2 matches"

test "new numbers keep a later answer and a decline" {
  var pool = five_people()
  pool.answer("Ben", "x", :number(20))
  pool.decline("Ben", "Eve")
  pool.set_limit("Ben", 5)
  pool.set_places("Ben", 4)
  expect pool.fit("Ben", "Fay").score == 10_000 and pool.declines_of("Ben") == ["Eve"]
  expect names(pool.shortlists())
    == "Ada: Dev Eve Fay, Ben: Fay Dev, Dev: Ada Ben, Eve: Ada, Fay: Ben Ada"
}

test "new numbers keep someone's position in a tie" {
  var pool = pool_of([mentor("Ada", 0), mentor("Ben", 0), student("Dev", 0)])
  pool.set_limit("Ada", 2)
  pool.set_places("Ada", 2)
  expect pairs(pool.proposals()) == "Ada Dev"
  expect names(pool.shortlists()) == "Ada: Dev, Ben: Dev, Dev: Ada Ben"
}

test "a new place counts in the next question" {
  var pool = pool_of([mentor("Cy", none, places: 0)] + students())
  expect pool.next_question() is none
  pool.set_places("Cy", 1)
  expect pool.next_question() == Prompt { id: "Cy", question: "x", settles: 30_000 }
}

test "the largest limit and places hold nobody back" {
  var pool = five_people()
  for id in ["Ada", "Ben", "Dev", "Eve", "Fay"] {
    pool.set_limit(id, 1 << 56)
    pool.set_places(id, 1 << 56)
  }

  expect pool.shortlists() == five_people().shortlists()
  expect pairs(pool.proposals()) == "Ada Dev, Ada Eve, Ada Fay, Ben Fay, Ben Eve, Ben Dev"
}
