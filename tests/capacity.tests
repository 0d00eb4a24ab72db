// Changing a limit or places, as a user sees it.
import mutualfit { IdProblem, Participant, Prompt, Refusal, TooFewPlaces }
import ./support/mentors { five_people, mentor, pool_of, student, students }
import ./support/printing { names, pairs }

test "a new limit counts at once, and can be put back" {
  var pool = five_people()
  pool.set_limit("Ada", 1)
  expect pool.limit_of("Ada") == 1 and pool.places_of("Ada") == 2
  expect names(pool.shortlists())
    == "Ada: Dev Eve Fay, Ben: Fay Eve Dev, Dev: Ada Ben, Eve: Ben, Fay: Ben"
  expect pairs(pool.proposals()) == "Ada Dev, Ben Fay"

  pool.set_limit("Ada", 3)
  expect pool.shortlists() == five_people().shortlists()
  expect pool.proposals() == five_people().proposals()
}

test "a limit of 0 ends no match, and refuses none" {
  var pool = five_people()
  pool.add_match("Ada", "Dev")
  pool.set_limit("Ada", 0)
  expect pool.partners_of("Ada") == ["Dev"] and pool.partners_of("Dev") == ["Ada"]
  expect pool.shortlists().all(list => not list.has("Ada"))
  expect pairs(pool.proposals()) == "Ben Fay"
  expect pool.add_match("Ada", "Eve") succeeds
}

test "an unknown id, or the number that someone already has, changes nothing" {
  var pool = five_people()
  expect pool.set_limit("Zed", 1) fails IdProblem.unknown("Zed")
  expect pool.set_places("Zed", 1) fails IdProblem.unknown("Zed")
  expect pool.limit_of("Zed") fails IdProblem.unknown("Zed")
  expect pool.places_of("Zed") fails IdProblem.unknown("Zed")

  pool.set_limit("Ada", 3)
  pool.set_places("Ada", 2)
  expect pool.shortlists() == five_people().shortlists()
  expect pool.proposals() == five_people().proposals()
}

test "someone who was full and gains a place is back in play" {
  var pool = five_people()
  pool.add_match("Ben", "Fay")
  expect names(pool.shortlists()) == "Ada: Dev Eve, Ben: , Dev: Ada, Eve: Ada, Fay: "

  pool.set_places("Ben", 2)
  expect pool.partners_of("Ben") == ["Fay"]
  expect names(pool.shortlists()) == "Ada: Dev Eve, Ben: Eve Dev, Dev: Ada Ben, Eve: Ada Ben, Fay: "
  expect pool.limit_of("Ben") == 3 and pool.places_of("Ben") == 2
  expect pool.add_match("Ben", "Eve") succeeds
}

test "places can go up, and down to 0" {
  var pool = five_people()
  pool.set_places("Ada", 3)
  expect pairs(pool.proposals()) == "Ada Dev, Ada Eve, Ada Fay"

  pool.set_places("Ada", 0)
  expect names(pool.shortlists()) == "Ada: , Ben: Fay Eve Dev, Dev: Ben, Eve: Ben, Fay: Ben"
  expect pairs(pool.proposals()) == "Ben Fay"
  expect pool.add_match("Ada", "Dev") fails Refusal.full("Ada")
}

test "places can go down to the number of matches, and no further" {
  var pool = five_people()
  pool.set_places("Ada", 3)
  pool.add_match("Ada", "Dev")
  pool.add_match("Eve", "Ada")
  expect pool.set_places("Ada", each(0, 1)) fails TooFewPlaces { id: "Ada", matches: 2 }
  expect pool.set_places("Dev", 0) fails TooFewPlaces { id: "Dev", matches: 1 }
  expect pool.places_of("Ada") == 3 and pool.places_of("Dev") == 1
  expect pool.partners_of("Ada") == ["Dev", "Eve"]

  pool.set_places("Ada", 2)
  expect pool.add_match("Ada", "Fay") fails Refusal.full("Ada")
  pool.end_match("Ada", "Dev")
  pool.set_places("Ada", 1)
  expect pool.places_of("Ada") == 1 and pool.partners_of("Ada") == ["Eve"]
}

test "a refusal of too few places gives the number of matches" {
  expect "{TooFewPlaces { id: "Ada", matches: 2 }}"
    == "\"Ada\" can't have fewer places than their 2 matches"
}

test "a mentor who is winding down sets her limit to 0, and isn't offered as her matches end" {
  var pool = pool_of([Participant { id: "Ada", side: :first, limit: 5, places: 2 }])
  for id in ["Dev", "Eve", "Fay"] { pool.add(Participant { id, side: :second, limit: 5 }) }
  pool.add_match("Ada", "Dev")
  pool.add_match("Ada", "Eve")
  expect pool.set_places("Ada", 1) fails TooFewPlaces { id: "Ada", matches: 2 }
  expect pool.places_of("Ada") == 2 and pool.partners_of("Ada") == ["Dev", "Eve"]

  pool.set_limit("Ada", 0)
  pool.end_match("Ada", "Eve")
  expect pool.proposals().is_empty()
  expect pool.shortlists_for(:second).all(list => not list.has("Ada"))
  expect pool.set_places("Ada", 1) succeeds
}

test "new numbers keep a later answer and a decline" {
  var pool = five_people()
  pool.answer("Ben", "x", :number(20))
  pool.decline("Ben", "Eve")
  pool.set_limit("Ben", 5)
  pool.set_places("Ben", 4)
  expect pool.fit("Ben", "Fay").score == 10_000 and pool.declines_of("Ben") == ["Eve"]
  expect names(pool.shortlists())
    == "Ada: Dev Eve Fay, Ben: Fay Dev, Dev: Ada Ben, Eve: Ada, Fay: Ben Ada"
}

test "new numbers keep someone's position in a tie" {
  var pool = pool_of([mentor("Ada", 0), mentor("Ben", 0), student("Dev", 0)])
  pool.set_limit("Ada", 2)
  pool.set_places("Ada", 2)
  expect pairs(pool.proposals()) == "Ada Dev"
  expect names(pool.shortlists()) == "Ada: Dev, Ben: Dev, Dev: Ada Ben"
}

test "a new place counts in the next question" {
  var pool = pool_of([mentor("Cy", none, places: 0)] + students())
  expect pool.next_question() is none
  pool.set_places("Cy", 1)
  expect pool.next_question() == Prompt { id: "Cy", question: "x", settles: 30_000 }
}

test "the largest limit and places hold nobody back" {
  var pool = five_people()
  for id in ["Ada", "Ben", "Dev", "Eve", "Fay"] {
    pool.set_limit(id, 1 << 56)
    pool.set_places(id, 1 << 56)
  }

  expect pool.shortlists() == five_people().shortlists()
  expect pairs(pool.proposals()) == "Ada Dev, Ada Eve, Ada Fay, Ben Fay, Ben Eve, Ben Dev"
}
