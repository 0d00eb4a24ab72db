// Matches and declines, and the pairs that they take out of play, as a user sees them.
import mutualfit {
  Fit, IdProblem, Options, Participant, Pool, Preference, Prompt, Question, Refusal,
}
import ./support/mentors { five_people, gus, mentor, pool_of, requiring, student, students }
import ./support/printing { names, pairs }

test "partners are read back from both sides, in the order that they were matched" {
  var pool = five_people()
  pool.add_match("Eve", "Ada")
  pool.add_match("Ada", "Dev")
  expect pool.partners_of("Ada") == ["Eve", "Dev"]
  expect pool.partners_of("Dev") == ["Ada"] and pool.partners_of("Eve") == ["Ada"]

  pool.end_match("Ada", "Eve")
  expect pool.partners_of("Ada") == ["Dev"] and pool.partners_of("Eve").is_empty()
  pool.add_match("Ada", "Eve")
  expect pool.partners_of("Ada") == ["Dev", "Eve"]
}

test "a match is refused for the first reason that applies" {
  var pool = five_people()
  pool.add_match("Ada", "Dev")
  pool.add_match("Ben", "Fay")
  expect pool.add_match("Zed", "Yan") fails IdProblem.unknown("Zed")
  expect pool.add_match("Ada", "Ben") fails IdProblem.same_side("Ada", "Ben")
  expect pool.add_match("Dev", "Ada") fails Refusal.already_matched("Dev", "Ada")
  expect pool.add_match("Ada", "Fay") fails Refusal.full("Fay")
  expect pool.add_match("Dev", "Ben") fails Refusal.full("Dev")
  expect pool.add_match("Ben", "Dev") fails Refusal.full("Ben")
  expect pool.end_match("Ada", "Eve") fails Refusal.not_matched("Ada", "Eve")

  pool.decline("Ben", "Dev")
  expect pool.add_match("Dev", "Ben") fails Refusal.declined("Dev", "Ben")
  pool.add(gus())
  pool.decline("Gus", "Ben")
  expect pool.add_match("Gus", "Ben") fails Refusal.declined("Gus", "Ben")
}

fn dev_with_ada() -> Pool {
  var pool = pool_of([mentor("Ada", none), mentor("Ben", none)])
  pool.add(Participant { id: "Dev", side: :second, limit: 5 })
  pool.add_match("Dev", "Ada")
  pool
}

test "each refusal says what was wrong" {
  var pool = dev_with_ada()
  expect pool.add_match("Ada", "Zed") fails e and "{e}" == `nobody has the id "Zed"`
  expect pool.add_match("Ada", "Ben") fails e and "{e}" == `"Ada" and "Ben" are on the same side`
  expect pool.add_match("Dev", "Ada") fails e and "{e}" == `"Dev" and "Ada" are already matched`
  expect pool.add_match("Ben", "Dev") fails e and "{e}" == `"Dev" has no free place`
  expect pool.end_match("Ben", "Dev") fails e and "{e}" == `"Ben" and "Dev" aren't matched`
  expect pool.withdraw_decline("Ben", "Dev") fails e and "{e}" == `"Ben" hasn't declined "Dev"`
  expect pool.set_places("Ada", 0) fails e
    and "{e}" == `"Ada" can't have fewer places than their 1 match`
}

test "only an eligible pair can be matched, but the match outlasts a later answer" {
  var pool = five_people()
  pool.add(mentor("Cy", none))
  pool.add(gus())
  expect pool.add_match("Gus", "Ben") fails Refusal.not_eligible("Gus", "Ben")
  expect pool.add_match("Gus", "Cy") fails Refusal.not_eligible("Gus", "Cy")

  pool.add_match("Gus", "Ada")
  pool.answer("Ada", "x", :number(90))
  expect pool.fit("Gus", "Ada").standing == :ruled_out
  expect pool.partners_of("Gus") == ["Ada"] and pool.partners_of("Ada") == ["Gus"]
  expect pool.add_match("Gus", "Ada") fails Refusal.already_matched("Gus", "Ada")
  expect pool.add_match("Gus", "Ben") fails Refusal.not_eligible("Gus", "Ben")
}

test "a pair that scores 0 is held back for an answer that's never asked for" {
  var pool = pool_of([mentor("Ada", 200), requiring(student("Dev", 0), "y", 0, 200)])
  expect pool.fit("Ada", "Dev") == Fit { standing: :unconfirmed, low: 0, score: 0, high: 0 }
  expect pool.next_question() is none
  expect pool.add_match("Ada", "Dev") fails Refusal.not_eligible("Ada", "Dev")
  expect names(pool.shortlists(Options { min_score: 0 })) == "Ada: , Dev: "

  pool.answer("Ada", "y", :number(7))
  expect pool.fit("Ada", "Dev") == Fit { standing: :eligible, low: 0, score: 0, high: 0 }
  expect names(pool.shortlists(Options { min_score: 0 })) == "Ada: Dev, Dev: Ada"
  expect names(pool.shortlists()) == "Ada: , Dev: "
  expect pool.add_match("Ada", "Dev") succeeds
}

test "places limit matches, and scores and limits don't" {
  var pool = pool_of([mentor("Ada", 100, limit: 0), mentor("Ben", 0, places: 0)])
  pool.add(student("Dev", 0))
  expect pool.add_match("Dev", "Ben") fails Refusal.full("Ben")
  expect pool.fit("Ada", "Dev").score == 0 and pool.add_match("Ada", "Dev") succeeds
}

test "removing someone ends their matches, and no others" {
  var pool = five_people()
  for (a, b) in [("Ada", "Dev"), ("Ada", "Eve"), ("Ben", "Fay")] { pool.add_match(a, b) }
  pool.remove("Ada")
  expect pool.partners_of("Ada") fails IdProblem.unknown("Ada")
  pool.add(mentor("Ada", 0))
  expect ["Ada", "Dev", "Eve"].all(id => pool.partners_of(id).is_empty())
  expect pool.partners_of("Ben") == ["Fay"]
}

test "a decline can be withdrawn only by whoever made it" {
  var pool = five_people()
  pool.decline("Eve", "Ada")
  expect names(pool.shortlists())
    == "Ada: Dev Fay, Ben: Fay Eve Dev, Dev: Ada Ben, Eve: Ben, Fay: Ada Ben"
  expect pairs(pool.proposals()) == "Ada Dev, Ada Fay, Ben Eve"
  expect pool.withdraw_decline("Ada", "Eve") fails Refusal.not_declined("Ada", "Eve")

  pool.decline("Ada", "Eve")
  pool.withdraw_decline("Eve", "Ada")
  expect pool.withdraw_decline("Eve", "Ada") fails Refusal.not_declined("Eve", "Ada")
  expect pool.add_match("Eve", "Ada") fails Refusal.declined("Eve", "Ada")
  expect pairs(pool.proposals()) == "Ada Dev, Ada Fay, Ben Eve"

  pool.withdraw_decline("Ada", "Eve")
  expect pairs(pool.proposals()) == "Ada Dev, Ada Eve, Ben Fay"
  expect pool.add_match("Eve", "Ada") succeeds
}

test "withdrawing a decline doesn't bring back the match that it ended" {
  var pool = dev_with_ada()
  pool.decline("Dev", "Ada")
  pool.withdraw_decline("Dev", "Ada")
  expect pool.partners_of("Ada").is_empty() and pool.partners_of("Dev").is_empty()
  expect pairs(pool.proposals()) == "Ada Dev"
}

test "declines are read back in the order that they were first made" {
  var pool = five_people()
  for id in ["Fay", "Dev", "Eve", "Fay"] { pool.decline("Ada", id) }
  expect pool.declines_of("Ada") == ["Fay", "Dev", "Eve"] and pool.declines_of("Fay").is_empty()

  pool.remove("Dev")
  pool.add(student("Dev", 0))
  pool.withdraw_decline("Ada", "Fay")
  pool.decline("Ada", "Fay")
  expect pool.declines_of("Ada") == ["Dev", "Eve", "Fay"]
}

test "a decline ends a match, and outlasts a removal" {
  var pool = five_people()
  pool.add_match("Ada", "Dev")
  pool.add_match("Ben", "Fay")
  pool.decline("Dev", "Ada")
  expect pool.partners_of("Ada").is_empty() and pool.partners_of("Dev").is_empty()

  pool.remove("Ben")
  expect pool.partners_of("Fay").is_empty()
  pool.remove("Ada")
  expect pool.declines_of("Dev").is_empty()
  pool.add(mentor("Ada", 0, places: 2))
  expect pool.declines_of("Dev") == ["Ada"]
  expect names(pool.shortlists()) == "Ada: Eve Fay, Dev: , Eve: Ada, Fay: Ada"
  expect pairs(pool.proposals()) == "Ada Eve, Ada Fay"
}

test "a decline holds whenever its two ids are on opposite sides" {
  var pool = five_people()
  pool.decline("Dev", "Ada")
  pool.remove("Dev")
  expect pool.withdraw_decline("Dev", "Ada") fails IdProblem.unknown("Dev")
  pool.add(mentor("Dev", 0))
  expect pool.declines_of("Dev").is_empty()
  expect pool.withdraw_decline("Dev", "Ada") fails IdProblem.same_side("Dev", "Ada")

  pool.remove("Ada")
  pool.add(student("Ada", 0))
  expect pool.declines_of("Dev") == ["Ada"]
  expect pool.add_match("Ada", "Dev") fails Refusal.declined("Ada", "Dev")
}

test "bad ids are refused before anything else" {
  var pool = five_people()
  for (a, b, problem) in [
    ("Zed", "Dev", IdProblem.unknown("Zed")),
    ("Ada", "Zed", :unknown("Zed")),
    ("Dev", "Eve", :same_side("Dev", "Eve")),
    ("Ada", "Ada", :same_side("Ada", "Ada")),
  ] {
    expect pool.add_match(a, b) fails IdProblem(found) and found == problem
    expect pool.end_match(a, b) fails IdProblem(found) and found == problem
    expect pool.decline(a, b) fails IdProblem(found) and found == problem
    expect pool.withdraw_decline(a, b) fails IdProblem(found) and found == problem
  }

  expect pool.declines_of("Zed") fails IdProblem.unknown("Zed")
}

test "nobody is suggested to their partner, and a full person is off the lists" {
  var pool = five_people()
  pool.add_match("Ada", "Dev")
  expect names(pool.shortlists()) == "Ada: Eve Fay, Ben: Fay Eve, Dev: , Eve: Ada Ben, Fay: Ada Ben"
  expect pairs(pool.proposals()) == "Ada Eve, Ben Fay"

  pool.add_match("Eve", "Ada")
  expect pool.partners_of("Ada") == ["Dev", "Eve"] and pool.fit("Ada", "Dev").score == 10_000
  expect names(pool.shortlists()) == "Ada: , Ben: Fay, Dev: , Eve: , Fay: Ben"

  pool.end_match("Dev", "Ada")
  expect names(pool.shortlists()) == "Ada: Dev Fay, Ben: Fay Dev, Dev: Ada Ben, Eve: , Fay: Ada Ben"
  expect pairs(pool.proposals()) == "Ada Dev, Ben Fay"
}

test "partners who both have a free place aren't suggested or proposed to each other" {
  var pool = pool_of([mentor("Ada", 0, places: 2), Participant { ..student("Dev", 0), places: 2 }])
  pool.add_match("Ada", "Dev")
  expect names(pool.shortlists()) == "Ada: , Dev: " and pool.proposals().is_empty()
}

test "the next question counts only the pairs in play" {
  var pool = pool_of([mentor("Cy", none)] + students())
  expect pool.next_question() == Prompt { id: "Cy", question: "x", settles: 30_000 }

  pool.decline("Dev", "Cy")
  expect pool.next_question() == Prompt { id: "Cy", question: "x", settles: 20_000 }
  expect pool.next_question_for("Cy") == pool.next_question()
  expect pool.next_question_between("Cy", "Dev") is none
  expect pool.next_question_between("Cy", "Fay")?.settles == 10_000

  pool.add_match("Cy", "Eve")
  expect pool.next_question() is none and pool.next_question_for("Cy") is none
  expect pool.next_question_between("Cy", "Fay") is none
}

// Three mentors who haven't given their years, and three students who care. m0 is matched to s0.
fn three_a_side() -> Pool {
  var pool = Pool([Question { name: "years", kind: :number(0, 60) }])
  wish = Preference { question: "years", want: :between(10, 60) }
  for n in 0..3 { pool.add(Participant { id: "m{n}", side: :first, limit: 5 }) }
  for n in 0..3 {
    pool.add(Participant { id: "s{n}", side: :second, limit: 5, preferences: [copy wish] })
  }

  pool.add_match("m0", "s0")
  pool
}

test "the next question passes over someone who is full, until they have a free place" {
  var pool = three_a_side()
  expect pool.next_question() == Prompt { id: "m1", question: "years", settles: 20_000 }

  pool.set_places("m0", 2)
  expect pool.next_question() == Prompt { id: "m0", question: "years", settles: 20_000 }

  pool.set_places("m0", 1)
  pool.end_match("m0", "s0")
  expect pool.next_question() == Prompt { id: "m0", question: "years", settles: 30_000 }
}

test "a decline takes the right pair out of the next question when earlier people are full" {
  var pool = three_a_side()
  pool.decline("s1", "m1")
  expect pool.next_question() == Prompt { id: "m2", question: "years", settles: 20_000 }

  pool.add_match("m2", "s2")
  expect pool.next_question() is none
}
