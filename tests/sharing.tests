// How students share out mentors, as a user sees it.
import mutualfit { Options, Participant }
import ./support/mentors { mentor, pool_of, requiring, student }
import ./support/printing { names, names_on, pairs }

// Each student's mentor, or "" if they have none.
fn mentors_given(people: [Participant]) -> List<Text> {
  pool_of(people).shortlists_for(:second, Options { length: 1 }).map(list => names_on(list))
}

// Ben scores 392 for Eve, and 8888 for Fay.
test "someone whose pick was taken waits until their next is the best one left" {
  students = [student("Dev", 0), student("Eve", 0), student("Fay", 78)]
  mentors = [mentor("Ada", 0, limit: 1), mentor("Ben", 98, limit: 1)]
  expect mentors_given(mentors[..] + students) == ["Ada", "", "Ben"]
}

test "a tie for a pick goes to whoever was added first, even if they're less sure" {
  pool = pool_of([mentor("Cy", none), mentor("Ben", 50), student("Dev", 0)])
  expect pool.fit("Cy", "Dev").score == 6666 and pool.fit("Ben", "Dev").score == 6666
  expect names(pool.shortlists_for(:second)) == "Dev: Ben Cy"
  expect names(pool.shortlists_for(:second, Options { length: 1 })) == "Dev: Cy"
  expect pairs(pool.proposals()) == "Ben Dev"
}

// How many of 1,000 students, all near 0, get Ada and how many get Ben.
fn shares(ada_limit: Size, ben_x: Int) -> (Int, Int) {
  mentors = [mentor("Ada", 0, ada_limit), mentor("Ben", ben_x, limit: 1000)]
  given = mentors_given(mentors + List.filled_by(1000, n => student("{n}", 0)))
  (given.count(id => id == "Ada"), given.count(id => id == "Ben"))
}

// Ada scores 10,000, and Ben 198.
test "nobody gets a poor mentor while a good one has room" {
  expect shares(1000, 99) == (1000, 0)
  expect shares(600, 99) == (600, 400)
}

// Ben scores 8023, and then 7951.
test "mentors share any number of students if they're within ten times the spread" {
  expect shares(1000, 33) == (505, 495)
  expect shares(1000, 34) == (1000, 0)
}

// Dev and Eve use up Ada's limit of 2, and Fay can have nobody else.
fn after_making_room(dev_near: Int, eve_near: Int) -> List<Text> {
  mentors_given([
    mentor("Ada", 0, limit: 2),
    mentor("Ben", 99, limit: 1),
    student("Dev", dev_near),
    student("Eve", eve_near),
    requiring(student("Fay", 45), "x", 0, 50),
  ])
}

// Near 0, the move is from 10,000 to 198. Near 40, it's from 7500 to 5815.
test "whoever loses least is moved to fill an empty list" {
  expect after_making_room(0, 40) == ["Ada", "Ben", "Ada"]
  expect after_making_room(40, 0) == ["Ben", "Ada", "Ada"]
}

test "of two who would lose the same, the one who was added last is moved" {
  expect after_making_room(0, 0) == ["Ada", "Ben", "Ada"]
}

test "a perfect fit is given up to fill an empty list, but is still proposed" {
  pool = pool_of([
    mentor("Ada", 99, limit: 1),
    mentor("Ben", 198, limit: 1),
    student("Dev", 99),
    student("Eve", 0),
  ])

  lists = pool.shortlists_for(:second)
  expect names(lists) == "Dev: Ben, Eve: Ada"
  expect lists.all(list => list.suggestions[0].fit.score == 198)
  expect pairs(pool.proposals()) == "Ada Dev" and pool.proposals()[0].fit.score == 10_000
  expect names(pool.shortlists_for(:second, Options { min_score: 199 })) == "Dev: Ada, Eve: "
}
