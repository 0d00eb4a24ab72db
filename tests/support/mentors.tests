// Mentors who answer `x`, and students who want it near some number.
import mutualfit { Participant, Pool, Preference, Question, Requirement }

pub fn mentor(id: Str, x: Int?, limit: Size = 5, places: Size = 1) -> Participant {
  var person = Participant { id, side: :first, limit, places }
  if x is some(number) { person.answers.push(("x", :number(number))) }
  person
}

pub fn student(id: Str, near: Int, limit: Size = 5) -> Participant {
  preference = Preference { question: "x", want: :near(near, 99) }
  Participant { id, side: :second, limit, preferences: [preference] }
}

// The same person, whose one requirement is a number in this range.
pub fn requiring(take person: Participant, question: Str, low: Int, high: Int) -> Participant {
  Participant { ..person, requirements: [Requirement { question, want: :between(low, high) }] }
}

pub fn pool_of(people: [Participant]) -> Pool {
  var pool = Pool(["x", "y"].map(name => Question { name, kind: :number(0, 200) }))
  for person in people { pool.add(person) }
  pool
}

pub fn gus() -> Participant { requiring(student("Gus", 10), "x", 0, 20) }

pub fn students() -> List<Participant> {
  [student("Dev", 0, limit: 3), student("Eve", 10, limit: 3), student("Fay", 20, limit: 3)]
}

// Ada scores 10,000 with Dev, 9473 with Eve and 8888 with Fay. Ben scores 6666, 7500 and 8235.
pub fn five_people() -> Pool {
  pool_of([mentor("Ada", 0, limit: 3, places: 2), mentor("Ben", 50, limit: 3)] + students())
}
