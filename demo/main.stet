// Prints the lists of three mentors and four students, answers the most useful question, and prints
// the lists again.
import mutualfit { Options, Participant, Pool, Preference, Question, Requirement, Score }

fn mentors() -> List<Participant> {
  [
    Participant {
      id: "Ada",
      side: :first,
      limit: 2,
      answers: [
        ("topics", :choices(["code", "data"])),
        ("years", :number(20)),
        ("meets", :choice("online")),
      ],
      requirements: [Requirement { question: "hours", want: :between(3, 40) }],
      preferences: [
        Preference { question: "topics", want: :any_of(["data"]) },
        Preference { question: "hours", want: :near(8, 7), weight: 2 },
      ],
    },
    Participant {
      id: "Ben",
      side: :first,
      limit: 3,
      answers: [
        ("topics", :choices(["code", "design"])),
        ("years", :number(6)),
        ("meets", :choice("in person")),
      ],
      preferences: [Preference { question: "topics", want: :all_of(["code", "design"]) }],
    },
    Participant {
      id: "Cleo",
      side: :first,
      limit: 3,
      answers: [("topics", :choices(["data", "design"])), ("meets", :choice("online"))],
    },
  ]
}

// A student would like a mentor who knows their topic, and to a lesser degree one with experience.
fn student(id: Str, topic: Str, hours: Int?) -> Participant {
  var person = Participant {
    id,
    side: :second,
    limit: 2,
    answers: [("topics", :choice(topic))],
    preferences: [
      Preference { question: "topics", want: :any_of([topic]), weight: 3 },
      Preference { question: "years", want: :between(10, 60) },
    ],
  }

  if hours is some(number) { person.answers.push(("hours", :number(number))) }
  person
}

fn students() -> List<Participant> {
  online = Requirement { question: "meets", want: :any_of(["online"]) }
  [
    student("Dev", "code", 6),
    student("Eli", "data", none),
    student("Fay", "design", 2),
    Participant { ..student("Gus", "code", 8), requirements: [online] },
  ]
}

fn percent(score: Score) -> Text { "{(score + 50) / 100}%" }

fn print_lists(pool: Pool) {
  for list in pool.shortlists(Options { length: 2 }) {
    entries = list.suggestions.map(suggestion => {
      fit = suggestion.fit
      range = if fit.width() == 0 { "" } else { " ({percent(fit.low)} to {percent(fit.high)})" }
      "{suggestion.id} {percent(fit.score)}{range}"
    })

    Console.print("{list.id}: {entries.join(", ")}")
  }
}

fn main() {
  var pool = Pool([
    Question { name: "topics", kind: :pick_many(["code", "data", "design"]) },
    Question { name: "meets", kind: :pick_one(["online", "in person"]) },
    Question { name: "years", kind: :number(0, 60) },
    Question { name: "hours", kind: :number(0, 40) },
  ])

  for person in mentors() + students() { pool.add(person) }
  print_lists(pool)

  if pool.next_question() is some(prompt) {
    Console.print("\nAsk {prompt.id} about {prompt.question}. Say that the answer is 12.\n")
    pool.answer(prompt.id, prompt.question, :number(12))
    print_lists(pool)
  }
}
