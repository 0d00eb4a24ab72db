// Two pools of any size, which go through each call that looks at all pairs.
import mutualfit { Participant, Pool, Preference, Question, Requirement, Side, Want }
import random { Rng }

const options: List<Text> = ["a", "b", "c", "d", "e", "f"]
const question_count = 20

// Even questions have options, and odd ones take a number.
fn random_want(edit rng: Rng, question: Int) -> Want {
  if question % 2 == 1 { return :near(rng.below(100), 60) }
  :any_of(List.filled_by(4, _ => options[rng.below(options.size)]))
}

// Everyone has one requirement and ten preferences, and has skipped a tenth of the questions.
pub fn varied_pool(size: Size) -> Pool {
  var rng = random.new(1)
  var pool = Pool(List.filled_by(question_count, n => {
    Question { name: "q{n}", kind: if n % 2 == 0 { :pick_one(options) } else { :number(0, 99) } }
  }))

  for side in Side.all {
    for n in 0..size {
      var person = Participant { id: "{side.name} {n}", side, limit: 5 }
      for question in 0..question_count {
        if rng.below(10) == 0 { continue }
        person.answers.push(
          (
            "q{question}",
            if question % 2 == 0 {
              :choice(options[rng.below(options.size)])
            } else {
              :number(rng.below(100))
            },
          )
        )
      }

      firm = rng.below(question_count)
      person.requirements.push(Requirement {
        question: "q{firm}",
        want: random_want(edit rng, firm),
      })

      for _ in 0..10 {
        question = rng.below(question_count)
        person.preferences.push(Preference {
          question: "q{question}",
          want: random_want(edit rng, question),
          weight: 1 + rng.below(5),
        })
      }

      pool.add(person)
    }
  }

  pool
}

// The nth of the first side accepts only the first size - n of the second, whose limits are 1.
// The least choosy pick first, so half of the lists have to be filled by moving others along.
pub fn crowded_pool(size: Size) -> Pool {
  var pool = Pool([Question { name: "rank", kind: :number(1, size) }])
  for n in 0..size {
    wish = Requirement { question: "rank", want: :between(1, size - n) }
    pool.add(Participant { id: "first {n}", side: :first, limit: 1, requirements: [wish] })
    pool.add(Participant {
      id: "second {n}",
      side: :second,
      limit: 1,
      answers: [("rank", :number(n + 1))],
    })
  }

  pool
}
