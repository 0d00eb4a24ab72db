# mutualfit
A Stet package that ranks pairs from two sides, such as mentors and students, by how well each meets the other's wishes. It builds a short list for everyone, and names the missing answer that would settle the most. It uses no files, clock or network.

Add it to your program with `stet add DIR scope/mutualfit`, where DIR is this folder.

```stet
import scope/mutualfit { Participant, Pool, Preference, Question, Requirement }

fn main() {
  var pool = Pool([
    Question { name: "topic", kind: :pick_one(["code", "design"]) },
    Question { name: "years", kind: :number(0, 60) },
  ])

  pool.add(Participant { id: "Ada", side: :first, limit: 3, answers: [("topic", :choice("code"))] })
  pool.add(Participant {
    id: "Dev",
    side: :second,
    limit: 3,  // Dev appears on at most three lists.
    requirements: [Requirement { question: "topic", want: :any_of(["code"]) }],
    preferences: [Preference { question: "years", want: :between(10, 60), weight: 2 }],
  })

  for list in pool.shortlists() {
    for suggestion in list.suggestions {
      fit = suggestion.fit
      Console.print("{list.id}: {suggestion.id} {fit.score} ({fit.low} to {fit.high})")
    }
  }

  if pool.next_question() is some(prompt) { Console.print("Ask {prompt.id}: {prompt.question}") }
}
```
```text
Ada: Dev 6666 (0 to 10000)
Dev: Ada 6666 (0 to 10000)
Ask Ada: years
```
demo/main.stet is a longer example, which `stet run demo/main.stet` builds and runs.

## Calls
| On a Pool | What it does |
|-|-|
| `add(participant)`, `remove(id)` | Adds someone with their answers and wishes, or takes them out. |
| `answer(id, question, answer)` | Records an answer. |
| `fit(a, b)` | Returns a pair's `score`, its range from `low` to `high`, and its `standing`. |
| `one_way(wisher, other)` | Returns the same for just one direction. |
| `shortlists(options)`, `shortlists_for(side, options)` | Builds the lists of everyone, or of one side. |
| `next_question()`, `next_question_for(id)`, `next_question_between(a, b)` | Names the best question for the pool, one participant or one pair. |

A misspelled name, or an answer or a wish that doesn't suit its question, fails with `Invalid`. A bad id fails with `IdProblem`.

| A question's kind | Its answer | Wishes about it |
|-|-|-|
| `:pick_one(options)` | `:choice(option)` | `:any_of(options)`, `:none_of(options)` |
| `:pick_many(options)` | `:choices(options)` | Those two, and `:all_of(options)` |
| `:number(low, high)` | `:number(n)` | `:between(low, high)`, `:near(target, reach)` |

Any wish can be a firm `Requirement`, or a `Preference` with a weight from 1 to 1,000,000. As preferences, `:all_of` earns the share of its options that were chosen, and `:near` earns less for each step from its target, down to nothing beyond its reach.

## How it ranks
- **Scores** run from 0 to 10,000. One direction is the weighted mean of that person's preferences. The pair's score is the harmonic mean of the two, so 100% one way and 10% the other make 18%.
- **A missing answer** counts as half met in `score`, as missed in `low` and as met in `high`.
- **A pair's standing** is `:ruled_out` if a requirement is broken, `:unconfirmed` if one rests on a missing answer, and otherwise `:eligible`. Only eligible pairs are suggested.
- **Lists** grow by one name each in a round. If the first round leaves someone without a name, others are moved to another candidate to make room. A list can still be short or empty when requirements or limits leave nobody.
- **The next question** is the one whose answer narrows the ranges most, as the mean of two cases: it meets all of the other person's wishes on that question, or none.

| In `Options` | Default | Meaning |
|-|-|-|
| `length` | 5 | The most names on a list. |
| `min_score` | 1 | Pairs that score less aren't suggested. |
| `spread` | 200 | In choosing a name, each list that it's already on counts this much against its score. |

Time and memory grow with the number of pairs. With ten preferences each, all the lists took about 1 s for 1,000 people a side, and 30 s and 110 MB for 5,000. `next_question()` takes nearly as long, and the calls about one person look only at that person's pairs.

## What's proved
These hold for every call that returns.
- Two people are suggested only if they're on opposite sides, and each has given answers that meet all of the other's requirements.
- Nobody appears on more of one call's lists than their limit allows.
- A pair's score and range are the same from both sides, in `fit` and on the lists, and the score lies inside the range.
- After a missing question is answered, every pair's range lies inside the one it had.
- A pair's score is at most twice that of its weaker direction.

The proofs are about answers and wishes as the pool stores them. Translating them from names is only tested. While people are being moved to fill an empty list, two facts of the bookkeeping are checked at run time: that the list being changed has at most one name, and that the search has a record of each move.

## What's only tested
On random pools, against a plain model or a search of every arrangement:
- The exact scores and ranges, and the choice of the next question.
- Everyone gets a list, in order of score and no longer than asked.
- As few lists are empty as the limits allow, and a list is short only if everyone else who could be on it is at their limit.

The effect of `spread` is tested by examples. The lists aren't meant to have the highest possible total score.
