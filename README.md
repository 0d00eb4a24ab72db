# mutualfit
This Stet package helps a program introduce people from two sides, such as mentors and students, or hosts and guests. Each person answers questions about themselves, and says what they wish for in the other. The package scores each pair by how well it suits both, and builds a short list for everyone without suggesting anyone too often. It also names the missing answer that would settle the most, records matches and declines, and proposes matches for the rest.

It uses no files, clock or network, so your program keeps the data and fills a `Pool` with it.

## A first program
Run these commands, where DIR is the path of this folder.

```sh
stet new mentoring tool empty
cd mentoring
stet add DIR scope/mutualfit
```

Replace src/main.stet with this program, and run it with `stet run src/main.stet`.

```stet
import scope/mutualfit { Participant, Pool, Preference, Question, Requirement }

fn main() {
  var pool = Pool([
    Question { name: "topic", kind: :pick_one(["code", "design"]) },
    Question { name: "years", kind: :number(0, 60) },
  ])

  pool.add(Participant { id: "Ada", side: :first, limit: 3, answers: [("topic", :choice("code"))] })
  pool.add(Participant {
    id: "Dev",
    side: :second,
    limit: 3,  // Dev appears on at most three lists.
    requirements: [Requirement { question: "topic", want: :any_of(["code"]) }],
    preferences: [Preference { question: "years", want: :between(10, 60), weight: 2 }],
  })

  for list in pool.shortlists() {
    for suggestion in list.suggestions {
      fit = suggestion.fit
      Console.print("{list.id}: {suggestion.id} {fit.score} ({fit.low} to {fit.high})")
    }
  }

  if pool.next_question() is some(prompt) { Console.print("Ask {prompt.id}: {prompt.question}") }

  for proposal in pool.proposals() { pool.add_match(proposal.first, proposal.second) }
  Console.print("Ada is matched to {pool.partners_of("Ada").join(", ")}")
}
```
It prints:
```text
Ada: Dev 6666 (0 to 10000)
Dev: Ada 6666 (0 to 10000)
Ask Ada: years
Ada is matched to Dev
```
Dev *requires* a mentor who knows code, which Ada does, and *prefers* one with ten years or more. She hasn't said how many she has, so their score of 6666 out of 10,000 could still end up anywhere in its range, and that's the question to ask.

Each person has two numbers. Their `limit` is the most lists that they may appear on, and their `places` are the most matches that they can have at once.

For a longer example, run `stet run demo/main.stet` in this folder.

## Calls
| On a Pool | What it does |
|-|-|
| `add(participant)`, `remove(id)` | Adds someone with their answers and wishes, or takes them out and ends their matches. |
| `answer(id, question, answer)` | Records an answer. |
| `set_limit(id, limit)`, `set_places(id, places)` | Changes one of someone's two numbers, and nothing else. |
| `limit_of(id)`, `places_of(id)` | Reads that number back. |
| `fit(a, b)` | Returns a pair's `score`, its range from `low` to `high`, and its `standing`. |
| `one_way(wisher, other)` | Returns the same for just one direction. |
| `shortlists(options)`, `shortlists_for(side, options)` | Builds the lists of everyone, or of one side. |
| `next_question()`, `next_question_for(id)`, `next_question_between(a, b)` | Names the best question for the pool, one participant or one pair. |
| `add_match(a, b)`, `end_match(a, b)` | Matches two people, named in either order, or ends their match. |
| `decline(decliner, other)`, `withdraw_decline(decliner, other)` | Keeps two people apart and ends any match between them, or takes that decline back. |
| `partners_of(id)`, `declines_of(id)` | Returns someone's partners, or those now on the other side whom they've declined, in the order recorded. |
| `proposals(min_score)` | Proposes matches, each with the ids `first` and `second`, and their `fit`. The minimum score is 1 unless given. |

A misspelled name, or an answer or a wish that doesn't suit its question, fails with `Invalid`. A bad id fails with `IdProblem`, before anything else is checked. Any other call about a match or a decline that can't be done fails with `Refusal`. Setting fewer places than someone has matches fails with `TooFewPlaces`. A call that fails changes nothing.

| A question's kind | Its answer | Wishes about it |
|-|-|-|
| `:pick_one(options)` | `:choice(option)` | `:any_of(options)`, `:none_of(options)` |
| `:pick_many(options)` | `:choices(options)` | Those two, and `:all_of(options)` |
| `:number(low, high)` | `:number(n)` | `:between(low, high)`, `:near(target, reach)` |

Any wish can be a firm `Requirement`, or a `Preference` with a weight from 1 to 1,000,000. As preferences, `:all_of` earns the share of its options that were chosen, and `:near` earns less for each step from its target, down to nothing beyond its reach.

## How it ranks
- **Scores** run from 0 to 10,000. One direction is the weighted mean of that person's preferences, or 10,000 if they have none. The pair's score is the harmonic mean of the two, so 100% one way and 10% the other make 18%.
- **A missing answer** counts as missed in `low` and as met in `high`. In `score` it earns half of the most that one answer could earn from all of the wisher's preferences on that question. For a `:number`, that's the best of the question's ends, and the `:between` ends and `:near` targets that lie between them. For a `:pick_many` it's every preference met in full, even if they conflict, so there silence can score as much as the best real answer.
- **A pair's standing** is `:ruled_out` if a requirement is broken, `:unconfirmed` if one rests on a missing answer, and otherwise `:eligible`. Only eligible pairs that are in play, as described below, are suggested.
- **Lists** grow by one name each in a round, in which the next turn goes to whoever's best open name scores highest at that moment, whatever the `spread`. A name is open if it may be suggested, isn't on the list and has room. If the first round leaves someone without a name, others are moved to another candidate to make room: as few as it takes, and of those who could take an open name instead, the one who loses least. A list can still be short or empty when requirements or limits leave nobody.
- **The next question** is the one whose answer narrows the ranges of the pairs in play most, as the mean of two cases: it meets all of the other person's wishes on that question, or none.

| In `Options` | Default | Meaning |
|-|-|-|
| `length` | 5 | The most names on a list. |
| `min_score` | 1 | Pairs that score less aren't suggested. By default, that leaves out someone who misses all of a person's preferences. |
| `spread` | 200 | In choosing a name, each list that it's already on counts this much against its score. The choice is only among the open names that score at most ten times this below the best open one. |

## Matches, declines and proposals
- **Places.** A participant's `places` is the most matches that they can have at once. It's 1 unless given, and may be 0. Someone with no free place is *full*. Their `limit` still counts the lists of one run.
- **A match** is refused for the first of these that applies: a bad id, `:already_matched`, `:declined` by either, `:not_eligible`, and `:full(id)`, which names the first of the two who is. Scores, limits and lists play no part, and a match stays if a later answer rules the pair out. Ending one that doesn't exist is refused as `:not_matched`.
- **A decline** holds whenever its two ids are on opposite sides, even after either is removed and added again. Declining again changes nothing. Only whoever made it can withdraw it, and withdrawing one that doesn't stand is refused as `:not_declined`.
- **A pair is in play** if they aren't matched to each other, neither has declined the other, and neither is full. Lists, the next question and proposals count only those pairs, so a full person's list is empty. `fit` and `one_way` don't depend on any of this.
- **Proposals** go through the eligible pairs in play that reach the minimum score, highest score first. Ties go to the higher `low`, then to the first side's person who was added first, then to the second side's. A pair is proposed if both have an *opening* left, and each person starts with their free places or their limit, whichever is less. Asking records nothing, and any or all of them can then be matched without a refusal.

**Proposals may place fewer people than possible.** The best pair is always taken, even if splitting it up would place two more people.

## Changing a limit or places
Either number can go up or down during a round, and may be 0. The person keeps their answers, wishes, matches, declines and position in ties. The new number counts at once, so someone who was full and gains a place is back in play. To carry on from the first example, where Ada is full:

```stet
pool.set_places("Ada", pool.places_of("Ada") + 1)  // She'll take one more student.
pool.set_limit("Ada", 1)                           // She wants to be on just one list.
Console.print("Ada has {pool.places_of("Ada")} places and a limit of {pool.limit_of("Ada")}")
```
```text
Ada has 2 places and a limit of 1
```

**Places can't go below the matches that someone has.** That fails with `TooFewPlaces`, which gives their `id` and their number of `matches`. Nothing changes, the number isn't remembered for later, and the package never chooses a match to end.

**To wind down, set the limit to 0.** That keeps a mentor off others' lists and out of the proposals as her matches end, and she can lower her places once they have. She can still be matched by hand.

## Time and memory
Lists and proposals go through every pair, even of people who are full, and `next_question()` through every pair in which neither is full. So twice the people on each side take four times as long. These are the slower times from one core of a shared machine, where everyone has ten preferences and nobody is full.

| People on each side | All the lists, or `next_question()` | Proposals | Memory |
|-|-|-|-|
| 1,000 | 1 s | 0.5 s | 15 MB |
| 5,000 | 25 s | 12 s | 145 MB |

`next_question()` gets quicker as people become full. With 20,000 a side, of whom 50 on each side have a free place, it takes about 5 ms.

Adding people and the calls about one person are quick. For example, asking for the next question of each of 100,000 guests, who have 20 hosts, takes 0.3 s in all.

These are the known limits:

| What costs more | For example |
|-|-|
| Each option in a wish is tried for each pair. | With 500 postcodes each, the lists for 2,500 a side take 12 s. |
| Proposals keep about 4 bytes for each pair. | For 10,000 a side, that's 425 MB. |
| Each name on a list takes some 90 bytes, and each proposal some 135. | Ranking all of 100,000 guests for 100 hosts takes 3 s and 870 MB. |
| Long lists are slower if `length` or the limits leave anyone out. | Those hosts' lists of 99,999 take 7 to 22 s, against 0.5 s for lists of five. |
| Long lists are slower when many people compete for the names. | For 500 hosts to share 20,000 guests whose limits are 100 takes 25 s. |
| Everyone ranks the other side alike, and the limits are low. | Lists of five take four times as long. |
| One side is very small, and everyone has ten declines. | The lists take up to half as long again. |
| Requirements are strict and the limits are nearly used up, so many people are moved to fill empty lists. | For 100,000 guests and 20 hosts, the lists take up to 6.5 s in place of 0.2 s. |
| Each `remove` goes through the whole pool, so build a new one to drop thousands. | One takes 2 ms among 100,000 people. |
| Ending a match or withdrawing a decline goes through those two people's others. | One takes 1 ms for someone who has 100,000. |
| Adding someone takes time by the square of their preferences about one `:number`. | Someone with 10,000 takes 0.5 s. |

## What's proved
Stet's prover has shown that these hold for every input, in every call that returns. They rely on the claims of Stet's own libraries, a few of which those libraries assume.

**The pool**
- It keeps every answer, requirement and preference that it's given, and each person's side, limit and places.
- `add` puts the newcomer last, `remove` takes out just that person, and `answer` changes just that answer. Everyone else stays as they were, in their order, except that `remove` ends that person's matches. A call that fails changes nothing.
- `set_limit` and `set_places` change just that number, and `limit_of` and `places_of` read it back. Everything else stays as it was: answers, wishes, fits, matches, declines and the order of people.
- `set_places` is accepted exactly when the person is in the pool and has no more matches than the new number. An unknown id is refused as an `IdProblem`, and too few places as `TooFewPlaces`.
- Every other call, except those that change a match or a decline, is refused exactly when it's given a bad id, or a question, an answer or a wish that can't be used. An id is *bad* if it's unknown, if it's already taken when adding, or if it's on the same side as the other of a pair.

**Matches and declines**
- Nobody ever has more matches than places, and I'm your partner exactly when you're mine. Partners are always in the pool, on opposite sides.
- While a decline stands, those two are never suggested, proposed or matched to each other.
- A match is accepted exactly when the pair is `:eligible` and in play. A decline is accepted exactly when its ids are good. Ending a match or withdrawing a decline is accepted exactly when the ids are good and it stands. A bad id is always refused as an `IdProblem`.
- Each of those calls records or drops just that match or decline, except that a decline also ends the pair's match. None changes anyone's answers or wishes, and so none changes a fit.
- `add` and `answer` change no match, even if the new answer breaks a partner's requirement. Neither they nor `remove` change a decline.
- `partners_of` gives someone's partners, and `declines_of` those now on the other side whom they've declined, in the order recorded.

**Scores**
- A pair is `:eligible` exactly when each has given answers that meet all of the other's requirements.
- A pair's score and range are the same from both sides, in `fit` and on the lists, and the score lies inside the range.
- After a missing question is answered, every pair's range lies inside the one it had. That doesn't hold for changing an earlier answer.
- In an `:eligible` pair, leaving a `:pick_one` or a `:number` unanswered never scores more than the best possible answer would.
- A pair's score is at least that of its weaker direction, and at most twice that.
- One direction's score is 0 if a requirement is broken, and otherwise the weighted mean of what the preferences earn, or 10,000 if there are none. A preference that's met earns full credit, and one that's missed earns nothing. The exceptions are only tested: the partial credit of `:near` and `:all_of`, and what a missing answer earns.

**Lists**
- Two people are suggested only if they're on opposite sides, their pair is in play and `:eligible`, and it scores at least `min_score`. The rules below count only such pairs.
- Nobody appears on more of one call's lists than their limit allows.
- Everyone gets a list, which may be empty. It's no longer than `length`, and has no name twice. The higher score comes first, and then the higher `low`.
- As many people as the limits allow get at least one name, unless `length` is 0.
- A list is short only if everyone else who could be on it is at their limit.
- Nobody on a list scores more than ten times `spread` below someone who could be on it, isn't, and still has room.
- Once the pairs are scored, choosing who goes on which list always ends, and never panics.

**Proposals**
- Each is a pair in play that's `:eligible` and reaches the minimum score, with the first side's id first and the pair's own fit. No pair comes twice, and nobody is in more proposals than their openings.
- The higher score comes first, and then the higher `low`.
- If we could be proposed and aren't, one of us has spent every opening on pairs that score at least as much as ours.
- Any or all of them can be matched, in any order, without a refusal, if nothing else changes first. A later answer, decline, removal or match, or fewer places, can get one refused.

**The next question,** if there is one, is a declared question that the person hasn't answered. `next_question_between` names none for a pair that isn't in play.

## What's only tested
These are compared with a slow, plain model, on random pools in which people come, go, change their answers, limits and places, match and decline:
- The partial credit of `:near` and `:all_of`, what a missing answer earns, a pair's exact score, and the exact ends of a range.
- Whether a pair that isn't `:eligible` is called `:ruled_out` or `:unconfirmed`, and the standing that `one_way` gives.
- Which names go on which list: the order of turns in a round, the effect of `spread`, who is moved to fill an empty list, and the ties. The steps that choose the next turn and the next pick are each proved, but the lists that they add up to are only tested.
- That the next question is the best one, its `settles`, its ties, that it counts only pairs in play, and that there is one whenever an answer would narrow one of their ranges.
- Which of two pairs with the same score is proposed, and the order of those that also have the same `low`.
- Which `Refusal` is given, and the id and number in a `TooFewPlaces`.

These are tested by examples:
- The defaults in `Options`, of `places` and of the proposals' minimum score.
- Which failure any other refused call gives, and the wording of some of the messages.
- That these don't take too long, on fixed and drawn pools: adding and answering with many options, scoring such wishes, the calls about one person, the next question when most people are full, proposals, long lists, filling empty lists, a side that all rank the other alike, ten declines each, and new limits and places for 100,000 people. Memory was only measured by hand.

Except in choosing who goes on which list, sums and indexes that aren't proved safe are checked at run time. A score overflows only if one person has some 900 million preferences of the highest weight.

The lists aren't meant to have the highest possible total score.

## Working on the package
Start reading at mutualfit.stet. NOTES.md has the rules that must always hold, and the finer ones that this page leaves out.

`stet prove --thorough` checks the proofs, and `stet test --thorough --scripts` runs the tests. A module's own tests are beside it, and those in tests/ use the package as a caller would. The slow models and shared helpers are in tests/support/. Each script in test/ times one kind of call, and those in slow/ are larger and are run by hand.
