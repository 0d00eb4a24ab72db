# mutualfit
A Stet package that ranks pairs from two sides, such as mentors and students, by how well each meets the other's wishes. It builds a short list for everyone, and names the missing answer that would settle the most. It records matches and declines, and proposes matches for the rest. It uses no files, clock or network.

Add it to your program with `stet add DIR scope/mutualfit`, where DIR is this folder.

```stet
import scope/mutualfit { Participant, Pool, Preference, Question, Requirement }

fn main() {
  var pool = Pool([
    Question { name: "topic", kind: :pick_one(["code", "design"]) },
    Question { name: "years", kind: :number(0, 60) },
  ])

  pool.add(Participant { id: "Ada", side: :first, limit: 3, answers: [("topic", :choice("code"))] })
  pool.add(Participant {
    id: "Dev",
    side: :second,
    limit: 3,  // Dev appears on at most three lists.
    requirements: [Requirement { question: "topic", want: :any_of(["code"]) }],
    preferences: [Preference { question: "years", want: :between(10, 60), weight: 2 }],
  })

  for list in pool.shortlists() {
    for suggestion in list.suggestions {
      fit = suggestion.fit
      Console.print("{list.id}: {suggestion.id} {fit.score} ({fit.low} to {fit.high})")
    }
  }

  if pool.next_question() is some(prompt) { Console.print("Ask {prompt.id}: {prompt.question}") }

  for proposal in pool.proposals() { pool.add_match(proposal.first, proposal.second) }
  Console.print("Ada is matched to {pool.partners_of("Ada").join(", ")}")
}
```
```text
Ada: Dev 6666 (0 to 10000)
Dev: Ada 6666 (0 to 10000)
Ask Ada: years
Ada is matched to Dev
```
demo/main.stet is a longer example, which `stet run demo/main.stet` builds and runs.

## Calls
| On a Pool | What it does |
|-|-|
| `add(participant)`, `remove(id)` | Adds someone with their answers and wishes, or takes them out and ends their matches. |
| `answer(id, question, answer)` | Records an answer. |
| `set_limit(id, limit)`, `set_places(id, places)` | Changes one of someone's two numbers, and nothing else. |
| `limit_of(id)`, `places_of(id)` | Reads that number back. |
| `fit(a, b)` | Returns a pair's `score`, its range from `low` to `high`, and its `standing`. |
| `one_way(wisher, other)` | Returns the same for just one direction. |
| `shortlists(options)`, `shortlists_for(side, options)` | Builds the lists of everyone, or of one side. |
| `next_question()`, `next_question_for(id)`, `next_question_between(a, b)` | Names the best question for the pool, one participant or one pair. |
| `add_match(a, b)`, `end_match(a, b)` | Matches two people, named in either order, or ends their match. |
| `decline(decliner, other)`, `withdraw_decline(decliner, other)` | Keeps two people apart and ends any match between them, or takes that decline back. |
| `partners_of(id)`, `declines_of(id)` | Returns someone's partners, or those now on the other side whom they've declined, in the order recorded. |
| `proposals(min_score)` | Proposes matches, each with the ids `first` and `second`, and their `fit`. The minimum score is 1 unless given. |

A misspelled name, or an answer or a wish that doesn't suit its question, fails with `Invalid`. A bad id fails with `IdProblem`, before anything else is checked. Any other call about a match or a decline that can't be done fails with `Refusal`. Setting fewer places than someone has matches fails with `TooFewPlaces`. A call that fails changes nothing.

| A question's kind | Its answer | Wishes about it |
|-|-|-|
| `:pick_one(options)` | `:choice(option)` | `:any_of(options)`, `:none_of(options)` |
| `:pick_many(options)` | `:choices(options)` | Those two, and `:all_of(options)` |
| `:number(low, high)` | `:number(n)` | `:between(low, high)`, `:near(target, reach)` |

Any wish can be a firm `Requirement`, or a `Preference` with a weight from 1 to 1,000,000. As preferences, `:all_of` earns the share of its options that were chosen, and `:near` earns less for each step from its target, down to nothing beyond its reach.

## How it ranks
- **Scores** run from 0 to 10,000. One direction is the weighted mean of that person's preferences. The pair's score is the harmonic mean of the two, so 100% one way and 10% the other make 18%.
- **A missing answer** counts as missed in `low` and as met in `high`. In `score` it earns half of the most that one answer could earn from all of the wisher's preferences on that question. For a `:number`, that's the best of the question's ends, and the `:between` ends and `:near` targets that lie between them. For a `:pick_many` it's every preference met in full, even if they conflict, so there silence can score as much as the best real answer.
- **A pair's standing** is `:ruled_out` if a requirement is broken, `:unconfirmed` if one rests on a missing answer, and otherwise `:eligible`. Only eligible pairs that are in play, as described below, are suggested.
- **Lists** grow by one name each in a round, in which the next turn goes to whoever's best open name scores highest. A name is open if it may be suggested, isn't on the list and has room. If the first round leaves someone without a name, others are moved to another candidate to make room: as few as it takes, and of those who could give up a place for an open name, the one who loses least. A list can still be short or empty when requirements or limits leave nobody.
- **The next question** is the one whose answer narrows the ranges of the pairs in play most, as the mean of two cases: it meets all of the other person's wishes on that question, or none.

| In `Options` | Default | Meaning |
|-|-|-|
| `length` | 5 | The most names on a list. |
| `min_score` | 1 | Pairs that score less aren't suggested. |
| `spread` | 200 | In choosing a name, each list that it's already on counts this much against its score. The choice is only among the open names that score at most ten times this below the best open one. |

## Matches, declines and proposals
- **Places.** A participant's `places` is the most matches that they can have at once. It's 1 unless given, and may be 0. Someone with no free place is *full*. Their `limit` still counts the lists of one run.
- **A match** is refused for the first of these that applies: a bad id, `:already_matched`, `:declined` by either, `:not_eligible`, and `:full(id)`, which names the first of the two who is. Scores, limits and lists play no part, and a match stays if a later answer rules the pair out. Ending one that doesn't exist is refused as `:not_matched`.
- **A decline** holds whenever its two ids are on opposite sides, even after either is removed and added again. Declining again changes nothing. Only whoever made it can withdraw it, and withdrawing one that doesn't stand is refused as `:not_declined`.
- **A pair is in play** if they aren't matched to each other, neither has declined the other, and neither is full. Lists, the next question and proposals count only those pairs, so a full person's list is empty. `fit` and `one_way` don't depend on any of this.
- **Proposals** go through the eligible pairs in play that reach the minimum score, highest score first. Ties go to the higher `low`, then to the first side's person who was added first, then to the second side's. A pair is proposed if both have an *opening* left, and each person starts with their free places or their limit, whichever is less. Asking records nothing, and any or all of them can then be matched without a refusal.

**Proposals may place fewer people than possible.** The best pair is always taken, even if splitting it up would place two more people.

## Changing a limit or places
Either number can go up or down during a round, and may be 0. The person keeps their answers, wishes, matches, declines and position in ties. The new number counts at once, so someone who was full and gains a place is back in play. To carry on from the first example, where Ada is full:

```stet
pool.set_places("Ada", pool.places_of("Ada") + 1)  // She'll take one more student.
pool.set_limit("Ada", 1)                           // She wants to be on just one list.
Console.print("Ada has {pool.places_of("Ada")} places and a limit of {pool.limit_of("Ada")}")
```
```text
Ada has 2 places and a limit of 1
```

**Places can't go below the matches that someone has.** That fails with `TooFewPlaces`, which gives their `id` and their number of `matches`. Nothing changes, and the package never chooses a match to end.

**To wind down, set the limit to 0.** That keeps a mentor off others' lists and out of the proposals as her matches end, and she can lower her places once they have.

## Time and memory
These were measured on one core of a shared machine. They're its slower times, and other runs took up to a third less.

**Scoring.** Lists, proposals and `next_question()` take time by the number of pairs, and lists and proposals take memory by it too. That includes people who are full. With ten preferences each, all the lists took about 1 s for 1,000 people a side, and 25 s and 125 MB for 5,000. `next_question()` takes about as long. Each option in a wish is tried for each pair, so with 500 postcodes each, the lists for 2,500 a side took 12 s. Ten declines each add little, or up to about half if one side is very small.

**Adding someone,** or recording an answer, takes time by the options that they name, and hardly more for the number that the question has. Adding those 5,000 people, where the question had 40,000 postcodes, took 0.15 s.

**The calls about one person** look only at that person's pairs, apart from `remove`. The next question for each of 100,000 guests, who have 20 hosts, took 0.3 s in all. Setting both numbers for each of them took about 10 ms, which is less than adding them did.

**Proposals** took half the time of the lists for those 5,000 a side, and 145 MB. Where one side of 10,000 ranks the other alike, they took 10 s and 425 MB, and the lists 13 s and 290 MB. With any ranking, limits and order of adding that was tried, they took less time than all the lists, and less than twice their memory. That leaves out the proposals themselves, which outgrow short lists if people have hundreds of openings: two million took 1.6 s and 270 MB.

**Long lists** take some 90 bytes a name. They're slower if `length` or the limits leave anyone out, since the names are then picked in turns. Here 100 hosts have lists of 100,000 guests:

| The hosts' lists | Time | Memory |
|-|-|-|
| Lists of five | 0.5 s | 80 MB |
| A full ranking | 3 s | 870 MB |
| Lists of 99,999 | 7 s | 870 MB |
| No cap on the length, and limits of 50 | 4 s | 460 MB |

Those guests gave 1,000 different answers. If they nearly all differ, the lists of 99,999 take 11 s, or 22 s with a `spread` of 2,000, and limits of 50 take 14 s if the hosts also agree. So allow 50 times as long as lists of five. Two hosts who share 400,000 equally good guests took 0.3 s, and four times the guests take about four times as long. Once a small side's lists pass 16 names, they may take some 4 bytes more for each pair.

Each pick takes longer as more people compete for the names. Lists of 500 took 4 s for 1,000 people a side, and 500 hosts took 25 s to share 20,000 guests with limits of 100. Lists of 99 of 100 hosts, for each of 100,000 guests, took 20 s. Even lists of five take some four times as long if everyone ranks the other side alike and the limits are low, since each name that fills changes the order of turns.

**Filling empty lists** is needed when requirements or declines are strict and the limits are nearly used up, and how many there are depends on the order of adding. For 100,000 guests who each need one of two days, the slow order took 5 s against 4.5 s with 1,000 hosts whose limits are 100. It took 10 s if each guest also ruled out most hosts at random, and 1.1 s against 0.6 s with 100 hosts whose limits are 1,000.

**Four things grow faster than the pairs.**
- Filling empty lists goes through a name's holders for each move, which shows when limits are in the thousands. With 20 hosts, the slow order took 0.4 s for 25,000 guests and 6.5 s for 100,000, where the quick one took 0.2 s.
- Each `remove` goes through the whole pool, which took 2 ms for 100,000 people. Build a new one to drop thousands.
- Ending a match or withdrawing a decline goes through those two people's other matches or declines, which took 1 ms for 100,000.
- Adding someone takes time by the square of their preferences about one `:number` question, which was 0.5 s for 10,000.

## What's proved
These hold for every call that returns. They rely on the claims of Stet's own libraries, a few of which those libraries assume.

**The pool**
- It keeps every answer, requirement and preference that it's given, and each person's side, limit and places.
- `add` puts the newcomer last, `remove` takes out just that person, and `answer` changes just that answer. Everyone else stays as they were, in their order, except that `remove` ends that person's matches. A call that fails changes nothing.
- `set_limit` and `set_places` change just that number, and `limit_of` and `places_of` read it back. Everything else stays as it was: answers, wishes, fits, matches, declines and the order of people.
- `set_places` is accepted exactly when the person is in the pool and has no more matches than the new number. An unknown id is refused as an `IdProblem`, and too few places as `TooFewPlaces`.
- Every other call, except those that change a match or a decline, is refused exactly when it's given a bad id, or a question, an answer or a wish that can't be used. An id is *bad* if it's unknown, if it's already taken when adding, or if it's on the same side as the other of a pair.

**Matches and declines**
- Nobody ever has more matches than places, and I'm your partner exactly when you're mine. Partners are always in the pool, on opposite sides.
- While a decline stands, those two are never suggested, proposed or matched to each other.
- A match is accepted exactly when the pair is `:eligible` and in play. A decline is accepted exactly when its ids are good. Ending a match or withdrawing a decline is accepted exactly when the ids are good and it stands. A bad id is always refused as an `IdProblem`.
- Each of those calls records or drops just that match or decline, except that a decline also ends the pair's match. None changes anyone's answers or wishes, and so none changes a fit.
- `add` and `answer` change no match, even if the new answer breaks a partner's requirement. Neither they nor `remove` change a decline.
- `partners_of` gives someone's partners, and `declines_of` those now on the other side whom they've declined, in the order recorded.

**Scores**
- A pair is `:eligible` exactly when each has given answers that meet all of the other's requirements.
- A pair's score and range are the same from both sides, in `fit` and on the lists, and the score lies inside the range.
- After a missing question is answered, every pair's range lies inside the one it had. That doesn't hold for changing an earlier answer.
- In an `:eligible` pair, leaving a `:pick_one` or a `:number` unanswered never scores more than the best possible answer would.
- A pair's score is at least that of its weaker direction, and at most twice that.
- One direction's score is 0 if a requirement is broken, and otherwise the weighted mean of what the preferences earn, or 10,000 if there are none. A preference that's met earns full credit, and one that's missed earns nothing. The exceptions are only tested: the partial credit of `:near` and `:all_of`, and what a missing answer earns.

**Lists**
- Two people are suggested only if they're on opposite sides, their pair is in play and `:eligible`, and it scores at least `min_score`. The rules below count only such pairs.
- Nobody appears on more of one call's lists than their limit allows.
- Everyone gets a list, which may be empty. It's no longer than `length`, and has no name twice. The higher score comes first, and then the higher `low`.
- As many people as the limits allow get at least one name, unless `length` is 0.
- A list is short only if everyone else who could be on it is at their limit.
- Nobody on a list scores more than ten times `spread` below someone who could be on it, isn't, and still has room.
- Once the pairs are scored, choosing who goes on which list always ends, and never panics.

**Proposals**
- Each is a pair in play that's `:eligible` and reaches the minimum score, with the first side's id first and the pair's own fit. No pair comes twice, and nobody is in more proposals than their openings.
- The higher score comes first, and then the higher `low`.
- If we could be proposed and aren't, one of us has spent every opening on pairs that score at least as much as ours.
- Any or all of them can be matched, in any order, without a refusal, if nothing else changes first. A later answer, decline, removal or match, or fewer places, can get one refused.

**The next question,** if there is one, is a declared question that the person hasn't answered. `next_question_between` names none for a pair that isn't in play.

## What's only tested
Against a plain model, on random pools in which people come, go, change their answers, limits and places, match and decline:
- The partial credit of `:near` and `:all_of`, what a missing answer earns, a pair's exact score, and the exact ends of a range.
- Whether a pair that isn't `:eligible` is called `:ruled_out` or `:unconfirmed`, and the standing that `one_way` gives.
- Which names go on which list: the order of turns in a round, the effect of `spread`, who is moved to fill an empty list, and the ties. The steps that choose the next turn and the next pick are each proved, but the lists that they add up to are only tested.
- That the next question is the best one, its `settles`, its ties, that it counts only pairs in play, and that there is one whenever an answer would narrow one of their ranges.
- Which of two pairs with the same score is proposed, and the order of those that also have the same `low`.
- Which `Refusal` is given, and the id and number in a `TooFewPlaces`.

By examples:
- The defaults in `Options`, of `places` and of the proposals' minimum score.
- Which failure any other refused call gives.
- That these don't take too long, on fixed and drawn pools: adding and answering with many options, scoring such wishes, the calls about one person, proposals, long lists, filling empty lists, a side that all rank the other alike, ten declines each, and new limits and places for 100,000 people. Memory was only measured by hand.

Except in choosing who goes on which list, sums and indexes that aren't proved safe are checked at run time. A score overflows only if one person has some 900 million preferences of the highest weight.

The lists aren't meant to have the highest possible total score.
