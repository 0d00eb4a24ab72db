# Notes

These use README.md's words, such as *in play*, *openings* and *places*.

## Open questions about the spec
None.

## Rules that must always hold
1. I'm never suggested someone who breaks one of my firm requirements, or whose firm requirement I break.
2. A pair's score and range are the same from both sides.
3. Answering a missing question never widens a pair's range.
4. I never appear on more lists than my limit allows.
5. A pair that suits only one of us scores low.
6. Counting only pairs in play, as many of us as the limits allow get at least one name, and my list is short only if everyone else that I could be suggested is at their limit.
7. In an `:eligible` pair, leaving a `:pick_one` or `:number` question unanswered never scores more than my best possible answer to it would.
8. Nobody on my list scores more than ten times `spread` below someone who is in play with me, could be suggested to me, isn't on it and still has room.
9. Nobody ever has more matches than places, and I'm your partner exactly when you're mine.
10. While a decline stands, those two are never suggested, proposed or matched to each other.
11. If we could be proposed and aren't, one of us has spent every opening on pairs that score at least as much as ours.
12. Changing my limit or my places changes nothing else that's recorded about me or anyone else, including the order in which people were added.

## Other rules
**Answers, wishes and scores**
- `answer` replaces an earlier answer to that question.
- Choosing no options of a `:pick_many` is an answer. A wish with no options is refused.
- As a requirement, `:near` accepts anything within its reach, and `:all_of` needs every option.
- A wish that every answer meets, or that none can, is treated like any other. Requiring 0 to 60 years, where the question allows just that, holds back all who haven't answered. Requiring 100 to 200 is accepted, and leaves the list empty.
- A ruled-out pair's score and range are 0. An unconfirmed pair's range starts at 0, and its score supposes that the requirement will be met.
- Two wishes about one question are weighed separately, so if they conflict, the range is wider than any answer could reach.
- Each division in a score rounds down. A direction is divided by all of its weights and rounded once, so the half that a missing answer earns isn't rounded by itself.

**Lists**
- Lists needn't be mutual. Ann can be on Bo's list without Bo being on Ann's.
- The package remembers no earlier lists or proposals, and matches don't use a limit up.
- Empty lists are filled in the order that people were added. Each gets the best name that the fewest moves can free, however much score those moves cost.
- Whoever is moved last takes their own next pick, and is the holder of that name who loses the least score by it. Of equally short chains of moves to the same name, the first that's found is used.
- Nobody is moved to lengthen a list that already has a name.

**The next question**
- It counts every pair in play, whether or not the pair would make a list. A pair whose range is 0 to 0 adds nothing, even if it's held back for a missing answer.
- Nobody can decline a question, so it's named again until it's answered or its pairs are out of play.

**Declines**
- A decline can be made whether or not the pair is eligible or anyone is full. Withdrawing it doesn't bring back a match that it ended.
- A decline belongs to the two ids, so it also holds if someone new is given one of them. It can only be withdrawn while both are in the pool, on opposite sides.

**Order and ties**
- Whoever was added first wins a tie for a turn, a tie between two picks, whatever their `low`, and a tie in both score and `low` on a list. Of two holders who would lose the same, whoever was added last is moved.
- Between equally good questions, the first side wins, then whoever was added first, then the question declared first.
- A person, a match or a decline that's taken out and put in again counts as the latest. A decline keeps its position in the order while either of the two is away.
