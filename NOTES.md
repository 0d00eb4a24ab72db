# Notes

## Open questions about the spec
None.

## Rules that must always hold
1. I'm never suggested someone who breaks one of my firm requirements, or whose firm requirement I break.
2. A pair's score and range are the same from both sides.
3. Answering a missing question never widens a pair's range.
4. I never appear on more lists than my limit allows.
5. A pair that suits only one of us scores low.
6. Counting only pairs in play, as many of us as the limits allow get at least one name, and my list is short only if everyone else that I could be suggested is at their limit.
7. In an `:eligible` pair, leaving a `:pick_one` or `:number` question unanswered never scores more than my best possible answer to it would.
8. Nobody on my list scores more than ten times `spread` below someone who is in play with me, could be suggested to me, isn't on it and still has room.
9. Nobody ever has more matches than places, and I'm your partner exactly when you're mine.
10. While a decline stands, those two are never suggested, proposed or matched to each other.
11. If we could be proposed and aren't, one of us has spent every opening on pairs that score at least as much as ours.
12. Changing my limit or my places keeps my answers, wishes, matches and declines, and my position in the order that people were added.
13. Changing my limit or my places changes nothing that's recorded about anyone else.

A pair is *in play* if they aren't matched to each other, neither has declined the other, and neither is *full*, which is to have no free place. Only such pairs are suggested or proposed. My *openings* are my free places or my limit, whichever is less.

## Other rules
- Someone with no preferences is fully content with anyone who meets their requirements.
- A ruled-out pair's score and range are 0. An unconfirmed pair's range starts at 0, and its score supposes that the requirement will be met.
- A pair isn't suggested while a firm requirement rests on an unanswered question. It's held back until the answer comes.
- A wish that every answer meets, or that none can, is treated like any other. Requiring 0 to 60 years, where the question allows just that, holds back all who haven't answered. Requiring 100 to 200 is accepted, and leaves the list empty.
- A preference can keep a pair off the lists. Someone who misses all of a person's preferences scores 0, which is below the default `min_score`.
- Two wishes about one question are weighed separately, so if they conflict, the range is wider than any answer could reach.
- As a requirement, `:near` accepts anything within its reach, and `:all_of` needs every option.
- Choosing no options of a `:pick_many` is an answer. A wish with no options is refused.
- `answer` replaces an earlier answer. Such a change can move a score outside its old range.
- Each division in a score rounds down. A direction is divided by all of its weights and rounded once, so the half that a missing answer earns isn't rounded by itself.
- Lists needn't be mutual. Ann can be on Bo's list without Bo being on Ann's.
- A limit counts the lists of one run. The package remembers no earlier lists or proposals, and matches don't use a limit up.
- Someone whose limit is 0 is never proposed, but is still in play and can be matched by hand.
- A refused number of places isn't remembered. If one of my matches ends later, its place is free again until I lower my places.
- A name is *open* to me if it may be suggested to me, isn't on my list and has room.
- Within a round, of those who haven't had their turn, the next is whoever's best open name scores highest at that moment. `spread` plays no part in that order. A tie for a turn, or between two picks, goes to whoever was added first.
- On a list, of two equal scores the one with the higher `low` comes first, then whoever was added first.
- Empty lists are taken in the order that people were added. Each is filled by moving as few people as it takes, and gets the best name that so few moves can free.
- Of those who hold that name and have another open, the one who loses the least score by taking their own next pick is moved. On a tie, it's whoever was added last.
- Where it takes more moves, the last to move is chosen in the same way, among the holders of the last name in the chain. Of equally short chains to the same name, the first that's found is used, whatever it costs.
- Nobody is moved to lengthen a list that already has a name, even where that would make every list full.
- Between equally good questions, the first side wins, then whoever was added first, then the question declared first.
- Someone who is removed and added again counts as added last.
- The next question counts every pair in play that isn't ruled out, whether or not it would make a list. Nobody can decline a question, so it's named again until it's answered or its pairs are out of play.
- A match that's ended and made again, or a decline that's withdrawn and made again, counts as recorded last. A decline keeps its place in the order while either of the two is away.
- A decline can be made whether or not the pair is eligible or anyone is full. Withdrawing it doesn't bring back a match that it ended.
- A decline can only be withdrawn while both ids are in the pool, on opposite sides. Otherwise the ids are refused, and the decline is kept.
- A decline belongs to the two ids, so it also holds if both change sides, or if someone new is given one of the ids.
