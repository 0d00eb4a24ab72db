# Notes

## Open questions about the spec
- **May a pair be suggested while a firm requirement rests on an unanswered question?** We say no, since the answer could break it. The pair is held back until the answer comes.
- **Do lists have to be mutual?** We say no. Ann can be on Bo's list without Bo being on Ann's, so that people with different limits can still get full lists.
- **Does a limit count across runs?** We say no. It counts the lists of one run, and the package remembers no earlier ones.

## Rules that must always hold
1. I'm never suggested someone who breaks one of my firm requirements, or whose firm requirement I break.
2. A pair's score and range are the same from both sides.
3. Answering a missing question never widens a pair's range.
4. I never appear on more lists than my limit allows.
5. A pair that suits only one of us scores low.
6. As many of us as the limits allow get at least one name, and my list is short only if everyone else that I could be suggested is at their limit.

## Other rules
- Someone with no preferences is fully content with anyone who meets their requirements.
- A ruled-out pair's score and range are 0. An unconfirmed pair's range starts at 0, and its score supposes that the requirement will be met.
- A requirement waits for an answer even if every possible answer would meet it.
- Two wishes about one question are weighed separately, so if they conflict, the range is wider than any answer could reach.
- As a requirement, `:near` accepts anything within its reach, and `:all_of` needs every option.
- Choosing no options of a `:pick_many` is an answer. A wish with no options is refused.
- `answer` replaces an earlier answer. Such a change can move a score outside its old range.
- Each division in a score rounds down.
- In a round, those with the best pick open to them choose first. Other ties go to whoever was added first.
- On a list, of two equal scores the one with the higher `low` comes first, then whoever was added first.
- Each empty list is filled by moving as few people as it takes.
- Nobody is moved to lengthen a list that already has a name.
- Between equally good questions, the first side wins, then whoever was added first, then the question declared first.
- Someone who is removed and added again counts as added last.
- The next question counts every pair that isn't ruled out, whether or not it would make a list.
