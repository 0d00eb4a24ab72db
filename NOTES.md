# Notes

## Open questions about the spec
- **May a pair be suggested while a firm requirement rests on an unanswered question?** We say no, since the answer could break it. The pair is held back until the answer comes.
- **Do lists have to be mutual?** We say no. Ann can be on Bo's list without Bo being on Ann's, so that people with different limits can still get full lists.
- **Does a limit count across runs?** We say no. It counts the lists of one run, and the package remembers no earlier ones.

## Rules that must always hold
1. I'm never suggested someone who breaks one of my firm requirements, or whose firm requirement I break.
2. A pair's score and range are the same from both sides.
3. Answering a missing question never widens a pair's range.
4. I never appear on more lists than my limit allows.
5. A pair that suits only one of us scores low.
6. As many of us as the limits allow get at least one name, and my list is short only if everyone else that I could be suggested is at their limit.
