# Reviews

## 2027-01-09, of commit 6c521c3
I found two bugs, both about time, and no wrong answer, lost data or panic.

### What I tried
All of it ran in a separate program that imports the package, built with `stet build`.
- I compared every call with a separate model in Python, on 6,000 random pools of up to 30 people and 200 of up to 300. Each had 60 random steps: people came, went, changed sides, answered, matched, declined and changed their numbers. The pools had many ties, repeated and odd option names, numbers at both ends of an Int, and limits, places and lengths from 0 to 2^56. Every answer and refusal agreed.
- I timed pools of up to 10,000 a side, and of 20 by 100,000, with equal, shared and random rankings, long lists, nested requirements and questions with many options.
- Setting both numbers for 100,000 people, all matched to one host, took 15 ms, against 34 ms to add them.
- README.md's two examples print what it says.

### Bugs
**1. Adding people takes minutes if a question has many options, such as postcodes.**
- *Input:* One `:pick_one` question, `zip`, has the 40,000 options "00000" to "39999". Each side has n people, with a limit of 5. Person i has one preference, `:any_of` the 500 codes from `i * 39_000 / n` on, and answers with the code 250 after the first of those. Time just the calls of `add`.
- *Right answer:* A second or so. For n = 2,500 there are only 2.5 million names to read. README.md says that time grows with the number of pairs, and this isn't among the three things that it says grow faster. Pools can't be saved, so a program pays this every time that it starts.
- *What it did:* For n = 2,500, adding took **169 s**, and then all the lists took 12 s. For n = 1,000, adding took 54 s and the lists 1.7 s. With a requirement in place of the preference, adding those took 25 s.

**2. Proposals take four to six times as long as all the lists if one side ranks the other alike.**
- *Input:* One question, `rank`, is a `:number(0, n)`. Each side has n people, with 1 place and a limit of 100. Everyone on the first side has the one preference `:near(0, n)`. Person i of the second side answers `i * 1237 % n`, and has no wishes. Time `shortlists()` and `proposals()`, with the defaults.
- *Right answer:* README.md names the pool where everyone ranks the other side alike, and says that on the pools in that section proposals took "at most some 1.4 times as long" as the lists. The ticket "From short lists to matches" allows about twice.
- *What it did:* For n = 10,000, proposals took **70 s** and the lists 11 s. For n = 5,000, they took 9.2 s and 1.8 s, or with limits of 20, 8.1 s and 2.0 s. With limits of 5 the ratio is met, but only because the lists are slow too: 7.3 s and 11 s.

### For the owner to decide
README.md or NOTES.md names each of these, so they aren't bugs. I tried each, and it could hurt someone.
1. **A mentor can't wind down in one step.** Ada has two students, and asking for 1 or 0 places is refused. When one match ends, she's proposed again at once, unless the caller lowers her places again. This is the open question in NOTES.md.
2. **Changing a wish still ends every match.** It takes `remove` and `add`, and `remove` doesn't say whose matches it ended.
3. **A match outlasts a broken requirement, with no warning.** Dev requires 0 to 20, and his partner Ada changes her answer to 90. The pair is `:ruled_out`, but they stay partners until the caller notices.
4. **A newcomer inherits the declines of a reused id.** Eve declines Ada, who leaves. A new "Ada" can't be matched to Eve. While the id is unused, Eve can neither see nor withdraw that decline.
5. **A wish that says nothing, or can't be met, is accepted.** Where 0 to 60 is allowed, requiring 0 to 60 hides everyone who hasn't answered. Requiring 100 to 200 leaves the list empty for good, and the next question can still be for that answer, which can only rule the pair out.
6. **Proposals can leave out people who could be placed.** Dev fits Ada best but could have Ben, and Eve can only have Ada. The one proposal is Ada with Dev.
7. **Some large pools are slow.** 20 hosts with limits of 5,000 and 100,000 guests with nested requirements took 23 s for the lists, where README.md gives 12 s for its own pool of that size. In a pool of 100,000 who were all matched to one host, ending 10,000 matches took 7 s, and removing 10,000 people took 27 s.

One gap that README.md named isn't real: that silence on a `:pick_many` can beat every answer. Choosing all of the options meets every `:any_of` and `:all_of`, and choosing none meets every `:none_of`, so one of the two earns at least half. In 20,000 random eligible pairs, silence tied with the better of those 886 times, and never beat it.
