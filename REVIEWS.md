# Reviews

## 2027-01-09, of commit 6c521c3
I found two bugs, both about time, and no wrong answer, lost data or panic.

### What I tried
All of it ran in a separate program that imports the package, built with `stet build`.
- I compared every call with a separate model in Python, on 6,000 random pools of up to 30 people and 200 of up to 300. Each had 60 random steps: people came, went, changed sides, answered, matched, declined and changed their numbers. The pools had many ties, repeated and odd option names, numbers at both ends of an Int, and limits, places and lengths from 0 to 2^56. Every answer and refusal agreed.
- I timed pools of up to 10,000 a side, and of 20 by 100,000, with equal, shared and random rankings, long lists, nested requirements and questions with many options.
- Setting both numbers for 100,000 people, all matched to one host, took 15 ms, against 34 ms to add them.
- README.md's two examples print what it says.

### Bugs
**1. Adding people takes minutes if a question has many options, such as postcodes.**
- *Input:* One `:pick_one` question, `zip`, has the 40,000 options "00000" to "39999". Each side has n people, with a limit of 5. Person i has one preference, `:any_of` the 500 codes from `i * 39_000 / n` on, and answers with the code 250 after the first of those. Time just the calls of `add`.
- *Right answer:* A second or so. For n = 2,500 there are only 2.5 million names to read. README.md says that time grows with the number of pairs, and this isn't among the three things that it says grow faster. Pools can't be saved, so a program pays this every time that it starts.
- *What it did:* For n = 2,500, adding took **169 s**, and then all the lists took 12 s. For n = 1,000, adding took 54 s and the lists 1.7 s. With a requirement in place of the preference, adding those took 25 s.

**2. Proposals take four to six times as long as all the lists if one side ranks the other alike.**
- *Input:* One question, `rank`, is a `:number(0, n)`. Each side has n people, with 1 place and a limit of 100. Everyone on the first side has the one preference `:near(0, n)`. Person i of the second side answers `i * 1237 % n`, and has no wishes. Time `shortlists()` and `proposals()`, with the defaults.
- *Right answer:* README.md names the pool where everyone ranks the other side alike, and says that on the pools in that section proposals took "at most some 1.4 times as long" as the lists. The ticket "From short lists to matches" allows about twice.
- *What it did:* For n = 10,000, proposals took **70 s** and the lists 11 s. For n = 5,000, they took 9.2 s and 1.8 s, or with limits of 20, 8.1 s and 2.0 s. With limits of 5 the ratio is met, but only because the lists are slow too: 7.3 s and 11 s.

### For the owner to decide
README.md or NOTES.md names each of these, so they aren't bugs. I tried each, and it could hurt someone.
1. **A mentor can't wind down in one step.** Ada has two students, and asking for 1 or 0 places is refused. When one match ends, she's proposed again at once, unless the caller lowers her places again. This is the open question in NOTES.md.
2. **Changing a wish still ends every match.** It takes `remove` and `add`, and `remove` doesn't say whose matches it ended.
3. **A match outlasts a broken requirement, with no warning.** Dev requires 0 to 20, and his partner Ada changes her answer to 90. The pair is `:ruled_out`, but they stay partners until the caller notices.
4. **A newcomer inherits the declines of a reused id.** Eve declines Ada, who leaves. A new "Ada" can't be matched to Eve. While the id is unused, Eve can neither see nor withdraw that decline.
5. **A wish that says nothing, or can't be met, is accepted.** Where 0 to 60 is allowed, requiring 0 to 60 hides everyone who hasn't answered. Requiring 100 to 200 leaves the list empty for good, and the next question can still be for that answer, which can only rule the pair out.
6. **Proposals can leave out people who could be placed.** Dev fits Ada best but could have Ben, and Eve can only have Ada. The one proposal is Ada with Dev.
7. **Some large pools are slow.** 20 hosts with limits of 5,000 and 100,000 guests with nested requirements took 23 s for the lists, where README.md gives 12 s for its own pool of that size. In a pool of 100,000 who were all matched to one host, ending 10,000 matches took 7 s, and removing 10,000 people took 27 s.

One gap that README.md named isn't real: that silence on a `:pick_many` can beat every answer. Choosing all of the options meets every `:any_of` and `:all_of`, and choosing none meets every `:none_of`, so one of the two earns at least half. In 20,000 random eligible pairs, silence tied with the better of those 886 times, and never beat it.

## 2027-01-09, second review, of commit ab90c86
I found two more bugs, both about time, and no wrong answer, lost data or panic. The code hasn't changed since the review above, so its two bugs still stand.

### What I tried
All of it ran in a separate program that adds the package with `stet add`, built with `stet build`.
- On 150 random pools of 500 to 2,000 people, I changed things that shouldn't matter: swapping the sides, reordering questions, options and preferences, scaling weights, moving numbers to the top of an Int, answering after joining, leaving out those who are full, editing a pool after copying it, and making and then ending matches. No answer changed, and the proposals agreed with a plain sort of all the pairs.
- On 200,000 random pairs, I gave every possible answer to each missing question. No range widened, silence never beat every answer in an eligible pair, and a question was named whenever an answer could narrow the range.
- I timed what the first review doesn't mention: the next question for each person, pools with few answers or 5,000 questions, long lists for a small side, chains of moves, and pools in which nearly everyone is matched.
- README.md's first example passes `stet release` in that program, which can also catch each of the four kinds of failure by name.

### Bugs
**1. Asking for each person's next question takes over a minute, where half a second would do.**
- *Input:* One question, `age`, is a `:number(0, 99)`. Host i of 20 has the one preference `:near(20 + i, 30)`. There are 100,000 guests on the second side, with no answers or wishes. Call `next_question_for` once for each guest, as a program would to send everyone a reminder.
- *Right answer:* Under a second. README.md says that "the calls about one person look only at that person's pairs", and a guest has 20. Calling `next_question_between` for all 2 million pairs takes 0.4 s, and `next_question()` takes 0.15 s.
- *What it did:* It took **67 s**, and 75 s in another run. With 50,000 guests it took 15 s, and with 10,000 it took 0.2 s. So each call gets slower as the guest's own side grows, though their pairs stay the same.

**2. Long lists for a small side can take 80 to 230 times as long as lists of five.**
- *Input:* One question, `x`, is a `:number(0, 999)`. Each of 100 hosts has the one preference `:near(t, 1000)`, for a random t from 0 to 999, so they don't rank the guests alike. Each of 100,000 guests answers at random, and has no wishes. Time `shortlists_for` the hosts' side, with the default `spread`.
- *Right answer:* A few seconds. README.md says that "even the longest lists take only some ten times as long as lists of five if one side is small". The two full rankings below meet that, though they have the most names.
- *What it did:* Making the lists one name shorter took them from 2 s to 71 s. Lower limits are slow too.

| Hosts | Guests' limit | `length` | Time | Lists of five |
|-|-|-|-|-|
| 100 | 100 | 100,000 | 2.1 s | 0.4 s |
| 100 | 100 | 99,999 | **71 s** | 0.3 s |
| 100 | 50 | 100,000 | **51 s** | 0.6 s |
| 20 | 20 | 100,000 | 0.5 s | 0.09 s |
| 20 | 19 | 100,000 | **7.4 s** | 0.09 s |

Ties do it too. With 2 hosts and 400,000 guests whose limits are 1, no wishes and no cap on the length, the lists took 66 s, against 0.4 s for lists of five. With 100,000 guests they took 4.3 s. README.md warns of that case, where everyone ranks the other side alike, but its only figure is 2 s.

### For the owner to decide
These follow from the rules as they're written, or README.md warns of something like them, so I don't call them bugs. I tried each, and none is in the list above.
1. **A perfect fit can be given up for two poor ones.** Ada and Ben each have a limit of 1. Dev scores 10,000 with Ada and 198 with Ben, and Eve scores 198 with Ada and 0 with Ben. To give Eve a name, Dev's list becomes just Ben. Yet the one proposal is Ada with Dev, who isn't shown her. Rule 6 asks for this, and only a higher `min_score` prevents it.
2. **A tie for a list's last place ignores who is the surer fit.** In the pool where Cy hasn't answered, Ben answers 50 and Dev is near 0, both pairs score 6666. Dev's list of five has Ben first, and Ben is proposed. But Dev's list of one is Cy, who was added first and could turn out to score 0.
3. **A pair can be held back for an answer that's never asked for.** Dev requires an answer that Ada hasn't given, and she misses his only preference, so the range is 0 to 0. No call names a question for them. But until she answers, `add_match` refuses them as not eligible, and a `min_score` of 0 doesn't list them. Neither the refusal nor the fit says which answer is missing.
4. **Those who are already matched still cost time and memory.** With 20,000 a side, of whom all but 50 a side were full, the lists took 9 s, and with proposals the run peaked at 1.6 GB. A pool of just those 100 people takes under a millisecond.
5. **Filling empty lists is also slow with limits of 100,** where README.md only warns of thousands. 1,000 hosts are spread evenly over 7 days, and so are 100,000 guests, who each require their own day or the one before. The guests' lists took 3.5 s if the earliest day's guests were added first, and 31 s if the latest day's were.
