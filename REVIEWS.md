# Reviews

## 2027-01-09, at 873d4ca

No wrong answer was found. There are two bugs of speed, where the order of a list turns under a millisecond into minutes.

### What was tried
All of it went through a built program that adds the package as a user would.
- 103,000 random rule sets, against a new model that tries every set of steps. They had prices or none, blocks that don't match the period, partial cleanings, all three sorts of lingering, many ties, and amounts, costs and times at their largest. Every cost, delay, wait, reason, named job and refusal agreed, and so did the plans for the first few jobs alone.
- The ticket's six cases, README.md's example, no jobs, and names that are empty, repeated or accented.
- A million jobs after 100,000 residues have gone, and a million that each choose among 50 steps. One conflict with 50,000 steps.
- The same rules with their steps or deposits in another order, which found both bugs.

### Bugs
NOTES.md accepts the slow inputs that README.md lists, and linked conflicts are among them. These two are reported anyway, since they're smaller than sizes that README.md says take seconds, and the same rules in another order are planned at once.

**1. With a price, a step that cleans everything takes minutes to plan if it's listed last.**
- Input: delay costs 1 a minute, with no block. A job leaves 1 each of 30 residues until removed, and the next tolerates none and has a gap of 0. For each residue in turn, the rules list a slow step (cost 2, 10 minutes) and a quick one (cost 8, 2 minutes) that reduce it to 0. The last step is a strip down (cost 1,000, 4 hours) that reduces all 30 to 0. The demo lists its strip down last too.
- Right answer: the 30 quick steps, costing 300 with the delay, in seconds at most. With the strip down listed first, that takes 0.3 ms. README.md gives 25 ms for 50 linked conflicts, and 7 seconds for 75.
- What it did: gave that plan after **8.5 minutes**. Each residue doubles the time: 20 take 0.5 s, and 24 take 8 s. At 24 it's about as slow with random costs and times, with a 15-minute block, or with a strip down that's cheap enough to be chosen.

**2. A chain of 100 conflicts takes minutes if the deposits aren't listed in the chain's order.**
- Input: no price, and residues r0 to r99. There are 99 steps that cost 1, and step i reduces ri and the next residue to 0. A job leaves 1 of each until removed, listed as r0, r3, … r99, then r1, r4, … r97, then r2, r5, … r98. The next job tolerates none.
- Right answer: the 50 even-numbered steps, in seconds at most. With the deposits listed as r0, r1, r2, …, that takes 0.5 ms. README.md says that such a chain of 8,000 takes 5 seconds, and doesn't mention order.
- What it did: **no answer in 7 minutes**, when it was stopped. In the same pattern, 80 residues take 4 s, and 90 take 43 s. With 100 in one random order it took 45 s.

### For the owner to decide
README.md or NOTES.md already names each of these, but each could hurt a user.
- **Cheapest for each gap can be far from cheapest for the day.** A job leaves 1,000 of dust, and each of the next 100 adds 1 and tolerates 100. A wipe down to 100 costs 4, and a wash to 0 costs 5. The plan has 100 wipes and costs 400, where one wash would do for 5.
- **The named job may not be the one to move.** In README.md's satay and brittle example, the wash names the brittle, and is still needed with the brittle taken out.
- **Quick and cheap steps for unrelated conflicts can be much slower than the 5 ms that's given for 50.** If each quick step's extra cost is in proportion to the time that it saves, and times are to the second, 50 conflicts take 5 s. With times to the millisecond, 20 take 11 s, and 30 were stopped after 30 s.
- **Memory runs out before the stack does.** A chain of 20,000 linked conflicts, in order, was planned in 14 s and took 4.8 GB.
