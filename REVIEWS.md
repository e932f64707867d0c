# Reviews

## 2027-01-09, at 873d4ca

No wrong answer was found. There are two bugs of speed, where the order of a list turns under a millisecond into minutes.

### What was tried
All of it went through a built program that adds the package as a user would.
- 103,000 random rule sets, against a new model that tries every set of steps. They had prices or none, blocks that don't match the period, partial cleanings, all three sorts of lingering, many ties, and amounts, costs and times at their largest. Every cost, delay, wait, reason, named job and refusal agreed, and so did the plans for the first few jobs alone.
- The ticket's six cases, README.md's example, no jobs, and names that are empty, repeated or accented.
- A million jobs after 100,000 residues have gone, and a million that each choose among 50 steps. One conflict with 50,000 steps.
- The same rules with their steps or deposits in another order, which found both bugs.

### Bugs
NOTES.md accepts the slow inputs that README.md lists, and linked conflicts are among them. These two are reported anyway, since they're smaller than sizes that README.md says take seconds, and the same rules in another order are planned at once.

**1. With a price, a step that cleans everything takes minutes to plan if it's listed last.**
- Input: delay costs 1 a minute, with no block. A job leaves 1 each of 30 residues until removed, and the next tolerates none and has a gap of 0. For each residue in turn, the rules list a slow step (cost 2, 10 minutes) and a quick one (cost 8, 2 minutes) that reduce it to 0. The last step is a strip down (cost 1,000, 4 hours) that reduces all 30 to 0. The demo lists its strip down last too.
- Right answer: the 30 quick steps, costing 300 with the delay, in seconds at most. With the strip down listed first, that takes 0.3 ms. README.md gives 25 ms for 50 linked conflicts, and 7 seconds for 75.
- What it did: gave that plan after **8.5 minutes**. Each residue doubles the time: 20 take 0.5 s, and 24 take 8 s. At 24 it's about as slow with random costs and times, with a 15-minute block, or with a strip down that's cheap enough to be chosen.

**2. A chain of 100 conflicts takes minutes if the deposits aren't listed in the chain's order.**
- Input: no price, and residues r0 to r99. There are 99 steps that cost 1, and step i reduces ri and the next residue to 0. A job leaves 1 of each until removed, listed as r0, r3, … r99, then r1, r4, … r97, then r2, r5, … r98. The next job tolerates none.
- Right answer: the 50 even-numbered steps, in seconds at most. With the deposits listed as r0, r1, r2, …, that takes 0.5 ms. README.md says that such a chain of 8,000 takes 5 seconds, and doesn't mention order.
- What it did: **no answer in 7 minutes**, when it was stopped. In the same pattern, 80 residues take 4 s, and 90 take 43 s. With 100 in one random order it took 45 s.

### For the owner to decide
README.md or NOTES.md already names each of these, but each could hurt a user.
- **Cheapest for each gap can be far from cheapest for the day.** A job leaves 1,000 of dust, and each of the next 100 adds 1 and tolerates 100. A wipe down to 100 costs 4, and a wash to 0 costs 5. The plan has 100 wipes and costs 400, where one wash would do for 5.
- **The named job may not be the one to move.** In README.md's satay and brittle example, the wash names the brittle, and is still needed with the brittle taken out.
- **Quick and cheap steps for unrelated conflicts can be much slower than the 5 ms that's given for 50.** If each quick step's extra cost is in proportion to the time that it saves, and times are to the second, 50 conflicts take 5 s. With times to the millisecond, 20 take 11 s, and 30 were stopped after 30 s.
- **Memory runs out before the stack does.** A chain of 20,000 linked conflicts, in order, was planned in 14 s and took 4.8 GB.

## 2027-01-09, at 24e72de

A program that calls `plan` couldn't be released. README.md's advice on setups can fit the wrong one, and two more small inputs take minutes. No plan was seen to break the rules that it was given. The code hasn't changed since the review above, so its bugs are still open.

### What was tried
- Adding the package to a new program, and then running, building and releasing that. Printing each part of a plan, and mistakes in the rules.
- README.md's advice on setups, steps that tie in cost, and a price of zero.
- Steps with a structure, with and without a price: stretches of a pipe, the rows and columns of a grid, rings, and every pair. Random overlaps of several densities, with steps that are free, equal or cheap beside the delay. Up to 2,000 conflicts that each fade at a different time.
- 600 random rule sets of 200,000 jobs each, with long and mixed lingering, partial cleanings and blocks, for speed alone. None panicked, and the slowest took 1.2 s.

### Bugs

**1. README.md's example can't be released.**
- Input: run `stet new DIR tool`, and add the package as README.md says. Put README.md's example in src/main.stet, delete the starter's other code and tests, and run `stet release`.
- Right answer: a released program. SPEC.md asks for a package that other programs import, and `stet build` isn't for shipping.
- What it did: `release: FAILED: 3 claims aren't proved`, and built nothing. They're the package's own, at src/lemmas/obstacles.stet:160 and 161, and src/lemmas/sources.stet:173. For each, the search reached its limit, and none was found false.
- A second, different caller failed on the same three. `stet prove --thorough --fresh` and `stet release --no-tests` fail there too. `stet prove deps` passes, but the release still fails after it. The program runs and builds, and it's released if it imports the package without calling `plan`.
- In the package's own folder, `stet prove --thorough` and `stet release` both pass, so the gate doesn't see this. The toolchain may be partly at fault.

**2. Following README.md's advice on setups fits the wrong nozzle, with no warning.**
- Input: README.md says to "treat the old setup as a residue, such as 'wide nozzle fitted'". So take three nozzles, each with such a residue, and a kind that leaves its own and tolerates only that. The steps are fit wide, fit medium and fit narrow. Each costs 5, and reduces the other two residues to 0. The jobs are wide, narrow, medium.
- Right answer: fit narrow, and then fit medium. SPEC.md promises the setup steps that are needed.
- What it did: **fit medium before the narrow job, and fit wide before the medium job.** It's the same with costs of 4, 5 and 6, where there's no tie.
- The plan does obey those rules, so it's the advice that's wrong, for more than two setups. The right steps were chosen when each kind instead left "narrow isn't fitted" and the like for the other nozzles, and tolerated none for its own.

NOTES.md accepts the slow inputs that README.md lists, and the next two are linked conflicts. They're reported anyway, since they have far fewer conflicts than those that README.md says take seconds, though more steps for each. Neither has a step that cleans everything, or a list that's out of order. In both, a job leaves 1 of each residue until removed, and the next tolerates none and has a gap of 0. Four of these ran at once, on four cores.

**3. With a price, flushing a pipe of 34 sections takes over 8 minutes to plan.**
- Input: delay costs 1 a minute, with no block. Each section has a residue. For every stretch of n neighboring sections, with n from 1 to 4, there's a flush that reduces them to 0, costs 5 + n × n and takes 5 + n minutes. Those 130 steps are listed by first section and then by length.
- Right answer: ten flushes of three sections and one of four, costing 250 with the delay, in seconds at most. If the gap is long enough for the steps, planning takes 11 ms. README.md gives 25 ms for 50 linked conflicts whose steps don't fit.
- What it did: **no answer in 8 minutes**, when it was stopped. 24 sections take 0.7 s, and 30 take 31 s.
- One minute can make the difference. Take 40 sections, with a step for each (cost 2, 10 minutes) and then one for each two neighbors (cost 4, 20 minutes). With a gap of 400 minutes that's planned in 0.1 ms, and with 399 it takes **170 s**.

**4. With no price, 20 conflicts take over 8 minutes if any two can be cleaned together.**
- Input: 20 residues, and for each of the 190 pairs, in order, a step that costs 1 and reduces both to 0.
- Right answer: any ten steps that share no residue, costing 10, in seconds at most. README.md gives ten seconds for 100 conflicts and 100 steps.
- What it did: **no answer in 8 minutes**, when it was stopped. 16 residues take 3 s, and 18 take 77 s. With a price of 1 a minute and steps of 10 minutes, even 16 had no answer in 280 s.

### For the owner to decide
- **A tie can go to the step that cleans less, so the order of the steps changes the day's cost.** Take the dust example in the review above, with the wipe and the wash both costing 5. With the wipe listed first, the plan has 100 wipes and costs 500. With the wash first, it costs 5. README.md doesn't promise which way a tie goes, and the wash would be just as cheap for its gap.
- **A price of zero prefers any wait to any step that costs something.** With vapor that lingers for 30 days, and a fan that clears it in a minute for 1, the next job waits 30 days. Someone may well set a price of zero just to let steps take time.
- **A high price makes linked conflicts much slower than the 25 ms that's given for 50.** With 50 random steps that each clear 5 to 12 of them, cost up to 100 and take up to an hour, a price of 100 a minute took 0.4 to 10 s for one gap. At 1 a minute, three of the same rule sets took about 50 ms or less.
