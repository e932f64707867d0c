# changeover

Picks the cleaning or setup steps needed between consecutive jobs, on a paint line, in a kitchen or on a shared test machine. You say what each kind of job leaves behind and for how long, what each tolerates, and which steps remove what. For a fixed sequence, `plan` picks the cheapest sufficient steps for each gap, and each step names the two jobs that made it necessary. If you put a price on delay, it also makes room for steps that take time, and lets a job wait for a residue to fade.

Add it to a Stet program with `stet add DIR local/changeover`, where DIR is this folder. The program's first `stet release` proves the package's claims again, which takes about a minute and needs nothing from you.

```stet
import local/changeover { Deposit, Job, Kind, Rules, Step }

fn main() {
  var rules = Rules { residues: ["peanut"] }
  rules.kinds["satay"] = Kind { leaves: [Deposit { residue: "peanut", amount: 500 }] }
  rules.kinds["curry"] = Kind { tolerates: Map.of_pairs([("peanut", :unlimited)]) }
  rules.kinds["salad"] = Kind { tolerates: Map.of_pairs([("peanut", :up_to(2))]) }
  rules.steps = [
    Step { name: "wipe", cost: 1, reduces_to: Map.of_pairs([("peanut", 20)]) },
    Step { name: "wash", cost: 5, reduces_to: Map.of_pairs([("peanut", 0)]) },
  ]

  jobs = [
    Job { name: "order 1", kind: "satay" },
    Job { name: "order 2", kind: "curry" },
    Job { name: "order 3", kind: "salad" },
  ]

  for position, gap in changeover.plan(rules, jobs).gaps {
    for step in gap.steps {
      Console.print("{step.name} before {jobs[position].name}: {step.reasons[0]}")
    }
  }
}
```

That prints:

    wash before order 3: peanut is at 500, and order 3 tolerates 2 (main source: order 1)

demo/main.stet is a longer example, with residues that fade, a day that no step can save, and the same day saved by waiting.

## What you give it

| Field | What it says |
|-|-|
| `Rules.residues` | Every residue's name, so that a misspelled one is refused. |
| `Kind.leaves` | The deposits that a job adds as it ends. Deposits of one residue add up. `amount` is 1 if it's left out. |
| `Deposit.lingers` | `:until_removed` (the default), `:for_jobs(2)` or `:for_time(3h)`. A deposit is all there until then, and then it's gone. To have it fade in stages, list it in parts. |
| `Kind.tolerates` | For each residue, `:up_to(amount)` or `:unlimited`. |
| `Kind.tolerates_others` | The same for residues that aren't listed. **By default a job tolerates none,** not even what its own kind leaves. |
| `Step.reduces_to` | The most of each residue that's left after the step, so 0 removes it all. |
| `Step.duration` | How long the step takes, which is no time by default. A step can only take time if delay has a price. |
| `Rules.delay_price` | What it costs to delay a job, such as `DelayPrice { cost: 10, period: 15m }`. The cost may be zero, but the period may not. **With no price, no job is ever delayed.** |
| `Rules.delay_block` | The length of a block, such as `15m`, if jobs can only be moved by whole blocks. The default is zero, which means no rounding. |
| `Job.duration`, `Job.gap_before` | How long the job and the gap before it take. Without them, no time passes except in delays. |

Amounts and costs are whole numbers, in units of your choice. No number or time may be negative, and building a value with one panics, so check those from outside with `Amount.of(n)`, `Cost.of(n)`, `JobCount.of(n)` or `Span.of(duration)`.

## What you get

`plan(rules, jobs).gaps[n].steps` is what to do before `jobs[n]`. A plan and a gap each have a `cost()`, which includes delays. Each step has one or more `reasons`, which are `Conflict`s: a `residue`, the `earlier_job` that left it, the `later_job` that can't start with it, the `amount` that would be there from all sources together, and that job's `limit`.

If several jobs left the residue, `earlier_job` is its main source. That's the job that would leave the most of it at that point if no other job had left any, with the same steps in the earlier gaps and the same fading. A job's deposits count together, and of jobs that tie, the latest is named. A refusal goes by the same rule.

**Moving the named job won't always save the step,** least of all after a partial cleaning. Say that satay leaves 500 of peanut, brittle leaves 100, and a wipe brings that down to 20. Either would leave 20 by itself, so a wash for a job that tolerates 15 names the brittle, and would still be needed without it.

If there's no plan, `plan` fails with a `PlanError`, which prints as a sentence:
- `:unremovable(conflicts)` has every conflict that no step clears, for the first job that has any.
- `:unremovable_despite_waiting(conflicts)` takes its place if delay has a price, and has those that neither steps nor any wait would clear. Their amounts and main sources are as they'd be once all that fades with time has gone, so the named job is really in the way. `conflicts()` returns the list from either case.
- `:unknown_kind(job, kind)` and `:invalid_rules(mistake)` are mistakes in the input.

Gaps are settled in order. Each is as cheap as it can be after the ones before it, which isn't always the cheapest for the whole sequence.

## Delays

A gap's steps are done one after another, from its start. If they don't fit, its job is delayed until they do, and it may then wait longer for a residue to fade. A delay moves every later job by as much, and no gap is ever shortened. The whole of a gap helps residues fade, whether it's spent on steps or not.

A gap costs its steps plus its delay, and a period that's begun is charged in full. Of all the steps and delays that would let the job start, `plan` picks the least cost, then the shortest delay, then the fewest steps.

| Of a gap | What it says |
|-|-|
| `start` | When its job starts, counted from the start of the first gap. |
| `delay` | How much longer it is than the job's `gap_before`. |
| `wait` | The part of the delay that its steps don't need, including any that only fills out a block. |
| `delay_cost()` | What the delay costs, which is `periods` times `period_cost`. |
| `wait_reasons` | A conflict for each residue that there would be too much of after its steps, if the job started without the wait. |

A step's reasons are for the job's real start, and a wait's are for that earlier moment. Like any conflict, their amounts and main sources leave out the gap's own steps.

The three times are exact, and aren't rounded to periods. They're `Micros`, which is microseconds in an i128, since they can add up to more than a Duration holds. So `gap.wait / 1m.micros()` is the wait in whole minutes.

**Partial cleanings are cautious.** What a job meets is worked out, through the earlier gaps' steps, from just the deposits that still linger when it really starts. Say that lacquer leaves 80 of vapor for ten hours, glue leaves 15 for two jobs, and an airing brings that down to 20. A job that waits out the lacquer still meets all 15 of the glue's.

## Blocks

If a line is booked in blocks of time, such as quarter hours, set `rules.delay_block = 15m`. Each delay is then rounded up to a whole number of blocks, and one that's already whole, including none, stays as it is. It's the delay that's rounded, and not the start time. Say that a job is due at 1:07 after a gap of 7 minutes, and needs a flush that takes 20. It's delayed by 15 minutes instead of 13, so it starts at 1:22, after a wait of 2.

- **The rounded delay is the real one.** It's what the gap gives and is charged for, it moves every later job, and it helps residues fade. A block needn't match the price's period.
- **A block can change the steps,** since choices are compared by their rounded delays. A dearer step may be worth it to save a block, and a slow one may fit in a block that's begun anyway.
- **The time that rounding adds is part of the wait.** A wait that only fills out a block has no reasons. If a residue fades in that time and so saves a step, it's a reason like any other.
- **With no price for delay, a block has no effect,** and isn't a mistake.

## Setups

To plan changes among any number of setups, such as nozzles, give each a residue that says it's **missing**, such as "narrow isn't fitted".
- A kind tolerates none of the residue for its own setup.
- It leaves the residue for every other setup, until removed, and tolerates any amount of those.
- The step that fits a setup reduces that setup's residue to 0, and no other step does.

```stet
import local/changeover { Cost, Deposit, Job, Kind, Rules, Step }

fn main() {
  nozzles: List<(Text, Cost)> = [("wide", 4), ("medium", 5), ("narrow", 6)]
  var rules = Rules { residues: [] }
  for (nozzle, cost) in nozzles {
    missing = "{nozzle} isn't fitted"
    rules.residues.push(missing)
    rules.steps.push(Step { name: "fit {nozzle}", cost, reduces_to: Map.of_pairs([(missing, 0)]) })

    var kind = Kind { tolerates: Map.of_pairs([(missing, :up_to(0))]) }
    for (other, _) in nozzles {
      if other == nozzle { continue }
      kind.leaves.push(Deposit { residue: "{other} isn't fitted" })
      kind.tolerates["{other} isn't fitted"] = :unlimited
    }

    rules.kinds[nozzle] = kind
  }

  jobs = ["wide", "narrow", "medium"].map(kind => Job { name: "the {kind} job", kind })
  for position, gap in changeover.plan(rules, jobs).gaps {
    for step in gap.steps {
      Console.print("{step.name} before {jobs[position].name}, for {step.cost}")
    }
  }
}
```

That prints:

    fit narrow before the narrow job, for 6
    fit medium before the medium job, for 5

**This assumes that the line starts with the first job's setup,** since nothing is ever done before the first job. If it starts with another, put a job of that setup's kind first, which takes no time. A kind that runs with any setup leaves none of these residues and tolerates them all, and doesn't count as the first job.

Don't make "wide is fitted" the residue. With three setups, fitting either of the other two would remove it, so the plan could fit the wrong one.

## How long it takes

A million jobs take a second or two, with or without delays, if each leaves a deposit or so and each gap has a conflict or so, with up to 50 steps. That holds even when hundreds of thousands of deposits are on the line, and residues that have gone cost nothing. These take longer:
- **Many residues on the line at once.** Each job looks at all of them. 20,000 jobs that each add one for good take 5 seconds.
- **Many steps.** Each conflict looks at all of them. 20,000 jobs that each need a step of their own take 12 seconds.
- **Many unrelated conflicts in a gap,** each with a step of its own. 50 take 0.15 ms, so a million such gaps take minutes. Time grows with the square of their number, but memory doesn't: 8,000 take 2 seconds and 10 MB.
- **Conflicts that are linked by shared steps,** which are covered below.

These only take longer if delay has a price:
- **Many steps for one conflict, where each is quicker but dearer than the last.** A million gaps that each choose among 50 take 7 seconds.
- **Many conflicts in a gap that each have a quick step and a cheap one.** They compete for the gap's time, even if they're unrelated. Often 50 take 5 ms, and 200 take half a second, or 5 seconds if each could also be waited out at a different time. But the time can double with each conflict, and so can the memory. If what each quick step adds in cost is in proportion to the time that it saves, and times vary by the millisecond, **just 20 can take half a minute.**
- **A residue that fades both by jobs and with time, and is partly cleaned to many different amounts.** Each of those amounts can add work for every deposit. A million jobs with 50 of them take 4 seconds.
- **Deposits that linger for a long time.** Each is remembered until its time is up, unless its residue is all removed first. A million of them, with their jobs and the plan, take 600 MB.

### Linked conflicts

The search is exact, and at worst exponential. Its time depends more on how a gap's conflicts are linked than on how many there are, so **a smaller input than these isn't always quicker.** They're examples, and not limits.

These shapes are quick in whatever order the steps and deposits are listed:

| How the conflicts are linked | With no price | With a price, if the steps don't fit in the gap |
|-|-|-|
| Only by a step that cleans everything, such as a strip down | About as if they were unrelated | 30 that each have a quick step and a cheap one take under a millisecond |
| In a chain, with a step for each two neighbors | 100 take a millisecond, and 8,000 take 3 seconds | About the same |
| Along a pipe, with a step for every 1 to 4 neighbors | 34 take a millisecond, and 1,000 take under a second | 34 take 30 ms, 100 take a second, and 200 take 15 seconds |

A pipe's time also depends on its steps. With no price, 300 sections can take over a second if the costs are uneven. With a price and steps for up to 8 neighbors, 60 sections take ten seconds.

Any other shape can be slow, even when it's small, and the order of the lists can then matter:
- **A step for every pair.** 16 conflicts take 5 seconds, and **18 take over a minute.** With a price, so do 16.
- **Steps that overlap at random.** With no price, 50 conflicts and 50 steps often take a millisecond or two, and 100 of each can take ten seconds. With a price, 50 of each often take 25 ms, and 75 can take 7 seconds. Even 50 can take ten seconds if delay is dear beside the steps, or if a block or a period is about as long as all the chosen steps together.
- **Pipes that loop or branch.** With a price, a ring of 34 sections or a tree of 63 can take over a minute.

## What's proved

These hold for all rules and sequences, by the definitions in src/meaning.stet and those that it imports.

**Of a plan** (with a block, "sooner" and "cost less" only compare delays of whole blocks):
- At the start times that it gives, every gap's steps fit, and no job starts with more of a residue than it tolerates, however far back the source was.
- No gap is shortened, and with no price none is made longer.
- With a block, every delay is a whole number of blocks.
- No chosen step could be dropped from its gap with the next job still starting at the same moment, and with those steps the job couldn't start any sooner.
- No other steps and delay would cost less for a gap, given the gaps before it. None at the same cost has a shorter delay, or the same delay and fewer steps.
- Every step has reasons, which are for exactly the residues that there would be too much of without it.
- A wait has one reason for each residue that there would be too much of without it, and no others.
- A gap's steps are in the order of the rules. Its delay, wait and periods agree with its steps and the start times, and each `cost()` is the sum of what the steps and delays cost.

**Of a refusal:**
- Valid input gets a plan if any choice of steps and delays would let every job start.
- Input is refused as mistaken exactly when it names an unknown residue or kind, or has two steps with one name, a period of zero, or a step that takes time with no price. The mistake that's reported is really there.
- For a residue that's reported as unremovable, no choice of steps and delays, in that gap or any before it, would have been enough.
- That report is for the first job that can't start. It lists each of that job's unremovable residues once, as they'd be after a cheapest plan for the jobs before it. With a price, that's once all that fades with time has gone.

**Of a conflict,** in either:
- It has the later job, that job's limit, and the amount that would be there.
- Its earlier job is the one that would leave the most by itself, or the latest of those that tie, and would leave some.
- If any one job would leave too much by itself, so would the named job. If any one would leave at least the excess over the limit, so would the named job.
- Jobs further on in the sequence don't change which job is named, so long as the earlier steps and the start times stay the same.

**Of every call:**
- `plan` ends, though nothing is proved about how soon.
- With no price for delay, it only panics if it runs out of memory or stack. The search recurses, so a gap with tens of thousands of linked conflicts or steps could run out.
- With a price, it can also panic if one of its own checks finds that a sum of amounts or times is too large. Those checks are set near the limit of 128 bits, which no input that could be planned in a lifetime reaches. **That they never stop a smaller sum is only tested.**

A `cost()` or a `delay_cost()` panics if it doesn't fit in an i128, which takes 500,000 years of delay even at the highest price.

## What's only tested

- That the definitions say what's meant. Worked examples check that, and so does a slow model, which tries every set of steps with every delay and follows each unit that a job leaves, on random rules.
- Which steps are chosen when they tie in cost, delay and number, and that a refusal assumes the same choices as the plan for the jobs before it.
- That adding jobs at the end changes nothing else about the earlier gaps, or about a refusal.
- That listing a deposit in parts changes no conflict.
- That with no price, a block makes no difference to which steps are chosen when they tie.
- That the advice on setups fits the right one, on every day of five jobs with up to five setups.
- That a program that adds the package can be released, which is tried with the examples above and the demo.
- That a step lists no reason twice, and the messages.
- Speed, by a script with a million jobs, and by strip downs, chains and pipes that are listed in many orders. So is the memory that unrelated conflicts, chains and repeated partial cleanings take. The times and sizes above were measured by hand.
