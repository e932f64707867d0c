# changeover

A job on a paint line, in a kitchen or on a shared test machine can leave something behind that a later job can't tolerate. This Stet package works out which cleaning or setup steps to do between the jobs.

You describe what each kind of job leaves behind, how long that lingers, what each kind tolerates, and which steps remove what. You also give the jobs in the order that they'll run. The package then picks the cheapest steps that are enough for each gap between jobs, and each step names the two jobs that made it necessary. If you put a price on delay, it also makes room for steps that take time, and lets a job wait for a residue to fade.

## Plan a first sequence

Run these commands in an empty folder, with the path of this package's folder in place of PACKAGE. They create a program and add the package to it.

```sh
stet new . tool empty
stet add PACKAGE local/changeover
```

Replace src/main.stet with the program below. Satay leaves a *residue* of peanut, which a curry doesn't mind and a salad hardly tolerates. A wipe is cheap, but only a wash removes it all.

```stet
import local/changeover { Deposit, Job, Kind, Rules, Step }

fn main() {
  var rules = Rules { residues: ["peanut"] }
  rules.kinds["satay"] = Kind { leaves: [Deposit { residue: "peanut", amount: 500 }] }
  rules.kinds["curry"] = Kind { tolerates: Map.of_pairs([("peanut", :unlimited)]) }
  rules.kinds["salad"] = Kind { tolerates: Map.of_pairs([("peanut", :up_to(2))]) }
  rules.steps = [
    Step { name: "wipe", cost: 1, reduces_to: Map.of_pairs([("peanut", 20)]) },
    Step { name: "wash", cost: 5, reduces_to: Map.of_pairs([("peanut", 0)]) },
  ]

  jobs = [
    Job { name: "order 1", kind: "satay" },
    Job { name: "order 2", kind: "curry" },
    Job { name: "order 3", kind: "salad" },
  ]

  for position, gap in changeover.plan(rules, jobs).gaps {
    for step in gap.steps {
      Console.print("{step.name} before {jobs[position].name}: {step.reasons[0]}")
    }
  }
}
```

Then run `stet run`, which prints:

    wash before order 3: peanut is at 500, and order 3 tolerates 2 (main source: order 1)

The wash names the satay, even though the curry came between it and the salad. If no step could remove enough, `plan` would fail with an error that names the residue and the job that left it.

To ship your program, run `stet release`. The first release proves the package's claims again, which takes about a minute and needs nothing from you.

For a longer example, run `stet run demo/main.stet` in this package's folder. The demo plans a day on a paint line, shows a day that no step can save, and then saves that day by waiting.

## What you can rely on

Stet's compiler **proves** these for all rules and sequences:
- No job starts with more of a residue than it tolerates, however far back the source was.
- No chosen step could be dropped from its gap with the next job still starting at the same moment.
- Each gap costs as little as it can, given the gaps before it.
- Every step has a reason, which names the job that needs it and the earlier job that's the main source of the residue.
- If the input is valid and there's any safe way to run the jobs in that order, you get a plan. If there's none, you're told the first job that can't start, each residue that can't be removed for it, and that residue's main source.

The proofs use the definitions in src/meaning.stet, and it's **only tested** that those say what's meant. Speed, the wording of messages, the choice between steps that tie, and the advice on setups are also only tested. The last two sections, from [What's proved](#whats-proved) on, have the full lists.

## What may surprise you

- **The cheapest steps for each gap can be far from the cheapest for the day,** since a dearer step is never chosen to save a later one. Say that a job leaves 1,000 of dust, and each of the next 100 adds 1 and tolerates 100. A wipe down to 100 that costs 4 is then done 100 times, though one wash that costs 5 would do.
- **A tie may go to the step that cleans less, which can make the day dearer.** If that wipe also costs 5, the day can cost 500 or 5, depending on which step is listed first. Which steps win a tie isn't promised.
- **A price of zero for delay prefers any wait to any step that costs something.** A job will wait 30 days for vapor to fade, even if a fan that costs 1 would clear it in a minute.
- **Some small inputs are very slow.** A million ordinary jobs take a second or two. But one gap with just 16 to 20 residues to remove can take from half a minute to many minutes, if many steps overlap or if they trade cost for time. See [How long it takes](#how-long-it-takes).

## What you give it

`plan` takes the `Rules`, which have the kinds of job and the steps, and a list of `Job`s, which each have a name and a kind.

| Field | What it says |
|-|-|
| `Rules.residues` | This lists every residue's name, so that a misspelled one is refused. |
| `Kind.leaves` | These are the deposits that a job adds as it ends. Deposits of one residue add up. `amount` is 1 if it's left out. |
| `Deposit.lingers` | A deposit lingers `:until_removed` (the default), `:for_jobs(2)` or `:for_time(3h)`. It's all there until then, and then it's gone. To have it fade in stages, list it in parts. |
| `Kind.tolerates` | A job tolerates each residue `:up_to(amount)`, or in an `:unlimited` amount. |
| `Kind.tolerates_others` | This says the same for residues that aren't listed. **By default a job tolerates none,** not even what its own kind leaves. |
| `Step.reduces_to` | This is the most of each residue that's left after the step, so 0 removes it all. |
| `Step.duration` | This is how long the step takes, which is no time by default. A step can only take time if delay has a price. |
| `Rules.delay_price` | This is what it costs to delay a job, such as `DelayPrice { cost: 10, period: 15m }`. The cost may be zero, but the period may not. **With no price, no job is ever delayed.** |
| `Rules.delay_block` | If jobs can only be moved by whole blocks, this is the length of one, such as `15m`. The default is zero, which means no rounding. |
| `Job.duration`, `Job.gap_before` | These say how long the job and the gap before it take. Without them, no time passes except in delays. |

Amounts and costs are whole numbers, in units of your choice. No number or time may be negative, and building a value with one panics, so check those from outside with `Amount.of(n)`, `Cost.of(n)`, `JobCount.of(n)` or `Span.of(duration)`.

## What you get

`plan(rules, jobs).gaps[n].steps` is what to do before `jobs[n]`. A plan and a gap each have a `cost()`, which includes delays. Each step has one or more `reasons`. A reason is a `Conflict`, which has a `residue`, the `earlier_job` that left it, the `later_job` that can't start with it, the `amount` that would be there from all sources together, and that job's `limit`.

If several jobs left the residue, `earlier_job` is its main source. That's the job that would leave the most of it at that point if no other job had left any, with the same steps in the earlier gaps and the same fading. A job's deposits count together, and of jobs that tie, the latest is named. A refusal goes by the same rule.

**Moving the named job won't always save the step,** least of all after a partial cleaning. Say that satay leaves 500 of peanut, brittle leaves 100, and a wipe brings that down to 20. Either would leave 20 by itself, so a wash for a job that tolerates 15 names the brittle, and would still be needed without it.

If there's no plan, `plan` fails with a `PlanError`, which prints as a sentence:
- `:unremovable(conflicts)` has every conflict that no step clears, for the first job that has any.
- `:unremovable_despite_waiting(conflicts)` takes its place if delay has a price, and has those that neither steps nor any wait would clear. Their amounts and main sources are as they'd be once all that fades with time has gone, so the named job is really in the way. `conflicts()` returns the list from either case.
- `:unknown_kind(job, kind)` and `:invalid_rules(mistake)` are mistakes in the input.

## Setups

To plan changes among any number of setups, such as nozzles, give each a residue that says it's **missing**, such as "narrow isn't fitted".
- A kind tolerates none of the residue for its own setup.
- It leaves the residue for every other setup, until removed, and tolerates any amount of those.
- The step that fits a setup reduces that setup's residue to 0, and no other step does.

```stet
import local/changeover { Cost, Deposit, Job, Kind, Rules, Step }

fn main() {
  nozzles: List<(Text, Cost)> = [("wide", 4), ("medium", 5), ("narrow", 6)]
  var rules = Rules { residues: [] }
  for (nozzle, cost) in nozzles {
    missing = "{nozzle} isn't fitted"
    rules.residues.push(missing)
    rules.steps.push(Step { name: "fit {nozzle}", cost, reduces_to: Map.of_pairs([(missing, 0)]) })

    var kind = Kind { tolerates: Map.of_pairs([(missing, :up_to(0))]) }
    for (other, _) in nozzles {
      if other == nozzle { continue }
      kind.leaves.push(Deposit { residue: "{other} isn't fitted" })
      kind.tolerates["{other} isn't fitted"] = :unlimited
    }

    rules.kinds[nozzle] = kind
  }

  jobs = ["wide", "narrow", "medium"].map(kind => Job { name: "the {kind} job", kind })
  for position, gap in changeover.plan(rules, jobs).gaps {
    for step in gap.steps {
      Console.print("{step.name} before {jobs[position].name}, for {step.cost}")
    }
  }
}
```

That prints:

    fit narrow before the narrow job, for 6
    fit medium before the medium job, for 5

**This assumes that the line starts with the first job's setup,** since nothing is ever done before the first job. If it starts with another, put a job of that setup's kind first, which takes no time. A kind that runs with any setup leaves none of these residues and tolerates them all, and doesn't count as the first job.

Don't make "wide is fitted" the residue. With three setups, fitting either of the other two would remove it, so the plan could fit the wrong one.

## Delays

A gap's steps are done one after another, from its start. If they don't fit, its job is delayed until they do, and it may then wait longer for a residue to fade. A delay moves every later job by as much, and no gap is ever shortened. The whole of a gap helps residues fade, whether it's spent on steps or not.

A gap costs its steps plus its delay, and a period that's begun is charged in full. Of all the steps and delays that would let the job start, `plan` picks the least cost, then the shortest delay, then the fewest steps.

| Of a gap | What it says |
|-|-|
| `start` | This is when its job starts, counted from the start of the first gap. |
| `delay` | This is how much longer the gap is than the job's `gap_before`. |
| `wait` | This is the part of the delay that its steps don't need, including any that only fills out a block. |
| `delay_cost()` | This is what the delay costs, which is `periods` times `period_cost`. |
| `wait_reasons` | This has a conflict for each residue that there would be too much of after its steps, if the job started without the wait. |

A step's reasons are for the job's real start, and a wait's are for that earlier moment. Like any conflict, their amounts and main sources leave out the gap's own steps.

The three times are exact, and aren't rounded to periods. They're `Micros`, which is microseconds in an i128, since they can add up to more than a Duration holds. So `gap.wait / 1m.micros()` is the wait in whole minutes.

**Partial cleanings are cautious.** What a job meets is worked out, through the earlier gaps' steps, from just the deposits that still linger when it really starts. Say that lacquer leaves 80 of vapor for ten hours, glue leaves 15 for two jobs, and an airing brings that down to 20. A job that waits out the lacquer still meets all 15 of the glue's.

## Blocks

If a line is booked in blocks of time, such as quarter hours, set `rules.delay_block = 15m`. Each delay is then rounded up to a whole number of blocks, and one that's already whole, including none, stays as it is. It's the delay that's rounded, and not the start time. Say that a job is due at 1:07 after a gap of 7 minutes, and needs a flush that takes 20. It's delayed by 15 minutes instead of 13, so it starts at 1:22, after a wait of 2.

- **The rounded delay is the real one.** It's what the gap gives and is charged for, it moves every later job, and it helps residues fade. A block needn't match the price's period.
- **A block can change the steps,** since choices are compared by their rounded delays. A dearer step may be worth it to save a block, and a slow one may fit in a block that's begun anyway.
- **The time that rounding adds is part of the wait.** A wait that only fills out a block has no reasons. If a residue fades in that time and so saves a step, it's a reason like any other.
- **With no price for delay, a block has no effect,** and isn't a mistake.

## How long it takes

A million jobs take a second or two, with or without delays, if each leaves a deposit or so and each gap has a conflict or so, with up to 50 steps. That holds even when hundreds of thousands of deposits are on the line, and residues that have gone cost nothing. Planning takes longer in these cases:
- **Many residues are on the line at once.** Each job looks at all of them. 20,000 jobs that each add one for good take 5 seconds.
- **There are many steps.** Each conflict looks at all of them. 20,000 jobs that each need a step of their own take 12 seconds.
- **A gap has many unrelated conflicts,** each with a step of its own. 50 take 0.15 ms, so a million such gaps take minutes. Time grows with the square of their number, but memory doesn't: 8,000 take 2 seconds and 10 MB.
- **A gap's conflicts are linked by shared steps.** That's covered below.

These cases only take longer if delay has a price:
- **One conflict has many steps, and each is quicker but dearer than the last.** A million gaps that each choose among 50 take 7 seconds.
- **Many conflicts in a gap each have a quick step and a cheap one.** They compete for the gap's time, even if they're unrelated. Often 50 take 5 ms, and 200 take half a second, or 5 seconds if each could also be waited out at a different time. But the time can double with each conflict, and so can the memory. If what each quick step adds in cost is in proportion to the time that it saves, and times vary by the millisecond, **just 20 can take half a minute.**
- **A residue fades both by jobs and with time, and is partly cleaned to many different amounts.** Each of those amounts can add work for every deposit. A million jobs with 50 of them take 4 seconds.
- **Deposits linger for a long time.** Each is remembered until its time is up, unless its residue is all removed first. A million of them, with their jobs and the plan, take 600 MB.

### Linked conflicts

The search is exact, and at worst exponential. Its time depends more on how a gap's conflicts are linked than on how many there are, so **a smaller input than these isn't always quicker.** They're examples, and not limits.

These shapes are quick in whatever order the steps and deposits are listed:

| How the conflicts are linked | With no price | With a price, if the steps don't fit in the gap |
|-|-|-|
| Only by a step that cleans everything, such as a strip down | About as if they were unrelated | 30 that each have a quick step and a cheap one take under a millisecond |
| In a chain, with a step for each two neighbors | 100 take a millisecond, and 8,000 take 3 seconds | About the same |
| Along a pipe, with a step for every 1 to 4 neighbors | 34 take a millisecond, and 1,000 take under a second | 34 take 30 ms, 100 take a second, and 200 take 15 seconds |

A pipe's time also depends on its steps. With no price, 300 sections can take over a second if the costs are uneven. With a price and steps for up to 8 neighbors, 60 sections take ten seconds.

Any other shape can be slow, even when it's small, and the order of the lists can then matter:
- **With a step for every pair,** 16 conflicts take 5 seconds, and **18 take over a minute.** With a price, so do 16.
- **With steps that overlap at random** and no price, 50 conflicts and 50 steps often take a millisecond or two, and 100 of each can take ten seconds. With a price, 50 of each often take 25 ms, and 75 can take 7 seconds. Even 50 can take ten seconds if delay is dear beside the steps, or if a block or a period is about as long as all the chosen steps together.
- **With pipes that loop or branch** and a price, a ring of 34 sections or a tree of 63 can take over a minute.

## What's proved

These hold for all rules and sequences, by the definitions in src/meaning.stet and those that it imports.

**Of a plan** (with a block, "sooner" and "cost less" only compare delays of whole blocks):
- At the start times that it gives, every gap's steps fit, and no job starts with more of a residue than it tolerates, however far back the source was.
- No gap is shortened, and with no price none is made longer.
- With a block, every delay is a whole number of blocks.
- No chosen step could be dropped from its gap with the next job still starting at the same moment, and with those steps the job couldn't start any sooner.
- No other steps and delay would cost less for a gap, given the gaps before it. None at the same cost has a shorter delay, or the same delay and fewer steps.
- Every step has reasons, which are for exactly the residues that there would be too much of without it.
- A wait has one reason for each residue that there would be too much of without it, and no others.
- A gap's steps are in the order of the rules. Its delay, wait and periods agree with its steps and the start times, and each `cost()` is the sum of what the steps and delays cost.

**Of a refusal:**
- Valid input gets a plan if any choice of steps and delays would let every job start.
- Input is refused as mistaken exactly when it names an unknown residue or kind, or has two steps with one name, a period of zero, or a step that takes time with no price. The mistake that's reported is really there.
- For a residue that's reported as unremovable, no choice of steps and delays, in that gap or any before it, would have been enough.
- That report is for the first job that can't start. It lists each of that job's unremovable residues once, as they'd be after a cheapest plan for the jobs before it. With a price, that's once all that fades with time has gone.

**Of a conflict,** in either:
- It has the later job, that job's limit, and the amount that would be there.
- Its earlier job is the one that would leave the most by itself, or the latest of those that tie, and would leave some.
- If any one job would leave too much by itself, so would the named job. If any one would leave at least the excess over the limit, so would the named job.
- Jobs further on in the sequence don't change which job is named, so long as the earlier steps and the start times stay the same.

**Of every call:**
- `plan` ends, though nothing is proved about how soon.
- With no price for delay, it only panics if it runs out of memory or stack. The search recurses, so a gap with tens of thousands of linked conflicts or steps could run out.
- With a price, it can also panic if one of its own checks finds that a sum of amounts or times is too large. Those checks are set near the limit of 128 bits, which no input that could be planned in a lifetime reaches. **That they never stop a smaller sum is only tested.**

A `cost()` or a `delay_cost()` panics if it doesn't fit in an i128, which takes 500,000 years of delay even at the highest price.

## What's only tested

Tests check each of these on some inputs, but nothing proves them.
- The definitions say what's meant. Worked examples check that, and so does a slow model, which tries every set of steps with every delay and follows each unit that a job leaves, on random rules.
- Some examples check which steps are chosen when they tie in cost, delay and number. A refusal assumes the same choices as the plan for the jobs before it.
- Adding jobs at the end changes nothing else about the earlier gaps, or about a refusal.
- Listing a deposit in parts changes no conflict.
- With no price, a block makes no difference to which steps are chosen when they tie.
- The advice on setups fits the right one. That's tried on every day of five jobs with up to five setups.
- A program that adds the package can be released. That's tried with the examples above and the demo.
- A step lists no reason twice, and the messages read as they should.
- Speed is tested by a script with a million jobs, and by strip downs, chains and pipes that are listed in many orders. So is the memory that unrelated conflicts, chains and repeated partial cleanings take. The times and sizes above were measured by hand.
