# changeover

Picks the cleaning or setup steps needed between consecutive jobs, on a paint line, in a kitchen or on a shared test machine. You say what each kind of job leaves behind and for how long, what each tolerates, and which steps remove what. For a fixed sequence, `plan` picks the cheapest sufficient steps for each gap, and each step names the two jobs that made it necessary.

Add it to a Stet program with `stet add DIR local/changeover`, where DIR is this folder.

```stet
import local/changeover { Deposit, Job, Kind, Rules, Step }

fn main() {
  var rules = Rules { residues: ["peanut"] }
  rules.kinds["satay"] = Kind { leaves: [Deposit { residue: "peanut", amount: 500 }] }
  rules.kinds["curry"] = Kind { tolerates: Map.of_pairs([("peanut", :unlimited)]) }
  rules.kinds["salad"] = Kind { tolerates: Map.of_pairs([("peanut", :up_to(2))]) }
  rules.steps = [
    Step { name: "wipe", cost: 1, reduces_to: Map.of_pairs([("peanut", 20)]) },
    Step { name: "wash", cost: 5, reduces_to: Map.of_pairs([("peanut", 0)]) },
  ]

  jobs = [
    Job { name: "order 1", kind: "satay" },
    Job { name: "order 2", kind: "curry" },
    Job { name: "order 3", kind: "salad" },
  ]

  for position, gap in changeover.plan(rules, jobs).gaps {
    for step in gap.steps {
      Console.print("{step.name} before {jobs[position].name}: {step.reasons[0]}")
    }
  }
}
```

That prints:

    wash before order 3: peanut is at 500, and order 3 tolerates 2 (main source: order 1)

demo/main.stet is a longer example, with residues that fade and one that can't be removed.

## What you give it

| Field | What it says |
|-|-|
| `Rules.residues` | Every residue's name, so that a misspelled one is refused. |
| `Kind.leaves` | The deposits that a job adds as it ends. Deposits of one residue add up. `amount` is 1 if it's left out. |
| `Deposit.lingers` | `:until_removed` (the default), `:for_jobs(2)` or `:for_time(3h)`. A deposit is all there until then, and then it's gone. To have it fade in stages, list it in parts. |
| `Kind.tolerates` | For each residue, `:up_to(amount)` or `:unlimited`. |
| `Kind.tolerates_others` | The same for residues that aren't listed. **By default a job tolerates none,** not even what its own kind leaves. |
| `Step.reduces_to` | The most of each residue that's left after the step, so 0 removes it all. |
| `Job.duration`, `Job.gap_before` | How long the job and the gap before it take. Only `:for_time` needs them, and without them no time passes. |

Amounts and costs are whole numbers, in units of your choice. No number or time may be negative, and building a value with one panics, so check those from outside with `Amount.of(n)`, `Cost.of(n)`, `JobCount.of(n)` or `Span.of(duration)`. To plan setups, treat the old setup as a residue, such as "wide nozzle fitted".

## What you get

`plan(rules, jobs).gaps[n].steps` is what to do before `jobs[n]`. A plan and a gap each have a `cost()`. Each step has one or more `reasons`, which are `Conflict`s: a `residue`, the `earlier_job` that left it, the `later_job` that can't start with it, the `amount` that would be there from all sources together, and that job's `limit`.

If several jobs left the residue, `earlier_job` is its main source. That's the job that would leave the most of it at that point if no other job had left any, with the same steps in the earlier gaps and the same fading. A job's deposits count together, and of jobs that tie, the latest is named. A refusal goes by the same rule.

**Moving the named job won't always save the step,** least of all after a partial cleaning. Say that satay leaves 500 of peanut, brittle leaves 100, and a wipe brings that down to 20. Either would leave 20 by itself, so a wash for a job that tolerates 15 names the brittle, and would still be needed without it.

If there's no plan, `plan` fails with a `PlanError`, which prints as a sentence:
- `:unremovable(conflicts)` has every conflict that no step clears, for the first job that has any.
- `:unknown_kind(job, kind)` and `:invalid_rules(mistake)` are mistakes in the input.

Gaps are settled in order. Each is as cheap as it can be after the ones before it, which isn't always the cheapest for the whole sequence.

## How long it takes

A million jobs take a second or two if each leaves a deposit or so and each gap has a conflict or so, with up to 50 steps. That holds even when hundreds of thousands of deposits are on the line, and residues that have gone cost nothing. These take longer:
- **Many residues on the line at once.** Each job looks at all of them. 20,000 jobs that each add one for good take 5 seconds.
- **Many steps.** Each conflict looks at all of them. 20,000 jobs that each need a step of their own take 12 seconds.
- **Many unrelated conflicts in a gap,** each with a step of its own. 50 take 0.15 ms, so a million such gaps take minutes. Time grows with the square of their number, but memory doesn't: 8,000 take 2 seconds and 10 MB.
- **Conflicts that are linked by shared steps.** The search is exact, and at worst exponential. With randomly overlapping steps, 50 conflicts and 50 steps take a millisecond or two, and 100 of each can take ten seconds. Its memory can grow with their square: a chain of 8,000, where each step clears two neighbors, takes 5 seconds and 800 MB.

## What's proved

These hold for all rules and sequences, by the definitions in src/meaning.stet and those that it imports.

**Of a plan:**
- No job starts with more of a residue than it tolerates, however far back the source was.
- No chosen step could be dropped from its gap and still leave the next job acceptable.
- No cheaper choice of steps would have been enough for a gap, given the gaps before it, and nor would fewer steps at the same cost.
- Every step has reasons, which are for exactly the residues that there would be too much of without it.
- A gap's steps are in the order of the rules, and each `cost()` is the sum of the steps' costs.

**Of a refusal:**
- Valid input gets a plan if any choice of steps would let every job start.
- Input is refused as mistaken exactly when it names an unknown residue or kind, or has two steps with one name. The mistake that's reported is really there.
- For a residue that's reported as unremovable, no choice of steps, in that gap or any before it, would have been enough.
- That report is for the first job that can't start. It lists each of that job's unremovable residues once, as they'd be after a cheapest plan for the jobs before it.

**Of a conflict,** in either:
- It has the later job, that job's limit, and the amount that would be there.
- Its earlier job is the one that would leave the most by itself, or the latest of those that tie, and would leave some.
- If any one job would leave too much by itself, so would the named job. The same goes for leaving as much as the amount is over the limit.
- Given the same steps in the earlier gaps, the jobs after its later job make no difference to which job is named.

**Of every call:** `plan` ends, and doesn't panic unless it runs out of memory or stack. The search recurses, so a gap with tens of thousands of linked conflicts or steps could do either.

## What's only tested

- That the definitions say what's meant. Worked examples check that, and so does a slow model, which tries every set of steps and follows each unit that a job leaves, on random rules.
- Which steps are chosen when they tie in both cost and number, and that a refusal assumes the same choices as the plan for the jobs before it.
- That adding jobs at the end changes nothing else about the earlier gaps, or about a refusal.
- That listing a deposit in parts changes no conflict.
- That a step lists no reason twice, and the messages.
- Speed, by a script with a million jobs, and the memory that unrelated conflicts and repeated partial cleanings take. The times and sizes above were measured by hand.
