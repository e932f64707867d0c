# changeover

Picks the cleaning or setup steps needed between consecutive jobs, on a paint line, in a kitchen or on a shared test machine. You say what each kind of job leaves behind and for how long, what each tolerates, and which steps remove what. For a fixed sequence, `plan` picks the cheapest sufficient steps for each gap, and each step names the two jobs that made it necessary.

Add it to a Stet program with `stet add DIR local/changeover`, where DIR is this folder.

```stet
import local/changeover { Deposit, Job, Kind, Rules, Step }

fn main() {
  var rules = Rules { residues: ["peanut"] }
  rules.kinds["satay"] = Kind { leaves: [Deposit { residue: "peanut", amount: 500 }] }
  rules.kinds["curry"] = Kind { tolerates: Map.of_pairs([("peanut", :unlimited)]) }
  rules.kinds["salad"] = Kind { tolerates: Map.of_pairs([("peanut", :up_to(2))]) }
  rules.steps = [
    Step { name: "wipe", cost: 1, reduces_to: Map.of_pairs([("peanut", 20)]) },
    Step { name: "wash", cost: 5, reduces_to: Map.of_pairs([("peanut", 0)]) },
  ]

  jobs = [
    Job { name: "order 1", kind: "satay" },
    Job { name: "order 2", kind: "curry" },
    Job { name: "order 3", kind: "salad" },
  ]

  for position, gap in changeover.plan(rules, jobs).gaps {
    for step in gap.steps {
      Console.print("{step.name} before {jobs[position].name}: {step.reasons[0]}")
    }
  }
}
```

That prints:

    wash before order 3: peanut from order 1 is at 500, and order 3 tolerates 2

demo/main.stet is a longer example, with residues that fade and one that can't be removed.

## What you give it

| Field | What it says |
|-|-|
| `Rules.residues` | Every residue's name, so that a misspelled one is refused. |
| `Kind.leaves` | The deposits that a job adds as it ends. Deposits of one residue add up. `amount` is 1 if it's left out. |
| `Deposit.lingers` | `:until_removed` (the default), `:for_jobs(2)` or `:for_time(3h)`. A deposit is all there until then, and then it's gone. To have it fade in stages, list it in parts. |
| `Kind.tolerates` | For each residue, `:up_to(amount)` or `:unlimited`. |
| `Kind.tolerates_others` | The same for residues that aren't listed. **By default a job tolerates none,** not even what its own kind leaves. |
| `Step.reduces_to` | The most of each residue that's left after the step, so 0 removes it all. |
| `Job.duration`, `Job.gap_before` | How long the job and the gap before it take. Only `:for_time` needs them, and without them no time passes. |

Amounts and costs are whole numbers, in units of your choice. No number or time may be negative, and building a value with one panics, so check those from outside with `Amount.of(n)`, `Cost.of(n)`, `JobCount.of(n)` or `Span.of(duration)`. To plan setups, treat the old setup as a residue, such as "wide nozzle fitted".

## What you get

`plan(rules, jobs).gaps[n].steps` is what to do before `jobs[n]`. A plan and a gap each have a `cost()`. Each step has one or more `reasons`, which are `Conflict`s: a `residue`, the `earlier_job` that left it, the `later_job` that can't start with it, the `amount` that would be there and that job's `limit`.

Otherwise `plan` fails with a `PlanError`, which prints as a sentence:
- `:unremovable(conflicts)` has every conflict that no step clears, for the first job that has any.
- `:unknown_kind(job, kind)` and `:invalid_rules(mistake)` are mistakes in the input.

Gaps are settled in order. Each is as cheap as it can be after the ones before it, which isn't always the cheapest for the whole sequence.

A million jobs take about a second. The search in a gap is exact, and at worst exponential in the conflicts that the gap has at once. With randomly overlapping steps, 50 conflicts and 50 steps take a millisecond or two, and 100 of each can take ten seconds.

## What's proved

These hold for all rules and sequences, by the definitions in src/meaning.stet.
- No job starts with more of a residue than it tolerates, however far back the source was.
- No chosen step could be dropped from its gap and still leave the next job acceptable.
- No cheaper choice of steps would have been enough for a gap, given the gaps before it.
- Every step has a reason that the gap's other steps don't clear. It names the next job, and an earlier job whose deposit of that residue still lingers, with no complete removal of the residue in between.
- A residue that's reported as unremovable comes with such an earlier job, and no choice of steps, in that gap or any before it, would have been enough.
- Planning never loops forever.

## What's only tested

- That invalid rules and unknown kinds are refused, and valid input isn't.
- Which job is named when several left the residue, and that a step lists all of its reasons, and a refusal all of its conflicts.
- That a tie in cost goes to fewer steps, the order of a gap's steps, the totals from `cost()`, and the messages.
- That `plan` doesn't panic. Some of its indexes and sums are checked at run time.

The tests also compare plans for random rules with a slow model that tries every set of steps.
