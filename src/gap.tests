import ./choice { Obstacle, best_choice }
import ./slot { Slot }

fn conflict(residue: Str, limit: Amount) -> Conflict {
  Conflict {
    residue,
    earlier_job: JobRef { position: 0, name: "satay" },
    later_job: JobRef { position: 1, name: "salad" },
    amount: 100,
    limit,
  }
}

const kitchen_steps: List<Step> = [
  Step { name: "wipe", cost: 1, reduces_to: Map.of_pairs([("grease", 10), ("crumbs", 0)]) },
  Step { name: "wash", cost: 5, reduces_to: Map.of_pairs([("peanut", 0), ("crumbs", 0)]) },
  Step { name: "scour", cost: 9, reduces_to: Map.of_pairs([("grease", 0), ("peanut", 0)]) },
]

// Returns the cheapest gap for these conflicts, if the job can't be delayed.
fn clearing(conflicts: [Conflict]) -> Gap {
  obstacles = conflicts.map(found => Obstacle {
    steps: steps_that_clear(found, kitchen_steps),
    gone_at: none,
  })

  choice = best_choice(kitchen_steps, obstacles, Slot { opens: 0, due: 0, price: none })
  Gap { steps: explain_steps(choice.steps, conflicts, kitchen_steps) }
}

fn step_names(conflicts: [Conflict]) -> List<Text> {
  clearing(conflicts).steps.map(step => step.name)
}

test "a partial cleaning is enough only if the job tolerates what it leaves" {
  expect step_names([conflict("grease", 10)]) == ["wipe"]
  expect step_names([conflict("grease", 9)]) == ["scour"]
}

test "a step's reasons leave out a conflict that another chosen step also clears" {
  grease = conflict("grease", 10)
  peanut = conflict("peanut", 0)
  gap = clearing([peanut, conflict("crumbs", 0), grease])
  expect gap.cost() == 6
  expect gap.steps == [
    ChosenStep { position: 0, name: "wipe", cost: 1, reasons: [grease] },
    ChosenStep { position: 1, name: "wash", cost: 5, reasons: [peanut] },
  ]
}

test "one step can have several reasons" {
  reasons: List<Conflict> = [conflict("grease", 0), conflict("peanut", 0)]
  expect clearing(reasons).steps == [ChosenStep { position: 2, name: "scour", cost: 9, reasons }]
}

test "a conflict prints as a sentence that names both jobs" {
  expect "{conflict("peanut", 2)}" == "peanut is at 100, and salad tolerates 2 (main source: satay)"
}

test "a sentence's amount is the line's, whichever job is named" (given: Conflict, other: JobRef) {
  facts = "{given}".strip_suffix(" (main source: {given.earlier_job.name})")
  renamed = Conflict { ..given, earlier_job: other }
  expect facts is some(text) and text.contains(" {given.amount},")
  expect "{renamed}".strip_suffix(" (main source: {other.name})") == facts
}
