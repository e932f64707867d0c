// The steps between two jobs, and why each is needed.

import ./cover { Need, cheapest_cover }
import ./rules { Amount, Cost, Step }

// The steps are in the same order as in the rules.
pub data Gap { steps: List<ChosenStep> }

pub data ChosenStep {
  // Where the step is in `Rules.steps`.
  position: Size,
  name: Text,
  cost: Cost,
  // The conflicts that no other step in this gap clears. There's always at least one.
  reasons: List<Conflict>,
}

// More of a residue than a later job can start with.
pub data Conflict {
  residue: Text,
  // If several deposits add up, this job left the largest of those that remain.
  earlier_job: JobRef,
  later_job: JobRef,
  // How much there would be, from all sources, with no steps in the gap before the later job.
  amount: i128,
  // The most that the later job tolerates.
  limit: Amount,
}

// A job's position in the sequence, counting from 0, and its name.
pub data JobRef { position: Size, name: Text }

pub Conflict is Shown {
  fn text(self) -> Text {
    "{@residue} from {@earlier_job.name} is at {@amount}, and {@later_job.name} tolerates {@limit}"
  }
}

pub fn Conflict.is_cleared_by(self, step: Step) -> Bool {
  step.reduces_to.get(@residue) is some(left) and left <= @limit
}

pub fn Conflict.can_be_cleared(self, steps: [Step]) -> Bool {
  steps.any(step => @is_cleared_by(step))
}

// Picks the cheapest steps that clear all the conflicts.
pub fn Gap.clearing(conflicts: [Conflict], steps: [Step]) -> Gap {
  require conflicts.all(conflict => conflict.can_be_cleared(steps))

  if conflicts.is_empty() { return Gap { steps: [] } }

  needs = conflicts.map(conflict => steps_that_clear(conflict, steps))
  chosen = cheapest_cover(steps.map(step => step.cost), needs)
  Gap { steps: chosen.map(position => explain(position, chosen, conflicts, steps)) }
}

pub fn Gap.cost(self) -> i128 { @steps.sum(step => i128(step.cost)) }

fn steps_that_clear(conflict: Conflict, steps: [Step]) -> Need {
  var positions = List<Size>()
  for position, step in steps {
    if conflict.is_cleared_by(step) { positions.push(position) }
  }

  positions
}

fn explain(position: Size, chosen: [Size], conflicts: [Conflict], steps: [Step]) -> ChosenStep {
  reasons = conflicts.filter(
    conflict => chosen.all(other => conflict.is_cleared_by(steps[other]) == (other == position))
  )

  ChosenStep { position, name: steps[position].name, cost: steps[position].cost, reasons }
}
