// The steps between two jobs, and why each is needed.

part lemmas/gap

import ./choice { price_of }
import ./cover { Need, cheapest_cover, covers, is_well_formed }
import ./rules { Amount, Cost, Step, max_steps }
import ./timeline { Micros }

pub data Gap {
  // The steps are in the same order as in the rules.
  steps: List<ChosenStep> = [],
  // When the job after this gap starts, counted from the start of the first gap.
  start: Micros = 0,
}

pub data ChosenStep {
  // Where the step is in `Rules.steps`.
  position: Size,
  name: Text,
  cost: Cost,
  // The conflicts that no other step in this gap clears. There's always at least one.
  reasons: List<Conflict>,
}

// More of a residue than a later job can start with.
pub data Conflict {
  residue: Text,
  // If several jobs left the residue, this one would leave the most by itself.
  earlier_job: JobRef,
  later_job: JobRef,
  // How much there would be, from all sources, with no steps in the gap before the later job.
  amount: i128,
  // The most that the later job tolerates.
  limit: Amount,
}

// A job's position in the sequence, counting from 0, and its name.
pub data JobRef { position: Size, name: Text }

pub Conflict is Shown {
  fn text(self) -> Text {
    "{@residue} is at {@amount}, and {@later_job.name} tolerates {@limit}"
      + " (main source: {@earlier_job.name})"
  }
}

pub fn Conflict.is_cleared_by(self, step: Step) -> Bool {
  step.reduces_to.get(@residue) is some(left) and left <= @limit
}

pub fn Conflict.can_be_cleared(self, steps: [Step]) -> Bool {
  steps.any(step => @is_cleared_by(step))
}

// Picks the cheapest steps that clear all the conflicts.
pub fn Gap.clearing(conflicts: [Conflict], steps: [Step], start: Micros) -> Gap {
  proved require conflicts.all(conflict => conflict.can_be_cleared(steps))
  proved require steps.size <= max_steps
  claim never panics except ["deep recursion"]
  claim result.is_best_for(conflicts, steps) and result.start == start
  claim result.is_in_order() and result.has_every_reason(conflicts, steps)

  if conflicts.is_empty() { return Gap { start } }

  needs = conflicts.map(conflict => steps_that_clear(conflict, steps))
  chosen = cheapest_cover(steps.map(step => step.cost), needs)
  gap = Gap { steps: chosen.map(position => explain(position, chosen, conflicts, steps)), start }
  prove every rival: [Size] { clear_all(rival, conflicts, steps) == covers(rival, needs) }

  prove every at, step in gap.steps {
    step.reasons.size > 0 and every reason in step.reasons {
      conflicts.has(reason) and not clear(chosen.without(at), reason, steps)
    }
  } by {
    needed_step_has_reasons(at, chosen, conflicts, steps)
  }

  prove every at, step in gap.steps {
    every conflict in conflicts {
      step.reasons.has(conflict) or clear(chosen.without(at), conflict, steps)
    }
  }

  gap
}

pub fn Gap.cost(self) -> i128 {
  claim never panics
  claim result == @steps.sum(step => step.cost)

  @steps.sum(step => i128(step.cost))
}

fn steps_that_clear(conflict: Conflict, steps: [Step]) -> Need {
  claim lists_steps_for(result, conflict, steps)
  claim result.size == 0 or is_well_formed(result, steps.size)

  var positions = List<Size>()
  for position, step in steps {
    if conflict.is_cleared_by(step) { positions.push(position) }
  }

  positions
}

fn explain(position: Size, chosen: [Size], conflicts: [Conflict], steps: [Step]) -> ChosenStep {
  proved require position < steps.size, chosen.all(other => other < steps.size)

  reasons = conflicts.filter(conflict => {
    conflict.is_cleared_by(steps[position])
      and chosen.all(other => other == position or not conflict.is_cleared_by(steps[other]))
  })

  ChosenStep { position, name: steps[position].name, cost: steps[position].cost, reasons }
}

// The claims above are written in terms of these definitions.

// The steps clear every conflict at the lowest price, and each has reasons that the others don't
// clear.
pub spec fn Gap.is_best_for(self, conflicts: [Conflict], steps: [Step]) -> Bool {
  is_cheapest = every rival: [Size] {
    if clear_all(rival, conflicts, steps) {
      (price_of(@positions(), steps), @positions().size) <= (price_of(rival, steps), rival.size)
    }
  }

  is_explained = every at, chosen in @steps {
    chosen.is_from(steps) and chosen.reasons.size > 0 and every reason in chosen.reasons {
      conflicts.has(reason) and not clear(@positions().without(at), reason, steps)
    }
  }

  clear_all(@positions(), conflicts, steps) and is_cheapest and is_explained
}

// The steps are in the order of the rules, and none is repeated.
pub spec fn Gap.is_in_order(self) -> Bool {
  every at in 1..@steps.size { @steps[at - 1].position < @steps[at].position }
}

// Each step lists all the conflicts that the others don't clear.
pub spec fn Gap.has_every_reason(self, conflicts: [Conflict], steps: [Step]) -> Bool {
  every at, chosen in @steps {
    every conflict in conflicts {
      chosen.reasons.has(conflict) or clear(@positions().without(at), conflict, steps)
    }
  }
}

pub spec fn Gap.positions(self) -> [Size] { @steps.map(chosen => chosen.position) }

pub spec fn ChosenStep.is_from(self, steps: [Step]) -> Bool {
  steps.get(@position) is some(step) and @name == step.name and @cost == step.cost
}

pub spec fn clear(positions: [Size], conflict: Conflict, steps: [Step]) -> Bool {
  any position in positions {
    position < steps.size and conflict.is_cleared_by(steps[position])
  }
}

pub spec fn clear_all(positions: [Size], conflicts: [Conflict], steps: [Step]) -> Bool {
  every conflict in conflicts { clear(positions, conflict, steps) }
}

spec fn lists_steps_for(need: [Size], conflict: Conflict, steps: [Step]) -> Bool {
  need.all(position => position < steps.size and conflict.is_cleared_by(steps[position]))
    and every position, step in steps {
      if conflict.is_cleared_by(step) { need.has(position) }
    }
}
