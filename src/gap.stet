// The steps between two jobs, and why each is needed.

part lemmas/gap

import ./needs { Need, is_well_formed }
import ./rules { Amount, Cost, Step }
import ./timeline { Micros }

pub data Gap {
  // The steps are in the same order as in the rules.
  steps: List<ChosenStep> = [],
  // When the job after this gap starts, counted from the start of the first gap.
  start: Micros = 0,
  // How much longer this gap is than the job's `gap_before`.
  delay: Micros = 0,
  // The part of the delay that the steps don't need, including any that only fills out a block.
  wait: Micros = 0,
  // The conflicts that the steps would leave, if the job started without the wait.
  wait_reasons: List<Conflict> = [],
  // How many periods the delay is charged for, and the cost of each.
  periods: i128 = 0,
  period_cost: Cost = 0,
}

pub data ChosenStep {
  // Where the step is in `Rules.steps`.
  position: Size,
  name: Text,
  cost: Cost,
  // The conflicts that no other step in this gap clears. There's always at least one.
  reasons: List<Conflict>,
}

// More of a residue than a later job can start with.
pub data Conflict {
  residue: Text,
  // If several jobs left the residue, this one would leave the most by itself.
  earlier_job: JobRef,
  later_job: JobRef,
  // How much there would be, from all sources, with no steps in the gap before the later job.
  amount: i128,
  // The most that the later job tolerates.
  limit: Amount,
}

// A job's position in the sequence, counting from 0, and its name.
pub data JobRef { position: Size, name: Text }

pub Conflict is Shown {
  fn text(self) -> Text {
    "{@residue} is at {@amount}, and {@later_job.name} tolerates {@limit}"
      + " (main source: {@earlier_job.name})"
  }
}

pub fn Conflict.is_cleared_by(self, step: Step) -> Bool {
  step.reduces_to.get(@residue) is some(left) and left <= @limit
}

pub fn Conflict.can_be_cleared(self, steps: [Step]) -> Bool {
  steps.any(step => @is_cleared_by(step))
}

// Returns the conflicts that none of the chosen steps clears.
pub fn uncleared(chosen: [Size], conflicts: [Conflict], steps: [Step]) -> List<Conflict> {
  proved require chosen.all(position => position < steps.size)
  proved require conflicts.all_distinct(conflict => conflict.residue)
  claim result.all_distinct(conflict => conflict.residue)
  claim every conflict in result {
    conflicts.has(conflict) and not clear(chosen, conflict, steps)
  }

  claim every conflict in conflicts { result.has(conflict) or clear(chosen, conflict, steps) }

  conflicts.filter(conflict => not chosen.any(position => conflict.is_cleared_by(steps[position])))
}

// Gives each of the chosen steps its reasons.
pub fn explain_steps(chosen: [Size], conflicts: [Conflict], steps: [Step]) -> List<ChosenStep> {
  proved require chosen.all(position => position < steps.size), chosen.is_sorted()
  proved require clear_all(chosen, conflicts, steps)
  proved require every at in 0..chosen.size { not clear_all(chosen.without(at), conflicts, steps) }

  spec gap = Gap { steps: result }
  claim gap.positions() == chosen and gap.is_in_order()
  claim gap.has_true_reasons(conflicts, steps) and gap.has_every_reason(conflicts, steps)

  explained = chosen.map(position => explain(position, chosen, conflicts, steps))
  prove every at, step in explained {
    step.reasons.size > 0 and every reason in step.reasons {
      conflicts.has(reason) and not clear(chosen.without(at), reason, steps)
    }
  } by {
    needed_step_has_reasons(at, chosen, conflicts, steps)
  }

  explained
}

// Returns the cost of the steps and the delay.
pub fn Gap.cost(self) -> i128 {
  claim never panics except [cost_is_too_large]
  claim result == @steps.sum(step => step.cost) + @periods * @period_cost

  @steps.sum(step => i128(step.cost)).checked_add(@delay_cost()) else cost_is_too_large()
}

pub fn Gap.delay_cost(self) -> i128 {
  claim result == @periods * @period_cost

  @periods.checked_mul(@period_cost) else cost_is_too_large()
}

// Even at the highest price for each microsecond, this takes a delay of over 500,000 years.
fn cost_is_too_large() -> never { panic("a gap's cost needs more than 128 bits") }

pub fn steps_that_clear(conflict: Conflict, steps: [Step]) -> Need {
  claim lists_steps_for(result, conflict, steps)
  claim result.size == 0 or is_well_formed(result, steps.size)

  var positions = List<Size>()
  for position, step in steps {
    if conflict.is_cleared_by(step) { positions.push(position) }
  }

  positions
}

fn explain(position: Size, chosen: [Size], conflicts: [Conflict], steps: [Step]) -> ChosenStep {
  proved require position < steps.size, chosen.all(other => other < steps.size)

  reasons = conflicts.filter(conflict => {
    conflict.is_cleared_by(steps[position])
      and chosen.all(other => other == position or not conflict.is_cleared_by(steps[other]))
  })

  ChosenStep { position, name: steps[position].name, cost: steps[position].cost, reasons }
}

// The claims above are written in terms of these definitions.

// Each step has reasons, which are conflicts that the others don't clear.
pub spec fn Gap.has_true_reasons(self, conflicts: [Conflict], steps: [Step]) -> Bool {
  every at, chosen in @steps {
    chosen.is_from(steps) and chosen.reasons.size > 0 and every reason in chosen.reasons {
      conflicts.has(reason) and not clear(@positions().without(at), reason, steps)
    }
  }
}

// The steps are in the order of the rules, and none is repeated.
pub spec fn Gap.is_in_order(self) -> Bool {
  every at in 1..@steps.size { @steps[at - 1].position < @steps[at].position }
}

// Each step lists all the conflicts that the others don't clear.
pub spec fn Gap.has_every_reason(self, conflicts: [Conflict], steps: [Step]) -> Bool {
  every at, chosen in @steps {
    every conflict in conflicts {
      chosen.reasons.has(conflict) or clear(@positions().without(at), conflict, steps)
    }
  }
}

pub spec fn Gap.positions(self) -> [Size] { @steps.map(chosen => chosen.position) }

pub spec fn ChosenStep.is_from(self, steps: [Step]) -> Bool {
  steps.get(@position) is some(step) and @name == step.name and @cost == step.cost
}

pub spec fn clear(positions: [Size], conflict: Conflict, steps: [Step]) -> Bool {
  any position in positions {
    position < steps.size and conflict.is_cleared_by(steps[position])
  }
}

pub spec fn clear_all(positions: [Size], conflicts: [Conflict], steps: [Step]) -> Bool {
  every conflict in conflicts { clear(positions, conflict, steps) }
}

pub spec fn lists_steps_for(need: [Size], conflict: Conflict, steps: [Step]) -> Bool {
  need.all(position => position < steps.size and conflict.is_cleared_by(steps[position]))
    and every position, step in steps {
      if conflict.is_cleared_by(step) { need.has(position) }
    }
}
