// Why a cover of the needs clears the conflicts, and gives each step a reason.

part of gap

proof fn covering_is_clearing(
  positions: [Size],
  needs: [Need],
  conflicts: [Conflict],
  steps: [Step],
) {
  require needs.size == conflicts.size
  require every at, need in needs { lists_steps_for(need, conflicts[at], steps) }
  claim clear_all(positions, conflicts, steps) == covers(positions, needs)

  prove every at, need in needs {
    clear(positions, conflicts[at], steps) == positions.any(position => need.has(position))
  }
}

proof fn needed_step_has_reasons(at: Int, chosen: [Size], conflicts: [Conflict], steps: [Step]) {
  require 0 <= at < chosen.size, chosen.all(position => position < steps.size)
  require clear_all(chosen, conflicts, steps), not clear_all(chosen.without(at), conflicts, steps)

  spec reasons = conflicts.filter(
    conflict => chosen.all(other => conflict.is_cleared_by(steps[other]) == (other == chosen[at]))
  )
  claim reasons.size > 0
  claim every reason in reasons {
    conflicts.has(reason) and not clear(chosen.without(at), reason, steps)
  }

  if conflicts.first_where(conflict => not clear(chosen.without(at), conflict, steps))
      is some(conflict) {
    prove every index, other in chosen { index == at or chosen.without(at).has(other) }
    prove conflict.is_cleared_by(steps[chosen[at]])
    prove not chosen.without(at).has(chosen[at])
    prove chosen.all(other => conflict.is_cleared_by(steps[other]) == (other == chosen[at]))
  }
}
