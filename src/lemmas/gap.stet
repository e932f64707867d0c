// Why a step that can't be dropped has a reason: a conflict that no other chosen step clears.

part of gap

proof fn needed_step_has_reasons(at: Int, chosen: [Size], conflicts: [Conflict], steps: [Step]) {
  require 0 <= at < chosen.size, chosen.all(position => position < steps.size)
  require clear_all(chosen, conflicts, steps), not clear_all(chosen.without(at), conflicts, steps)

  spec reasons = conflicts.filter(conflict => {
    conflict.is_cleared_by(steps[chosen[at]])
      and chosen.all(other => other == chosen[at] or not conflict.is_cleared_by(steps[other]))
  })

  claim reasons.size > 0
  claim every conflict in conflicts {
    reasons.has(conflict) or clear(chosen.without(at), conflict, steps)
  }

  claim every reason in reasons {
    conflicts.has(reason) and not clear(chosen.without(at), reason, steps)
  }
}
