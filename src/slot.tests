fn slot_priced(cost: Cost, period: Duration) -> Slot {
  Slot { opens: 60, due: 100, price: DelayPrice { cost, period } }
}

test "steps only delay a job once they've filled its gap" {
  expect [0, 40, 41].map(time => slot_priced(1, 1us).ready_after(time)) == [100, 100, 101]
}

test "it's the delay that's rounded up to whole blocks, and not the start" {
  slot = Slot { ..slot_priced(1, 1us), block: 15us }
  expect [60, 100, 101, 115, 116].map(time => slot.first_start_from(time))
    == [100, 100, 115, 115, 130]
}

test "with no block, a job may start at any time once it's due" {
  expect [60, 100, 101].map(time => slot_priced(1, 1us).first_start_from(time)) == [100, 100, 101]
}

test "a period that's begun counts in full" {
  slot = slot_priced(10, 15us)
  expect [100, 101, 115, 116].map(start => slot.periods_until(start)) == [0, 1, 1, 2]
}

test "the lower cost is preferred, and then the sooner start" {
  slot = slot_priced(10, 15us)
  waiting = Outcome { step_cost: 0, start: 116 }
  expect slot.prefers(waiting, Outcome { step_cost: 21, start: 100 })
  expect slot.prefers(Outcome { step_cost: 20, start: 100 }, waiting)
  expect slot.prefers(waiting, Outcome { step_cost: 0, start: 117 })
  expect not slot.prefers(waiting, waiting)
}

test "costs are compared exactly, even if they don't fit in an i128" {
  slot = slot_priced(Int.max_value(), 1us)
  late = Outcome { step_cost: 0, start: latest_time }
  prompt = Outcome { step_cost: i128.max_value(), start: 100 }
  expect slot.prefers(prompt, late) and not slot.prefers(late, prompt)
  expect slot.prefers(late, Outcome { ..late, step_cost: 1 })
}
