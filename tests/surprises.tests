// Plans that follow the rules, but that a user might not expect.

import changeover { Cost, DelayPrice, Job, Kind, Rules, Step, plan }
import ./helpers { jobs_of, leaving }

// Drilling leaves a lot of dust, and sanding adds just enough to undo a wipe.
fn workshop(wipe_cost: Cost) -> Rules {
  var rules = Rules { residues: ["dust"] }
  rules.kinds["drilling"] = leaving("dust", 1_000)
  rules.kinds["sanding"] = Kind { ..leaving("dust"), tolerates_others: :up_to(100) }
  rules.steps = [
    Step { name: "wipe", cost: wipe_cost, reduces_to: Map.of_pairs([("dust", 100)]) },
    Step { name: "wash", cost: 5, reduces_to: Map.of_pairs([("dust", 0)]) },
  ]

  rules
}

fn day_of_sanding() -> List<Job> { jobs_of("drilling" + " sanding".repeat(100), duration: 0m) }

test "the cheapest step for each gap can be far from cheapest for the day" {
  var rules = workshop(wipe_cost: 4)
  planned = plan(rules, day_of_sanding())
  expect planned.gaps[1..].all(gap => gap.steps.map(step => step.name) == ["wipe"])
  expect planned.cost() == 400
  last = planned.gaps[100].steps[0].reasons[0]
  expect (last.amount, last.earlier_job.position) == (101, 0)

  rules.steps.retain(step => step.name != "wipe")
  expect plan(rules, day_of_sanding()).cost() == 5
}

test "a tie may go to the step that cleans less, which makes the day dearer" {
  var rules = workshop(wipe_cost: 5)
  expect plan(rules, day_of_sanding()).cost() == 500
  rules.steps.reverse()
  expect plan(rules, day_of_sanding()).cost() == 5
}

test "a price of zero prefers any wait to any step that costs something" {
  month = 24h * 30
  var rules = Rules { residues: ["vapor"], delay_price: DelayPrice { cost: 0, period: 1m } }
  rules.kinds["lacquer"] = leaving("vapor", lingers: :for_time(month))
  rules.kinds["white"] = Kind {}
  rules.steps = [
    Step { name: "fan", cost: 1, duration: 1m, reduces_to: Map.of_pairs([("vapor", 0)]) },
  ]

  jobs = jobs_of("lacquer white", duration: 0m)
  waited = plan(rules, jobs)
  expect waited.gaps[1].steps == [] and waited.gaps[1].wait == month.micros()
  expect waited.cost() == 0

  rules.steps[0].cost = 0
  fanned = plan(rules, jobs).gaps[1]
  expect fanned.steps.map(step => step.name) == ["fan"]
  expect fanned.delay == 1m.micros() and fanned.wait == 0
}
