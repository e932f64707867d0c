// Checks README.md's advice on setups. test/releases.sh runs the example that's there.

import changeover { Cost, DelayPrice, Deposit, Job, Kind, Rules, Step, plan }
import ./helpers { jobs_of, step_reasons }

// Writes the rules as README.md advises. Each pair is a setup's name and the cost of fitting it.
fn rules_for(setups: [(Text, Cost)]) -> Rules {
  var rules = Rules { residues: [] }
  for (setup, cost) in setups {
    missing = "{setup} isn't fitted"
    rules.residues.push(missing)
    rules.steps.push(Step { name: "fit {setup}", cost, reduces_to: Map.of_pairs([(missing, 0)]) })

    var kind = Kind { tolerates: Map.of_pairs([(missing, :up_to(0))]) }
    for (other, _) in setups {
      if other == setup { continue }
      kind.leaves.push(Deposit { residue: "{other} isn't fitted" })
      kind.tolerates["{other} isn't fitted"] = :unlimited
    }

    rules.kinds[setup] = kind
  }

  rules
}

// Gives the steps before each job, and what they all cost.
fn fittings(rules: Rules, kinds: [Text]) -> (List<Text>, i128) {
  planned = plan(rules, kinds.map(kind => Job { name: kind, kind }))
  (planned.gaps.map(gap => gap.steps.map(step => step.name).join(", ")), planned.cost())
}

test "each of three nozzles is fitted before the job that needs it" {
  rules = rules_for([("wide", 4), ("medium", 5), ("narrow", 6)])
  expect fittings(rules, ["wide", "narrow", "medium"]) == (["", "fit narrow", "fit medium"], 11)
  expect fittings(rules, ["wide", "wide", "narrow", "narrow", "wide"])
    == (["", "", "fit narrow", "", "fit wide"], 10)
}

test "on any day, a job has its own setup fitted if the last had another, and nothing else" {
  // Costs may tie, differ or be nothing.
  (first_cost, increase) = each((5, 0), (4, 1), (9, -2), (0, 0))
  setups = List.filled_by(each(1..=5), n => ("setup {n}", Cost(first_cost + increase * n)))
  var rules = rules_for(setups)
  if each(false, true) {
    rules.delay_price = DelayPrice { cost: 1, period: 1m }
    for edit step in rules.steps { step.duration = 10m }
  }

  var days: List<List<Text>> = [[]]
  for _ in 0..5 {
    days = days.flat_map(day => setups.map(((setup, _)) => day + [setup]))
  }

  for day in days {
    for at, steps in fittings(rules, day).0 {
      expect steps == if at > 0 and day[at] != day[at - 1] { "fit {day[at]}" } else { "" }
    }
  }
}

test "a job that runs with any setup changes none" {
  var rules = rules_for([("wide", 4), ("medium", 5), ("narrow", 6)])
  rules.kinds["any"] = Kind { tolerates_others: :unlimited }
  expect fittings(rules, ["any", "wide", "any", "wide", "any", "narrow"]).0
    == ["", "", "", "", "", "fit narrow"]
}

test "a fitting and a cleaning share a gap, and its blocks" {
  var rules = rules_for([("wide", 4), ("medium", 5), ("narrow", 6)])
  (rules.delay_price, rules.delay_block) = (DelayPrice { cost: 1, period: 1m }, 15m)
  for edit step in rules.steps { step.duration = 10m }
  rules.residues.push("pigment")
  rules.kinds["wide"].leaves.push(Deposit { residue: "pigment" })
  rules.steps.push(Step {
    name: "flush",
    cost: 15,
    duration: 20m,
    reduces_to: Map.of_pairs([("pigment", 0)]),
  })

  jobs = jobs_of("wide narrow", last_gap: 5m, duration: 0m)
  expect step_reasons(rules, jobs) == ["fit narrow 0>1 1/0", "flush 0>1 1/0"]
  planned = plan(rules, jobs)
  gap = planned.gaps[1]
  expect gap.delay == 30m.micros() and gap.wait == 5m.micros() and gap.wait_reasons == []
  expect planned.cost() == 51
}
