// Checks README.md's advice on setups. test/releases.sh runs the example that's there.

import changeover { Cost, Deposit, Job, Kind, Rules, Step, plan }

// Writes the rules as README.md advises. Each pair is a setup's name and the cost of fitting it.
fn rules_for(setups: [(Text, Cost)]) -> Rules {
  var rules = Rules { residues: [] }
  for (setup, cost) in setups {
    fitted = "{setup} is fitted"
    rules.residues.push(fitted)
    rules.kinds[setup] = Kind {
      leaves: [Deposit { residue: fitted }],
      tolerates: Map.of_pairs([(fitted, :unlimited)]),
    }

    var step = Step { name: "fit {setup}", cost, reduces_to: Map() }
    for (other, _) in setups {
      if other != setup { step.reduces_to["{other} is fitted"] = 0 }
    }

    rules.steps.push(step)
  }

  rules
}

// Gives the steps before each job, and what they all cost.
fn fittings(rules: Rules, kinds: [Text]) -> (List<Text>, i128) {
  planned = plan(rules, kinds.map(kind => Job { name: kind, kind }))
  (planned.gaps.map(gap => gap.steps.map(step => step.name).join(", ")), planned.cost())
}

test "each of three nozzles is fitted before the job that needs it" {
  rules = rules_for([("wide", 4), ("medium", 5), ("narrow", 6)])
  expect fittings(rules, ["wide", "narrow", "medium"]) == (["", "fit narrow", "fit medium"], 11)
  expect fittings(rules, ["wide", "wide", "narrow", "narrow", "wide"])
    == (["", "", "fit narrow", "", "fit wide"], 10)
}
