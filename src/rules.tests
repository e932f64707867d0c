fn kitchen() -> Rules {
  var rules = Rules { residues: ["peanut", "smoke"] }
  rules.kinds["satay"] = Kind {
    leaves: [Deposit { residue: "peanut" }],
    tolerates: Map.of_pairs([("peanut", :unlimited)]),
  }

  rules.steps.push(Step { name: "wash", cost: 5, reduces_to: Map.of_pairs([("peanut", 0)]) })
  rules
}

test "rules are valid with a residue that nothing mentions, or with nothing at all" {
  kitchen().validate()
  Rules { residues: [] }.validate()
}

test "a kind tolerates none of an unlisted residue, unless it says otherwise" {
  var kind = Kind { tolerates: Map.of_pairs([("smoke", :up_to(3))]) }
  expect kind.tolerance_of("peanut") == :up_to(0)
  kind.tolerates_others = :unlimited
  expect kind.tolerance_of("peanut") == :unlimited
  expect kind.tolerance_of("smoke") == :up_to(3)
}

test "a kind with a misspelled residue is refused" {
  var rules = kitchen()
  rules.kinds["salad"] = each(
    Kind { leaves: [Deposit { residue: "peanuts" }] },
    Kind { tolerates: Map.of_pairs([("peanuts", :up_to(0))]) },
  )

  expect rules.validate() fails :unknown_residue_in_kind("salad", "peanuts")
}

test "a step with a misspelled residue is refused" {
  var rules = kitchen()
  rules.steps.push(Step { name: "vent", cost: 1, reduces_to: Map.of_pairs([("Smoke", 0)]) })
  expect rules.validate() fails :unknown_residue_in_step("vent", "Smoke")
}

test "two steps can't share a name" {
  var rules = kitchen()
  rules.steps.push(Step { name: "wash", cost: 1, reduces_to: Map() })
  expect rules.validate() fails :repeated_step("wash")
}

test "a step can only take time if delay has a price, which may be nothing" {
  var rules = kitchen()
  rules.steps.push(Step { name: "soak", cost: 1, reduces_to: Map(), duration: 1us })
  expect rules.validate() fails :timed_step_without_price("soak")
  rules.delay_price = DelayPrice { cost: 0, period: 1us }
  rules.validate()
}

test "a price for delay can't have a period of zero" {
  rules = Rules { ..kitchen(), delay_price: DelayPrice { cost: each(0, 1), period: 0s } }
  expect rules.validate() fails :zero_period
}
