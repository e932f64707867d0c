// A program that uses the package. It plans a day on a paint line, then shows a day that no
// cleaning can save, and then how waiting saves it.

import changeover { DelayPrice, Deposit, Job, Kind, Micros, Rules, Step }

// Amounts are in parts per million, and costs are in dollars.
fn paint_line() -> Rules {
  var rules = Rules { residues: ["red pigment", "metal flake", "solvent vapor"] }
  rules.kinds["red"] = Kind {
    leaves: [Deposit { residue: "red pigment", amount: 900 }],
    tolerates_others: :unlimited,
  }

  rules.kinds["metallic"] = Kind {
    leaves: [
      Deposit { residue: "metal flake", amount: 300, lingers: :for_jobs(3) },
      Deposit { residue: "solvent vapor", amount: 80, lingers: :for_time(2h) },
    ],
    tolerates: Map.of_pairs([("red pigment", :up_to(50))]),
    tolerates_others: :unlimited,
  }

  rules.kinds["primer"] = Kind { tolerates_others: :up_to(500) }
  rules.kinds["white"] = Kind { tolerates_others: :up_to(5) }
  rules.steps = [
    Step { name: "quick flush", cost: 15, reduces_to: Map.of_pairs([("red pigment", 40)]) },
    Step { name: "full purge", cost: 60, reduces_to: Map.of_pairs([("red pigment", 0)]) },
    Step { name: "new filter", cost: 25, reduces_to: Map.of_pairs([("metal flake", 0)]) },
    Step {
      name: "strip down",
      cost: 120,
      reduces_to: Map.of_pairs([("red pigment", 0), ("metal flake", 0)]),
    },
  ]

  rules
}

// The same line, where steps take time and a job may be delayed.
fn paint_line_with_delays() -> Rules {
  var rules = Rules { ..paint_line(), delay_price: DelayPrice { cost: 10, period: 15m } }
  durations = Map<Text, Duration>.of_pairs([
    ("quick flush", 10m),
    ("full purge", 45m),
    ("new filter", 5m),
    ("strip down", 2h),
  ])
  for edit step in rules.steps { step.duration = durations[step.name] }
  rules
}

fn hours_and_minutes(time: Micros) -> Text {
  minutes = time / 1m.micros()
  "{minutes / 60}:{Int(minutes % 60).zero_pad(2)}"
}

fn print_plan(rules: Rules, jobs: [Job]) {
  plan = changeover.plan(rules, jobs) catch problem {
    Console.print("This order can't be run: {problem}")
    return
  }

  for position, gap in plan.gaps {
    for step in gap.steps {
      Console.print("  {step.name}, ${step.cost}")
      for reason in step.reasons { Console.print("    {reason}") }
    }

    if gap.wait > 0 { Console.print("  wait {hours_and_minutes(gap.wait)}") }
    for reason in gap.wait_reasons { Console.print("    {reason}") }
    if gap.delay > 0 {
      Console.print("  delay of {hours_and_minutes(gap.delay)}, ${gap.delay_cost()}")
    }

    start = if rules.can_delay() { "{hours_and_minutes(gap.start)} " } else { "" }
    Console.print("{start}{jobs[position].name}")
  }

  Console.print("Total: ${plan.cost()}")
}

fn main() {
  door = Job { name: "red door", kind: "red", duration: 1h }
  wheel = Job { name: "silver wheel", kind: "metallic", duration: 1h }
  frame = Job { name: "primed frame", kind: "primer", duration: 90m }
  hood = Job { name: "white hood", kind: "white", gap_before: 30m, duration: 1h }
  print_plan(paint_line(), [door, wheel, frame, hood])
  print_plan(paint_line(), [door, frame, wheel, hood])
  Console.print("The same order, if jobs can be delayed:")
  print_plan(paint_line_with_delays(), [door, frame, wheel, hood])
}
