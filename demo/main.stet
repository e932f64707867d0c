// A program that uses the package. It plans a day on a paint line, and then shows a day that no
// cleaning can save.

import changeover { Deposit, Job, Kind, Rules, Step }

// Amounts are in parts per million, and costs are in dollars.
fn paint_line() -> Rules {
  var rules = Rules { residues: ["red pigment", "metal flake", "solvent vapor"] }
  rules.kinds["red"] = Kind {
    leaves: [Deposit { residue: "red pigment", amount: 900 }],
    tolerates_others: :unlimited,
  }

  rules.kinds["metallic"] = Kind {
    leaves: [
      Deposit { residue: "metal flake", amount: 300, lingers: :for_jobs(3) },
      Deposit { residue: "solvent vapor", amount: 80, lingers: :for_time(2h) },
    ],
    tolerates: Map.of_pairs([("red pigment", :up_to(50))]),
    tolerates_others: :unlimited,
  }

  rules.kinds["primer"] = Kind { tolerates_others: :up_to(500) }
  rules.kinds["white"] = Kind { tolerates_others: :up_to(5) }
  rules.steps = [
    Step { name: "quick flush", cost: 15, reduces_to: Map.of_pairs([("red pigment", 40)]) },
    Step { name: "full purge", cost: 60, reduces_to: Map.of_pairs([("red pigment", 0)]) },
    Step { name: "new filter", cost: 25, reduces_to: Map.of_pairs([("metal flake", 0)]) },
    Step {
      name: "strip down",
      cost: 120,
      reduces_to: Map.of_pairs([("red pigment", 0), ("metal flake", 0)]),
    },
  ]

  rules
}

fn print_plan(jobs: [Job]) {
  plan = changeover.plan(paint_line(), jobs) catch problem {
    Console.print("This order can't be run: {problem}")
    return
  }

  for position, gap in plan.gaps {
    for step in gap.steps {
      Console.print("  {step.name}, ${step.cost}")
      for reason in step.reasons { Console.print("    {reason}") }
    }

    Console.print(jobs[position].name)
  }

  Console.print("Total: ${plan.cost()}")
}

fn main() {
  door = Job { name: "red door", kind: "red", duration: 1h }
  wheel = Job { name: "silver wheel", kind: "metallic", duration: 1h }
  frame = Job { name: "primed frame", kind: "primer", duration: 90m }
  hood = Job { name: "white hood", kind: "white", gap_before: 30m, duration: 1h }
  print_plan([door, wheel, frame, hood])
  print_plan([door, frame, wheel, hood])
}
