// Plans very large inputs in a built program. Work that grew with the square of a sequence's length
// would take minutes, where each of these takes a second or two.

import tasks

import changeover { Amount, Deposit, Job, Kind, Rules, Step, plan }

const job_count = 1_000_000
const time_limit = 60s

data WrongCost { expected: Int, found: i128 }
data TooSlow { took: Duration }

fn check_cost(rules: Rules, jobs: [Job], expected: Int) {
  start = Clock.monotonic()
  found = plan(rules, jobs).cost()
  took = Clock.monotonic() - start
  if took > time_limit { fail TooSlow { took } }
  if found != expected { fail WrongCost { expected, found } }
}

// Every gap needs the flush for the color before it.
fn many_colors() {
  colors = List.filled_by(50, number => "color {number}")
  var rules = Rules { residues: colors }
  for color in colors {
    rules.kinds[color] = Kind { leaves: [Deposit { residue: color }] }
    rules.steps.push(Step {
      name: "flush {color}",
      cost: 1,
      reduces_to: Map.of_pairs([(color, 0)]),
    })
  }

  jobs = List.filled_by(job_count, number => Job {
    name: "{number}",
    kind: colors[number % colors.size],
  })

  check_cost(rules, jobs, job_count - 1)
}

// Deposits from 300,000 jobs are on the line at once before each sweep.
fn slow_buildup() {
  var rules = Rules { residues: ["dust"] }
  rules.kinds["sanding"] = Kind {
    leaves: [Deposit { residue: "dust", lingers: :for_time(400_000h) }],
    tolerates_others: :up_to(300_000),
  }

  rules.steps = [Step { name: "sweep", cost: 1, reduces_to: Map.of_pairs([("dust", 0)]) }]
  check_cost(rules, List.filled(job_count, Job { name: "panel", kind: "sanding", duration: 1h }), 3)
}

// Each of the later gaps needs a sweep, which leaves the deposits of half a million jobs.
fn repeated_partial_cleaning() {
  half = job_count / 2
  var rules = Rules { residues: ["dust"] }
  rules.kinds["sanding"] = Kind {
    leaves: [Deposit { residue: "dust" }],
    tolerates_others: :up_to(half),
  }

  rules.steps = [Step { name: "sweep", cost: 1, reduces_to: Map.of_pairs([("dust", half)]) }]
  check_cost(rules, List.filled(job_count, Job { name: "panel", kind: "sanding" }), half - 1)
}

// Each order has a color of its own, and one purge removes them all.
fn custom_colors() {
  colors = List.filled_by(100_000, number => "color {number}")
  var rules = Rules { residues: colors }
  for color in colors {
    rules.kinds[color] = Kind { leaves: [Deposit { residue: color }] }
  }

  rules.steps = [
    Step { name: "purge", cost: 1, reduces_to: Map.of(colors, color => (color, Amount(0))) },
  ]
  tasks.isolated(limits: tasks.Limits { cpu: :total(time_limit) }, () => {
    check_cost(rules, colors.map(color => Job { name: color, kind: color }), colors.size - 1)
  })
}

// One gap has thousands of conflicts, and each needs a step of its own. Memory that grew with their
// square would come to hundreds of megabytes.
fn crowded_gap() {
  residues = List.filled_by(4_000, number => "file {number}")
  var rules = Rules { residues }
  rules.kinds["suite"] = Kind { leaves: residues.map(residue => Deposit { residue }) }
  rules.steps = residues.map(name => Step { name, cost: 1, reduces_to: Map.of_pairs([(name, 0)]) })
  tasks.isolated(limits: tasks.Limits { memory: 50 << 20 }, () => {
    check_cost(rules, List.filled(2, Job { name: "nightly", kind: "suite" }), residues.size)
  })
}

fn main() {
  many_colors()
  slow_buildup()
  repeated_partial_cleaning()
  custom_colors()
  crowded_gap()
}
