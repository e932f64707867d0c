// Plans very large inputs in a built program. Work that grew with the square of a sequence's length
// would take minutes, where each of these takes a second or two.

import random
import tasks

import changeover { Amount, DelayPrice, Deposit, Job, Kind, Rules, Span, Step, plan }
import ../tests/pipes { pipe_of, standard_flush }

const job_count = 1_000_000
const time_limit = 60s
const one_a_minute = DelayPrice { cost: 1, period: 1m }

data WrongCost { expected: Int, found: i128 }

// Plans within `time_limit` of CPU time, and within `memory` bytes.
fn check_cost(rules: Rules, jobs: [Job], expected: Int, memory: Int = Size.max_items()) {
  limits = tasks.Limits { cpu: :total(time_limit), memory }
  found = tasks.isolated(limits, () => plan(rules, jobs).cost())
  if found != expected { fail WrongCost { expected, found } }
}

// Every gap needs the flush for the color before it.
fn many_colors() {
  colors = List.filled_by(50, number => "color {number}")
  var rules = Rules { residues: colors }
  for color in colors {
    rules.kinds[color] = Kind { leaves: [Deposit { residue: color }] }
    rules.steps.push(Step {
      name: "flush {color}",
      cost: 1,
      reduces_to: Map.of_pairs([(color, 0)]),
    })
  }

  jobs = List.filled_by(job_count, number => Job {
    name: "{number}",
    kind: colors[number % colors.size],
  })

  check_cost(rules, jobs, job_count - 1)
}

// Deposits from 300,000 jobs are on the line at once before each sweep.
fn slow_buildup() {
  var rules = Rules { residues: ["dust"] }
  rules.kinds["sanding"] = Kind {
    leaves: [Deposit { residue: "dust", lingers: :for_time(400_000h) }],
    tolerates_others: :up_to(300_000),
  }

  rules.steps = [Step { name: "sweep", cost: 1, reduces_to: Map.of_pairs([("dust", 0)]) }]
  check_cost(rules, List.filled(job_count, Job { name: "panel", kind: "sanding", duration: 1h }), 3)
}

// Each of the later gaps needs a sweep, which leaves the deposits of half a million jobs.
fn repeated_partial_cleaning() {
  half = job_count / 2
  var rules = Rules { residues: ["dust"] }
  rules.kinds["sanding"] = Kind {
    leaves: [Deposit { residue: "dust" }],
    tolerates_others: :up_to(half),
  }

  rules.steps = [Step { name: "sweep", cost: 1, reduces_to: Map.of_pairs([("dust", half)]) }]
  check_cost(rules, List.filled(job_count, Job { name: "panel", kind: "sanding" }), half - 1)
}

// Every gap needs a wipe, which leaves some of twenty residues. Remembering each job as a source of
// each would take over a hundred megabytes.
fn endless_wiping() {
  residues = List.filled_by(20, number => "spice {number}")
  var rules = Rules { residues }
  rules.kinds["curry"] = Kind {
    leaves: residues.map(residue => Deposit { residue, amount: 500 }),
    tolerates: Map.of_pairs([(residues[0], :up_to(20))]),
    tolerates_others: :unlimited,
  }

  rules.steps = [
    Step { name: "wipe", cost: 1, reduces_to: Map.of(residues, name => (name, Amount(20))) },
  ]
  jobs = List.filled(100_000, Job { name: "order", kind: "curry" })
  check_cost(rules, jobs, jobs.size - 1, memory: 60 << 20)
}

// Any of 200,000 jobs could be named, and each of 5,000 wipes lowers what they all would leave.
fn ever_stricter_wipes() {
  source_count = 200_000
  wipe_count = 5_000
  var rules = Rules { residues: ["dust"] }
  for number in 0..source_count {
    rules.kinds["sanding {number}"] = Kind {
      leaves: [Deposit { residue: "dust", amount: wipe_count + source_count - number }],
      tolerates_others: :unlimited,
    }
  }

  for limit in reverse 1..=wipe_count {
    name = "down to {limit}"
    rules.kinds[name] = Kind { tolerates_others: :up_to(limit) }
    rules.steps.push(Step {
      name,
      cost: wipe_count - limit,
      reduces_to: Map.of_pairs([("dust", limit)]),
    })
  }

  jobs = rules.kinds.keys().map(kind => Job { name: kind, kind })
  check_cost(rules, jobs, wipe_count * (wipe_count - 1) / 2)
}

// Each order has a color of its own, and one purge removes them all.
fn custom_colors() {
  colors = List.filled_by(100_000, number => "color {number}")
  var rules = Rules { residues: colors }
  for color in colors {
    rules.kinds[color] = Kind { leaves: [Deposit { residue: color }] }
  }

  rules.steps = [
    Step { name: "purge", cost: 1, reduces_to: Map.of(colors, color => (color, Amount(0))) },
  ]
  check_cost(rules, colors.map(color => Job { name: color, kind: color }), colors.size - 1)
}

// One gap has thousands of conflicts, and each needs a step of its own. Memory that grew with their
// square would come to hundreds of megabytes.
fn crowded_gap() {
  residues = List.filled_by(4_000, number => "file {number}")
  var rules = Rules { residues }
  rules.kinds["suite"] = Kind { leaves: residues.map(residue => Deposit { residue }) }
  rules.steps = residues.map(name => Step { name, cost: 1, reduces_to: Map.of_pairs([(name, 0)]) })
  jobs = List.filled(2, Job { name: "nightly", kind: "suite" })
  check_cost(rules, jobs, residues.size, memory: 50 << 20)
}

// Gaps take turns to wait for vapor, and to choose between a quick step and a cheap one. The costs
// are those of the gap after each kind of job.
fn endless_delays(delay_block: Span, red_cost: Int, lacquer_cost: Int) {
  var rules = Rules { residues: ["pigment", "vapor"], delay_price: one_a_minute, delay_block }
  rules.kinds["red"] = Kind { leaves: [Deposit { residue: "pigment" }] }
  rules.kinds["lacquer"] = Kind { leaves: [Deposit { residue: "vapor", lingers: :for_time(23m) }] }
  rules.steps = [
    Step { name: "flush", cost: 15, duration: 20m, reduces_to: Map.of_pairs([("pigment", 0)]) },
    Step { name: "jet", cost: 18, duration: 5m, reduces_to: Map.of_pairs([("pigment", 0)]) },
    Step { name: "fan", cost: 50, duration: 10m, reduces_to: Map.of_pairs([("vapor", 0)]) },
  ]

  jobs = List.filled_by(job_count, number => Job {
    name: "{number}",
    kind: ["red", "lacquer"][number % 2],
  })

  check_cost(rules, jobs, job_count / 2 * red_cost + (job_count / 2 - 1) * lacquer_cost)
}

// Each of the later gaps could have a sweep, or wait for up to hundreds of thousands of deposits to
// fade. Others linger for a number of jobs, so it isn't known which ones the sweep will have left.
fn sweep_or_long_wait() {
  most = 200_000
  var rules = Rules { residues: ["dust"], delay_price: one_a_minute }
  rules.kinds["sanding"] = Kind {
    leaves: [
      Deposit { residue: "dust", lingers: :for_time(400_000h) },
      Deposit { residue: "dust", lingers: :for_jobs(most / 2) },
    ],
    tolerates_others: :up_to(most),
  }

  rules.steps = [
    Step { name: "sweep", cost: 1, duration: 1m, reduces_to: Map.of_pairs([("dust", most)]) },
  ]
  jobs = List.filled(job_count, Job { name: "panel", kind: "sanding", duration: 1h })
  check_cost(rules, jobs, (job_count - most / 2 - 1) * 2)
}

// Every stretch of a pipe from `shortest` to `longest` sections has a flush, and none fits in the
// gap. The deposits and the steps are shuffled.
fn long_pipe(section_count: Int, shortest: Int, longest: Int, expected: Int) {
  var pipe = pipe_of(section_count, shortest, longest, standard_flush), rng = random.new(1)
  pipe.flushes.sort_by(flush => flush.length)
  rng.shuffle(edit pipe.sections)
  rng.shuffle(edit pipe.flushes)
  check_cost(pipe.rules(), pipe.jobs(), expected, memory: 50 << 20)
}

fn main() {
  many_colors()
  slow_buildup()
  repeated_partial_cleaning()
  endless_wiping()
  ever_stricter_wipes()
  custom_colors()
  crowded_gap()
  endless_delays(0m, red_cost: 23, lacquer_cost: 23)
  endless_delays(15m, red_cost: 33, lacquer_cost: 30)
  sweep_or_long_wait()
  long_pipe(99, shortest: 1, longest: 4, expected: 33 * 22)
  long_pipe(4_000, shortest: 2, longest: 2, expected: 2_000 * 16)
}
