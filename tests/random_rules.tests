// Draws small rules and sequences for the slow model. It relies on deposits, steps, jobs and gaps
// lasting for whole hours, and on its `long_delay` being long enough for them.

import random { Rng }

import changeover { DelayPrice, Deposit, Job, Kind, Linger, Rules, Step, Tolerance }
import ./model { Model }

const residues: List<Text> = ["red", "oil", "dust"]
const kind_names: List<Text> = ["a", "b", "c", "d"]

fn random_tolerance(edit rng: Rng) -> Tolerance {
  if rng.below(3) == 0 { :unlimited } else { :up_to(rng.below(8)) }
}

fn random_deposit(edit rng: Rng) -> Deposit {
  lingers: Linger = match rng.below(3) {
    0 => :until_removed
    1 => :for_jobs(rng.below(5))
    else => :for_time(1h * rng.below(8))
  }

  Deposit { residue: residues[rng.below(residues.size)], amount: rng.below(8), lingers }
}

pub fn random_model(edit rng: Rng, has_price: Bool) -> Model {
  var rules = Rules { residues }
  for name in kind_names {
    var kind = Kind { tolerates_others: random_tolerance(edit rng) }
    kind.leaves = List.filled_by(rng.below(5), _ => random_deposit(edit rng))
    for residue in residues {
      if rng.below(2) == 0 { kind.tolerates[residue] = random_tolerance(edit rng) }
    }

    rules.kinds[name] = kind
  }

  for number in 0..rng.below(6) {
    var step = Step { name: "step {number}", cost: rng.below(5), reduces_to: Map() }
    for residue in residues {
      if rng.below(2) == 0 { step.reduces_to[residue] = rng.below(2) * rng.below(6) }
    }

    rules.steps.push(step)
  }

  jobs = List.filled_by(rng.below(14), number => Job {
    name: "job {number}",
    kind: kind_names[rng.below(kind_names.size)],
    gap_before: 1h * rng.below(3),
    duration: 1h * rng.below(3),
  })

  if has_price {
    rules.delay_price = DelayPrice { cost: rng.below(4), period: 30m * (1 + rng.below(6)) }
    for edit step in rules.steps { step.duration = 1h * rng.below(4) }
  }

  Model { rules, jobs }
}

// A long run of one residue, which fades both ways and can only be partly cleaned.
pub fn random_wiping(edit rng: Rng) -> Model {
  var rules = Rules { residues, delay_price: DelayPrice { cost: 1 + rng.below(3), period: 1h } }
  for name in kind_names {
    rules.kinds[name] = Kind {
      leaves: [
        Deposit { residue: "oil", amount: rng.below(4), lingers: :for_jobs(rng.below(6)) },
        Deposit { residue: "oil", amount: rng.below(12), lingers: :for_time(1h * rng.below(12)) },
      ],
      tolerates_others: :up_to(4 + rng.below(16)),
    }
  }

  rules.steps = List.filled_by(3, number => Step {
    name: "wipe {number}",
    cost: (3 - number) * 2,
    reduces_to: Map.of_pairs([("oil", 3 + number * 5 + rng.below(4))]),
    duration: 1h * rng.below(2),
  })

  jobs = List.filled_by(25, number => Job {
    name: "job {number}",
    kind: kind_names[rng.below(kind_names.size)],
    duration: 1h * rng.below(2),
  })

  Model { rules, jobs }
}

// Some blocks are whole hours, like the other times, and most aren't.
pub fn random_block(edit rng: Rng) -> Duration { 20m * (1 + rng.below(12)) }

// The same rules, with each deposit listed in parts of random sizes.
pub fn in_parts(take rules: Rules, edit rng: Rng) -> Rules {
  for _, edit kind in rules.kinds {
    var parts = List<Deposit>()
    for deposit in kind.leaves {
      var left = deposit.amount
      while left > 0 {
        amount = 1 + rng.below(left)
        parts.push(Deposit { ..deposit, amount })
        left -= amount
      }
    }

    kind.leaves = parts
  }

  rules
}
