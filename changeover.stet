// Picks the cleaning or setup steps needed between consecutive jobs, from rules about what each
// leaves behind and what later ones can't tolerate.

pub module

import ./src/rules
import ./src/timeline

pub type Amount = rules.Amount
pub type Cost = rules.Cost
pub type Deposit = rules.Deposit
pub type InvalidRules = rules.InvalidRules
pub type Job = timeline.Job
pub type JobCount = rules.JobCount
pub type Kind = rules.Kind
pub type Linger = rules.Linger
pub type Rules = rules.Rules
pub type Span = rules.Span
pub type Step = rules.Step
pub type Tolerance = rules.Tolerance
