// What the user says about a line: what each kind of job leaves behind, what it tolerates, and
// which steps remove what.

// An amount of a residue, in any unit, so long as each residue keeps to one.
pub type Amount = Int where it >= 0

// What a step or a delay costs, in any unit that they all share, such as cents.
pub type Cost = Int where it >= 0

// The most names that a Set holds. With no more steps than this, the search's sums fit in an i128.
pub const max_steps = (1 << 32) - 1

pub type JobCount = Int where it >= 0
pub type Span = Duration where it >= 0s

pub data Rules {
  // Every residue that the kinds and steps mention, so that a misspelled one is caught.
  residues: List<Text>,
  // The kinds of job, by name.
  kinds: Map<Text, Kind> = Map(),
  // The steps to choose from, in the order in which they're carried out.
  steps: List<Step> = [],
  // With no price, no job is ever delayed.
  delay_price: DelayPrice? = none,
  // Each delay is rounded up to a whole number of blocks of this length, unless it's zero.
  delay_block: Span = 0s,
}

// What it costs to delay a job, for each period that's begun.
pub data DelayPrice { cost: Cost, period: Span }

pub data Kind {
  // A residue may be listed more than once, if parts of it linger for different lengths.
  leaves: List<Deposit> = [],
  // The most of each residue that may be there when the job starts.
  tolerates: Map<Text, Tolerance> = Map(),
  // The same for each residue that `tolerates` leaves out.
  tolerates_others: Tolerance = :up_to(0),
}

// What a job adds to the line as it ends.
pub data Deposit { residue: Text, amount: Amount = 1, lingers: Linger = :until_removed }

// How long a deposit stays if no step removes it. It's all there until then, and then it's gone.
// With `for_jobs(2)` it reaches the next two jobs. With `for_time(2h)` it reaches those that start
// less than two hours after its own job ended.
pub type Linger = until_removed | for_jobs(JobCount) | for_time(Span)

pub type Tolerance = up_to(Amount) | unlimited

pub data Step {
  name: Text,
  cost: Cost,
  // The most of each residue that's left after the step, so 0 removes it all. The step has no
  // effect on a residue that isn't listed.
  reduces_to: Map<Text, Amount>,
  // A step can only take time if the rules have a price for delay.
  duration: Span = 0s,
}

pub type InvalidRules =
  | unknown_residue_in_kind(kind: Text, residue: Text)
  | unknown_residue_in_step(step: Text, residue: Text)
  | repeated_step(step: Text)
  | timed_step_without_price(step: Text)
  | zero_period

InvalidRules is Shown {
  fn text(self) -> Text {
    match self {
      :unknown_residue_in_kind(kind, residue) =>
        "the kind {kind} names an unknown residue, {residue}"
      :unknown_residue_in_step(step, residue) =>
        "the step {step} names an unknown residue, {residue}"
      :repeated_step(step) => "there's more than one step named {step}"
      :timed_step_without_price(step) =>
        "the step {step} takes time, but there's no price for delay"
      :zero_period => "the price for delay has a period of zero"
    }
  }
}

pub fn Kind.tolerance_of(self, residue: Str) -> Tolerance {
  @tolerates.get(residue) else @tolerates_others
}

pub fn Rules.can_delay(self) -> Bool { @delay_price is not none }

// Fails with the first mistake in the rules, if there is one.
pub fn Rules.validate(self) fails InvalidRules {
  claim succeeds == @are_valid()
  claim if succeeds { @steps.size <= max_steps }
  claim if fails mistake { @have_mistake(mistake) }

  // A limit on a misspelled residue would leave the real one unchecked.
  known = Set.of(@residues)
  for name, kind in @kinds {
    invariant every other, checked in @kinds { _rest.has(other) or checked.only_names(@residues) }

    for residue in kind.leaves.map(deposit => deposit.residue) + kind.tolerates.keys() {
      if not known.has(residue) { fail :unknown_residue_in_kind(name, residue) }
    }
  }

  var step_names = Set<Text>()
  for at, step in @steps {
    invariant every name: Text {
      step_names.has(name) == @steps[..at].any(other => other.name == name)
    }

    invariant step_names.size == at
    invariant @steps[..at].all_distinct(other => other.name)
    invariant @steps[..at].all(other => other.only_names(@residues))

    for residue, _ in step.reduces_to {
      if not known.has(residue) { fail :unknown_residue_in_step(step.name, residue) }
    }

    // Whoever follows a plan goes by a step's name, and could carry out the wrong one.
    if step_names.has(step.name) { fail :repeated_step(step.name) }
    step_names.add(step.name)
  }

  if @delay_price is some(price) {
    if price.period == 0s { fail :zero_period }
  } else if @steps.first_where(step => step.duration > 0s) is some(step) {
    fail :timed_step_without_price(step.name)
  }
}

// The claims above are written in terms of these definitions.

pub spec fn Rules.are_valid(self) -> Bool {
  @steps.all(step => step.only_names(@residues))
    and @steps.all_distinct(step => step.name)
    and @delay_price?.period != 0s
    and (@delay_price is not none or @steps.all(step => step.duration == 0s))
    and every _, kind in @kinds { kind.only_names(@residues) }
}

pub spec fn Kind.only_names(self, residues: [Text]) -> Bool {
  @leaves.all(deposit => residues.has(deposit.residue))
    and every residue, _ in @tolerates { residues.has(residue) }
}

pub spec fn Step.only_names(self, residues: [Text]) -> Bool {
  every residue, _ in @reduces_to { residues.has(residue) }
}

pub spec fn Rules.have_mistake(self, mistake: InvalidRules) -> Bool {
  match mistake {
    :unknown_residue_in_kind(name, residue) => not @residues.has(residue)
      and @kinds.get(name) is some(kind)
      and (kind.tolerates.has(residue) or kind.leaves.any(deposit => deposit.residue == residue))
    :unknown_residue_in_step(name, residue) => not @residues.has(residue)
      and @steps.any(step => step.name == name and step.reduces_to.has(residue))
    :repeated_step(name) => @steps.count(step => step.name == name) > 1
    :timed_step_without_price(name) =>
      @delay_price is none and @steps.any(step => step.name == name and step.duration > 0s)
    :zero_period => @delay_price?.period == 0s
  }
}

// What the steps at these positions cost together.
pub spec fn cost_of(positions: [Size], steps: [Step]) -> Int {
  positions.sum(position => steps.get(position)?.cost else 0)
}

// How long they take together, in microseconds.
pub spec fn time_of(positions: [Size], steps: [Step]) -> Int {
  positions.sum(position => steps.get(position)?.duration.micros() else 0)
}
