// Worked examples, through the package's public interface.

import changeover { JobRef, Kind, Rules, Step, plan }
import ./helpers { jobs_of, leaving, refusal, step_reasons }

fn kitchen() -> Rules {
  var rules = Rules { residues: ["peanut", "garlic", "smoke", "grease"] }
  rules.kinds["satay"] = leaving("peanut")
  rules.kinds["aioli"] = leaving("garlic", lingers: :for_jobs(2))
  rules.kinds["kipper"] = leaving("smoke", lingers: :for_time(2h))
  rules.kinds["chips"] = leaving("grease", 10)
  rules.kinds["stock"] = Kind { tolerates_others: :unlimited }
  rules.kinds["salad"] = Kind { tolerates: Map.of_pairs([("grease", :up_to(20))]) }
  rules.kinds["meringue"] = Kind {}
  rules.steps = [
    Step { name: "wipe", cost: 1, reduces_to: Map.of_pairs([("grease", 5)]) },
    Step { name: "rinse", cost: 2, reduces_to: Map.of_pairs([("garlic", 0)]) },
    Step { name: "wash", cost: 5, reduces_to: Map.of_pairs([("peanut", 0), ("grease", 0)]) },
  ]

  rules
}

test "no jobs, one job and jobs that don't clash need no steps" {
  jobs = jobs_of(each("", "meringue", "satay", "meringue satay stock"))
  expect step_reasons(kitchen(), jobs) == []
}

test "a plan has a gap before each job, and a total cost" {
  result = plan(kitchen(), jobs_of("satay aioli salad satay salad"))
  expect result.gaps.map(gap => gap.cost()) == [0, 0, 7, 0, 5]
  expect result.cost() == 12
}

test "a residue from several jobs back is removed just before the job that minds it" {
  expect step_reasons(kitchen(), jobs_of("satay stock stock salad salad")) == ["wash 0>3 1/0"]
}

test "a residue needs no step once it has lingered for its number of jobs" {
  expect step_reasons(kitchen(), jobs_of("aioli stock salad")) == ["rinse 0>2 1/0"]
  expect step_reasons(kitchen(), jobs_of("aioli stock stock salad")) == []
}

test "deposits that are each tolerated can add up to too much" {
  expect step_reasons(kitchen(), jobs_of("chips chips salad")) == []
  expect step_reasons(kitchen(), jobs_of("chips chips chips salad")) == ["wipe 2>3 30/20"]
}

test "what a partial cleaning leaves still counts for a stricter job" {
  expect step_reasons(kitchen(), jobs_of("chips chips chips salad meringue"))
    == ["wipe 2>3 30/20", "wash 2>4 5/0"]
}

test "a step also removes residues that it wasn't chosen for" {
  expect step_reasons(kitchen(), jobs_of("chips satay salad meringue")) == ["wash 1>2 1/0"]
}

test "an unremovable residue is reported with its source, unless it fades in time" {
  expect refusal(kitchen(), jobs_of("satay kipper stock salad"))
    == "no step removes enough: smoke is at 1, and salad tolerates 0 (main source: kipper)"
  expect step_reasons(kitchen(), jobs_of("kipper stock stock salad")) == []
}

test "every unremovable residue of a job is reported, even one that a step reduces" {
  var rules = kitchen()
  rules.steps.retain(step => step.name != "wash")
  expect refusal(rules, jobs_of("chips satay meringue"))
    == "no step removes enough: grease is at 10, and meringue tolerates 0 (main source: chips); "
      + "peanut is at 1, and meringue tolerates 0 (main source: satay)"
}

test "a refusal is for the first job that can't start, and counts the cleanings before it" {
  var rules = kitchen()
  rules.steps.retain(step => step.name != "wash")
  expect refusal(rules, jobs_of("chips chips chips salad aioli meringue kipper salad"))
    == "no step removes enough: grease is at 5, and meringue tolerates 0 (main source: chips)"
}

test "mistakes in the input are reported before anything is planned" {
  expect plan(kitchen(), jobs_of("kipper salad soup")) fails :unknown_kind(
    JobRef { position: 2, name: "soup" },
    "soup",
  )
  expect refusal(kitchen(), jobs_of("soup")) == "the job soup has an unknown kind, soup"
  expect refusal(Rules { ..kitchen(), residues: [] }, [])
    == "the kind satay names an unknown residue, peanut"
}

test "a mistake in a step is reported by the step's name, ahead of an unknown kind" {
  var rules = kitchen()
  rules.steps.push(Step { name: "wipe", cost: 1, reduces_to: Map() })
  expect refusal(rules, jobs_of(each("", "soup"))) == "there's more than one step named wipe"
  rules.steps[1].reduces_to["onion"] = 0
  expect refusal(rules, []) == "the step rinse names an unknown residue, onion"
}

test "amounts and costs stay exact when they add up to more than an Int holds" {
  most = Int.max_value()
  var rules = kitchen()
  rules.kinds["chips"] = leaving("grease", most)
  for edit step in rules.steps { step.cost = most }
  result = plan(rules, jobs_of("chips chips aioli meringue satay salad"))
  expect result.gaps[3].steps[1].reasons[0].amount == i128(most) * 2
  expect result.cost() == i128(most) * 3
}

test "each gap says when its job starts, counted from the start of the first gap" {
  var jobs = jobs_of("satay stock salad")
  jobs[0].gap_before = 5m
  jobs[2].gap_before = 10m
  expect plan(kitchen(), jobs).gaps.map(gap => gap.start)
    == [5m, 65m, 135m].map(time => i128(time.micros()))
}
