// Which job is named when several left a residue, through the package's public interface.

import changeover { Amount, Conflict, Deposit, JobRef, Kind, Linger, Rules, Step, plan }
import ./helpers { jobs_of, leaving, refusal, step_reasons }

fn dust(amount: Amount, lingers: Linger = :until_removed) -> Deposit {
  Deposit { residue: "dust", amount, lingers }
}

// Jobs a and b leave dust, c needs it wiped down to 10, and d tolerates none. Returns the job that
// d's conflict names. Each job takes an hour.
fn named_after_wipe(a: List<Deposit>, b: List<Deposit>, jobs_after: Size) -> Text {
  var rules = Rules { residues: ["dust"] }
  rules.kinds["a"] = Kind { leaves: a, tolerates_others: :unlimited }
  rules.kinds["b"] = Kind { leaves: b, tolerates_others: :unlimited }
  rules.kinds["c"] = Kind { tolerates_others: :up_to(10) }
  rules.kinds["d"] = Kind {}
  rules.kinds["idle"] = Kind { tolerates_others: :unlimited }
  rules.steps = [Step { name: "wipe", cost: 1, reduces_to: Map.of_pairs([("dust", 10)]) }]

  // A refusal has to name the same job as a step does.
  if each(true, false) {
    rules.steps.push(Step { name: "wash", cost: 5, reduces_to: Map.of_pairs([("dust", 0)]) })
  }

  jobs = jobs_of("a b c d" + " idle".repeat(jobs_after))
  planned = plan(rules, jobs) catch :unremovable(conflicts) { return conflicts[0].earlier_job.name }
  planned.gaps[3].steps[0].reasons[0].earlier_job.name
}

test "which of two deposits would linger longer has no say in which job is named" {
  pairs: List<(Linger, Linger)> = [
    (:until_removed, :for_jobs(5)),
    (:until_removed, :for_time(5h)),
    (:until_removed, :for_jobs(Int.max_value())),
    (:until_removed, :for_time(Duration.from_seconds(Int.max_value()))),
    (:for_jobs(7), :for_jobs(5)),
    (:for_jobs(Int.max_value()), :for_jobs(Int.max_value() - 2)),
    (:for_time(7h), :for_time(5h)),
    // These two are gone by the same job, since b ends an hour after a.
    (:for_time(5h + 20m), :for_time(4h + 10m)),
  ]

  (longer, shorter) = pairs[each(0..pairs.size)]
  jobs_after = each(0..8)
  expect named_after_wipe([dust(10, longer)], [dust(10, shorter)], jobs_after) == "b"
  expect named_after_wipe([dust(9, longer)], [dust(10, shorter)], jobs_after) == "b"
  expect named_after_wipe([dust(10, shorter)], [dust(9, longer)], jobs_after) == "a"
}

test "a job that a wipe would bring down ties with a later one that leaves just its limit" {
  pairs: List<(Linger, Linger)> = [
    (:until_removed, :until_removed),
    (:for_jobs(6), :for_jobs(5)),
    (:for_time(6h), :for_time(5h)),
  ]

  (first, second) = pairs[each(0..pairs.size)]
  expect named_after_wipe([dust(50, first)], [dust(10, second)], each(0..8)) == "b"
}

test "jobs at the end don't change the name, even if only one of the deposits would reach them" {
  a: List<Deposit> = [dust(10, :for_jobs(4))]
  b: List<Deposit> = [dust(10, :for_time(100h))]
  expect named_after_wipe(a, b, each(0..8)) == "b"
}

test "the order of one job's deposits makes no difference" {
  expect named_after_wipe([dust(3), dust(5)], [dust(4)], 0) == "a"
  expect named_after_wipe([dust(5), dust(3)], [dust(4)], 0) == "a"
}

test "the largest total is named, and not the largest deposit" {
  expect named_after_wipe([dust(4)], [dust(3), dust(3)], 0) == "b"
}

test "a job whose deposit fades in stages is named ahead of one that made no difference" {
  var rules = Rules { residues: ["dust"] }
  rules.kinds["drilling"] = leaving("dust", 11)
  rules.kinds["sanding"] = Kind {
    leaves: List.filled_by(10, stage => dust(10, :for_jobs(stage + 1))),
    tolerates_others: :unlimited,
  }

  rules.kinds["varnish"] = Kind { tolerates_others: :up_to(20) }
  jobs = jobs_of("drilling sanding varnish")
  expect plan(rules, jobs) fails :unremovable([
    Conflict { earlier_job: JobRef { position: 1, .. }, .. },
  ])

  // The sweep is needed without the drilling, and isn't without the sanding.
  rules.steps = [Step { name: "sweep", cost: 1, reduces_to: Map.of_pairs([("dust", 0)]) }]
  expect plan(rules, [jobs[1], jobs[2]]).cost() == 1
  expect plan(rules, [jobs[0], jobs[2]]).cost() == 0
  expect plan(rules, jobs).gaps[2].steps[0].reasons[0].earlier_job.name == "sanding"
}

// Each of the first three kinds leaves peanut and tolerates any amount. The rest leave nothing.
fn peanut_kitchen() -> Rules {
  var rules = Rules { residues: ["peanut"] }
  rules.kinds["satay"] = leaving("peanut", 500)
  rules.kinds["brittle"] = leaving("peanut", 100)
  rules.kinds["cookie"] = leaving("peanut", 12)
  rules.kinds["soup"] = Kind { tolerates_others: :up_to(20) }
  rules.kinds["salad"] = Kind { tolerates_others: :up_to(15) }
  rules.kinds["rice"] = Kind { tolerates_others: :up_to(0) }
  rules.steps = [
    Step { name: "wipe", cost: 1, reduces_to: Map.of_pairs([("peanut", 20)]) },
    Step { name: "wash", cost: 5, reduces_to: Map.of_pairs([("peanut", 0)]) },
  ]

  rules
}

test "a reason doesn't say that one job left what several did" {
  reason = plan(peanut_kitchen(), jobs_of("satay cookie soup")).gaps[2].steps[0].reasons[0]
  expect "{reason}" == "peanut is at 512, and soup tolerates 20 (main source: satay)"
}

test "after a wipe, a wash doesn't name a job that made no difference" {
  rules = peanut_kitchen()
  expect step_reasons(rules, jobs_of("satay cookie soup salad"))
    == ["wipe 0>2 512/20", "wash 0>3 20/15"]
  expect plan(rules, jobs_of("satay cookie soup salad")).cost() == 6

  // The wash is needed without the cookie, and isn't without the satay.
  expect step_reasons(rules, jobs_of("satay soup salad")) == ["wipe 0>1 500/20", "wash 0>2 20/15"]
  expect step_reasons(rules, jobs_of("cookie soup salad")) == []
}

test "after a wipe, a refusal names the same job as a wash would" {
  var rules = peanut_kitchen()
  rules.steps.retain(step => step.name != "wash")
  expect refusal(rules, jobs_of("satay cookie soup salad"))
    == "no step removes enough: peanut is at 20, and salad tolerates 15 (main source: satay)"
}

test "of jobs that a wipe would bring down to the same amount, the latest is named" {
  expect step_reasons(peanut_kitchen(), jobs_of("satay brittle soup salad"))
    == ["wipe 0>2 600/20", "wash 1>3 20/15"]
}

test "a job isn't named once its deposit has faded" {
  var rules = peanut_kitchen()
  rules.kinds["satay"] = leaving("peanut", 500, :for_jobs(3))
  jobs = jobs_of("satay cookie soup soup rice", duration: each(0m, 1h))
  expect step_reasons(rules, jobs) == ["wipe 0>2 512/20", "wash 1>4 12/0"]
}

test "a job from before a wipe is named ahead of later ones that each leave less" {
  expect step_reasons(peanut_kitchen(), jobs_of("satay soup cookie cookie cookie salad"))
    == ["wipe 0>1 500/20", "wash 0>5 56/15"]
}

test "a job from before a wash isn't named again" {
  expect step_reasons(peanut_kitchen(), jobs_of("satay salad cookie cookie salad"))
    == ["wash 0>1 500/15", "wash 3>4 24/15"]
}

test "a large deposit is named even if small ones could make up most of what a wipe leaves" {
  var rules = peanut_kitchen()
  rules.steps[0].reduces_to["peanut"] = 10
  rules.kinds["large"] = leaving("peanut", 1_000)
  rules.kinds["small"] = leaving("peanut", 4)
  rules.kinds["ten"] = Kind { tolerates_others: :up_to(10) }
  rules.kinds["nine"] = Kind { tolerates_others: :up_to(9) }
  expect step_reasons(rules, jobs_of("large small small ten nine"))
    == ["wipe 0>3 1008/10", "wash 0>4 10/9"]
}
