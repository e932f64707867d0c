// Steps that take time and jobs that wait, through the package's public interface.

import changeover {
  Amount, Conflict, Cost, DelayPrice, Deposit, Job, Kind, Micros, Rules, Span, Step, plan,
}
import ./helpers { jobs_of, leaving, refusal }

fn step(name: Str, cost: Cost, duration: Span, residue: Str, left: Amount = 0) -> Step {
  Step { name, cost, duration, reduces_to: Map.of_pairs([(residue, left)]) }
}

const flush = step("flush", 15, 20m, "pigment")
const jet = step("jet", 18, 5m, "pigment")
const fan = step("fan", 50, 10m, "vapor")

fn paint_line(take steps: List<Step> = [flush, fan], vapor_lingers: Span = 120m) -> Rules {
  var rules = Rules { residues: ["pigment", "vapor"], steps }
  rules.delay_price = DelayPrice { cost: 1, period: 1m }
  rules.kinds["red"] = leaving("pigment", 900)
  rules.kinds["lacquer"] = leaving("vapor", 80, :for_time(vapor_lingers))
  rules.kinds["tar"] = leaving("vapor", 30)
  rules.kinds["glue"] = leaving("vapor", 15, :for_jobs(2))
  rules.kinds["white"] = Kind { tolerates_others: :up_to(5) }
  rules.kinds["gray"] = Kind { tolerates_others: :up_to(20) }
  rules.kinds["cream"] = Kind {
    tolerates: Map.of_pairs([("pigment", :up_to(5))]),
    tolerates_others: :unlimited,
  }

  rules
}

fn minutes(time: Micros) -> i128 {
  expect time % 1m.micros() == 0
  time / 1m.micros()
}

// Gives the last gap's steps and its times in minutes, and the cost of the whole plan.
fn outline(rules: Rules, jobs: [Job]) -> Text {
  planned = plan(rules, jobs)
  gap = planned.gaps[jobs.size - 1]
  "[{gap.steps.map(chosen => chosen.name).join(" ")}] delay {minutes(gap.delay)},"
    + " wait {minutes(gap.wait)}, start {minutes(gap.start)}, cost {planned.cost()}"
}

fn sentences(conflicts: [Conflict]) -> List<Text> { conflicts.map(conflict => "{conflict}") }

test "a step that doesn't fit delays its job, unless a quicker one costs less in all" {
  expect outline(paint_line(), jobs_of("red white", 15m))
    == "[flush] delay 5, wait 0, start 80, cost 20"
  with_jet = paint_line([flush, fan, jet])
  expect outline(with_jet, jobs_of("red white", 15m)) == "[jet] delay 0, wait 0, start 75, cost 18"
  expect outline(with_jet, jobs_of("red white", 20m))
    == "[flush] delay 0, wait 0, start 80, cost 15"
}

test "a job waits if that's cheaper than a step, and says why" {
  jobs = jobs_of("lacquer white", 80m)
  expect outline(paint_line(), jobs) == "[] delay 40, wait 40, start 180, cost 40"
  gap = plan(paint_line(), jobs).gaps[1]
  expect (gap.delay_cost(), gap.cost()) == (40, 40)
  expect sentences(gap.wait_reasons)
    == ["vapor is at 80, and white tolerates 5 (main source: lacquer)"]
}

test "a step that needs no delay beats a wait that costs the same" {
  expect outline(paint_line(), jobs_of("lacquer white", 70m))
    == "[fan] delay 0, wait 0, start 130, cost 50"
}

test "a period that's begun is charged in full, but the wait isn't rounded" {
  rules = Rules { ..paint_line(), delay_price: DelayPrice { cost: 10, period: 15m } }
  expect outline(rules, jobs_of("lacquer white", 104m))
    == "[] delay 16, wait 16, start 180, cost 20"
}

test "steps are done one after another" {
  expect outline(paint_line(), jobs_of("red lacquer white"))
    == "[flush fan] delay 30, wait 0, start 150, cost 95"
}

test "a step and a wait in one gap each have their own reasons" {
  jobs = jobs_of("red lacquer white")
  expect outline(paint_line([flush]), jobs) == "[flush] delay 120, wait 100, start 240, cost 135"
  gap = plan(paint_line([flush]), jobs).gaps[2]
  expect (gap.delay_cost(), gap.cost()) == (120, 135)
  expect sentences(gap.steps[0].reasons)
    == ["pigment is at 900, and white tolerates 5 (main source: red)"]
  expect sentences(gap.wait_reasons)
    == ["vapor is at 80, and white tolerates 5 (main source: lacquer)"]
}

test "a residue that fades during a step needs no step or wait of its own" {
  rules = paint_line(vapor_lingers: 20m)
  jobs = jobs_of("red lacquer white")
  expect outline(rules, jobs) == "[flush] delay 20, wait 0, start 140, cost 35"
  expect plan(rules, jobs).gaps[2].wait_reasons == []
}

test "a delay moves the later jobs, and helps residues fade for them" {
  jobs = jobs_of("lacquer red cream white", duration: 50m)
  expect outline(paint_line(), jobs) == "[] delay 0, wait 0, start 170, cost 35"
  expect plan(paint_line(), jobs).gaps.map(gap => (minutes(gap.delay), minutes(gap.start)))
    == [(0, 0), (0, 50), (20, 120), (0, 170)]
}

test "a refusal names the job that no wait would get out of the way" {
  jobs = jobs_of("tar lacquer white")
  expect refusal(paint_line([]), jobs)
    == "no step or wait removes enough: vapor is at 30, and white tolerates 5 (main source: tar)"
  expect refusal(Rules { ..paint_line([]), delay_price: none }, jobs)
    == "no step removes enough: vapor is at 110, and white tolerates 5 (main source: lacquer)"
}

test "a partial cleaning isn't taken to have left only what can be waited out" {
  var rules = paint_line([step("airing", 1, 0m, "vapor", 20)], 600m)
  jobs = jobs_of("lacquer glue gray white")
  expect refusal(rules, jobs)
    == "no step or wait removes enough: vapor is at 15, and white tolerates 5 (main source: glue)"

  rules.kinds["white"] = Kind { tolerates_others: :up_to(15) }
  expect outline(rules, jobs) == "[] delay 480, wait 480, start 660, cost 481"
  gaps = plan(rules, jobs).gaps
  expect gaps[2].steps.map(chosen => chosen.name) == ["airing"]
  expect sentences(gaps[3].wait_reasons)
    == ["vapor is at 20, and white tolerates 15 (main source: lacquer)"]
}

test "a step that takes time with no price, and a period of zero, are mistakes even with no jobs" {
  expect refusal(Rules { ..paint_line([flush]), delay_price: none }, [])
    == "the step flush takes time, but there's no price for delay"
  expect refusal(Rules { ..paint_line(), delay_price: DelayPrice { cost: 1, period: 0m } }, [])
    == "the price for delay has a period of zero"
}

test "a wait's reasons are for the end of the steps, and a step's are for the real start" {
  var rules = paint_line([flush])
  rules.kinds["mist"] = Kind {
    leaves: [
      Deposit { residue: "vapor", amount: 500, lingers: :for_time(10m) },
      Deposit { residue: "pigment", amount: 5_000, lingers: :for_time(30m) },
    ],
    tolerates_others: :unlimited,
  }

  gap = plan(rules, jobs_of("red lacquer mist white")).gaps[3]
  expect sentences(gap.wait_reasons)
    == ["vapor is at 80, and white tolerates 5 (main source: lacquer)"]
  expect sentences(gap.steps[0].reasons)
    == ["pigment is at 900, and white tolerates 5 (main source: red)"]
}

test "a job waits no longer than it has to, even if delay is free" {
  rules = Rules { ..paint_line(), delay_price: DelayPrice { cost: 0, period: 1m } }
  expect outline(rules, jobs_of("lacquer white")) == "[] delay 120, wait 120, start 180, cost 0"
}

test "delays and their costs stay exact when they're more than a Duration or an Int holds" {
  longest = Duration.from_seconds(Int.max_value())
  var rules = paint_line([step("soak", 0, longest, "pigment"), step("bake", 0, longest, "vapor")])
  rules.delay_price = DelayPrice { cost: Int.max_value(), period: 1us }
  planned = plan(rules, jobs_of("red tar white", duration: longest))
  unit = i128(longest.micros())
  expect (planned.gaps[2].delay, planned.gaps[2].start) == (unit * 2, unit * 4)
  expect planned.cost() == unit * 2 * Int.max_value()
}

fn booked_line(take steps: List<Step> = [flush], block: Span = 15m) -> Rules {
  Rules { ..paint_line(steps), delay_block: block }
}

test "a delay is rounded up to whole blocks, and a wait that only fills one out has no reasons" {
  jobs = jobs_of("red white")
  expect outline(booked_line(), jobs) == "[flush] delay 30, wait 10, start 90, cost 45"
  expect plan(booked_line(), jobs).gaps[1].wait_reasons == []
  expect outline(booked_line(block: 0m), jobs) == "[flush] delay 20, wait 0, start 80, cost 35"
}

test "a delay that's already whole, including none, stays as it is" {
  expect outline(booked_line(), jobs_of("red white", 5m))
    == "[flush] delay 15, wait 0, start 80, cost 30"
  expect outline(booked_line(), jobs_of("red white", 22m))
    == "[flush] delay 0, wait 0, start 82, cost 15"
}

test "it's the delay that's rounded, and not the start time" {
  expect outline(booked_line(), jobs_of("red white", 7m))
    == "[flush] delay 15, wait 2, start 82, cost 30"
}

test "a wait for a residue is rounded too, and a block needn't match the price's period" {
  jobs = jobs_of("lacquer white", 80m)
  expect outline(booked_line(), jobs) == "[] delay 45, wait 45, start 185, cost 45"
  expect sentences(plan(booked_line(), jobs).gaps[1].wait_reasons)
    == ["vapor is at 80, and white tolerates 5 (main source: lacquer)"]

  rules = Rules { ..booked_line(), delay_price: DelayPrice { cost: 10, period: 20m } }
  expect outline(rules, jobs) == "[] delay 45, wait 45, start 185, cost 30"
}

test "the rounded delay moves the later jobs, and helps residues fade for them" {
  jobs = jobs_of("lacquer red cream white", duration: 45m)
  expect outline(booked_line(), jobs) == "[] delay 0, wait 0, start 165, cost 45"
  gap = plan(booked_line(), jobs).gaps[2]
  expect gap.steps.map(chosen => chosen.name) == ["flush"]
  expect (minutes(gap.delay), minutes(gap.start)) == (30, 120)
}

test "with no price, a block has no effect and isn't a mistake" {
  rules = Rules { ..booked_line([]), delay_price: none }
  expect refusal(rules, jobs_of("lacquer white", 80m))
    == "no step removes enough: vapor is at 80, and white tolerates 5 (main source: lacquer)"
  expect outline(rules, jobs_of("lacquer white", 127m)) == "[] delay 0, wait 0, start 187, cost 0"
}

test "a quick step or a wait is only chosen if it's cheaper once the delay is rounded" {
  jobs = jobs_of("red white", 19m)
  expect outline(booked_line([flush, jet], 0m), jobs)
    == "[flush] delay 1, wait 0, start 80, cost 16"
  expect outline(booked_line([flush, jet]), jobs) == "[jet] delay 0, wait 0, start 79, cost 18"

  airing = jobs_of("lacquer white", 74m)
  expect outline(booked_line([fan], 0m), airing) == "[] delay 46, wait 46, start 180, cost 46"
  expect outline(booked_line([fan]), airing) == "[fan] delay 0, wait 0, start 134, cost 50"
}

test "a slow, cheap step is chosen if it fits in the block that a quick one would begin" {
  jobs = jobs_of("red white")
  expect outline(booked_line([flush, jet], 0m), jobs) == "[jet] delay 5, wait 0, start 65, cost 23"
  expect outline(booked_line([flush, jet], 30m), jobs)
    == "[flush] delay 30, wait 10, start 90, cost 45"
}

test "a residue that fades in the time that rounding adds needs no step, and is the wait's reason" {
  var rules = paint_line([flush, step("blow", 1, 0m, "vapor")], 25m)
  jobs = jobs_of("red lacquer white")
  expect outline(rules, jobs) == "[flush blow] delay 20, wait 0, start 140, cost 36"

  rules.delay_block = 15m
  expect outline(rules, jobs) == "[flush] delay 30, wait 10, start 150, cost 45"
  expect sentences(plan(rules, jobs).gaps[2].wait_reasons)
    == ["vapor is at 80, and white tolerates 5 (main source: lacquer)"]
}

test "the longest blocks stay exact" {
  longest = Duration.from_seconds(Int.max_value())
  gaps = plan(booked_line(block: longest), jobs_of("red white red white", duration: 0m)).gaps
  unit = i128(longest.micros())
  expect gaps.map(gap => (gap.delay, gap.start))
    == [(0, 0), (unit, unit), (0, unit), (unit, unit * 2)]
}
