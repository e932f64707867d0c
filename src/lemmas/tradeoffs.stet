// Why the search for tradeoffs never misses one that could match its goal.

part of tradeoffs

spec fn are_best_of(kept: [Selection], all: [Selection]) -> Bool {
  kept.all(selection => all.has(selection)) and every other in all {
    has_as_good(kept, other.effort.cost, other.steps.size, other.effort.time)
  }
}

// Each of the seconds meets the needs, together with the first.
spec fn Menu.all_complete(self, first: Selection, seconds: [Selection], needs: [Need]) -> Bool {
  @has_tallied(first) and every second in seconds {
    @has_tallied(second) and covers(first.steps + second.steps, needs)
  }
}

spec fn has_each_pair(found: [Selection], first: Selection, seconds: [Selection]) -> Bool {
  every second in seconds {
    has_as_good(
      found,
      first.effort.cost + second.effort.cost,
      first.steps.size + second.steps.size,
      first.effort.time + second.effort.time,
    )
  }
}

// Like `misses_none`, but only for rivals that have one of the steps that have been tried.
spec fn Menu.misses_none_with(
  self,
  tried: [Size],
  found: [Selection],
  needs: [Need],
  spent: Effort,
  goal: Goal,
) -> Bool {
  every rival: [Size] {
    if covers(rival, needs) and @is_of_use(rival, spent, goal) and has_any(rival, tried) {
      has_as_good(found, weight_of(@costs, rival), rival.size, weight_of(@times, rival))
    }
  }
}

// The same for the rivals that have none of them.
spec fn Menu.misses_none_without(
  self,
  tried: [Size],
  found: [Selection],
  needs: [Need],
  spent: Effort,
  goal: Goal,
) -> Bool {
  every rival: [Size] {
    if covers(rival, needs) and @is_of_use(rival, spent, goal) and not has_any(rival, tried) {
      has_as_good(found, weight_of(@costs, rival), rival.size, weight_of(@times, rival))
    }
  }
}

spec fn are_left_after(needs: [Need], step: Size, ruled_out: [Size], rest: [Need]) -> Bool {
  (every others: [Size] {
    if covers(others, rest) { covers([step] + others, needs) }
  })
    and every rival: [Size] {
      if covers(rival, needs) and not has_any(rival, ruled_out) { covers(rival, rest) }
    }
    and rest.all(need => not need.has(step))
}

// A cover with one step for each need, which shows that a lower bound can't be any larger.
spec fn first_of_each(menu: Menu, needs: [Need]) -> [Size] {
  require are_well_formed(needs, menu.costs.size)
  claim covers(result, needs)
  claim weight_of(menu.costs, result) <= needs.size * step_limit
  claim weight_of(menu.times, result) <= needs.size * step_limit

  last = needs.last() else return []
  first_of_each(menu, needs[..needs.size - 1]) + [last[0]]
}

proof fn none_is_of_use(menu: Menu, needs: [Need], spent: Effort, least: Effort, goal: Goal) {
  require none_lighter(least.cost, menu.costs, needs), none_lighter(least.time, menu.times, needs)
  require not goal.is_matched_by(spent.cost + least.cost, spent.time + least.time)
  claim menu.misses_none([], needs, spent, goal)
}

proof fn less_matches_too(
  menu: Menu,
  rival: [Size],
  spent: Effort,
  goal: Goal,
  cost: Int,
  time: Int,
) {
  require cost <= weight_of(menu.costs, rival), time <= weight_of(menu.times, rival)
  claim if menu.is_of_use(rival, spent, goal) {
    goal.is_matched_by(spent.cost + cost, spent.time + time)
  }
}

proof fn pairs_cover_both(
  menu: Menu,
  needs: [Need],
  lower: [Need],
  upper: [Need],
  firsts: [Selection],
  seconds: [Selection],
) {
  require is_permutation(lower + upper, needs)
  require menu.are_covers(firsts, lower), menu.are_covers(seconds, upper)
  claim firsts.all(first => menu.all_complete(first, seconds, needs))
}

// A rival divides into the steps that serve each part, and each half has its match.
proof fn parts_miss_none(
  menu: Menu,
  needs: [Need],
  lower: [Need],
  upper: [Need],
  for_lower: Effort,
  for_upper: Effort,
  firsts: [Selection],
  seconds: [Selection],
  found: [Selection],
  spent: Effort,
  goal: Goal,
) {
  require is_permutation(lower + upper, needs), share_no_step(lower, upper)
  require spent.is_within(max_size), for_lower.is_within(max_size), for_upper.is_within(max_size)
  require none_lighter(for_lower.cost, menu.costs, lower),
    none_lighter(for_lower.time, menu.times, lower)
  require none_lighter(for_upper.cost, menu.costs, upper),
    none_lighter(for_upper.time, menu.times, upper)
  require menu.misses_none(firsts, lower, spent.plus(for_upper), goal)
  require firsts.size == 0 or menu.misses_none(seconds, upper, spent.plus(for_lower), goal)
  require firsts.all(first => has_each_pair(found, first, seconds))
  claim menu.misses_none(found, needs, spent, goal)

  prove every rival: [Size] {
    if covers(rival, needs) and menu.is_of_use(rival, spent, goal) {
      has_as_good(found, weight_of(menu.costs, rival), rival.size, weight_of(menu.times, rival))
    }
  } by {
    inside = rival.filter(step => lower.any(need => need.has(step)))
    outside = rival.filter(step => not lower.any(need => need.has(step)))
    rival_divides(menu, needs, lower, upper, rival, inside, outside)
    less_matches_too(
      menu,
      rival,
      spent,
      goal,
      for_upper.cost + weight_of(menu.costs, inside),
      for_upper.time + weight_of(menu.times, inside),
    )
    less_matches_too(
      menu,
      rival,
      spent,
      goal,
      for_lower.cost + weight_of(menu.costs, outside),
      for_lower.time + weight_of(menu.times, outside),
    )
    prove has_as_good(
      firsts,
      weight_of(menu.costs, inside),
      inside.size,
      weight_of(menu.times, inside),
    )
    prove has_as_good(
      seconds,
      weight_of(menu.costs, outside),
      outside.size,
      weight_of(menu.times, outside),
    )
  }
}

proof fn rival_divides(
  menu: Menu,
  needs: [Need],
  lower: [Need],
  upper: [Need],
  rival: [Size],
  inside: [Size],
  outside: [Size],
) {
  require is_permutation(lower + upper, needs), share_no_step(lower, upper), covers(rival, needs)
  require inside == rival.filter(step => lower.any(need => need.has(step)))
  require outside == rival.filter(step => not lower.any(need => need.has(step)))
  claim covers(inside, lower) and covers(outside, upper)
  claim rival.size == inside.size + outside.size
  claim weight_of(menu.costs, rival)
    == weight_of(menu.costs, inside) + weight_of(menu.costs, outside)
  claim weight_of(menu.times, rival)
    == weight_of(menu.times, inside) + weight_of(menu.times, outside)
}

// Without the step, a rival meets the needs that are left, so it has its match among the others.
proof fn branch_misses_none(
  menu: Menu,
  needs: [Need],
  tried: [Size],
  at: Int,
  rest: [Need],
  taken: Selection,
  others: [Selection],
  before: [Selection],
  found: [Selection],
  spent: Effort,
  goal: Goal,
) {
  require 0 <= at < tried.size, are_left_after(needs, tried[at], tried[..at], rest)
  require taken.steps == [tried[at]], menu.has_tallied(taken), spent.is_within(max_size)
  require rest.any(left => left.is_empty())
    or menu.misses_none(others, rest, spent.plus(taken.effort), goal)
  require menu.misses_none_with(tried[..at], before, needs, spent, goal)
  require before.is_prefix_of(found), has_each_pair(found, taken, others)
  claim menu.misses_none_with(tried[..at + 1], found, needs, spent, goal)

  prove every rival: [Size] {
    if covers(rival, needs)
        and menu.is_of_use(rival, spent, goal)
        and has_any(rival, tried[..at + 1]) {
      has_as_good(found, weight_of(menu.costs, rival), rival.size, weight_of(menu.times, rival))
    }
  } by {
    if not has_any(rival, tried[..at]) and rival.find(tried[at]) is some(place) {
      without = rival.without(place)
      prove covers(without, rest)
      prove has_as_good(
        others,
        weight_of(menu.costs, without),
        without.size,
        weight_of(menu.times, without),
      )
    }
  }
}
