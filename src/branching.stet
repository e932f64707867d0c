// Picks the steps that the searches decide on first. They'd find the best cost with any, but their
// work multiplies for as long as needs stay linked, so the aim is to part them soon.

import ./needs { Need, are_well_formed, covers, is_in_some_need }

// Fewer needs than this aren't worth ordering or cutting.
const many_needs = 8

// Needs in an order where those that share steps are near each other. Along a pipe or a chain,
// that's from one end to the other. `bridges` only finds a place to cut needs that are in such an
// order, so both searches take this type and not a plain list.
pub type OrderedNeeds { pub readonly list: List<Need> }

pub fn OrderedNeeds.new(step_count: Size, take needs: List<Need>) -> OrderedNeeds {
  proved require are_well_formed(needs, step_count)
  claim terminates
  claim never panics
  claim are_well_formed(result.list, step_count)
  claim every steps: [Size] { covers(steps, result.list) == covers(steps, old needs) }

  if needs.size < many_needs { return OrderedNeeds { list: needs } }

  // Repeats add nothing, and the work below grows with the square of the needs.
  needs.sort()
  needs.dedup()

  // The next need is the one with the fewest new steps, less those that the list already has.
  var list = List<Need>(), is_seen = List.filled(step_count, false)
  while needs.find_min_by(need => need.size - 2 * need.count(step => is_seen[step])) is some(at) {
    invariant is_seen.size == step_count
    invariant are_well_formed(needs, step_count) and are_well_formed(list, step_count)
    invariant every steps: [Size] {
      (covers(steps, list) and covers(steps, needs)) == covers(steps, old needs)
    }

    next = needs.remove(at)
    for step in next { is_seen[step] = true }
    list.push(next)
  }

  OrderedNeeds { list }
}

// Returns one step, which the search in cover.stet tries both with and without. It's the broadest
// bridge, or the most useful step if the needs can't be cut.
pub fn bridge_or_most_useful_step(weights: [i128], needs: [Need]) -> Size {
  proved require are_well_formed(needs, weights.size), needs.size > 0
  claim never panics
  claim is_in_some_need(result, needs)

  bridges(weights.size, needs).first() else most_useful_step(weights, needs)
}

// Returns steps that the search in tradeoffs.stet takes in turn, each without those before it.
// They're all the bridges, or the steps of the shortest need if the needs can't be cut.
pub fn bridges_or_shortest_need(step_count: Size, needs: [Need]) -> List<Size> {
  proved require are_well_formed(needs, step_count), needs.size > 0
  claim never panics
  claim result.size > 0 and result.all(step => is_in_some_need(step, needs))

  found = bridges(step_count, needs)
  if not found.is_empty() { return found }
  shortest = needs.min_by(need => need.size) else panic("there's a need")
  broadest_first(shortest, step_count, needs)
}

// Returns the steps that link the two halves of the needs, or none if that isn't worth cutting.
// Once they're decided, each half is solved apart, so the work on a pipe grows with a power of its
// length and not exponentially.
fn bridges(step_count: Size, needs: [Need]) -> List<Size> {
  proved require are_well_formed(needs, step_count)
  claim never panics
  claim result.all(step => is_in_some_need(step, needs))

  if needs.size < many_needs { return [] }
  middle = needs.size / 2
  var is_behind = List.filled(step_count, false), found = List<Size>()
  for need in needs[..middle] {
    for step in need { is_behind[step] = true }
  }

  for need in needs[middle..] {
    for step in need {
      if replace(edit is_behind[step], false) { found.push(step) }
    }

    // Along a pipe, the middle need has every bridge. If there are more, the needs are tangled, and
    // it's usually quicker to decide on other steps.
    if found.size > needs[middle].size { return [] }
  }

  broadest_first(found, step_count, needs)
}

// Returns the step that meets the most needs. A tie goes to the lightest, and then to the first.
fn most_useful_step(weights: [i128], needs: [Need]) -> Size {
  proved require are_well_formed(needs, weights.size), needs.size > 0
  claim never panics
  claim is_in_some_need(result, needs)

  needs_met = count_needs_met(weights.size, needs)
  var best = needs[0][0]
  for need in needs {
    for step in need {
      if (-needs_met[step], weights[step], step) < (-needs_met[best], weights[best], best) {
        best = step
      }
    }
  }

  best
}

// Puts the steps that meet the most needs first, since they link the most until they're ruled out.
fn broadest_first(steps: [Size], step_count: Size, needs: [Need]) -> List<Size> {
  proved require are_well_formed(needs, step_count), steps.all(step => step < step_count)
  claim never panics
  claim result.size == steps.size and result.all(step => steps.has(step))

  needs_met = count_needs_met(step_count, needs)
  steps.map(step => (-needs_met[step], step)).sorted().map(((_, step)) => step)
}

fn count_needs_met(step_count: Size, needs: [Need]) -> List<Int> {
  proved require are_well_formed(needs, step_count)
  claim never panics
  claim result.size == step_count and result.all(count => count >= 0)

  var needs_met = List.filled(step_count, 0)
  for done, need in needs {
    for at, step in need {
      invariant every other, count in needs_met { 0 <= count <= done + Int(need[..at].has(other)) }

      needs_met[step] += 1
    }
  }

  needs_met
}
