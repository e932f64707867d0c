// What a gap's steps have to do, and the ways to bound and divide that problem that both searches
// use. cover.stet looks for the cheapest steps, and tradeoffs.stet also weighs their time.

// The positions of some steps, any one of which would be enough.
pub type Need = List<Size>

// Takes some steps out of every need. A need that has no others is left empty, and can't be met.
pub inline fn narrowed(needs: [Need], ruled_out: [Size]) -> List<Need> {
  claim are_narrowed(needs, ruled_out, result)
  claim every count: Size {
    if are_well_formed(needs, count) {
      result.all(need => need.is_empty() or is_well_formed(need, count))
    }
  }

  claim every step in ruled_out {
    if is_in_some_need(step, needs) { 0 <= total_size(result) < total_size(needs) }
  }

  needs.map(need => need.filter(step => not ruled_out.has(step)))
}

// No cover weighs less than this. Each need in turn is charged the highest fee that all of its
// steps can still pay out of their weights, and a cover has to pay for every need at least once.
pub fn lower_bound(weights: [i128], needs: [Need]) -> i128 {
  proved require are_well_formed(needs, weights.size), weights.all(weight => weight >= 0)
  proved require weights.sum() < i128.max_value()
  claim never panics
  claim result >= 0 and none_lighter(result, weights, needs)

  var unspent = copy weights, bound: i128 = 0

  // Needs with few steps go first, since they leave the most for the others.
  for need in needs.sorted_by(need => need.size) {
    invariant unspent.size == weights.size and bound + unspent.sum() <= weights.sum()
    invariant every rival: [Size] {
      if covers(rival, needs) {
        bound + weight_of(unspent, rival) <= weight_of(weights, rival)
      }
    }

    bound += charge(edit unspent, need)
  }

  bound
}

// Takes from each of the need's steps the most that all of them can pay, and returns that fee.
fn charge(edit unspent: [i128], need: Need) -> i128 {
  proved require is_well_formed(need, unspent.size), unspent.all(weight => weight >= 0)
  claim result >= 0 and unspent.all(weight => weight >= 0)
  claim is_charged(old unspent, unspent, need, result)
  claim 0 <= unspent.sum() <= (old unspent).sum() - result

  var fee = unspent[need[0]]
  for step in need { fee = min(fee, unspent[step]) }
  for step in need { unspent[step] -= fee }

  // Without this step, it takes a long search to show that nothing is overdrawn.
  prove is_charged(old unspent, unspent, need, fee)
  fee
}

// Divides the needs into two parts that share no step. The second is empty if they're all linked.
pub fn split_in_two(step_count: Size, needs: [Need]) -> (List<Need>, List<Need>) {
  proved require are_well_formed(needs, step_count), needs.size > 0
  claim terminates
  claim never panics
  claim is_permutation(result.0 + result.1, needs) and result.0.size > 0
  claim are_well_formed(result.0, step_count) and are_well_formed(result.1, step_count)
  claim share_no_step(result.0, result.1)

  group_of = number_groups(step_count, needs)
  groups = needs.map(need => group_of[need[0]])
  (some(lowest), some(highest)) = (groups.min(), groups.max()) else panic("there's a need")

  // Each level of the search holds a copy of its needs. Halving the range of groups keeps the
  // levels few, where taking off one group at a time would need memory with the square of their
  // number.
  middle = (lowest + highest) / 2
  (
    needs.filter(need => group_of[need[0]] <= middle),
    needs.filter(need => group_of[need[0]] > middle),
  )
}

// Returns each step's group, which is the first step that a chain of needs links it to.
fn number_groups(step_count: Size, needs: [Need]) -> List<Size> {
  proved require are_well_formed(needs, step_count)
  claim terminates
  claim never panics
  claim result.size == step_count and not needs.any(need => spans_groups(need, result))

  var group_of = List.filled_by(step_count, step => Size(step))
  while needs.any(need => spans_groups(need, group_of)) {
    decreases group_of.sum()

    spec before = group_of
    for at, need in needs {
      invariant group_of.sum() < before.sum()
        or (group_of == before and not needs[..at].any(done => spans_groups(done, before)))

      if spans_groups(need, group_of) { link(need, edit group_of) }
    }
  }

  group_of
}

fn spans_groups(need: Need, group_of: [Size]) -> Bool {
  proved require is_well_formed(need, group_of.size)
  claim never panics

  need.any(step => group_of[step] != group_of[need[0]])
}

// Moves all of the need's steps into the lowest of their groups.
fn link(need: Need, edit group_of: [Size]) {
  proved require is_well_formed(need, group_of.size), spans_groups(need, group_of)
  claim group_of.sum() < (old group_of).sum()

  var lowest = group_of[need[0]]
  for step in need { lowest = min(lowest, group_of[step]) }

  for at, step in need {
    invariant need.all(other => lowest <= group_of[other])
    invariant group_of.sum() < (old group_of).sum()
      or (group_of == old group_of and need[..at].all(done => group_of[done] == lowest))

    group_of[step] = lowest
  }
}

// The claims above are written in terms of these definitions.

pub spec fn are_well_formed(needs: [Need], step_count: Int) -> Bool {
  every need in needs { is_well_formed(need, step_count) }
}

pub spec fn is_well_formed(need: [Size], step_count: Int) -> Bool {
  need.size > 0 and every i, step in need {
    step < step_count and every j in 0..i { need[j] < step }
  }
}

pub spec fn covers(steps: [Size], needs: [Need]) -> Bool {
  every need in needs {
    any step in steps { need.has(step) }
  }
}

pub spec fn is_in_some_need(step: Size, needs: [Need]) -> Bool {
  any need in needs { need.has(step) }
}

pub spec fn has_any(steps: [Size], wanted: [Size]) -> Bool {
  any step in steps { wanted.has(step) }
}

// A cover of the rest covers the needs, and the reverse holds if it has no step that's ruled out.
pub spec fn are_narrowed(needs: [Need], ruled_out: [Size], rest: [Need]) -> Bool {
  every steps: [Size] {
    if has_any(steps, ruled_out) {
      covers(steps, needs) or not covers(steps, rest)
    } else {
      covers(steps, needs) == covers(steps, rest)
    }
  }
}

pub spec fn weight_of(weights: [i128], steps: [Size]) -> Int {
  steps.sum(step => weights.get(step) else 0)
}

pub spec fn none_lighter(bound: Int, weights: [i128], needs: [Need]) -> Bool {
  every rival: [Size] {
    if covers(rival, needs) { weight_of(weights, rival) >= bound }
  }
}

pub spec fn share_no_step(group: [Need], rest: [Need]) -> Bool {
  every need in group {
    every other in rest {
      every step in need { not other.has(step) }
    }
  }
}

spec fn is_charged(before: [i128], after: [i128], steps: [Size], fee: Int) -> Bool {
  after.size == before.size and every step, weight in before {
    after[step] == if steps.has(step) { weight - fee } else { weight }
  }
}

pub spec fn total_size(needs: [Need]) -> Int { needs.sum(need => need.size) }
