import random

// Each two neighbors share a step, and so does each three.
fn pipe(count: Int) -> List<Need> {
  List.filled_by(count, section => {
    var need = List<Size>()
    for first in max(0, section - 2)..=section {
      if first + 1 >= section and first + 2 <= count { need.push(first * 2) }
      if first + 3 <= count { need.push(first * 2 + 1) }
    }

    need
  })
}

test "a pipe is put in order from one end, without its repeats" {
  var rng = random.new(each(0..10)), needs = pipe(20) + pipe(20)
  rng.shuffle(edit needs)
  expect OrderedNeeds(40, needs).list == pipe(20)
}

test "a long pipe is cut in the middle, broadest step first" {
  // Those steps clean sections 8 to 10, 9 to 11, and 9 and 10.
  expect bridges_or_shortest_need(40, pipe(20)) == [17, 19, 18]
  expect bridge_or_most_useful_step(List.filled(40, i128(1)), pipe(20)) == 17
}

test "a short pipe is begun at an end" { expect bridges_or_shortest_need(12, pipe(6)) == [1, 0] }

test "tangled needs aren't cut" {
  // Each two of ten needs share a step.
  var needs = List.filled(10, List<Size>())
  for second in 0..10 {
    for first in 0..second {
      needs[first].push(second * 10 + first)
      needs[second].push(second * 10 + first)
    }
  }

  expect bridges_or_shortest_need(100, needs) == needs[0]
}
