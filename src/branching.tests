import random

// Each two neighbors share a step, and so does each three.
fn pipe(count: Int) -> List<Need> {
  List.filled_by(count, section => {
    var need = List<Size>()
    for first in max(0, section - 2)..=section {
      if first + 1 >= section and first + 2 <= count { need.push(first * 2) }
      if first + 3 <= count { need.push(first * 2 + 1) }
    }

    need
  })
}

test "a pipe is lined up from one end, without its repeats" {
  var rng = random.new(each(0..10)), needs = pipe(20) + pipe(20)
  rng.shuffle(edit needs)
  expect in_line(40, needs) == pipe(20)
}
