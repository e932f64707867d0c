test "steps that are ruled out leave every need, even if it has no others" {
  expect narrowed([[0, 1, 2], [1], [3]], [2, 1]) == [[0], [], [3]]
}

// The claims would all hold with a bound of 0, and the search would then take far too long.
test "the lower bound charges for each need that its steps can still pay for" {
  expect lower_bound([3, 4, 9], [[0, 2], [1, 2]]) == 7
  expect lower_bound([3, 4, 6], [[0, 2], [1, 2]]) == 6
  expect lower_bound([5, 5], [[0, 1], [0], [1]]) == 10
}
