// The claims would all hold with a bound of 0, and the search would then take far too long.
test "the lower bound charges for each need that its steps can still pay for" {
  expect lower_bound([3, 4, 9], [[0, 2], [1, 2]]) == 7
  expect lower_bound([3, 4, 6], [[0, 2], [1, 2]]) == 6
  expect lower_bound([5, 5], [[0, 1], [0], [1]]) == 10
}
