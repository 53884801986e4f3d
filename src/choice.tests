expect count_separated([]) == 0
expect count_separated([:yes, :yes, :yes]) == 0
expect count_separated([:yes, :no, :yes, :yes]) == 3
expect count_separated([:yes, :no, :yes, :no]) == 4
expect count_separated([:shows([]), :shows([1]), :shows([1, 2]), :shows([1])]) == 5

fn best_of(scores: [(Int, u32)]) -> Size? {
  find_best(scores.map(((pairs, effort)) => Score { pairs, effort }))
}

test "an uneven split can win by being easy" {
  expect best_of([(4, 2), (3, 2)]) == 0
  expect best_of([(4, 2), (3, 1)]) == 1
}

test "a tie goes to the test that separates more, and then to the first" {
  expect best_of([(2, 1), (4, 2), (4, 2)]) == 1
}

test "a test that takes no effort wins, unless it's useless" {
  expect best_of([(100, 1), (1, 0), (2, 0)]) == 2
  expect best_of([(0, 0), (1, 1000)]) == 1
  expect best_of([(0, 0), (0, 1)]) is none
  expect best_of([]) is none
}

test "the largest numbers are compared exactly" {
  most = Int.max_value()
  expect best_of([(most - 1, 0xffff_ffff), (most, 0xffff_ffff)]) == 1
}
