// Calls aren't generated for a function that takes a function, so these try its tested claims.
test "a sort by a key or a comparison doesn't panic" (numbers: List<Int>) {
  var by_key = copy numbers, downward = copy numbers
  sort_by_any_key(edit by_key, number => number % 10)
  sort_by_any_comparison(edit downward, (a, b) => a > b)
  expect by_key == numbers.sorted_by(number => number % 10)
  expect downward == numbers.sorted().reversed()
}
