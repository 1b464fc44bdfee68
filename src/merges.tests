test "a rotation merge gives ties to the left run, and leaves its neighbors alone" {
  var words = ["z", "a1", "c1", "c2", "e1", "a2", "b1", "c3", "f1", "a"]
  by_rotation(edit words, Pair { start: 1, middle: 5, end: 9 }, (a, b) => a[0] < b[0])
  expect words == ["z", "a1", "a2", "b1", "c1", "c2", "c3", "e1", "f1", "a"]
}
