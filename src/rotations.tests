import random

test "a rotation merge gives ties to the left run, and leaves its neighbors alone" {
  var words = ["z", "a1", "c1", "c2", "e1", "a2", "b1", "c3", "f1", "a"]
  merge(edit words, Pair { start: 1, middle: 5, end: 9 }, (a, b) => a[0] < b[0])
  expect words == ["z", "a1", "a2", "b1", "c1", "c2", "c3", "e1", "f1", "a"]
}

test "runs of any two lengths merge stably, whether keys are scarce or not" {
  left_size = each(0, 1, 2, 7, 60, 700)
  right_size = each(0, 1, 2, 7, 60, 700)
  key_count = each(2, 9, 10_000)
  var rng = random.new(left_size + right_size)
  keys = List.filled_by(left_size, _ => rng.below(key_count)).sorted()
    + List.filled_by(right_size, _ => rng.below(key_count)).sorted()
  original = List.filled_by(keys.size, serial => (keys[serial], serial))

  var records = copy original
  merge(edit records, Pair { start: 0, middle: left_size, end: keys.size }, (a, b) => a.0 < b.0)
  expect records == original.sorted()
}
