import random

test "a run whose records are near their places is sorted stably" (size: u8, seed: Int) {
  var rng = random.new(seed), descents = List.filled(each(Int(size), 1000), u16(0))
  spread = rng.between(1, 8)
  original = List.filled_by(size, serial => (serial / 2 + rng.below(spread), serial))

  var run = copy original
  expect mend(edit run, edit descents, (a, b) => a.0 < b.0)
  expect run == original.sorted()
}

test "it gives up on a shuffled run, and leaves equal keys in order" {
  var rng = random.new(1), descents = [u16(0); 1000]
  original = List.filled_by(200, serial => (rng.below(50), serial))

  var run = copy original
  expect not mend(edit run, edit descents, (a, b) => a.0 < b.0)
  expect run.sorted_by(record => record.0) == original.sorted()
}
