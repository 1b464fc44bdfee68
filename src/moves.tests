import random

test "every small rotation agrees with std's" {
  for size in 0..4 * min_rolled {
    for count in 0..=size {
      var records = List.filled_by(size, at => at), expected = List.filled_by(size, at => at)
      rotate_left(edit records, count)
      expected.rotate_left(count)
      expect records == expected
    }
  }
}

test "each record goes to its place, whether cycles are long or short" (size: u8, seed: Int) {
  var rng = random.new(seed), places = List.filled_by(size, at => u16(at))
  stretch = rng.between(1, 1 << rng.between(1, 8))
  for start in 0..places.size by stretch {
    rng.shuffle(edit places[start..min(start + stretch, size)])
  }

  var records = copy places
  permute(edit records, edit places)
  expect records == List.filled_by(size, at => u16(at))
}
