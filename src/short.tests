import random

test "a short run sorts stably, at sizes around each power of two" {
  key_count = each(3, 100_000)
  var rng = random.new(key_count), scratch = Scratch {}
  for size in [0, 1, 2, 3, 4, 5, 7, 8, 9, 31, 32, 33, 255, 256, 257, max_run - 1, max_run] {
    original = List.filled_by(size, serial => (rng.below(key_count), serial))
    var records = copy original
    sort(edit records, edit scratch, (a, b) => a.0 < b.0)
    expect records == original.sorted()
  }
}
