import random

test "it sees any one record whose key wasn't borrowed" {
  keys = [10, 20, 30]
  last = each(5, 10, 15, 20, 25, 30, 35)
  var rng = random.new(1), scratch = Scratch {}
  var records = keys + List.filled_by(127, _ => keys[rng.below(3)]) + [last]
  all = Runs { start: 3, end: records.size, width: 64 }
  expect sort_each(edit records, all, 3, edit scratch, (a, b) => a < b) == keys.has(last)
}

test "a run of any number of ascending parts sorts stably" {
  var rng = random.new(1), scratch = Scratch {}
  for part_size in [1, 10, 30, 35, 100, 599, 600] {
    var records = List.filled_by(601, serial => (rng.below(200), serial))
    for start in 1..records.size by part_size { records[start..min(start + part_size, 601)].sort() }
    expected = records[1..].sorted()

    all = Runs { start: 1, end: records.size, width: 600 }
    _ = sort_each(edit records, all, 1, edit scratch, (a, b) => a.0 < b.0)
    expect records[1..] == expected
  }
}
