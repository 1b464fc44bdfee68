test "short runs cover their range, and none is too long" {
  for size in 0..300 {
    runs = Runs.covering(5, 5 + size)
    expect runs.count.is_power_of_two()
    expect runs.start(0) == 5 and runs.start(runs.count) == 5 + size
    for index in 0..runs.count {
      expect 0 <= runs.start(index + 1) - runs.start(index) <= max_short_run
    }
  }
}

test "a group ends up sorted in its own place, after an odd or even number of rounds" {
  size = each(10, 20, 40, 100, 200)
  buffer = Buffer { start: 0, size }
  original = List.filled_by(2 * size, serial => (serial * 7 % 11, serial))
  runs = Runs.covering(size, 2 * size)
  expect runs.group_width(buffer) == runs.count

  var records = copy original
  runs.sort_group(edit records, 0, runs.count, buffer, (a, b) => a.0 < b.0)
  expect records[size..] == original[size..].sorted()
  expect records[..size].sorted() == original[..size].sorted()
}
