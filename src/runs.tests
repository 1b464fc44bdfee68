test "short runs cover their range, and none is too long" {
  for size in 0..300 {
    runs = Runs.covering(5, 5 + size)
    expect runs.count.is_power_of_two()
    expect runs.start(0) == 5 and runs.start(runs.count) == 5 + size
    for index in 0..runs.count {
      expect 0 <= runs.start(index + 1) - runs.start(index) <= max_short_run
    }
  }
}
