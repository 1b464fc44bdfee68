test "pairs of neighbors, of nearly equal length, join all the runs into one" {
  for size in 0..300 {
    runs = Runs { start: 5, end: 5 + size, width: 4 }
    var boundaries = List.filled_by(runs.count() + 1, index => runs.boundary(index))
    var pairs = runs.pairs()
    while pairs.next() is some(pair) {
      at = boundaries.find(pair.middle) else panic("a pair's middle isn't between two runs")
      expect boundaries[at - 1] == pair.start and boundaries[at + 1] == pair.end
      expect (pair.left_size() - pair.right_size()).abs() < 2 * runs.width
      boundaries.remove(at)
    }

    expect boundaries == if size == 0 { [5].list() } else { [5, 5 + size].list() }
  }
}

test "records sort without keys, in one run or in many" {
  size = each(0, 10, 20, 40, 100, 200)
  original = List.filled_by(size, serial => (serial * 7 % 11, serial))
  var records = copy original, scratch = Scratch {}
  sort_without_keys(edit records, 16, edit scratch, (a, b) => a.0 < b.0)
  expect records == original.sorted()
}
