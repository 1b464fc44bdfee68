import random

test "the records below, between and above the keys are strangers" {
  for key_count in 1..20 {
    keys = List.filled_by(key_count, index => 2 * index + 1)
    records = List.filled_by(2 * key_count + 1, at => at)
    var positions = List.filled(records.size, u16(0))
    positions.truncate(list_strangers(keys, records, edit positions, (a, b) => a < b))
    expect positions == List.filled_by(key_count + 1, index => u16(2 * index))
  }
}

test "a run sorts stably, however well or badly the keys divide it" {
  size = each(1, 13, 500, short.max_run)
  spacing = each(1, 3, 20, 1000)
  var rng = random.new(size + spacing), scratch = Scratch {}
  keys = List.filled_by(1000 / spacing, index => (index * spacing + 1, -1))
  original = List.filled_by(size, serial => (rng.below(1000), serial))

  var run = copy original
  _ = sort(keys, edit run, edit scratch, (a, b) => a.0 < b.0)
  expect run == original.sorted()
}
