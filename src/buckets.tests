test "the records below, between and above the keys are strangers" {
  for key_count in 1..20 {
    keys = List.filled_by(key_count, index => 2 * index + 1)
    records = List.filled_by(2 * key_count + 1, at => at)
    var positions = List.filled(records.size, u16(0))
    positions.truncate(list_strangers(keys, records, edit positions, (a, b) => a < b))
    expect positions == List.filled_by(key_count + 1, index => u16(2 * index))
  }
}
