test "every small rotation agrees with std's" {
  for size in 0..40 {
    for count in 0..=size {
      var records = List.filled_by(size, at => at), expected = List.filled_by(size, at => at)
      rotate_left(edit records, count)
      expected.rotate_left(count)
      expect records == expected
    }
  }
}
