// Ways to merge two sorted runs that lie side by side.
//
// Each only asks whether a record of the right run comes before one of the left, so ties go to the
// left run.

// The positions of two runs, which are `start..middle` and `middle..end`.
pub data Pair { start: Int, middle: Int, end: Int }

// Merges with no working space. It moves what remains of the left run once for each distinct key in
// that run, so it's only fast if the left run is short or has few keys.
pub fn by_rotation<T: Any>(edit records: [T], pair: Pair, before: fn(T, T) -> Bool) {
  var left = pair.start, right = pair.middle
  while right < pair.end {
    left += records[left..right].partition_point(record => not before(records[right], record))
    if left == right { return }

    // The first record on the right is now known to overtake the first on the left.
    overtaking =
      1 + records[right + 1..pair.end].partition_point(record => before(record, records[left]))
    records[left..right + overtaking].rotate_right(overtaking)
    left += overtaking + 1
    right += overtaking
  }
}
