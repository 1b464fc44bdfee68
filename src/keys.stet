// Borrows records with distinct keys as working space, and gives them back.
//
// Merging shuffles the borrowed records. That loses nothing, because no two of them tie, so sorting
// them again restores their order. Each is also the first record with its key, so it belongs ahead
// of all those that it ties with.

import ./merges { Pair }
import ./runs

// Moves up to `wanted` records with distinct keys to the front, in sorted order, and returns how
// many it found. That's fewer only if there are no more keys. The other records keep their order.
pub fn borrow<T: Any>(edit records: [T], wanted: Int, before: fn(T, T) -> Bool) -> Int {
  // The borrowed records are at `start..start + count`, and are rolled along to each new one.
  // Bringing each new one to the front instead would move the records in between again and again.
  var start = 0, count = 0
  for next in 0..records.size {
    if count == wanted { break }
    place = records[start..start + count].partition_point(key => before(key, records[next]))
    is_new = place == count or before(records[next], records[start + place])
    if not is_new { continue }

    records[start..next].rotate_left(count)
    start = next - count
    records[start + place..next + 1].rotate_right(1)
    count += 1
  }

  records[..start + count].rotate_right(count)
  count
}

// Merges the first `count` records, which were borrowed, into the rest, which are sorted by now.
// About the square root of the records are borrowed, so these quadratic steps take linear time.
pub fn give_back<T: Any>(edit records: [T], count: Int, before: fn(T, T) -> Bool) {
  runs.insertion_sort(edit records[..count], before)
  merges.by_rotation(edit records, Pair { start: 0, middle: count, end: records.size }, before)
}
