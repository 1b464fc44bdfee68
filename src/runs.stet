// Divides the records into short runs, and sorts those.

import ./merges { Pair }

// Insertion is faster than merging up to about this many records.
const max_short_run = 16

// A division of a range into short runs. Their count is a power of two and their sizes differ by at
// most one, so that every merge is of two nearly equal halves.
pub type Runs { first: Int, pub readonly count: Int, base_size: Int, longer_count: Int }

pub fn Runs.covering(start: Int, end: Int) -> Runs {
  size = end - start
  var count = 1
  while count * max_short_run < size { count *= 2 }
  Runs { first: start, count, base_size: size / count, longer_count: size % count }
}

// Returns the position where a run starts. For an index of `count`, that's the end of the last run.
pub fn Runs.start(self, index: Int) -> Int {
  @first + index * @base_size + min(index, @longer_count)
}

// Returns the `width` short runs from `index` on, paired with the `width` that follow them.
pub fn Runs.pair(self, index: Int, width: Int) -> Pair {
  Pair { start: @start(index), middle: @start(index + width), end: @start(index + 2 * width) }
}

pub fn insertion_sort<T: Any>(edit records: [T], before: fn(T, T) -> Bool) {
  for next in 1..records.size {
    var at = next
    while at > 0 and before(records[at], records[at - 1]) {
      records.swap(at - 1, at)
      at -= 1
    }
  }
}
