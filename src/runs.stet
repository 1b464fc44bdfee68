// Divides the records into short runs, and sorts as many of those together as the buffer can hold.

import ./merges { Buffer, Pair }
import ./moves

// Insertion is faster than merging up to about this many records.
const max_short_run = 16

// A division of a range into short runs. Their count is a power of two and their sizes differ by at
// most one, so that every merge is of two nearly equal halves.
pub type Runs { first: Int, pub readonly count: Int, base_size: Int, longer_count: Int }

pub fn Runs.covering(start: Int, end: Int) -> Runs {
  size = end - start
  var count = 1
  while count * max_short_run < size { count *= 2 }
  Runs { first: start, count, base_size: size / count, longer_count: size % count }
}

// Returns the position where a run starts. For an index of `count`, that's the end of the last run.
pub fn Runs.start(self, index: Int) -> Int {
  @first + index * @base_size + min(index, @longer_count)
}

// Returns the `width` short runs from `index` on, paired with the `width` that follow them.
pub fn Runs.pair(self, index: Int, width: Int) -> Pair {
  Pair { start: @start(index), middle: @start(index + width), end: @start(index + 2 * width) }
}

// Returns how many short runs make a group, which is the largest power of two that's sure to fit in
// the buffer. A group of one doesn't use the buffer.
pub fn Runs.group_width(self, buffer: Buffer) -> Int {
  var width = 1
  while width < @count and @start(2 * width) - @first <= buffer.size { width *= 2 }
  width
}

// Sorts the `width` short runs from `first` on into one run. Each round of merges carries the group
// to the buffer or back again, so it swaps each record only once.
pub fn Runs.sort_group<T: Any>(
  self,
  edit records: [T],
  first: Int,
  width: Int,
  buffer: Buffer,
  before: fn(T, T) -> Bool,
) {
  start = @start(first)
  end = @start(first + width)
  if sorted_count(records[start..end], before) == end - start { return }
  for index in first..first + width {
    insertion_sort(edit records[@start(index)..@start(index + 1)], before)
  }

  // These are how far the group is from its own place, before and after a round.
  var from = 0, to = buffer.start - start, merged = 1
  while merged < width {
    for index in first..first + width by 2 * merged {
      pair = @pair(index, merged)
      merges.into(edit records, pair.shifted(from), pair.start + to, before)
    }

    (from, to) = (to, from)
    merged *= 2
  }

  if from != 0 {
    moves.swap_ranges(edit records, buffer.start, start, end - start)
  }
}

// Returns how many records are in order, from the first one on.
pub fn sorted_count<T: Any>(records: [T], before: fn(T, T) -> Bool) -> Size {
  for at in 1..records.size {
    if before(records[at], records[at - 1]) { return at }
  }

  records.size
}

pub fn insertion_sort<T: Any>(edit records: [T], before: fn(T, T) -> Bool) {
  for next in 1..records.size {
    var at = next
    while at > 0 and before(records[at], records[at - 1]) {
      records.swap(at - 1, at)
      at -= 1
    }
  }
}
