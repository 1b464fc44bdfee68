// Ways to merge two sorted runs that lie side by side.
//
// Each only asks whether a record of the right run comes before one of the left, so ties go to the
// left run.

import ./moves
import ./rotations

// The positions of two runs, which are `start..middle` and `middle..end`.
pub data Pair { start: Int, middle: Int, end: Int }

pub fn Pair.size(self) -> Int { @end - @start }

pub fn Pair.left_size(self) -> Int { @middle - @start }

pub fn Pair.right_size(self) -> Int { @end - @middle }

pub fn Pair.shifted(self, distance: Int) -> Pair {
  Pair { start: @start + distance, middle: @middle + distance, end: @end + distance }
}

// The positions of some borrowed records, whose order doesn't matter.
pub data Buffer { start: Int, size: Int }

// Merges through the buffer if the pair fits there, and otherwise by rotation.
pub fn in_place<T: Any>(edit records: [T], pair: Pair, buffer: Buffer, before: fn(T, T) -> Bool) {
  if pair.size() <= buffer.size {
    into(edit records, pair, buffer.start, before)
    moves.swap_ranges(edit records, buffer.start, pair.start, pair.size())
  } else {
    rotations.merge(edit records, pair, before)
  }
}

// Merges the pair into the range that starts at `target`, which mustn't overlap it. The records
// that were there end up where the pair was, in some other order.
pub fn into<T: Any>(edit records: [T], pair: Pair, target: Int, before: fn(T, T) -> Bool) {
  var left = pair.start, left_last = pair.middle - 1
  var right = pair.middle, right_last = pair.end - 1
  var front = target, back = target + pair.size() - 1

  // No branch depends on a comparison, so none is mispredicted. Each step has to wait for the one
  // before it, though, so working from both ends at once is nearly twice as fast.
  while left < left_last and right < right_last {
    is_right_first = before(records[right], records[left])
    records.swap(front, if is_right_first { right } else { left })
    right += Int(is_right_first)
    left += Int(not is_right_first)
    front += 1

    is_left_last = before(records[right_last], records[left_last])
    records.swap(back, if is_left_last { left_last } else { right_last })
    left_last -= Int(is_left_last)
    right_last -= Int(not is_left_last)
    back -= 1
  }

  while left <= left_last and right <= right_last {
    is_right_first = before(records[right], records[left])
    records.swap(front, if is_right_first { right } else { left })
    right += Int(is_right_first)
    left += Int(not is_right_first)
    front += 1
  }

  rest = if left <= left_last { left } else { right }
  moves.swap_ranges(edit records, front, rest, back + 1 - front)
}

// Returns how many of the numbers from 0 up to `count` pass a test, which has to pass for the first
// few and then for no more. No branch depends on the test, so none is mispredicted.
pub inline fn leading_count(count: Int, passes: fn(Int) -> Bool) -> Int {
  var low = 0, choices = count + 1
  while choices > 1 {
    half = choices >> 1
    low = if passes(low + half - 1) { low + half } else { low }
    choices -= half
  }

  low
}
