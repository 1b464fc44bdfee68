// Merges two runs with no working space, by swapping and rotating parts of them.
//
// That moves each record about once for each doubling of the keys that the runs have in common. So
// it's fastest when keys are scarce, or when one run is far shorter than the other.

import ./merges { Pair }
import ./moves

// The shorter half of a merge is always done first, so one waits for each bit of a size at most.
const max_waiting = 56

// A run of this many records, or of the square root of the merge, is carried through the other.
const few = 16

// Merges the pair where it is. Ties go to the left run.
pub fn merge<T: Any>(edit records: [T], pair: Pair, before: fn(T, T) -> Bool) {
  var waiting = [pair; max_waiting], waiting_count = 0, current = pair
  loop {
    if split(edit records, current, before) is some((low, high)) {
      (current, waiting[waiting_count]) = if low.size() <= high.size() {
        (low, high)
      } else {
        (high, low)
      }

      waiting_count += 1
    } else if waiting_count > 0 {
      waiting_count -= 1
      current = waiting[waiting_count]
    } else {
      return
    }
  }
}

// Turns a merge into two smaller ones that lie side by side, or finishes it and returns none.
inline fn split<T: Any>(edit records: [T], pair: Pair, before: fn(T, T) -> Bool) -> (Pair, Pair)? {
  overlap = try unsettled(records, pair, before)
  if before(records[overlap.end - 1], records[overlap.start]) {
    moves.rotate_left(edit records[overlap.start..overlap.end], overlap.left_size())
    return none
  }

  shorter = min(overlap.left_size(), overlap.right_size())
  if shorter <= max(few, overlap.size() / shorter) {
    if shorter == overlap.left_size() {
      drop_off_left(edit records, overlap, before)
    } else {
      drop_off_right(edit records, overlap, before)
    }

    return none
  }

  Pair { start, middle, end } = roll_shorter_run(edit records, overlap, before)

  // The records that belong on the other side of the middle are the last of the left run and the
  // first of the right, and there are as many of each. So one swap does, in place of a rotation.
  crossing = 1 + merges.leading_count(min(middle - start, end - middle) - 1, passed => {
    before(records[middle + 1 + passed], records[middle - 2 - passed])
  })

  moves.swap_ranges(edit records, middle - crossing, middle, crossing)
  (
    Pair { start, middle: middle - crossing, end: middle },
    Pair { start: middle, middle: middle + crossing, end },
  )
}

// Leaves out the records at either end that are already in place. Returns none if they all are.
inline fn unsettled<T: Any>(records: [T], pair: Pair, before: fn(T, T) -> Bool) -> Pair? {
  Pair { start, middle, end } = pair
  if start == middle or middle == end or not before(records[middle], records[middle - 1]) {
    return none
  }

  // One comparison often shows that there's nothing to search for.
  var settled = 0, passing = end - middle
  if not before(records[middle], records[start]) {
    settled = merges.leading_count(middle - start - 1, at => {
      not before(records[middle], records[start + at])
    })
  }

  if not before(records[end - 1], records[middle - 1]) {
    passing = 1 + merges.leading_count(end - middle - 1, at => {
      before(records[middle + 1 + at], records[middle - 1])
    })
  }

  Pair { start: start + settled, middle, end: middle + passing }
}

// If one run is far shorter, rolls it past the records that all of it has to pass. Returns what's
// left to merge, which still has a record of each run.
inline fn roll_shorter_run<T: Any>(
  edit records: [T],
  pair: Pair,
  before: fn(T, T) -> Bool,
) -> Pair {
  Pair { start, middle, end } = pair
  left = pair.left_size()
  right = pair.right_size()
  if right > 4 * left {
    steps = merges.leading_count((right - 1) / left, step => {
      before(records[middle + (step + 1) * left], records[start])
    })

    moves.swap_ranges(edit records, start, middle, steps * left)
    Pair { start: start + steps * left, middle: middle + steps * left, end }
  } else if left > 4 * right {
    steps = merges.leading_count((left - 1) / right, step => {
      before(records[end - 1], records[middle - 1 - (step + 1) * right])
    })

    distance = steps * right
    moves.swap_ranges_backward(edit records, middle - distance, end - distance, distance)
    Pair { start, middle: middle - distance, end: end - distance }
  } else {
    pair
  }
}

// Carries a short left run through the right one, and leaves each of its records where it belongs.
fn drop_off_left<T: Any>(edit records: [T], pair: Pair, before: fn(T, T) -> Bool) {
  var start = pair.start, middle = pair.middle
  while start < middle < pair.end {
    if before(records[middle], records[start]) {
      passing = 1 + merges.leading_count(pair.end - middle - 1, at => {
        before(records[middle + 1 + at], records[start])
      })

      moves.rotate_left(edit records[start..middle + passing], middle - start)
      start += passing
      middle += passing
    }

    start += 1
  }
}

// Carries a short right run back through the left one, in the same way.
fn drop_off_right<T: Any>(edit records: [T], pair: Pair, before: fn(T, T) -> Bool) {
  var middle = pair.middle, end = pair.end
  while pair.start < middle < end {
    if before(records[end - 1], records[middle - 1]) {
      passed = 1 + merges.leading_count(middle - pair.start - 1, back => {
        before(records[end - 1], records[middle - 2 - back])
      })

      moves.rotate_left(edit records[middle - passed..end], passed)
      middle -= passed
      end -= passed
    }

    end -= 1
  }
}
