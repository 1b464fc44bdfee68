// Merges two runs with no working space, by swapping and rotating parts of them.
//
// That moves each record about once for each doubling of the keys that the runs have in common. So
// it's fastest when keys are scarce, or when one run is far shorter than the other.

import ./merges
import ./moves
import ./positions { Pair, Span, max_size, size_bits }
import ./proofs/merging { can_merge, merged }
import ./proofs/multiples
import ./proofs/order { is_order, is_same_outside, sort_alike }

part proofs/rotations

// The shorter half of a merge is always done first, so one waits for each bit of a size at most.
const max_waiting = size_bits

// A run of this many records, or of the square root of the merge, is carried through the other.
const few = 16

// Merges the pair where it is. Ties go to the left run.
pub fn merge<T: Any>(edit records: [T], pair: Pair, before: fn(T, T) -> Bool) {
  require pair.is_within(records.size)
  spec left = pair.left_of(old records)
  spec right = pair.right_of(old records)
  spec goal = finished(old records, pair, before)
  claim is_permutation(records, old records),
    is_same_outside(records, old records, pair.start, pair.end)
  claim if can_merge(left, right, before) {
    identical(records[pair.start..pair.end], merged(left, right, before))
  }

  claim if is_order(before) and left.sorted(before) and right.sorted(before) {
    records[pair.start..pair.end].sorted(before) and sort_alike(records, old records, before)
  }

  proof finishing(records, pair, before)
  var waiting = [pair; max_waiting], waiting_count = 0, current = pair
  loop {
    invariant is_permutation(records, old records)
    invariant is_same_outside(records, old records, pair.start, pair.end)
    invariant 0 <= waiting_count <= max_waiting
    invariant current.is_inside(pair) and current.size() <= 1 << (max_waiting - waiting_count)
    invariant every k in 0..waiting_count {
      waiting[k].is_inside(pair) and waiting[k].size() <= 1 << (max_waiting - k)
    }

    invariant if can_merge(left, right, before) {
      can_finish(records, current, before)
        and all_give(finished(records, current, before), waiting[..waiting_count], goal, before)
    }

    decreases work(current) + work_in(waiting[..waiting_count])

    spec earlier = waiting[..waiting_count]
    if split(edit records, current, before) is some((low, high)) {
      (current, waiting[waiting_count]) = if low.size() <= high.size() {
        (low, high)
      } else {
        (high, low)
      }

      waiting_count += 1
      prove identical(waiting[..waiting_count][..waiting_count - 1], earlier)
      proof unfold all_give(
        finished(records, current, before),
        waiting[..waiting_count],
        goal,
        before,
      )
    } else if waiting_count > 0 {
      waiting_count -= 1
      current = waiting[waiting_count]
      prove identical(earlier[..waiting_count], waiting[..waiting_count])
      proof unfold all_give(records, earlier, goal, before)
    } else {
      proof {
        unfold all_give(records, earlier, goal, before)
        if is_order(before) and left.sorted(before) and right.sorted(before) {
          merging.merging_sorts(left, right, before)
          prove identical(left + right, (old records)[pair.start..pair.end])
          order.alike_within(records, old records, pair.start, pair.end, before)
        }
      }

      return
    }
  }
}

// Turns a merge into two smaller ones that lie side by side, or finishes it and returns none.
inline fn split<T: Any>(edit records: [T], pair: Pair, before: fn(T, T) -> Bool) -> (Pair, Pair)? {
  require pair.is_within(records.size)
  spec goal = finished(old records, pair, before)
  claim is_permutation(records, old records),
    is_same_outside(records, old records, pair.start, pair.end)
  claim if result is some((low, high)) {
    low.is_inside(pair) and high.is_inside(pair) and low.start < low.end <= high.start < high.end
  }

  claim if can_finish(old records, pair, before) {
    if result is some((low, high)) {
      both_give(records, low, high, goal, before) and both_give(records, high, low, goal, before)
    } else {
      identical(records, goal)
    }
  }

  overlap = try unsettled(records, pair, before)
  spec was = records
  if before(records[overlap.end - 1], records[overlap.start]) {
    moves.rotate_left(edit records[overlap.start..overlap.end], overlap.left_size())
    proof crossing_over(records, was, overlap, overlap.start, overlap.end, before)
    return none
  }

  shorter = min(overlap.left_size(), overlap.right_size())
  if shorter <= max(few, overlap.size() / shorter) {
    if shorter == overlap.left_size() {
      drop_off_left(edit records, overlap, before)
    } else {
      drop_off_right(edit records, overlap, before)
    }

    return none
  }

  Pair { start, middle, end } = roll_shorter_run(edit records, overlap, before)
  spec rolled = records
  proof passes_in_order(records, Pair { start, middle, end }, before)

  // The records that belong on the other side of the middle are the last of the left run and the
  // first of the right, and there are as many of each. So one swap does, in place of a rotation.
  crossing = 1 + merges.leading_count(min(middle - start, end - middle) - 1, passed => {
    before(records[middle + 1 + passed], records[middle - 2 - passed])
  })

  moves.swap_ranges(edit records, middle - crossing, middle, crossing)
  proof crossing_over(
    records,
    rolled,
    Pair { start, middle, end },
    middle - crossing,
    middle + crossing,
    before,
  )
  (
    Pair { start, middle: middle - crossing, end: middle },
    Pair { start: middle, middle: middle + crossing, end },
  )
}

// Leaves out the records at either end that are already in place. Returns none if they all are.
inline fn unsettled<T: Any>(records: [T], pair: Pair, before: fn(T, T) -> Bool) -> Pair? {
  require pair.is_within(records.size)
  claim if result is some(rest) { rest.is_inside(pair) and rest.start < rest.middle < rest.end }
  claim if can_finish(records, pair, before) {
    if result is some(rest) {
      gives(records, rest, finished(records, pair, before), before)
        and is_crossed(records, rest, before)
    } else {
      identical(records, finished(records, pair, before))
    }
  }

  proof passes_in_order(records, pair, before)
  Pair { start, middle, end } = pair
  if start == middle or middle == end or not before(records[middle], records[middle - 1]) {
    proof crossing_over(records, records, pair, middle, middle, before)
    return none
  }

  // One comparison often shows that there's nothing to search for.
  var settled = 0, passing = end - middle
  if not before(records[middle], records[start]) {
    settled = merges.leading_count(middle - start - 1, at => {
      not before(records[middle], records[start + at])
    })
  }

  if not before(records[end - 1], records[middle - 1]) {
    passing = 1 + merges.leading_count(end - middle - 1, at => {
      before(records[middle + 1 + at], records[middle - 1])
    })
  }

  proof narrowing(
    records,
    pair,
    Pair { start: start + settled, middle, end: middle + passing },
    before,
  )
  Pair { start: start + settled, middle, end: middle + passing }
}

// If one run is far shorter, rolls it past the records that all of it has to pass. Returns what's
// left to merge, which still has a record of each run.
inline fn roll_shorter_run<T: Any>(
  edit records: [T],
  pair: Pair,
  before: fn(T, T) -> Bool,
) -> Pair {
  require 0 <= pair.start < pair.middle < pair.end <= records.size
  spec goal = finished(old records, pair, before)
  claim is_permutation(records, old records),
    is_same_outside(records, old records, pair.start, pair.end)
  claim result.is_inside(pair), result.start < result.middle < result.end
  claim if can_finish(old records, pair, before) and is_crossed(old records, pair, before) {
    gives(records, result, goal, before) and is_crossed(records, result, before)
  }

  proof passes_in_order(records, pair, before)
  Pair { start, middle, end } = pair
  left = pair.left_size()
  right = pair.right_size()
  if right > 4 * left {
    steps = merges.leading_count((right - 1) / left, step => {
      before(records[middle + (step + 1) * left], records[start])
    })

    moves.swap_ranges(edit records, start, middle, steps * left)

    // These keep the search short where the next step is left out, as it is in a user's release.
    proof {
      multiples.whole_steps(steps, left, right)
      stays_inside(records, old records, pair, start, middle + steps * left)
    }

    proof crossing_over(records, old records, pair, start, middle + steps * left, before)
    Pair { start: start + steps * left, middle: middle + steps * left, end }
  } else if left > 4 * right {
    steps = merges.leading_count((left - 1) / right, step => {
      before(records[end - 1], records[middle - 1 - (step + 1) * right])
    })

    distance = steps * right
    moves.swap_ranges_backward(edit records, middle - distance, end - distance, distance)

    // So do these.
    proof {
      multiples.whole_steps(steps, right, left)
      stays_inside(records, old records, pair, middle - distance, end)
    }

    proof crossing_over(records, old records, pair, middle - distance, end, before)
    Pair { start, middle: middle - distance, end: end - distance }
  } else {
    pair
  }
}

// Carries a short left run through the right one, and leaves each of its records where it belongs.
fn drop_off_left<T: Any>(edit records: [T], pair: Pair, before: fn(T, T) -> Bool) {
  require pair.is_within(records.size)
  spec goal = finished(old records, pair, before)
  claim is_permutation(records, old records),
    is_same_outside(records, old records, pair.start, pair.end)
  claim if can_finish(old records, pair, before) { identical(records, goal) }

  var start = pair.start, middle = pair.middle
  while start < middle < pair.end {
    spec rest = Pair { start, middle, end: pair.end }

    invariant is_permutation(records, old records), rest.is_inside(pair)
    invariant is_same_outside(records, old records, pair.start, pair.end)
    invariant if can_finish(old records, pair, before) { gives(records, rest, goal, before) }

    spec (was, unmerged) = (records, rest)
    proof passes_in_order(records, unmerged, before)
    if before(records[middle], records[start]) {
      passing = 1 + merges.leading_count(pair.end - middle - 1, at => {
        before(records[middle + 1 + at], records[start])
      })

      moves.rotate_left(edit records[start..middle + passing], middle - start)
      proof crossing_over(records, was, unmerged, start, middle + passing, before)
      start += passing
      middle += passing
    }

    proof crossing_over(
      records,
      records,
      Pair { start, middle, end: pair.end },
      start + 1,
      middle,
      before,
    )
    start += 1
  }
}

// Carries a short right run back through the left one, in the same way.
fn drop_off_right<T: Any>(edit records: [T], pair: Pair, before: fn(T, T) -> Bool) {
  require pair.is_within(records.size)
  spec goal = finished(old records, pair, before)
  claim is_permutation(records, old records),
    is_same_outside(records, old records, pair.start, pair.end)
  claim if can_finish(old records, pair, before) { identical(records, goal) }

  var middle = pair.middle, end = pair.end
  while pair.start < middle < end {
    spec rest = Pair { start: pair.start, middle, end }

    invariant is_permutation(records, old records), rest.is_inside(pair)
    invariant is_same_outside(records, old records, pair.start, pair.end)
    invariant if can_finish(old records, pair, before) { gives(records, rest, goal, before) }

    spec (was, unmerged) = (records, rest)
    proof passes_in_order(records, unmerged, before)
    if before(records[end - 1], records[middle - 1]) {
      passed = 1 + merges.leading_count(middle - pair.start - 1, back => {
        before(records[end - 1], records[middle - 2 - back])
      })

      moves.rotate_left(edit records[middle - passed..end], passed)
      proof crossing_over(records, was, unmerged, middle - passed, end, before)
      middle -= passed
      end -= passed
    }

    proof crossing_over(
      records,
      records,
      Pair { start: pair.start, middle, end },
      middle,
      end - 1,
      before,
    )
    end -= 1
  }
}
