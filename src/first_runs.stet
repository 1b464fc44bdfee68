// Sorts the short runs that the merges start from, each in the way that suits it.

import ./buckets
import ./positions { Pair }
import ./proofs/order { ascends, is_order, is_same_outside, sort_alike }
import ./rotations
import ./runs { Runs }
import ./short { Scratch }

// A run is nearly sorted if at most one record in this many comes before the previous one.
const records_per_descent = 32

// How many records are looked at between checks that a run is still nearly sorted.
const stretch = 256

// Sorts each of the runs, with the help of the first `key_count` records, which are sorted keys.
// Returns true if it saw that the runs have no keys but those.
pub fn sort_each<T: Any>(
  edit records: [T],
  all: Runs,
  key_count: Int,
  edit scratch: Scratch,
  before: fn(T, T) -> Bool,
) -> Bool {
  require 1 <= key_count <= all.start <= all.end <= records.size, 1 <= all.width <= short.max_run
  claim is_permutation(records, old records),
    is_same_outside(records, old records, all.start, all.end)
  claim if is_order(before) and (old records)[..key_count].sorted(before) {
    all.ascend(records, all.start, all.end, before) and sort_alike(records, old records, before)
  }

  var has_no_other_keys = true
  records.edit_split(all.start, (edit head, edit body) => {
    spec unsorted = body
    keys = head[..min(key_count, buckets.max_keys)]
    for index in 0..all.count() {
      invariant is_permutation(body, unsorted)
        and is_same_outside(body, unsorted, 0, all.end - all.start)
      invariant if is_order(before) and keys.sorted(before) {
        sort_alike(body, unsorted, before)
          and every at in 1..min(index * all.width, all.end - all.start) {
            all.is_boundary(all.start + at) or not before(body[at], body[at - 1])
          }
      }

      spec was = body
      (start, end) = (all.boundary(index) - all.start, all.boundary(index + 1) - all.start)
      edit run = body[start..end]
      is_in_buckets = not sort_if_nearly_sorted(edit run, edit scratch, before)
        and buckets.sort(keys, edit run, edit scratch, before)
      has_no_other_keys = has_no_other_keys
        and is_in_buckets
        and buckets.hold_only(keys, run, scratch.spare[..keys.size], before)
      proof order.alike_within(body, was, start, end, before)
    }
  })

  proof order.alike_within(records, old records, all.start, records.size, before)
  has_no_other_keys
}

// If the run has only a few parts that ascend, merges those and returns true.
fn sort_if_nearly_sorted<T: Any>(
  edit run: [T],
  edit scratch: Scratch,
  before: fn(T, T) -> Bool,
) -> Bool {
  require run.size <= short.max_run
  claim is_permutation(run, old run)
  claim if not result { identical(run, old run) }
  claim if result and is_order(before) { run.sorted(before) and sort_alike(run, old run, before) }

  edit starts = scratch.spare
  starts[0] = 0
  var count = 1
  for first in 1..run.size by stretch {
    invariant 1 <= count <= 2 + first / records_per_descent
    invariant are_starts(starts[..count], min(first, run.size))
    invariant parts_ascend(starts[..count], run, min(first, run.size), before)

    end = min(first + stretch, run.size)
    for at in first..end {
      invariant 1 <= count <= 2 + first / records_per_descent + at - first
      invariant are_starts(starts[..count], at)
      invariant parts_ascend(starts[..count], run, at, before)

      run.prefetch(at + stretch)
      starts[count] = u16(at)
      count += Int(before(run[at], run[at - 1]))
    }

    if count > 2 + end / records_per_descent { return false }
  }

  starts[count] = u16(run.size)
  prove every j in 0..count + 1, i in 0..j + 1 { starts[i] <= starts[j] <= run.size }
  prove every i in 0..count { ascends(run, starts[i], starts[i + 1], before) }
  var pairs = Runs { start: 0, end: count, width: 1 }.pairs()
  prove every from: Int, to: Int {
    if pairs.has_run(from, to) { 0 <= from < count and to == from + 1 }
  } by {
    prove pairs.runs.has_run(from, to), pairs.runs.is_boundary(from + 1)
  }

  while pairs.next() is some(parts) {
    invariant is_permutation(run, old run) and pairs.runs == Runs { start: 0, end: count, width: 1 }
    invariant pairs.is_valid()
    invariant if is_order(before) {
      sort_alike(run, old run, before) and every from: Int, to: Int {
        if pairs.has_run(from, to) {
          0 <= from < to <= count and ascends(run, starts[from], starts[to], before)
        }
      }
    }

    decreases pairs.work_left()

    pair = Pair { start: starts[parts.start], middle: starts[parts.middle], end: starts[parts.end] }
    proof {
      order.ascending_is_sorted(run, pair.start, pair.middle, before)
      order.ascending_is_sorted(run, pair.middle, pair.end, before)
    }

    rotations.merge(edit run, pair, before)
  }

  proof order.ascending_is_sorted(run, 0, run.size, before)
  true
}

// The run ascends from each of these starts to the next, and from the last one to `end`.
spec fn parts_ascend<T: Any>(starts: [u16], run: [T], end: Int, before: fn(T, T) -> Bool) -> Bool {
  starts.size >= 1
    and (every i in 1..starts.size { ascends(run, starts[i - 1], starts[i], before) })
    and ascends(run, starts[starts.size - 1], end, before)
}

spec fn are_starts(starts: [u16], end: Int) -> Bool {
  starts.size >= 1
    and starts[0] == 0
    and every j in 0..starts.size, i in 0..j + 1 { starts[i] <= starts[j] <= end }
}
