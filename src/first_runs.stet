// Sorts the short runs that the merges start from, each in the way that suits it.

import ./buckets
import ./merges { Pair }
import ./rotations
import ./runs { Runs }
import ./short { Scratch }

// A run is nearly sorted if at most one record in this many comes before the previous one.
const records_per_descent = 32

// How many records are looked at between checks that a run is still nearly sorted.
const stretch = 256

// Sorts each of the runs, with the help of the first `key_count` records, which are sorted keys.
// Returns true if it saw that the runs have no keys but those.
pub fn sort_each<T: Any>(
  edit records: [T],
  all: Runs,
  key_count: Int,
  edit scratch: Scratch,
  before: fn(T, T) -> Bool,
) -> Bool {
  var has_no_other_keys = true
  records.edit_split(all.start, (edit head, edit body) => {
    keys = head[..min(key_count, buckets.max_keys)]
    for index in 0..all.count() {
      edit run = body[all.boundary(index) - all.start..all.boundary(index + 1) - all.start]
      is_in_buckets = not sort_if_nearly_sorted(edit run, edit scratch, before)
        and buckets.sort(keys, edit run, edit scratch, before)
      has_no_other_keys = has_no_other_keys
        and is_in_buckets
        and buckets.hold_only(keys, run, scratch.spare[..keys.size], before)
    }
  })

  has_no_other_keys
}

// If the run has only a few parts that ascend, merges those and returns true.
fn sort_if_nearly_sorted<T: Any>(
  edit run: [T],
  edit scratch: Scratch,
  before: fn(T, T) -> Bool,
) -> Bool {
  require run.size <= short.max_run

  edit starts = scratch.spare
  starts[0] = 0
  var count = 1
  for first in 1..run.size by stretch {
    end = min(first + stretch, run.size)
    for at in first..end {
      run.prefetch(at + stretch)
      starts[count] = u16(at)
      count += Int(before(run[at], run[at - 1]))
    }

    if count > 2 + end / records_per_descent { return false }
  }

  starts[count] = u16(run.size)
  var pairs = Runs { start: 0, end: count, width: 1 }.pairs()
  while pairs.next() is some(parts) {
    pair = Pair { start: starts[parts.start], middle: starts[parts.middle], end: starts[parts.end] }
    rotations.merge(edit run, pair, before)
  }

  true
}
