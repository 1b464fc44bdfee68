// Finds where records belong among some sorted keys.
//
// A record's bucket is the index of the last key that doesn't come after it, or 0 if they all do.

import ./mending
import ./moves
import ./short { Scratch }

// How many searches run side by side. Each step of one has to wait for the last.
const lanes = 12

// How many keys a run is sorted among. With 4,096, the first keys that a search looks at would all
// fall in one set of the cache, and crowd each other out.
pub const max_keys = 4000

// How far ahead of the searches the records are fetched from memory.
const fetched_ahead = 64

// Returns the buckets of the `count` records from `first` on.
inline fn search<T: Any, count>(
  keys: [T],
  records: [T],
  first: Int,
  before: fn(T, T) -> Bool,
) -> [Int; count] {
  for k in 0..count by 4 { records.prefetch(first + fetched_ahead + k) }
  var buckets = [0; count], choices = keys.size
  while choices > 1 {
    invariant every k in 0..count { 0 <= buckets[k] and buckets[k] + choices <= keys.size }
    invariant choices >= min(keys.size, 1)

    half = choices >> 1
    upper = keys[half..]
    for k in 0..count {
      is_lower = before(records[first + k], upper[buckets[k]])
      buckets[k] = if is_lower { buckets[k] } else { buckets[k] + half }
    }

    choices -= half
  }

  buckets
}

// Lists the positions of the records that tie with none of the keys, and returns how many it
// listed.
pub fn list_strangers<T: Any>(
  keys: [T],
  records: [T],
  edit positions: [u16],
  before: fn(T, T) -> Bool,
) -> Int {
  require keys.size >= 1, records.size <= positions.size <= 1 << 16

  var count = 0
  for first in 0..records.size - lanes + 1 by lanes {
    buckets = search<T, lanes>(keys, records, first, before)
    for k in 0..lanes {
      positions[count] = u16(first + k)
      count += Int(differ(keys[buckets[k]], records[first + k], before))
    }
  }

  for at in records.size - records.size % lanes..records.size {
    positions[count] = u16(at)
    count += Int(differ(keys[search<T, 1>(keys, records, at, before)[0]], records[at], before))
  }

  count
}

pub inline fn differ<T: Any>(a: T, b: T, before: fn(T, T) -> Bool) -> Bool {
  before(a, b) | before(b, a)
}

// Sorts a short run. It's fastest if the keys are like the run's own, so that few share a bucket.
// It leaves where each bucket ends in `scratch.spare`, unless it returns false, which means that
// the keys were of little help.
pub fn sort<T: Any>(
  keys: [T],
  edit run: [T],
  edit scratch: Scratch,
  before: fn(T, T) -> Bool,
) -> Bool {
  require 1 <= keys.size <= short.max_run, run.size <= short.max_run

  edit places = scratch.places[..run.size]
  edit ends = scratch.spare[..keys.size]
  count_buckets(keys, run, edit places, edit ends, before)
  assign_places(edit places, edit ends)
  moves.permute(edit run, edit places)
  if mending.mend(edit run, edit scratch.places, before) { return true }

  short.sort(edit run, edit scratch, before)
  false
}

// Returns true if a sorted run has no keys but these, given where each of its buckets ends.
pub fn hold_only<T: Any>(keys: [T], run: [T], ends: [u16], before: fn(T, T) -> Bool) -> Bool {
  require ends.size == keys.size, run.size >= 1

  // An empty bucket has no last record, so it's given the one before it, which passes.
  var has_stranger = before(run[0], keys[0])
  for bucket, end in ends {
    if end > 0 { has_stranger |= before(keys[bucket], run[end - 1]) }
  }

  not has_stranger
}

// Notes each record's bucket, and counts the records in each.
fn count_buckets<T: Any>(
  keys: [T],
  run: [T],
  edit buckets: [u16],
  edit counts: [u16],
  before: fn(T, T) -> Bool,
) {
  require 1 <= keys.size <= short.max_run, counts.size == keys.size
  require buckets.size == run.size <= short.max_run

  counts.fill(0)
  for first in 0..run.size - lanes + 1 by lanes {
    // This removes the guard on each count.
    invariant every bucket in 0..counts.size { counts[bucket] <= first }

    found = search<T, lanes>(keys, run, first, before)
    for k in 0..lanes {
      buckets[first + k] = u16(found[k])
      counts[found[k]] += 1
    }
  }

  for at in run.size - run.size % lanes..run.size {
    bucket = search<T, 1>(keys, run, at, before)[0]
    buckets[at] = u16(bucket)
    counts[bucket] += 1
  }
}

// Turns each record's bucket into its place, and each bucket's count into its end.
fn assign_places(edit buckets: [u16], edit counts: [u16]) {
  var start: u16 = 0
  for edit count in counts { (start, count) = (start + count, start) }
  for edit bucket in buckets {
    place = counts[bucket]
    counts[bucket] = place + 1
    bucket = place
  }
}
