// Finds where records belong among some sorted keys.
//
// A record's bucket is the index of the last key that doesn't come after it, or 0 if they all do.

import ./mending
import ./moves
import ./proofs/order { has_tie, is_order, sort_alike }
import ./proofs/shuffles { are_below, are_rising, is_shuffle }
import ./short { Scratch }

part proofs/buckets

// How many searches run side by side. Each step of one has to wait for the last.
const lanes = 12

// How many keys a run is sorted among. With 4,096, the first keys that a search looks at would all
// fall in one set of the cache, and crowd each other out.
pub const max_keys = 4000

// How far ahead of the searches the records are fetched from memory.
const fetched_ahead = 64

// Returns the buckets of the `count` records from `first` on.
inline fn search<T: Any, count>(
  keys: [T],
  records: [T],
  first: Int,
  before: fn(T, T) -> Bool,
) -> [Int; count] {
  require keys.size >= 1, 0 <= first <= records.size - count
  spec valid = is_order(before) and keys.sorted(before)
  claim every k in 0..count { 0 <= result[k] < keys.size }
  claim if valid {
    every k in 0..count { is_bucket(keys, records[first + k], result[k], before) }
  }

  proof unfold is_order(before)
  for k in 0..count by 4 { records.prefetch(first + fetched_ahead + k) }
  var buckets = [0; count], choices = keys.size
  while choices > 1 {
    invariant every k in 0..count { 0 <= buckets[k] and buckets[k] + choices <= keys.size }
    invariant choices >= min(keys.size, 1)
    invariant if valid {
      every k in 0..count {
        is_among(keys, records[first + k], buckets[k], choices, before)
      }
    }

    half = choices >> 1
    upper = keys[half..]
    for k in 0..count {
      invariant every j in 0..count {
        0 <= buckets[j] and buckets[j] + choices - (if j < k { half } else { 0 }) <= keys.size
      }

      invariant if valid {
        every j in 0..count {
          is_among(
            keys,
            records[first + j],
            buckets[j],
            if j < k { choices - half } else { choices },
            before,
          )
        }
      }

      is_lower = before(records[first + k], upper[buckets[k]])
      buckets[k] = if is_lower { buckets[k] } else { buckets[k] + half }
    }

    choices -= half
  }

  buckets
}

// These are the positions before `end` of the records that tie with none of the keys.
pub spec fn are_strangers<T: Any>(
  positions: [u16],
  keys: [T],
  records: [T],
  end: Int,
  before: fn(T, T) -> Bool,
) -> Bool {
  end <= records.size
    and are_below(positions, end)
    and (every i in 0..positions.size { not has_tie(keys, records[positions[i]], before) })
    and every at in 0..end {
      has_tie(keys, records[at], before) or any i in 0..positions.size { positions[i] == at }
    }
}

// Lists the positions of the records that tie with none of the keys, and returns how many it
// listed.
pub fn list_strangers<T: Any>(
  keys: [T],
  records: [T],
  edit positions: [u16],
  before: fn(T, T) -> Bool,
) -> Int {
  require keys.size >= 1, records.size <= positions.size <= 1 << 16
  spec valid = is_order(before) and keys.sorted(before)
  claim 0 <= result <= records.size
  claim are_below(positions[..result], records.size), are_rising(positions[..result])
  claim if valid {
    are_strangers(positions[..result], keys, records, records.size, before)
  }

  var count = 0
  for first in 0..records.size - lanes + 1 by lanes {
    invariant first % lanes == 0
    invariant 0 <= count <= first
      and are_below(positions[..count], first)
      and are_rising(positions[..count])
    invariant if valid {
      are_strangers(positions[..count], keys, records, first, before)
    }

    buckets = search<T, lanes>(keys, records, first, before)
    for k in 0..lanes {
      invariant 0 <= count <= first + k
        and are_below(positions[..count], first + k)
        and are_rising(positions[..count])
      invariant if valid {
        are_strangers(positions[..count], keys, records, first + k, before)
      }

      spec listed = positions[..count]
      positions[count] = u16(first + k)
      count += Int(differ(keys[buckets[k]], records[first + k], before))
      proof if valid {
        listing(positions[..count], listed, keys, records, first + k, buckets[k], before)
      }
    }

    prove if first + 2 * lanes > records.size {
      first + lanes == records.size - records.size % lanes
    }
  }

  for at in records.size - records.size % lanes..records.size {
    invariant 0 <= count <= at
      and are_below(positions[..count], at)
      and are_rising(positions[..count])
    invariant if valid { are_strangers(positions[..count], keys, records, at, before) }

    spec listed = positions[..count]
    bucket = search<T, 1>(keys, records, at, before)[0]
    positions[count] = u16(at)
    count += Int(differ(keys[bucket], records[at], before))
    proof if valid {
      listing(positions[..count], listed, keys, records, at, bucket, before)
    }
  }

  count
}

pub inline fn differ<T: Any>(a: T, b: T, before: fn(T, T) -> Bool) -> Bool {
  before(a, b) | before(b, a)
}

// Sorts a short run. It's fastest if the keys are like the run's own, so that few share a bucket.
// It leaves where each bucket ends in `scratch.spare`, unless it returns false, which means that
// the keys were of little help.
pub fn sort<T: Any>(
  keys: [T],
  edit run: [T],
  edit scratch: Scratch,
  before: fn(T, T) -> Bool,
) -> Bool {
  require 1 <= keys.size <= short.max_run, run.size <= short.max_run
  spec valid = is_order(before) and keys.sorted(before)
  claim is_permutation(run, old run)
  claim if result {
    every bucket in 0..keys.size { scratch.spare[bucket] <= run.size }
  }

  claim if valid { run.sorted(before) and sort_alike(run, old run, before) }

  edit places = scratch.places[..run.size]
  edit ends = scratch.spare[..keys.size]
  count_buckets(keys, run, edit places, edit ends, before)
  proof if valid { ties_share_a_bucket(keys, run, places, before) }
  assign_places(edit places, edit ends)
  spec assigned = places
  moves.permute(edit run, edit places)
  proof if valid { order.stable_placing(run, old run, assigned, before) }
  if mending.mend(edit run, edit scratch.places, before) { return true }

  short.sort(edit run, edit scratch, before)
  false
}

// Returns true if a sorted run has no keys but these, given where each of its buckets ends.
pub fn hold_only<T: Any>(keys: [T], run: [T], ends: [u16], before: fn(T, T) -> Bool) -> Bool {
  require ends.size == keys.size, keys.size >= 1, run.size >= 1

  // Callers ensure: every bucket in 0..ends.size { ends[bucket] <= run.size }

  // An empty bucket has no last record, so it's given the one before it, which passes.
  var has_stranger = before(run[0], keys[0])
  for bucket, end in ends {
    if end > 0 { has_stranger |= before(keys[bucket], run[end - 1]) }
  }

  not has_stranger
}

// Notes each record's bucket, and counts the records in each.
fn count_buckets<T: Any>(
  keys: [T],
  run: [T],
  edit buckets: [u16],
  edit counts: [u16],
  before: fn(T, T) -> Bool,
) {
  require 1 <= keys.size <= short.max_run, counts.size == keys.size
  require buckets.size == run.size <= short.max_run
  spec valid = is_order(before) and keys.sorted(before)
  claim are_below(buckets, keys.size), are_counts(counts, buckets, run.size)
  claim if valid {
    every i in 0..run.size { is_bucket(keys, run[i], buckets[i], before) }
  }

  counts.fill(0)
  for first in 0..run.size - lanes + 1 by lanes {
    // This removes the guard on each count.
    invariant every bucket in 0..counts.size { counts[bucket] <= first }
    invariant first % lanes == 0
    invariant are_below(buckets[..first], keys.size) and are_counts(counts, buckets, first)
    invariant if valid {
      every i in 0..first { is_bucket(keys, run[i], buckets[i], before) }
    }

    found = search<T, lanes>(keys, run, first, before)
    for k in 0..lanes {
      invariant are_below(buckets[..first + k], keys.size)
        and are_counts(counts, buckets, first + k)
      invariant if valid {
        every i in 0..first + k { is_bucket(keys, run[i], buckets[i], before) }
      }

      proof counting_one(buckets, counts, first + k, u16(found[k]))
      buckets[first + k] = u16(found[k])
      counts[found[k]] += 1
    }

    prove if first + 2 * lanes > run.size { first + lanes == run.size - run.size % lanes }
  }

  for at in run.size - run.size % lanes..run.size {
    invariant are_below(buckets[..at], keys.size) and are_counts(counts, buckets, at)
    invariant if valid {
      every i in 0..at { is_bucket(keys, run[i], buckets[i], before) }
    }

    bucket = search<T, 1>(keys, run, at, before)[0]
    proof counting_one(buckets, counts, at, u16(bucket))
    buckets[at] = u16(bucket)
    counts[bucket] += 1
  }
}

// Turns each record's bucket into its place, and each bucket's count into its end.
fn assign_places(edit buckets: [u16], edit counts: [u16]) {
  require buckets.size <= short.max_run

  // Callers ensure: are_below(buckets, counts.size), are_counts(counts, buckets, buckets.size)
  spec was = old buckets
  spec valid = are_below(was, counts.size) and are_counts(old counts, was, was.size)
  claim if valid {
    is_shuffle(buckets) and every bucket in 0..counts.size { counts[bucket] <= buckets.size }
  }

  claim if valid {
    every j in 0..was.size, i in 0..j { was[i] != was[j] or buckets[i] < buckets[j] }
  }

  proof buckets_are_in_order(was, 0, 1, was.size)
  var start: u16 = 0
  for bucket, edit count in counts {
    invariant if valid { start == count_below(was, bucket, was.size) }
    invariant if valid {
      every each in 0..counts.size {
        counts[each]
          == if each < bucket {
            count_below(was, each, was.size)
          } else {
            count_in(was, each, was.size)
          }
      }
    }

    proof buckets_are_in_order(was, bucket, bucket + 1, was.size)
    (start, count) = (start + count, start)
  }

  for at, edit bucket in buckets {
    invariant if valid {
      every i in 0..was.size {
        buckets[i] == if i < at { place_of(was, i) } else { was[i] }
      }
    }

    invariant if valid {
      every each in 0..counts.size {
        counts[each] == count_below(was, each, was.size) + count_in(was, each, at)
      }
    }

    proof places_are_in_order(was, at, at)
    place = counts[bucket]
    counts[bucket] = place + 1
    bucket = place
  }

  proof if valid {
    prove every each in 0..counts.size { counts[each] <= was.size } by {
      buckets_are_in_order(was, each, each + 1, was.size)
    }

    prove every i in 0..was.size { buckets[i] < was.size } by { places_are_in_order(was, i, i) }
    prove every j in 0..was.size, i in 0..j {
      if was[i] <= was[j] { buckets[i] < buckets[j] } else { buckets[j] < buckets[i] }
    } by {
      places_are_in_order(was, i, j)
      places_are_in_order(was, j, i)
    }
  }
}
