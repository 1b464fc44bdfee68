// Finds where records belong among some sorted keys.
//
// A record's bucket is the index of the last key that doesn't come after it, or 0 if they all do.

// How many searches run side by side. Each step of one has to wait for the last.
const lanes = 8

// How far ahead of the searches the records are fetched from memory.
const fetched_ahead = 64

// Returns the buckets of the `count` records from `first` on.
inline fn search<T: Any, count>(
  keys: [T],
  records: [T],
  first: Int,
  before: fn(T, T) -> Bool,
) -> [Int; count] {
  records.prefetch(first + fetched_ahead)
  records.prefetch(first + fetched_ahead + count / 2)
  var buckets = [0; count], choices = keys.size
  while choices > 1 {
    invariant every k in 0..count { 0 <= buckets[k] and buckets[k] + choices <= keys.size }
    invariant choices >= min(keys.size, 1)

    half = choices >> 1
    upper = keys[half..]
    for k in 0..count {
      is_lower = before(records[first + k], upper[buckets[k]])
      buckets[k] = if is_lower { buckets[k] } else { buckets[k] + half }
    }

    choices -= half
  }

  buckets
}

// Lists the positions of the records that tie with none of the keys, and returns how many it
// listed.
pub fn list_strangers<T: Any>(
  keys: [T],
  records: [T],
  edit positions: [u16],
  before: fn(T, T) -> Bool,
) -> Int {
  require keys.size >= 1, records.size <= positions.size <= 1 << 16

  var count = 0
  for first in 0..records.size - lanes + 1 by lanes {
    buckets = search<T, lanes>(keys, records, first, before)
    for k in 0..lanes {
      positions[count] = u16(first + k)
      count += Int(differ(keys[buckets[k]], records[first + k], before))
    }
  }

  for at in records.size - records.size % lanes..records.size {
    positions[count] = u16(at)
    count += Int(differ(keys[search<T, 1>(keys, records, at, before)[0]], records[at], before))
  }

  count
}

pub inline fn differ<T: Any>(a: T, b: T, before: fn(T, T) -> Bool) -> Bool {
  before(a, b) | before(b, a)
}
