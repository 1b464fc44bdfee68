// Sorts a short run. It works out where each record belongs first, and then moves each only once.

import ./moves

// The longest run that's sorted here. The sort's stack takes four bytes for each of these records.
pub const max_run = 4096

// Up to about this many records, insertion is faster than clearing a Scratch and merging.
pub const max_inserted = 32

// Room for positions within a short run. One is made for each sort, and every step shares it.
pub data Scratch { places: [u16; max_run] = [0; max_run], spare: [u16; max_run] = [0; max_run] }

pub fn sort<T: Any>(edit records: [T], edit scratch: Scratch, before: fn(T, T) -> Bool) {
  require records.size <= max_run

  edit order = scratch.spare[..records.size]
  edit places = scratch.places[..records.size]
  for at, edit position in order { position = u16(at) }
  sort_positions(records, edit order, edit places, before)
  for place, position in order { places[position] = u16(place) }
  moves.permute(edit records, edit places)
}

// Sorts some positions stably, by the records that are at them. It overwrites `spare`.
pub fn sort_positions<T: Any>(
  records: [T],
  edit positions: [u16],
  edit spare: [u16],
  before: fn(T, T) -> Bool,
) {
  require spare.size == positions.size

  for at in 0..positions.size - 1 by 2 {
    is_swapped = before(records[positions[at + 1]], records[positions[at]])
    (positions[at], positions[at + 1]) =
      (positions[at + Int(is_swapped)], positions[at + 1 - Int(is_swapped)])
  }

  var width = 2
  while width < positions.size {
    merge_round(records, positions, edit spare, width, before)
    merge_round(records, spare, edit positions, 2 * width, before)
    width *= 4
  }
}

// Merges each two runs of `width` positions into `target`.
fn merge_round<T: Any>(
  records: [T],
  source: [u16],
  edit target: [u16],
  width: Size,
  before: fn(T, T) -> Bool,
) {
  require target.size == source.size, width >= 1

  for start in 0..source.size by 2 * width {
    end = min(start + 2 * width, source.size)
    pair = source[start..end]
    edit merged = target[start..end]

    // For the shortest runs, this test would be mispredicted too often to pay.
    is_in_order = pair.size <= width
      or (width >= 8 and not before(records[pair[width]], records[pair[width - 1]]))
    if is_in_order {
      merged.copy_from(pair)
    } else if pair.size == 2 * width {
      merge_halves(records, pair, edit merged, before)
    } else {
      merge_uneven(records, pair, width, edit merged, before)
    }
  }
}

// Each step of a merge has to wait for the last, so this works from both ends at once. Each end
// takes half of the positions, so it can't run off the end of a run.
inline fn merge_halves<T: Any>(
  records: [T],
  pair: [u16],
  edit merged: [u16],
  before: fn(T, T) -> Bool,
) {
  half = pair.size / 2
  var left = 0, right = half, left_last = half - 1, right_last = 2 * half - 1
  for step in 0..half {
    is_right_first = before(records[pair[right]], records[pair[left]])
    merged[step] = pair[if is_right_first { right } else { left }]
    right += Int(is_right_first)
    left = left + 1 - Int(is_right_first)

    is_left_last = before(records[pair[right_last]], records[pair[left_last]])
    merged[2 * half - 1 - step] = pair[if is_left_last { left_last } else { right_last }]
    left_last -= Int(is_left_last)
    right_last = right_last - 1 + Int(is_left_last)
  }

  // If the ends didn't meet, `before` isn't a valid order, and some positions were taken twice.
  if left != left_last + 1 { merged.copy_from(pair) }
}

inline fn merge_uneven<T: Any>(
  records: [T],
  pair: [u16],
  middle: Size,
  edit merged: [u16],
  before: fn(T, T) -> Bool,
) {
  var left = 0, right: Int = middle
  while left < middle and right < pair.size {
    is_right_first = before(records[pair[right]], records[pair[left]])
    merged[left + right - middle] = pair[if is_right_first { right } else { left }]
    right += Int(is_right_first)
    left = left + 1 - Int(is_right_first)
  }

  merged[left + right - middle..right].copy_from(pair[left..middle])
  merged[right..].copy_from(pair[right..])
}

pub fn insertion_sort<T: Any>(edit records: [T], before: fn(T, T) -> Bool) {
  for next in 1..records.size {
    var at = next
    while at > 0 and before(records[at], records[at - 1]) {
      records.swap(at - 1, at)
      at -= 1
    }
  }
}
