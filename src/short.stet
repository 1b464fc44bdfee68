// Sorts a short run. It works out where each record belongs first, and then moves each only once.

import ./moves
import ./proofs/multiples { multiples_are_apart }
import ./proofs/order { is_order, rank, sort_alike }
import ./proofs/shuffles { are_below, are_rising, is_shuffle }

part proofs/short

// The longest run that's sorted here. The sort's stack takes four bytes for each of these records.
pub const max_run = 4096

// Up to about this many records, insertion is faster than clearing a Scratch and merging.
pub const max_inserted = 32

// Room for positions within a short run. The stages of a one-call sort share one, and so do
// those of a finish. A step has none.
pub data Scratch { places: [u16; max_run] = [0; max_run], spare: [u16; max_run] = [0; max_run] }

pub fn sort<T: Any>(edit records: [T], edit scratch: Scratch, before: fn(T, T) -> Bool) {
  require records.size <= max_run
  claim is_permutation(records, old records)
  claim if is_order(before) {
    records.sorted(before) and sort_alike(records, old records, before)
  }

  edit sources = scratch.spare[..records.size]
  edit places = scratch.places[..records.size]
  for at, edit position in sources { position = u16(at) }
  spec unsorted = sources
  sort_positions(records, edit sources, edit places, before)
  proof shuffles.still_distinct(sources, unsorted)
  prove is_shuffle(sources)
  for place, position in sources {
    invariant every i in 0..place { places[sources[i]] == i }

    places[position] = u16(place)
  }

  proof shuffles.inverting(places, sources)
  moves.permute(edit records, edit places)
  prove every i in 0..records.size { identical(records[i], (old records)[sources[i]]) }
  proof if is_order(before) { order.stable_move(records, old records, sources, before) }
}

// Sorts some positions stably, by the records that are at them. It overwrites `spare`.
pub fn sort_positions<T: Any>(
  records: [T],
  edit positions: [u16],
  edit spare: [u16],
  before: fn(T, T) -> Bool,
) {
  require spare.size == positions.size
  require positions.size <= max_run

  // Callers ensure: are_below(positions, records.size)
  spec first = old positions
  spec in_range = are_below(first, records.size)
  spec valid = in_range and is_order(before) and are_rising(first)
  claim is_permutation(positions, first), if in_range { are_below(positions, records.size) }
  claim if valid { are_in_order(records, positions, before) }

  for at in 0..positions.size - 1 by 2 {
    invariant at % 2 == 0 and is_permutation(positions, first)
    invariant if in_range { are_below(positions, records.size) }
    invariant positions[at..] == first[at..]
    invariant if valid { are_runs(records, positions, first, 2, at, before) }

    spec was = positions
    is_swapped = before(records[positions[at + 1]], records[positions[at]])
    (positions[at], positions[at + 1]) =
      (positions[at + Int(is_swapped)], positions[at + 1 - Int(is_swapped)])
    prove positions == if is_swapped { was.swapped(at, at + 1) } else { was }
    proof if valid {
      unfold is_run(records, positions, first, at, at + 2, before)
      one_more_run(records, positions, was, first, 2, at, before)
    }
  }

  proof if valid and positions.size % 2 == 1 {
    unfold is_run(records, positions, first, positions.size - 1, positions.size, before)
    one_more_run(records, positions, positions, first, 2, positions.size - 1, before)
  }

  var width = 2
  while width < positions.size {
    invariant 2 <= width and is_permutation(positions, first)
    invariant if in_range { are_below(positions, records.size) }
    invariant if valid {
      are_runs(records, positions, first, width, positions.size, before)
    }

    merge_round(records, positions, edit spare, width, proof_only(first), before)
    merge_round(records, spare, edit positions, 2 * width, proof_only(first), before)
    width *= 4
  }

  proof if valid and positions.size > 0 {
    prove is_run(records, positions, first, 0, positions.size, before)
    unfold is_run(records, positions, first, 0, positions.size, before)
  }
}

// Merges each two runs of `width` positions into `target`. They were `first` before the sort.
fn merge_round<T: Any>(
  records: [T],
  source: [u16],
  edit target: [u16],
  width: Size,
  first: ProofOnly<List<u16>>,
  before: fn(T, T) -> Bool,
) {
  require target.size == source.size, width >= 1

  // Callers ensure: are_below(source, records.size)
  spec in_range = are_below(source, records.size)
  spec valid = in_range
    and is_order(before)
    and are_rising(first)
    and are_runs(records, source, first, width, source.size, before)
  claim is_permutation(target, source), if in_range { are_below(target, records.size) }
  claim if valid {
    are_runs(records, target, first, 2 * width, source.size, before)
  }

  for start in 0..source.size by 2 * width {
    invariant start % (2 * width) == 0
    invariant is_permutation(target[..min(start, source.size)], source[..min(start, source.size)])
    invariant if valid { are_runs(records, target, first, 2 * width, start, before) }

    spec was = target
    proof if valid { two_runs(records, source, first, width, start, before) }
    end = min(start + 2 * width, source.size)
    pair = source[start..end]
    edit merged = target[start..end]

    // For the shortest runs, this test would be mispredicted too often to pay.
    is_in_order = pair.size <= width
      or (width >= 8 and not before(records[pair[width]], records[pair[width - 1]]))
    if is_in_order {
      merged.copy_from(pair)
    } else if pair.size == 2 * width {
      merge_halves(records, pair, edit merged, before)
    } else {
      merge_uneven(records, pair, width, edit merged, before)
    }

    prove is_permutation(target[start..end], pair)
    prove target[..end] == was[..start] + target[start..end],
      source[..end] == source[..start] + pair
    proof if valid {
      prove are_in_order(records, target[start..end], before)
      permutation_all(target[start..end], pair, at => first[start] <= at <= first[end - 1])
      unfold is_run(records, target, first, start, end, before)
      one_more_run(records, target, was, first, 2 * width, start, before)
    }
  }
}

// Each step of a merge has to wait for the last, so this works from both ends at once. Each end
// takes half of the positions, so it can't run off the end of a run.
inline fn merge_halves<T: Any>(
  records: [T],
  pair: [u16],
  edit merged: [u16],
  before: fn(T, T) -> Bool,
) {
  require merged.size == pair.size, pair.size % 2 == 0
  spec valid = are_below(pair, records.size) and is_ready(records, pair, pair.size / 2, before)
  claim is_permutation(merged, pair)
  claim if valid { are_in_order(records, merged, before) }

  half = pair.size / 2
  var left = 0, right = half, left_last = half - 1, right_last = 2 * half - 1
  for step in 0..half {
    invariant 0 <= left and half <= right and left + right == half + step
    invariant left_last < half
      and right_last < 2 * half
      and left_last + right_last == 3 * half - 2 - step
    invariant is_permutation(merged[..step], pair[..left] + pair[half..right])
    invariant is_permutation(
      merged[2 * half - step..],
      pair[left_last + 1..half] + pair[right_last + 1..],
    )
    invariant if valid {
      is_front(records, merged[..step], pair, half, left, right, before)
        and is_cut(records, pair, half, left, right, before)
    }

    invariant if valid {
      is_back(records, merged[2 * half - step..], pair, half, left_last, right_last, before)
        and is_cut(records, pair, half, left_last + 1, right_last + 1, before)
    }

    spec (was, was_left, was_right) = (merged, left, right)
    is_right_first = before(records[pair[right]], records[pair[left]])
    merged[step] = pair[if is_right_first { right } else { left }]
    right += Int(is_right_first)
    left = left + 1 - Int(is_right_first)

    is_left_last = before(records[pair[right_last]], records[pair[left_last]])
    merged[2 * half - 1 - step] = pair[if is_left_last { left_last } else { right_last }]
    left_last -= Int(is_left_last)
    right_last = right_last - 1 + Int(is_left_last)

    // These keep the search short.
    proof {
      taking_first(merged[..step + 1], was[..step], pair, half, was_left, was_right, is_right_first)
      (back, was_back) = (merged[2 * half - step - 1..], was[2 * half - step..])
      taking_last(back, was_back, pair, half, left_last + 1, right_last + 1, is_left_last)
    }
  }

  prove if valid { left == left_last + 1 }

  // If the ends didn't meet, `before` isn't a valid order, and some positions were taken twice.
  if left != left_last + 1 { merged.copy_from(pair) }
}

inline fn merge_uneven<T: Any>(
  records: [T],
  pair: [u16],
  middle: Size,
  edit merged: [u16],
  before: fn(T, T) -> Bool,
) {
  require merged.size == pair.size, middle <= pair.size
  spec valid = are_below(pair, records.size) and is_ready(records, pair, middle, before)
  claim is_permutation(merged, pair)
  claim if valid { are_in_order(records, merged, before) }

  var left = 0, right: Int = middle
  while left < middle and right < pair.size {
    spec taken = merged[..left + right - middle]

    invariant 0 <= left <= middle <= right <= pair.size
    invariant is_permutation(taken, pair[..left] + pair[middle..right])
    invariant if valid { is_front(records, taken, pair, middle, left, right, before) }
    decreases middle + pair.size - left - right

    spec (was, was_left, was_right) = (taken, left, right)
    is_right_first = before(records[pair[right]], records[pair[left]])
    merged[left + right - middle] = pair[if is_right_first { right } else { left }]
    right += Int(is_right_first)
    left = left + 1 - Int(is_right_first)

    // This keeps the search short.
    proof taking_first(
      merged[..was.size + 1],
      was,
      pair,
      middle,
      was_left,
      was_right,
      is_right_first,
    )
  }

  merged[left + right - middle..right].copy_from(pair[left..middle])
  merged[right..].copy_from(pair[right..])
}

// A step has its own in pieces.stet, since it has to count its comparisons.
pub fn insertion_sort<T: Any>(edit records: [T], before: fn(T, T) -> Bool) {
  claim is_permutation(records, old records)
  claim if is_order(before) {
    records.sorted(before) and sort_alike(records, old records, before)
  }

  proof unfold is_order(before)
  for next in 1..records.size {
    invariant is_permutation(records, old records)
    invariant if is_order(before) {
      records[..min(next, records.size)].sorted(before) and sort_alike(records, old records, before)
    }

    var at = next
    while at > 0 and before(records[at], records[at - 1]) {
      invariant 0 <= at <= next and is_permutation(records, old records)
      invariant if is_order(before) {
        order.is_inserting(records, at, next, before) and sort_alike(records, old records, before)
      }

      proof order.swapping_neighbors(records, at, before)
      records.swap(at - 1, at)
      at -= 1
    }
  }
}
