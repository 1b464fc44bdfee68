// Ways to move records in bulk. They only ever swap, so no record can be lost or duplicated.

import ./proofs/shuffles { arranged, is_shuffle, misplaced }

part proofs/moves

// Two ranges of this size don't overlap.
pub spec fn are_apart(first: Int, second: Int, size: Int) -> Bool {
  first + size <= second or second + size <= first
}

// Two ranges have changed places, and nothing else has moved.
pub spec fn is_exchange<T: Exact>(now: [T], was: [T], first: Int, second: Int, size: Int) -> Bool {
  now.size == was.size
    and 0 <= first <= was.size - size
    and 0 <= second <= was.size - size
    and every i in 0..was.size {
      shift = if first <= i < first + size {
        second - first
      } else if second <= i < second + size {
        first - second
      } else {
        0
      }

      identical(now[i], was[i + shift])
    }
}

// The ranges `start..middle` and `middle..end` have changed places, and nothing else has moved.
pub spec fn is_rotation<T: Exact>(now: [T], was: [T], start: Int, middle: Int, end: Int) -> Bool {
  0 <= start <= middle <= end <= was.size
    and identical(now, was[..start] + was[middle..end] + was[start..middle] + was[end..])
}

// How far ahead of a long move the records are fetched. The processor does that by itself, but has
// to start again at each page of memory.
pub const fetched_ahead = 256

// Swaps each record from `first` on with its counterpart from `second` on. The ranges may overlap.
pub fn swap_ranges<T: Any>(edit records: [T], first: Size, second: Size, size: Size) {
  require first + size <= records.size, second + size <= records.size
  claim is_permutation(records, old records)
  claim if are_apart(first, second, size) { is_exchange(records, old records, first, second, size) }
  claim if first < second and size % (second - first) == 0 {
    is_rotation(records, old records, first, second, second + size)
  }

  for offset in 0..size - 3 by 4 {
    invariant offset % 4 == 0
    invariant identical(records, after_swaps(old records, first, second, offset))

    records.prefetch(first + offset + fetched_ahead)
    records.prefetch(second + offset + fetched_ahead)
    swap_few<T, 4>(edit records, first + offset, second + offset)
    proof swaps_add_up(old records, first, second, offset, 4)
    prove if offset + 4 >= size - 3 { offset + 4 == size - size % 4 }
  }

  for offset in size - size % 4..size {
    invariant identical(records, after_swaps(old records, first, second, offset))

    records.swap(first + offset, second + offset)
  }

  proof {
    swaps_permute(old records, first, second, size)
    swaps_exchange(old records, first, second, size)
    swaps_roll(old records, first, second, size)
  }
}

// This is `swap_ranges` for a small, even size.
pub inline fn swap_few<T: Any, size>(edit records: [T], first: Size, second: Size) {
  require first + size <= records.size, second + size <= records.size, size % 2 == 0
  claim identical(records, after_swaps(old records, first, second, size))
  claim is_permutation(records, old records)
  claim if are_apart(first, second, size) { is_exchange(records, old records, first, second, size) }

  // A processor commits two stores at once if they're to one cache line. Naming the two ranges in
  // alternate order pairs the stores up, which is 1.6 times as fast.
  for pair in 0..size / 2 {
    invariant identical(records, after_swaps(old records, first, second, 2 * pair))

    records.swap(first + 2 * pair, second + 2 * pair)
    prove identical(records, after_swaps(old records, first, second, 2 * pair + 1))
    records.swap(second + 2 * pair + 1, first + 2 * pair + 1)
  }

  proof {
    swaps_permute(old records, first, second, size)
    swaps_exchange(old records, first, second, size)
  }
}

// This is `swap_ranges`, starting with the last records.
pub fn swap_ranges_backward<T: Any>(edit records: [T], first: Size, second: Size, size: Size) {
  require first + size <= records.size, second + size <= records.size
  claim is_permutation(records, old records)
  claim if first < second and size % (second - first) == 0 {
    is_rotation(records, old records, first, first + size, second + size)
  }

  spec first_end = first + size
  spec second_end = second + size
  var offset: Int = size
  while offset >= 4 {
    invariant 0 <= offset <= size
    invariant identical(
      records,
      after_swaps_back(old records, first_end, second_end, size - offset),
    )

    offset -= 4
    records.prefetch(first + offset - fetched_ahead)
    records.prefetch(second + offset - fetched_ahead)
    records.swap(first + offset + 3, second + offset + 3)
    prove identical(
      records,
      after_swaps_back(old records, first_end, second_end, size - offset - 3),
    )
    records.swap(second + offset + 2, first + offset + 2)
    prove identical(
      records,
      after_swaps_back(old records, first_end, second_end, size - offset - 2),
    )
    records.swap(first + offset + 1, second + offset + 1)
    prove identical(
      records,
      after_swaps_back(old records, first_end, second_end, size - offset - 1),
    )
    records.swap(second + offset, first + offset)
  }

  for at in reverse 0..offset {
    invariant identical(records, after_swaps_back(old records, first_end, second_end, size - at))

    records.swap(first + at, second + at)
  }

  proof {
    swaps_back_permute(old records, first_end, second_end, size)
    swaps_back_roll(old records, first_end, second_end, size)
  }
}

// Rolling fewer records than this is slower than three reversals, since each swap has to wait for
// an earlier one's store.
const min_rolled = 32

// Moves the first `count` records to the end. It rolls the shorter part through the longer, so it
// goes over the memory once, where std's rotation does twice.
pub fn rotate_left<T: Any>(edit records: [T], count: Size) {
  require count <= records.size
  claim is_permutation(records, old records)
  claim identical(records, (old records)[count..] + (old records)[..count])

  var start = 0, left: Int = count, right = records.size - count
  while min(left, right) >= min_rolled {
    invariant 0 <= start and 0 <= left and 0 <= right and start + left + right <= records.size
    invariant is_rotation(
      (old records)[count..] + (old records)[..count],
      records,
      start,
      start + left,
      start + left + right,
    )
    decreases left + right

    if left <= right {
      distance = right - right % left
      swap_ranges(edit records, start, start + left, distance)
      start += distance
      right -= distance
    } else {
      distance = left - left % right
      left -= distance
      swap_ranges_backward(edit records, start + left, start + left + right, distance)
    }
  }

  if min(left, right) > 0 {
    turn_around(edit records[start..start + left])
    turn_around(edit records[start + left..start + left + right])
    turn_around(edit records[start..start + left + right])
  }

  prove identical(records, (old records)[count..] + (old records)[..count])
  proof halves_permute(old records, count)
}

// This pairs up its stores as `swap_few` does, which std's doesn't. A step uses `pieces.swap_ends`
// instead, since it has to stop part of the way.
inline fn turn_around<T: Any>(edit records: [T]) {
  claim every i in 0..records.size { identical(records[i], (old records)[records.size - 1 - i]) }

  last = records.size - 1
  half = records.size / 2
  for at in 0..half - 1 by 2 {
    invariant at % 2 == 0
    invariant every i in 0..records.size {
      identical(records[i], (old records)[if i < at or i > last - at { last - i } else { i }])
    }

    records.swap(at, last - at)
    records.swap(last - at - 1, at + 1)
  }

  prove every i in 0..records.size {
    done = half - half % 2
    identical(records[i], (old records)[if i < done or i > last - done { last - i } else { i }])
  }

  if half % 2 == 1 { records.swap(half - 1, last - half + 1) }
}

// How many cycles of a permutation are followed at once. Each step along one waits for the last.
const carriers = 4

// Moves each record to its place. `places` has to hold each position once, and ends up ascending.
pub fn permute<T: Any>(edit records: [T], edit places: [u16]) {
  require places.size == records.size <= 1 << 16

  // Callers ensure: is_shuffle(places)
  spec valid = is_shuffle(old places)
  claim is_permutation(records, old records)
  claim if valid {
    every i in 0..records.size { identical(records[(old places)[i]], (old records)[i]) }
  }

  if places.is_empty() { return }
  spec goal = arranged(records, places)
  proof if valid { shuffles.arranged_items(records, places) }

  // A carrier is a position that sends the record that it holds to that record's place, and takes
  // what was there. Each position below `next` is a carrier, or has the record that belongs there.
  var held = [0; carriers], next = 0
  for k in 0..carriers {
    invariant 0 <= next <= places.size + k
    invariant every j in 0..carriers { 0 <= held[j] < places.size }
    invariant is_placed_below(places, held[..k], next)
    invariant next > places.size or are_distinct_below(held[..k], next)

    next = first_misplaced(places, next)
    held[k] = min(next, places.size - 1)
    next += 1
  }

  // The counts only run out if `places` has a position twice. They end the loops even then.
  var rounds_left = 2 * places.size + 1
  while rounds_left > 0 and next <= places.size {
    invariant is_permutation(records, old records)
    invariant if valid {
      is_heading_for(goal, records, places) and are_carrying(held, places, next)
    }

    invariant if valid { places.size - next + misplaced(places) < rounds_left }

    rounds_left -= 1
    spec work_left = misplaced(places) - next
    carry_forward(edit records, edit places, held, next)
    spec stuck = places
    spec stuck_held = held
    spec stuck_next = next
    for k in 0..carriers {
      invariant is_permutation(records, old records) and next <= places.size + k
      invariant if valid {
        is_heading_for(goal, records, places) and are_carrying(held, places, next)
      }

      invariant if valid { misplaced(places) - next <= work_left }
      invariant if valid and misplaced(places) - next >= work_left {
        places == stuck
          and held == stuck_held
          and next == stuck_next
          and every j in 0..k { places[held[j]] >= next }
      }

      at = held[k]
      spec was = places
      var sends_left = places.size + 1
      while sends_left > 0 and Int(places[at]) < next and send(edit records, edit places, at) {
        invariant is_permutation(records, old records)
        invariant if valid {
          is_heading_for(goal, records, places) and are_carrying(held, places, next)
        }

        invariant if valid { places == was or misplaced(places) < misplaced(was) }
        invariant if valid { misplaced(places) < sends_left }

        sends_left -= 1
      }

      if places[at] == at {
        next = first_misplaced(places, next)
        if next < places.size { held[k] = next }
        next += 1
      }
    }
  }

  for k in 0..carriers {
    invariant is_permutation(records, old records)
    invariant if valid {
      is_heading_for(goal, records, places) and is_placed_below(places, held[k..], next)
    }

    var sends_left = places.size + 1
    while sends_left > 0 and send(edit records, edit places, held[k]) {
      invariant is_permutation(records, old records)
      invariant if valid {
        is_heading_for(goal, records, places) and is_placed_below(places, held[k..], next)
      }

      invariant if valid { misplaced(places) < sends_left }

      sends_left -= 1
    }
  }

  proof if valid { shuffles.arranged_items(records, places) }
}

inline fn first_misplaced(places: [u16], from: Int) -> Int {
  require 0 <= from
  claim from <= result <= max(from, places.size)
  claim every i in from..result { places[i] == i }

  var at = from
  while at < places.size and places[at] == at { at += 1 }
  at
}

// Has the carriers send records in turn, until one has a record that belongs below `next`. Until
// then no carrier affects another, so the places of the records that they hold stay in registers.
inline fn carry_forward<T: Any>(
  edit records: [T],
  edit places: [u16],
  held: [Int; carriers],
  next: Int,
) {
  require places.size == records.size <= 1 << 16, next <= places.size

  // Callers ensure: is_shuffle(places), are_carrying(held, places, next)
  spec valid = is_shuffle(old places) and are_carrying(held, old places, next)
  claim is_permutation(records, old records)
  claim if valid {
    is_heading_for(arranged(old records, old places), records, places)
  }

  claim if valid {
    are_carrying(held, places, next) and misplaced(places) <= misplaced(old places)
  }

  claim if valid {
    any k in 0..carriers { places[held[k]] < next }
  }

  // This is what `places` would hold, if the carriers' were written back.
  spec var current = places
  spec goal = arranged(records, places)
  var bound = [0; carriers]
  for k in 0..carriers { bound[k] = places[held[k]] }
  for round in 0..places.size + 1 {
    invariant is_permutation(records, old records)
    invariant if valid {
      is_heading_for(goal, records, current) and are_carrying(held, current, next)
    }

    invariant if valid {
      misplaced(current) <= misplaced(old places) - round
        and is_cached(current, places, held, bound)
    }

    var least = bound[0]
    for k in 1..carriers { least = min(least, bound[k]) }

    // This keeps the search short.
    prove any k in 0..carriers { bound[k] == least }
    if least < next { break }

    spec was = current
    for k in 0..carriers {
      invariant is_permutation(records, old records)
      invariant if valid {
        is_heading_for(goal, records, current) and are_carrying(held, current, next)
      }

      invariant if valid {
        misplaced(current) <= misplaced(was) - k and is_cached(current, places, held, bound)
      }

      invariant every j in k..carriers { bound[j] >= next }

      place = bound[k]
      proof if valid { shuffles.sending(records, current, held[k]) }
      spec current = if valid { current.swapped(held[k], place) } else { current }
      records.swap(held[k], place)
      bound[k] = places[place]
      places[place] = u16(place)
    }
  }

  for k in 0..carriers {
    invariant if valid {
      every i in 0..places.size { places[i] == current[i] or is_held(held[k..], i) }
    }

    places[held[k]] = u16(bound[k])
  }

  prove if valid { places == current }
}

// Swaps the record at `at` into its place. Returns false if it's there already.
inline fn send<T: Any>(edit records: [T], edit places: [u16], at: Int) -> Bool {
  require places.size == records.size, 0 <= at < places.size
  spec valid = is_shuffle(old places)
  claim is_permutation(records, old records)
  claim if valid {
    is_heading_for(arranged(old records, old places), records, places)
  }

  claim result == ((old places)[at] != at)
  claim if not result { places == old places }
  claim if valid and result { misplaced(places) < misplaced(old places) }

  claim every i in 0..places.size {
    if i == (old places)[at] { places[i] == i } else { i == at or places[i] == (old places)[i] }
  }

  place = Int(places[at])
  if place == at { return false }

  proof if valid { shuffles.sending(records, places, at) }
  records.swap(at, place)
  places.swap(place, at)
  true
}
