// Ways to move records in bulk. They only ever swap, so no record can be lost or duplicated.

// How far ahead of a long move the records are fetched. The processor does that by itself, but has
// to start again at each page of memory.
pub const fetched_ahead = 256

// Swaps each record from `first` on with its counterpart from `second` on. The ranges may overlap.
pub fn swap_ranges<T: Any>(edit records: [T], first: Size, second: Size, size: Size) {
  require first + size <= records.size, second + size <= records.size

  for offset in 0..size - 3 by 4 {
    records.prefetch(first + offset + fetched_ahead)
    records.prefetch(second + offset + fetched_ahead)
    swap_few<T, 4>(edit records, first + offset, second + offset)
  }

  for offset in size - size % 4..size { records.swap(first + offset, second + offset) }
}

// This is `swap_ranges` for a small, even size.
pub inline fn swap_few<T: Any, size>(edit records: [T], first: Size, second: Size) {
  require first + size <= records.size, second + size <= records.size

  // A processor commits two stores at once if they're to one cache line. Naming the two ranges in
  // alternate order pairs the stores up, which is 1.6 times as fast.
  for pair in 0..size / 2 {
    records.swap(first + 2 * pair, second + 2 * pair)
    records.swap(second + 2 * pair + 1, first + 2 * pair + 1)
  }
}

// This is `swap_ranges`, starting with the last records.
pub fn swap_ranges_backward<T: Any>(edit records: [T], first: Size, second: Size, size: Size) {
  require first + size <= records.size, second + size <= records.size

  var offset: Int = size
  while offset >= 4 {
    offset -= 4
    records.prefetch(first + offset - fetched_ahead)
    records.prefetch(second + offset - fetched_ahead)
    records.swap(first + offset + 3, second + offset + 3)
    records.swap(second + offset + 2, first + offset + 2)
    records.swap(first + offset + 1, second + offset + 1)
    records.swap(second + offset, first + offset)
  }

  for at in reverse 0..offset { records.swap(first + at, second + at) }
}

// Rolling fewer records than this is slower than three reversals, since each swap has to wait for
// an earlier one's store.
const min_rolled = 32

// Moves the first `count` records to the end. It rolls the shorter part through the longer, so it
// goes over the memory once, where std's rotation does twice.
pub fn rotate_left<T: Any>(edit records: [T], count: Size) {
  var start = 0, left: Int = count, right = records.size - count
  while min(left, right) >= min_rolled {
    if left <= right {
      distance = right - right % left
      swap_ranges(edit records, start, start + left, distance)
      start += distance
      right -= distance
    } else {
      distance = left - left % right
      left -= distance
      swap_ranges_backward(edit records, start + left, start + left + right, distance)
    }
  }

  if min(left, right) > 0 {
    turn_around(edit records[start..start + left])
    turn_around(edit records[start + left..start + left + right])
    turn_around(edit records[start..start + left + right])
  }
}

// This pairs up its stores as `swap_few` does, which std's doesn't.
inline fn turn_around<T: Any>(edit records: [T]) {
  last = records.size - 1
  half = records.size / 2
  for at in 0..half - 1 by 2 {
    records.swap(at, last - at)
    records.swap(last - at - 1, at + 1)
  }

  if half % 2 == 1 { records.swap(half - 1, last - half + 1) }
}

// How many cycles of a permutation are followed at once. Each step along one waits for the last.
const carriers = 4

// Moves each record to its place. `places` has to hold each position once, and ends up ascending.
pub fn permute<T: Any>(edit records: [T], edit places: [u16]) {
  require places.size == records.size

  if places.is_empty() { return }

  // A carrier is a position that sends the record that it holds to that record's place, and takes
  // what was there. Each position below `next` is a carrier, or has the record that belongs there.
  var held = [0; carriers], next = 0
  for k in 0..carriers {
    next = first_misplaced(places, next)
    held[k] = min(next, places.size - 1)
    next += 1
  }

  while next <= places.size {
    carry_forward(edit records, edit places, held, next)
    for edit at in held {
      while Int(places[at]) < next and send(edit records, edit places, at) {}
      if places[at] == at {
        next = first_misplaced(places, next)
        if next < places.size { at = next }
        next += 1
      }
    }
  }

  for at in held {
    while send(edit records, edit places, at) {}
  }
}

inline fn first_misplaced(places: [u16], from: Int) -> Int {
  var at = from
  while at < places.size and places[at] == at { at += 1 }
  at
}

// Has the carriers send records in turn, until one has a record that belongs below `next`. Until
// then no carrier affects another, so the places of the records that they hold stay in registers.
inline fn carry_forward<T: Any>(
  edit records: [T],
  edit places: [u16],
  held: [Int; carriers],
  next: Int,
) {
  var bound = [0; carriers]
  for k in 0..carriers { bound[k] = places[held[k]] }
  loop {
    var least = bound[0]
    for k in 1..carriers { least = min(least, bound[k]) }
    if least < next { break }

    for k in 0..carriers {
      place = bound[k]
      records.swap(held[k], place)
      bound[k] = places[place]
      places[place] = u16(place)
    }
  }

  for k in 0..carriers { places[held[k]] = u16(bound[k]) }
}

// Swaps the record at `at` into its place. Returns false if it's there already.
inline fn send<T: Any>(edit records: [T], edit places: [u16], at: Int) -> Bool {
  place = Int(places[at])
  if place == at { return false }

  records.swap(at, place)
  places.swap(place, at)
  true
}
