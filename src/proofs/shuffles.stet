// A shuffle is a list that holds each of its own positions once. It says where items come from, or
// where they go.

pub spec fn is_shuffle(places: [Int]) -> Bool {
  (every i in 0..places.size { 0 <= places[i] < places.size })
    and every j in 0..places.size, i in 0..j { places[i] != places[j] }
}

// Where `place` is in a shuffle.
pub spec fn index_of(places: [Int], place: Int) -> Int {
  opaque

  claim if is_shuffle(places) and 0 <= place < places.size {
    0 <= result < places.size and places[result] == place
  } by {
    pigeonhole_in_range(places, each => each, 0, places.size)
  }

  places.find(place) else 0
}

// How many positions hold some other number than their own.
pub spec fn misplaced(places: [Int]) -> Int {
  opaque

  claim 0 <= result <= places.size

  last = places.size - 1
  if last < 0 { 0 } else { misplaced(places[..last]) + Int(places[last] != last) }
}

pub proof fn fewer_misplaced(now: [Int], was: [Int], mended: Int) {
  require now.size == was.size, every i in 0..was.size { was[i] != i or now[i] == i }
  claim misplaced(now) <= misplaced(was)
  claim if 0 <= mended < was.size and was[mended] != mended and now[mended] == mended {
    misplaced(now) < misplaced(was)
  }

  if was.size > 0 {
    fewer_misplaced(now[..was.size - 1], was[..was.size - 1], mended)
  }
}

// The items, with each one moved to its place.
pub spec fn arranged<T: Exact>(items: [T], places: [Int]) -> [T] {
  opaque

  claim result.size == items.size

  if places.size != items.size or not is_shuffle(places) { return items }
  range_list(0, items.size).map(place => items[index_of(places, place)])
}

pub proof fn arranged_items<T: Exact>(items: [T], places: [Int]) {
  require places.size == items.size, is_shuffle(places)
  claim every i in 0..items.size { identical(arranged(items, places)[places[i]], items[i]) }
}

// Sending an item to its place is a step toward the same arrangement.
pub proof fn sending<T: Exact>(items: [T], places: [Int], at: Int) {
  require places.size == items.size, is_shuffle(places), 0 <= at < places.size, places[at] != at

  spec sent = places.swapped(at, places[at])
  spec moved = items.swapped(at, places[at])
  claim is_shuffle(sent), misplaced(sent) < misplaced(places)
  claim identical(arranged(moved, sent), arranged(items, places))

  fewer_misplaced(sent, places, places[at])
  prove is_shuffle(sent)
  arranged_items(items, places)
  prove every i in 0..items.size { identical(arranged(items, places)[sent[i]], moved[i]) }
  prove every place in 0..items.size {
    identical(arranged(moved, sent)[place], moved[index_of(sent, place)])
  }
}

pub spec fn are_distinct(numbers: [Int]) -> Bool {
  every j in 0..numbers.size, i in 0..j { numbers[i] != numbers[j] }
}

pub spec fn are_below(numbers: [Int], limit: Int) -> Bool {
  every i in 0..numbers.size { 0 <= numbers[i] < limit }
}

pub spec fn are_rising(numbers: [Int]) -> Bool {
  every j in 0..numbers.size, i in 0..j { numbers[i] < numbers[j] }
}

pub proof fn still_distinct(now: [u16], was: [u16]) {
  require is_permutation(now, was), are_distinct(was)
  claim are_distinct(now)

  permutation_distinct(now, was, each => each)
}

pub proof fn inverting(places: [Int], sources: [Int]) {
  require is_shuffle(sources), places.size == sources.size
  require every i in 0..sources.size { places[sources[i]] == i }
  claim is_shuffle(places)

  prove every at in 0..places.size { places[at] == index_of(sources, at) }
}
