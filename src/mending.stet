// Finishes sorting a run whose records are all near their places, by swapping neighbors.
//
// A descent is a position whose record comes before the one just ahead of it.

// How many swaps are worth making, for each record, before it's faster to sort in another way.
const swaps_per_record = 4

// Most descents are mended by a few rounds of swaps, in which no branch depends on a comparison.
const max_rounds = 4

// Sorts the run stably, or returns false if that would take too long. It overwrites `descents`.
pub fn mend<T: Any>(edit run: [T], edit descents: [u16], before: fn(T, T) -> Bool) -> Bool {
  require run.size <= descents.size < 1 << 16

  var count = 0
  for at in 1..run.size {
    descents[count] = u16(at)
    count += Int(before(run[at], run[at - 1]))
  }

  for _ in 0..max_rounds {
    if count == 0 or 3 * count > descents.size { break }
    count = swap_round(edit run, edit descents, count, before)
  }

  insert_from(edit run, descents[..count], before)
}

// Swaps the records at the first `count` descents, and lists the descents that result instead.
// Returns how many those are, which is twice as many at most.
fn swap_round<T: Any>(
  edit run: [T],
  edit descents: [u16],
  count: Size,
  before: fn(T, T) -> Bool,
) -> Int {
  require 3 * count <= descents.size

  for at in descents[..count] { run.swap(at, Int(at) - 1) }

  // The old list moves to the end, where the new one can't catch up with it.
  first = descents.size - count
  descents.copy_items(0, first, count)
  var found = 0
  for index in first..descents.size {
    at = Int(descents[index])
    is_listed_next = index + 1 < descents.size and descents[index + 1] <= at + 2
    if at >= 2 {
      descents[found] = u16(at - 1)
      found += Int(before(run[at - 1], run[at - 2]))
    }

    if at + 1 < run.size {
      descents[found] = u16(at + 1)
      found += Int(before(run[at + 1], run[at]) & (not is_listed_next))
    }
  }

  found
}

// This is an insertion sort that skips from each descent to the next. Returns false if it gives up.
fn insert_from<T: Any>(edit run: [T], descents: [u16], before: fn(T, T) -> Bool) -> Bool {
  var swaps_left = swaps_per_record * run.size
  for descent in descents {
    var next = Int(descent)
    while next < run.size and before(run[next], run[next - 1]) {
      var at = next
      loop {
        run.swap(at, at - 1)
        at -= 1
        if at == 0 or not before(run[at], run[at - 1]) { break }
      }

      swaps_left -= next - at
      if swaps_left < 0 { return false }
      next += 1
    }
  }

  true
}
