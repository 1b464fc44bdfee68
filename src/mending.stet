// Finishes sorting a run whose records are all near their places, by swapping neighbors.
//
// A descent is a position whose record comes before the one just ahead of it.

import ./proofs/order { is_order, sort_alike }
import ./proofs/shuffles { are_rising }

part proofs/mending

// How many swaps are worth making, for each record, before it's faster to sort in another way.
const swaps_per_record = 4

// Most descents are mended by a few rounds of swaps, in which no branch depends on a comparison.
const max_rounds = 4

// Sorts the run stably, or returns false if that would take too long. It overwrites `descents`.
pub fn mend<T: Any>(edit run: [T], edit descents: [u16], before: fn(T, T) -> Bool) -> Bool {
  require run.size <= descents.size < 1 << 16
  claim is_permutation(run, old run)
  claim if is_order(before) {
    sort_alike(run, old run, before) and (not result or run.sorted(before))
  }

  var count = 0
  for at in 1..run.size {
    invariant 0 <= count < at and are_inside(descents[..count], run.size)
    invariant are_descents(descents[..count], run, at, before)

    spec listed = descents[..count]
    descents[count] = u16(at)
    count += Int(before(run[at], run[at - 1]))
    proof listing(descents[..count], listed, run, at, at + 1, before)
  }

  for _ in 0..max_rounds {
    invariant is_permutation(run, old run)
    invariant 0 <= count <= descents.size and are_inside(descents[..count], run.size)
    invariant if is_order(before) {
      sort_alike(run, old run, before) and are_descents(descents[..count], run, run.size, before)
    }

    if count == 0 or 3 * count > descents.size { break }
    count = swap_round(edit run, edit descents, count, before)
  }

  insert_from(edit run, descents[..count], before)
}

// Swaps the records at the first `count` descents, and lists the descents that result instead.
// Returns how many those are, which is twice as many at most.
fn swap_round<T: Any>(
  edit run: [T],
  edit descents: [u16],
  count: Size,
  before: fn(T, T) -> Bool,
) -> Int {
  require 3 * count <= descents.size
  require run.size < 1 << 16
  spec listed = (old descents)[..count]
  spec in_range = are_inside(listed, run.size)
  spec valid = in_range and is_order(before) and are_descents(listed, old run, run.size, before)
  claim is_permutation(run, old run), 0 <= result <= 2 * count
  claim if in_range { are_inside(descents[..result], run.size) }
  claim if valid {
    sort_alike(run, old run, before) and are_descents(descents[..result], run, run.size, before)
  }

  proof if valid {
    no_descent_between(listed, run, 0, before)
    unfold is_swapped_to(run, run, position_or_end(listed, 0, run.size), before)
  }

  for index in 0..count {
    invariant is_permutation(run, old run)
    invariant if valid {
      sort_alike(run, old run, before)
        and is_swapped_to(run, old run, position_or_end(listed, index, run.size), before)
    }

    proof if valid { swapping_a_descent(run, old run, listed, index, before) }
    run.swap(descents[index], Int(descents[index]) - 1)
  }

  proof if valid { new_descents(run, old run, listed, 0, before) }

  // The old list moves to the end, where the new one can't catch up with it.
  first = descents.size - count
  descents.copy_items(0, first, count)
  var found = 0
  for index in first..descents.size {
    invariant 0 <= found <= 2 * (index - first)
    invariant if in_range { are_inside(descents[..found], run.size) }
    invariant every i in index..descents.size { descents[i] == listed[i - first] }
    invariant if valid {
      are_descents(
        descents[..found],
        run,
        position_or_end(listed, index - first, run.size) - 1,
        before,
      )
    }

    spec earlier = descents[..found]
    at = Int(descents[index])
    is_listed_next = index + 1 < descents.size and descents[index + 1] <= at + 2
    if at >= 2 {
      descents[found] = u16(at - 1)
      found += Int(before(run[at - 1], run[at - 2]))
    }

    spec so_far = descents[..found]
    proof if valid { listing(so_far, earlier, run, at - 1, at, before) }

    if at + 1 < run.size {
      descents[found] = u16(at + 1)
      found += Int(before(run[at + 1], run[at]) & (not is_listed_next))
    }

    proof if valid {
      next = position_or_end(listed, index - first + 1, run.size)
      new_descents(run, old run, listed, index - first + 1, before)
      if next > at + 2 {
        listing(descents[..found], so_far, run, at + 1, next - 1, before)
      } else {
        prove descents[..found] == so_far
      }
    }
  }

  found
}

// This is an insertion sort that skips from each descent to the next. Returns false if it gives up.
fn insert_from<T: Any>(edit run: [T], descents: [u16], before: fn(T, T) -> Bool) -> Bool {
  spec in_range = are_inside(descents, run.size)
  spec valid = in_range and is_order(before) and are_descents(descents, old run, run.size, before)
  claim is_permutation(run, old run)
  claim if valid {
    sort_alike(run, old run, before) and (not result or run.sorted(before))
  }

  proof if valid { no_descent_between(descents, run, 0, before) }
  var swaps_left = swaps_per_record * run.size
  for index, descent in descents {
    invariant is_permutation(run, old run) and 0 <= swaps_left <= swaps_per_record * run.size
    invariant if valid {
      sort_alike(run, old run, before)
        and has_no_new_descent(run, old run, position_or_end(descents, index, run.size), before)
    }

    proof if valid {
      order.ascending_is_sorted(run, 0, descent, before)
      no_descent_between(descents, old run, index + 1, before)
    }

    var next = Int(descent)
    while next < run.size and before(run[next], run[next - 1]) {
      invariant is_permutation(run, old run) and 0 <= swaps_left <= swaps_per_record * run.size
      invariant descent <= next, if in_range { next <= run.size }
      invariant if valid {
        sort_alike(run, old run, before)
          and run[..next].sorted(before)
          and every later in next + 1..run.size {
            not is_descent(run, later, before) or is_descent(old run, later, before)
          }
      }

      spec was = run
      var at = next
      loop {
        invariant 0 < at <= next and is_permutation(run, old run)
        invariant every later in next + 1..run.size { identical(run[later], was[later]) }
        invariant if valid {
          sort_alike(run, old run, before)
            and is_descent(run, at, before)
            and order.is_inserting(run, at, next, before)
        }

        proof {
          unfold is_order(before)
          order.swapping_neighbors(run, at, before)
          prove identical(run.swapped(at, at - 1), run.swapped(at - 1, at))
        }

        run.swap(at, at - 1)
        at -= 1
        if at == 0 or not before(run[at], run[at - 1]) { break }
      }

      swaps_left -= next - at
      if swaps_left < 0 { return false }
      next += 1
    }
  }

  proof order.ascending_is_sorted(run, 0, run.size, before)
  true
}
