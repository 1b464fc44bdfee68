// A stable sort that needs no spare memory.

pub module

import ./src/blocks
import ./src/buckets
import ./src/buffered
import ./src/first_runs
import ./src/keys
import ./src/merges { Pair }
import ./src/rotations
import ./src/runs { Runs }
import ./src/short { Scratch }

// Sorts the records in place, in ascending order.
pub fn sort<T: Any + Ordered>(edit records: [T]) {
  claim never allocates

  sort_with(edit records, ascending)
}

// Sorts the records in place, in ascending order of their keys. Records with equal keys stay in the
// order that they came in. There's nowhere to keep the keys, so `key` is called at each comparison,
// and should be cheap.
pub fn sort_by<T: Any, K: Ordered>(edit records: [T], key: fn(T) -> K) {
  claim never allocates

  sort_with(edit records, (a, b) => ascending(key(a), key(b)))
}

// This is `<`, except that a value that is or contains a NaN goes last, as it does in std's sorts.
// With `<` alone, one NaN could leave the other records out of order too.
fn ascending<K: Any + Ordered>(a: K, b: K) -> Bool { a == a and (b != b or a < b) }

// Sorts the records in place. `before(a, b)` returns true if `a` has to come before `b`, so compare
// with `<` or `>`, and not with `<=` or `>=`. Records that tie stay in the order that they came in.
//
// If `before` isn't a valid order, the records end up in an unspecified order, but none is lost.
pub fn sort_with<T: Any>(edit records: [T], before: fn(T, T) -> Bool) {
  tested claim is_permutation(records, old records)
  tested claim if is_strict_weak_order(old records, before) {
    records.sorted(before) and keeps_ties(records, old records, before)
  }

  claim never allocates

  sort_in_runs(edit records, short.max_run, before)
}

// Tests pass a small `run_size`, so that a few records take the paths that millions do.
fn sort_in_runs<T: Any>(edit records: [T], run_size: Int, before: fn(T, T) -> Bool) {
  if records.size <= short.max_inserted { return short.insertion_sort(edit records, before) }
  if reverse_if_descending(edit records, before) { return }

  // A long start that's sorted already only has to be merged with the rest.
  sorted_count = runs.sorted_count(records, before)
  if sorted_count == records.size { return }
  kept = if sorted_count > records.size / 4 { sorted_count } else { 0 }
  block_sort(edit records[kept..], run_size, before)
  rotations.merge(edit records, Pair { start: 0, middle: kept, end: records.size }, before)
}

// If each record comes before the previous one, reverses them and returns true. It reverses as it
// checks, to go over the memory only once, so it has to undo that if it finds one that doesn't.
fn reverse_if_descending<T: Any>(edit records: [T], before: fn(T, T) -> Bool) -> Bool {
  last = records.size - 1
  for at in 0..records.size / 2 {
    both_descend =
      before(records[at + 1], records[at]) and before(records[last - at], records[last - at - 1])
    if not both_descend {
      for done in 0..at { records.swap(done, last - done) }
      return false
    }

    records.swap(at, last - at)
  }

  true
}

// Sorts short runs of `run_size` records, and merges them with the help of borrowed records.
fn block_sort<T: Any>(edit records: [T], run_size: Int, before: fn(T, T) -> Bool) {
  var scratch = Scratch {}
  if records.size <= 2 * run_size {
    return runs.sort_without_keys(edit records, run_size, edit scratch, before)
  }

  block_size = buffered.ideal_block_size(records.size, run_size)
  wanted = buffered.keys_needed(records.size, block_size)

  // The head has room for the borrowed records, and those left over from whole runs and blocks.
  unit = max(run_size, block_size)
  head = records.size - max(records.size - wanted, 0) / unit * unit
  var body = Runs { start: head, end: records.size, width: run_size }
  borrowed = start_runs(edit records, body, wanted, edit scratch, before)

  // The buffer takes the merges as far as there are keys for, which is all the way unless they're
  // scarce. Rotation merges do the rest.
  while body.count() > 1 and buffered.plan(body, borrowed, block_size) is some(plan) {
    for start in body.start..body.end by plan.width {
      section = Runs { ..body, start, end: min(start + plan.width, body.end) }
      buffered.merge_all(edit records, section, plan.block_size, edit scratch, before)
    }

    body.width = plan.width
  }

  var pairs = body.pairs()
  while pairs.next() is some(pair) {
    blocks.merge(edit records, pair, blocks.fitting_size(pair.left_size(), borrowed), before)
  }

  keys.give_back(edit records, head, edit scratch, before)
}

// Sorts each of the runs, and borrows `wanted` keys, or else all that the runs have. Returns how
// many.
fn start_runs<T: Any>(
  edit records: [T],
  body: Runs,
  wanted: Int,
  edit scratch: Scratch,
  before: fn(T, T) -> Bool,
) -> Int {
  // The first keys to turn up include the commonest, so they make the best buckets. Sorting into
  // those also shows if there are no others, which saves searching all the records for more.
  first = keys.borrow(edit records, 0, min(wanted, buckets.max_keys), :quick, edit scratch, before)
  if first_runs.sort_each(edit records, body, first.count, edit scratch, before) {
    return first.count
  }

  // Borrowing shifts the records that it passes, which leaves each run there in two sorted parts.
  all = keys.borrow(edit records, first.count, wanted, :thorough, edit scratch, before)
  shifted_count = Runs { ..body, end: max(all.moved_end, body.start) }.count()
  shifted = Runs { ..body, end: body.boundary(shifted_count) }
  _ = first_runs.sort_each(edit records, shifted, all.count, edit scratch, before)
  all.count
}
