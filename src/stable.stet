// The whole sort, with the claims about its order. Users reach it through blocksort.stet.

import ./blocks
import ./buckets
import ./buffered
import ./first_runs
import ./keys
import ./positions { Pair }
import ./proofs/multiples
import ./proofs/order { are_keys, is_order, is_same_outside, sort_alike }
import ./rotations
import ./runs { Runs }
import ./short { Scratch }

part proofs/whole

pub fn sort<T: Any + Ordered>(edit records: [T]) {
  claim is_permutation(records, old records)
  claim every j in 0..records.size, i in 0..j { may_precede(records[i], records[j]) }
  claim keeps_ties(records, old records, (a, b) => not may_precede(b, a))
  claim never allocates

  sort_with(edit records, ascending)
}

pub fn sort_by<T: Any, K: Ordered>(edit records: [T], key: fn(T) -> K) {
  claim is_permutation(records, old records)
  claim every j in 0..records.size, i in 0..j { may_precede(key(records[i]), key(records[j])) }
  claim keeps_ties(records, old records, (a, b) => not may_precede(key(b), key(a)))
  claim never allocates

  sort_with(edit records, (a, b) => ascending(key(a), key(b)))
}

// The order that `sort` and `sort_by` promise: keys ascend, and those that are or contain a NaN go
// last. Only such a key differs from itself.
pub spec fn may_precede<K: Any + Ordered>(a: K, b: K) -> Bool { b != b or (a == a and a <= b) }

// This is `<`, except that a value that is or contains a NaN goes last, as it does in std's sorts.
// With `<` alone, one NaN could leave the other records out of order too.
pub fn ascending<K: Any + Ordered>(a: K, b: K) -> Bool { a == a and (b != b or a < b) }

pub fn sort_with<T: Any>(edit records: [T], before: fn(T, T) -> Bool) {
  claim is_permutation(records, old records)
  claim if is_order(before) {
    records.sorted(before) and keeps_ties(records, old records, before)
  } by {
    order.sorted_is_plain(records, before)
    order.plain_is_stable_sort(old records, before)
  }

  claim never allocates

  sort_in_runs(edit records, short.max_run, before)
}

// `run_size` is a power of two. Tests pass a small one, so that a few records take the paths that
// millions do.
pub fn sort_in_runs<T: Any>(edit records: [T], run_size: Int, before: fn(T, T) -> Bool) {
  require 1 <= run_size <= short.max_run, run_size & (run_size - 1) == 0
  claim is_permutation(records, old records)
  claim if is_order(before) {
    records.sorted(before) and sort_alike(records, old records, before)
  }

  if records.size <= short.max_inserted { return short.insertion_sort(edit records, before) }
  if reverse_if_descending(edit records, before) { return }

  // A long start that's sorted already only has to be merged with the rest.
  sorted_count = runs.sorted_count(records, before)
  proof order.ascending_is_sorted(records, 0, sorted_count, before)
  if sorted_count == records.size { return }
  kept = if sorted_count > records.size / 4 { sorted_count } else { 0 }
  block_sort(edit records[kept..], run_size, before)
  proof order.alike_within(records, old records, kept, records.size, before)
  rotations.merge(edit records, Pair { start: 0, middle: kept, end: records.size }, before)
}

// This is `sort_in_runs`, for when the first `count` records are a few sorted runs. That would
// borrow only their least keys, which make poor buckets for the others, and take twice as long as
// usual. So the others are sorted first, among keys of their own.
pub fn sort_after_runs<T: Any>(
  edit records: [T],
  count: Int,
  run_size: Int,
  before: fn(T, T) -> Bool,
) {
  require 0 <= count <= records.size
  require 1 <= run_size <= short.max_run, run_size & (run_size - 1) == 0
  claim is_permutation(records, old records)
  claim if is_order(before) {
    records.sorted(before) and sort_alike(records, old records, before)
  }

  // One short run needs no keys and no merges.
  if records.size <= run_size { return sort_in_runs(edit records, run_size, before) }

  middle = count + runs.sorted_count(records[count..], before)
  sort_in_runs(edit records[middle..], run_size, before)
  proof order.alike_within(records, old records, middle, records.size, before)

  // Only merges are left. Rotation is the faster way to do those, unless both sides have many keys.
  wanted = buffered.keys_needed(records.size, buffered.ideal_block_size(records.size, run_size))
  if starts_with_keys(records[middle..], wanted, before)
      and starts_with_keys(records[..middle], wanted, before) {
    return block_sort(edit records, run_size, before)
  }

  spec was = records
  sort_in_runs(edit records[..middle], run_size, before)
  proof order.alike_within(records, was, 0, middle, before)
  rotations.merge(edit records, Pair { start: 0, middle, end: records.size }, before)
}

// Returns true if the records start with a sorted run that has `wanted` distinct keys.
fn starts_with_keys<T: Any>(records: [T], wanted: Int, before: fn(T, T) -> Bool) -> Bool {
  var found = 1
  for at in 1..records.size {
    if found >= wanted or before(records[at], records[at - 1]) { break }
    found += Int(before(records[at - 1], records[at]))
  }

  found >= wanted
}

// If each record comes before the previous one, reverses them and returns true. It reverses as it
// checks, to go over the memory only once, so it has to undo that if it finds one that doesn't.
fn reverse_if_descending<T: Any>(edit records: [T], before: fn(T, T) -> Bool) -> Bool {
  spec was = old records
  claim is_permutation(records, was)
  claim if not result { identical(records, was) }
  claim if result and is_order(before) {
    records.sorted(before) and sort_alike(records, was, before)
  }

  last = records.size - 1
  for at in 0..records.size / 2 {
    invariant is_permutation(records, was)
    invariant every i in 0..=last {
      identical(records[i], was[if i < at or i > last - at { last - i } else { i }])
    }

    invariant every i in 1..=last { at < i <= last - at or before(was[i], was[i - 1]) }

    both_descend =
      before(records[at + 1], records[at]) and before(records[last - at], records[last - at - 1])
    if not both_descend {
      for done in 0..at {
        invariant every i in 0..=last {
          identical(
            records[i],
            was[if done <= i < at or done <= last - i < at { last - i } else { i }],
          )
        }

        records.swap(done, last - done)
      }

      prove identical(records, was)
      return false
    }

    records.swap(at, last - at)
  }

  proof if is_order(before) { reversing(records, was, before) }
  true
}

// Sorts short runs of `run_size` records, and merges them with the help of borrowed records.
fn block_sort<T: Any>(edit records: [T], run_size: Int, before: fn(T, T) -> Bool) {
  require 1 <= run_size <= short.max_run, run_size & (run_size - 1) == 0
  claim is_permutation(records, old records)
  claim if is_order(before) {
    records.sorted(before) and sort_alike(records, old records, before)
  }

  var scratch = Scratch {}
  if records.size <= 2 * run_size {
    return runs.sort_without_keys(edit records, run_size, edit scratch, before)
  }

  block_size = buffered.ideal_block_size(records.size, run_size)
  wanted = buffered.keys_needed(records.size, block_size)

  // The head has room for the borrowed records, and those left over from whole runs and blocks.
  unit = max(run_size, block_size)
  head = records.size - max(records.size - wanted, 0) / unit * unit
  proof {
    multiples.powers_divide(block_size, unit)
    multiples.multiple_of_multiple(records.size - head, unit, block_size)
  }

  var body = Runs { start: head, end: records.size, width: run_size }
  borrowed = start_runs(edit records, body, wanted, edit scratch, before)

  // The buffer takes the merges as far as there are keys for, which is all the way unless they're
  // scarce. Rotation merges do the rest.
  while body.count() > 1 and buffered.plan(body, borrowed, block_size) is some(plan) {
    invariant is_permutation(records, old records)
    invariant body.start == head and body.end == records.size and body.is_valid()
    invariant if is_order(before) {
      is_sorted_by_runs(records, old records, body, borrowed, before)
    }

    decreases records.size - body.width

    proof multiples.multiple_of_multiple(records.size - head, block_size, plan.block_size)
    merge_sections(edit records, body, plan, proof_only(borrowed), edit scratch, before)
    body.width = plan.width
  }

  var pairs = body.pairs()
  while pairs.next() is some(pair) {
    invariant is_permutation(records, old records) and pairs.runs == body and pairs.is_valid()
    invariant if is_order(before) {
      are_keys(records[..borrowed], before)
        and pairs.ascend(records, before)
        and sort_alike(records, old records, before)
    }

    decreases pairs.work_left()

    proof {
      order.ascending_is_sorted(records, pair.start, pair.middle, before)
      order.ascending_is_sorted(records, pair.middle, pair.end, before)
    }

    blocks.merge(edit records, pair, blocks.fitting_size(pair.left_size(), borrowed), before)
  }

  proof order.ascending_is_sorted(records, head, records.size, before)
  keys.give_back(edit records, head, edit scratch, before)
}

// Merges the runs in each section of the plan's width.
inline fn merge_sections<T: Any>(
  edit records: [T],
  body: Runs,
  plan: buffered.Plan,
  borrowed: ProofOnly<Int>,
  edit scratch: Scratch,
  before: fn(T, T) -> Bool,
) {
  require body.is_valid(), body.end == records.size

  // Callers ensure: 0 <= borrowed <= body.start, plan.suits(body, borrowed)
  // Callers ensure: (body.end - body.start) % plan.block_size == 0
  spec fits = 0 <= borrowed <= body.start
    and plan.suits(body, borrowed)
    and (body.end - body.start) % plan.block_size == 0
  spec was = old records
  spec merged = Runs { ..body, width: plan.width }
  spec valid = fits and is_order(before) and is_sorted_by_runs(was, was, body, borrowed, before)
  claim is_permutation(records, was)
  claim if valid { is_sorted_by_runs(records, was, merged, borrowed, before) }

  proof if fits {
    multiples.multiple_of_multiple(plan.width, body.width, plan.block_size)
  }

  for start in body.start..body.end by plan.width {
    invariant is_permutation(records, was), if fits { merged.is_boundary(start) }
    invariant if valid {
      is_same_outside(records, was, body.start, min(start, body.end))
        and merged.ascend(records, body.start, min(start, body.end), before)
        and sort_alike(records, was, before)
    }

    section = Runs { ..body, start, end: min(start + plan.width, body.end) }
    proof if fits {
      multiples.multiple_of_multiple(start - body.start, plan.width, body.width)
      multiples.multiple_of_multiple(start - body.start, plan.width, plan.block_size)
      multiples.multiples_add_up(body.end - body.start, start - body.start, plan.block_size)
      same_boundaries(body, section)
    }

    buffered.merge_all(edit records, section, plan.block_size, edit scratch, before)
  }
}

// Sorts each of the runs, and borrows `wanted` keys, or else all that the runs have. Returns how
// many.
fn start_runs<T: Any>(
  edit records: [T],
  body: Runs,
  wanted: Int,
  edit scratch: Scratch,
  before: fn(T, T) -> Bool,
) -> Int {
  require body.is_valid(), body.end == records.size, body.width <= short.max_run
  require 1 <= min(wanted, records.size) <= body.start
  claim is_permutation(records, old records), 1 <= result <= body.start
  claim if is_order(before) {
    is_sorted_by_runs(records, old records, body, result, before)
  }

  // The first keys to turn up include the commonest, so they make the best buckets. Sorting into
  // those also shows if there are no others, which saves searching all the records for more.
  first = keys.borrow(edit records, 0, min(wanted, buckets.max_keys), :quick, edit scratch, before)
  proof order.keys_are_sorted(records[..first.count], before)
  if first_runs.sort_each(edit records, body, first.count, edit scratch, before) {
    return first.count
  }

  // Borrowing shifts the records that it passes, which leaves each run there in two sorted parts.
  all = keys.borrow(edit records, first.count, wanted, :thorough, edit scratch, before)
  shifted_count = Runs { ..body, end: max(all.moved_end, body.start) }.count()
  proof scaling_keeps_order(body.exact_count(), shifted_count - 1, body.width)
  shifted = Runs { ..body, end: body.boundary(shifted_count) }
  proof order.keys_are_sorted(records[..all.count], before)
  prove all.moved_end <= shifted.end and (shifted.end == body.end or body.is_boundary(shifted.end))
  _ = first_runs.sort_each(edit records, shifted, all.count, edit scratch, before)
  all.count
}
