// A stable sort that needs no spare memory.
//
// Each call here hands its work to src/stable.stet or src/steps.stet, where its order is proved.
// The user's key or comparison goes through a `ProofBarrier`, which is explained at the end.

pub module

import ./src/progress { Meter }
import ./src/stable { may_precede }
import ./src/steps

// Sorts the records in place, in ascending order.
pub fn sort<T: Any + Ordered>(edit records: [T]) {
  claim is_permutation(records, old records)
  tested claim every j in 0..records.size, i in 0..j { may_precede(records[i], records[j]) }
  tested claim keeps_ties(records, old records, (a, b) => not may_precede(b, a))
  claim never allocates

  sort_with(edit records, stable.ascending)
}

// Sorts the records in place, in ascending order of their keys. Records with equal keys stay in the
// order that they came in. There's nowhere to keep the keys, so `key` is called at each comparison,
// and should be cheap.
pub fn sort_by<T: Any, K: Ordered>(edit records: [T], key: fn(T) -> K) {
  claim is_permutation(records, old records)
  tested claim every j in 0..records.size, i in 0..j {
    may_precede(key(records[i]), key(records[j]))
  }

  tested claim keeps_ties(records, old records, (a, b) => not may_precede(key(b), key(a)))
  claim never allocates

  var barrier = ProofBarrier {}
  stable.sort_by(edit records, record => barrier.key_of(record, key))
}

// Sorts the records in place. `before(a, b)` returns true if `a` has to come before `b`, so compare
// with `<` or `>`, and not with `<=` or `>=`. Records that tie stay in the order that they came in.
//
// If `before` isn't a valid order, the records end up in an unspecified order, but none is lost.
pub fn sort_with<T: Any>(edit records: [T], before: fn(T, T) -> Bool) {
  claim is_permutation(records, old records)

  // It's enough that the order is valid on these records, as `<` is on floats that have no NaN.
  tested claim if is_strict_weak_order(old records, before) {
    records.sorted(before) and keeps_ties(records, old records, before)
  }

  claim never allocates

  var barrier = ProofBarrier {}
  stable.sort_with(edit records, (a, b) => barrier.compare(a, b, before))
}

// The next two types are declared here, though that makes src/steps.stet import this module in
// turn. If they were aliases of types in src/, a user's library couldn't export them to most
// languages.

// The most comparisons that a step may make, and the most places that it may change.
pub type Allowance = Int where it >= 100

// A step or a finish fails with this, and changes nothing, if it's given fewer records than an
// earlier step or finish was.
pub data TooFewRecords { given: Size, needed: Size }

// A sort that's done a step at a time. It holds only positions, so give each step the same memory
// and the same order. Between steps, each record is there once, in an unspecified order. Records
// may be added at the end, even after the sort has finished, and later steps take them in.
//
// Only the one that began the work keeps ties in order, and it can't be saved. So it must have
// finished before you drop it, save the records or sort them any other way.
//
// A memory that's emptied or refilled needs a new one. The old one may report success without
// looking.
pub type Sorting { internal sorter: steps.Sorter, internal meter: Meter }

pub fn Sorting.new() -> Sorting { Sorting { sorter: steps.Sorter(), meter: Meter() } }

// How far the sort has got, as a percentage. It starts at 0, and falls only when records have been
// added. It's 100 exactly when the latest call that wasn't refused was a finish, or a step that
// returned true.
pub fn Sorting.progress(self) -> Int {
  claim never allocates

  @meter.percentage(@sorter)
}

// Does some of the work of `sort`. Returns true if the sort has finished.
pub fn Sorting.step<T: Any + Ordered>(edit self, edit records: [T], allowance: Allowance) -> Bool
    fails TooFewRecords {
  claim is_permutation(records, old records)
  claim never allocates

  @step_with(edit records, allowance, stable.ascending)
}

// Does some of the work of `sort_by`. Returns true if the sort has finished.
pub fn Sorting.step_by<T: Any, K: Ordered>(
  edit self,
  edit records: [T],
  allowance: Allowance,
  key: fn(T) -> K,
) -> Bool fails TooFewRecords {
  claim is_permutation(records, old records)
  claim never allocates

  @step_with(edit records, allowance, (a, b) => stable.ascending(key(a), key(b)))
}

// Does some of the work of `sort_with`. Returns true if the sort has finished.
pub fn Sorting.step_with<T: Any>(
  edit self,
  edit records: [T],
  allowance: Allowance,
  before: fn(T, T) -> Bool,
) -> Bool fails TooFewRecords {
  claim is_permutation(records, old records)
  claim never allocates

  @meter.rescale(@sorter, records.size)
  var barrier = ProofBarrier {}
  @sorter.step(edit records, allowance, (a, b) => barrier.compare(a, b, before))
}

// Does all the work that `step` has left, at about the speed of `sort`. It counts as a step that
// returned true.
pub fn Sorting.finish<T: Any + Ordered>(edit self, edit records: [T]) fails TooFewRecords {
  claim is_permutation(records, old records)
  claim never allocates

  @finish_with(edit records, stable.ascending)
}

// Does the same for `step_by`.
pub fn Sorting.finish_by<T: Any, K: Ordered>(edit self, edit records: [T], key: fn(T) -> K)
    fails TooFewRecords {
  claim is_permutation(records, old records)
  claim never allocates

  @finish_with(edit records, (a, b) => stable.ascending(key(a), key(b)))
}

// Does the same for `step_with`.
pub fn Sorting.finish_with<T: Any>(edit self, edit records: [T], before: fn(T, T) -> Bool)
    fails TooFewRecords {
  claim is_permutation(records, old records)
  claim never allocates

  @meter.rescale(@sorter, records.size)
  var barrier = ProofBarrier {}
  @sorter.finish(edit records, (a, b) => barrier.compare(a, b, before))
}

// Keeps a user's key or comparison out of the proofs in their release. Stet proves generic code
// again for each closure that it's given, which for this sort takes many minutes and may fail. A
// barrier is empty, so it costs nothing at run time, and it works by two tricks:
//
// 1. A closure that calls one of these methods edits the barrier. For a closure that edits
//    anything, Stet leaves out every claim about its answers, and so the whole proof of the order.
// 2. Each method has a claim, which says nothing of its result. A proof goes by a function's claims
//    before it looks inside, so the proofs that are left never meet the user's arithmetic.
//
// test/release_claimed_records.sh and test/release_arithmetic.sh check that releases stay quick.
type ProofBarrier {}

inline fn ProofBarrier.compare<T: Any>(edit self, a: T, b: T, before: fn(T, T) -> Bool) -> Bool {
  claim identical(self, old self)  // Keep this, for trick 2.

  self = ProofBarrier {}  // Keep this, so that trick 1 doesn't rest on an unused `edit`.
  before(a, b)
}

inline fn ProofBarrier.key_of<T: Any, K>(edit self, record: T, key: fn(T) -> K) -> K {
  claim identical(self, old self)  // Keep this, for trick 2.

  self = ProofBarrier {}  // Keep this, so that trick 1 doesn't rest on an unused `edit`.
  key(record)
}
