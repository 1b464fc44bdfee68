// A stable sort that needs no spare memory.
//
// Each call here hands its work to src/stable.stet or src/steps.stet, where its order is proved. It
// does so through a closure that keeps state, for which Stet leaves out every claim about a
// comparison's answers. So a user's release never has to prove the order again for their key, which
// takes many minutes and may fail. The closure also hides their key from the proofs that are left.

pub module

import ./src/progress { Meter }
import ./src/stable { may_precede }
import ./src/steps

// Sorts the records in place, in ascending order.
pub fn sort<T: Any + Ordered>(edit records: [T]) {
  claim is_permutation(records, old records)
  tested claim every j in 0..records.size, i in 0..j { may_precede(records[i], records[j]) }
  tested claim keeps_ties(records, old records, (a, b) => not may_precede(b, a))
  claim never allocates

  sort_with(edit records, stable.ascending)
}

// Sorts the records in place, in ascending order of their keys. Records with equal keys stay in the
// order that they came in. There's nowhere to keep the keys, so `key` is called at each comparison,
// and should be cheap.
pub fn sort_by<T: Any, K: Ordered>(edit records: [T], key: fn(T) -> K) {
  claim is_permutation(records, old records)
  tested claim every j in 0..records.size, i in 0..j {
    may_precede(key(records[i]), key(records[j]))
  }

  tested claim keeps_ties(records, old records, (a, b) => not may_precede(key(b), key(a)))
  claim never allocates

  var state = State {}
  stable.sort_by(edit records, record => state.key_of(record, key))
}

// Sorts the records in place. `before(a, b)` returns true if `a` has to come before `b`, so compare
// with `<` or `>`, and not with `<=` or `>=`. Records that tie stay in the order that they came in.
//
// If `before` isn't a valid order, the records end up in an unspecified order, but none is lost.
pub fn sort_with<T: Any>(edit records: [T], before: fn(T, T) -> Bool) {
  claim is_permutation(records, old records)

  // It's enough that the order is valid on these records, as `<` is on floats that have no NaN.
  tested claim if is_strict_weak_order(old records, before) {
    records.sorted(before) and keeps_ties(records, old records, before)
  }

  claim never allocates

  var state = State {}
  stable.sort_with(edit records, (a, b) => state.compare(a, b, before))
}

// The most comparisons that a step may make, and the most places that it may change.
pub type Allowance = Int where it >= 100

// A step or a finish fails with this, and changes nothing, if it's given fewer records than an
// earlier step or finish was.
pub data TooFewRecords { given: Size, needed: Size }

// A sort that's done a step at a time. It holds only positions, so give each step the same memory
// and the same order. Between steps, each record is there once, in an unspecified order. Records
// may be added at the end, even after the sort has finished, and later steps take them in.
//
// Only the one that began the work keeps ties in order, and it can't be saved. So it must have
// finished before you drop it, save the records or sort them any other way.
//
// A memory that's emptied or refilled needs a new one. The old one may report success without
// looking.
pub type Sorting { internal sorter: steps.Sorter, internal meter: Meter }

pub fn Sorting.new() -> Sorting { Sorting { sorter: steps.Sorter(), meter: Meter() } }

// How far the sort has got, as a percentage. It starts at 0, and falls only when records have been
// added. It's 100 exactly when the latest call that wasn't refused was a finish, or a step that
// returned true.
pub fn Sorting.progress(self) -> Int {
  claim never allocates

  @meter.percentage(@sorter)
}

// Does some of the work of `sort`. Returns true if the sort has finished.
pub fn Sorting.step<T: Any + Ordered>(edit self, edit records: [T], allowance: Allowance) -> Bool
    fails TooFewRecords {
  claim is_permutation(records, old records)
  claim never allocates

  @step_with(edit records, allowance, stable.ascending)
}

// Does some of the work of `sort_by`. Returns true if the sort has finished.
pub fn Sorting.step_by<T: Any, K: Ordered>(
  edit self,
  edit records: [T],
  allowance: Allowance,
  key: fn(T) -> K,
) -> Bool fails TooFewRecords {
  claim is_permutation(records, old records)
  claim never allocates

  @step_with(edit records, allowance, (a, b) => stable.ascending(key(a), key(b)))
}

// Does some of the work of `sort_with`. Returns true if the sort has finished.
pub fn Sorting.step_with<T: Any>(
  edit self,
  edit records: [T],
  allowance: Allowance,
  before: fn(T, T) -> Bool,
) -> Bool fails TooFewRecords {
  claim is_permutation(records, old records)
  claim never allocates

  @meter.rescale(@sorter, records.size)
  var state = State {}
  @sorter.step(edit records, allowance, (a, b) => state.compare(a, b, before))
}

// Does all the work that `step` has left, at about the speed of `sort`. It counts as a step that
// returned true.
pub fn Sorting.finish<T: Any + Ordered>(edit self, edit records: [T]) fails TooFewRecords {
  claim is_permutation(records, old records)
  claim never allocates

  @finish_with(edit records, stable.ascending)
}

// Does the same for `step_by`.
pub fn Sorting.finish_by<T: Any, K: Ordered>(edit self, edit records: [T], key: fn(T) -> K)
    fails TooFewRecords {
  claim is_permutation(records, old records)
  claim never allocates

  @finish_with(edit records, (a, b) => stable.ascending(key(a), key(b)))
}

// Does the same for `step_with`.
pub fn Sorting.finish_with<T: Any>(edit self, edit records: [T], before: fn(T, T) -> Bool)
    fails TooFewRecords {
  claim is_permutation(records, old records)
  claim never allocates

  @meter.rescale(@sorter, records.size)
  var state = State {}
  @sorter.finish(edit records, (a, b) => state.compare(a, b, before))
}

// The state that those closures keep. It's empty, so editing it does nothing at run time.
type State {}

// A proof goes by a function's claims, if it has any, before it looks inside. So the claims of
// these two, which say nothing of their results, keep a user's arithmetic out of the sort's proofs.
inline fn State.compare<T: Any>(edit self, a: T, b: T, before: fn(T, T) -> Bool) -> Bool {
  claim identical(self, old self)

  self = State {}
  before(a, b)
}

inline fn State.key_of<T: Any, K>(edit self, record: T, key: fn(T) -> K) -> K {
  claim identical(self, old self)

  self = State {}
  key(record)
}
