// A sort that can stop and carry on. Users reach it through blocksort.stet.
//
// It's a merge sort that keeps its recursion in a stack of tasks. It borrows no keys, so that all
// it has to remember between steps is positions. Its progress is worked out in progress.stet.
//
// This and blocksort.stet import each other, since `Allowance` and `TooFewRecords` have to be
// declared there. A user's library can't export a type from a private module to most languages.

import ../blocksort { Allowance, TooFewRecords }
import ./pieces
import ./proofs/changes { changed }
import ./proofs/order { is_order, plain, sort_alike }
import ./proofs/outcomes
import ./short
import ./stable
import ./tasks { Task, Tasks }

part proofs/steps

// The tasks sort the first `taken` records. The rest, up to `size`, came later. They wait until the
// tasks are done and are then taken in together, since even one costs a merge with all the others.
pub type Sorter { pub readonly to_do: Tasks, pub readonly taken: Size, pub readonly size: Size }

// Its first task has nothing to sort, but means that it hasn't finished until a step says so.
pub fn Sorter.new() -> Sorter {
  claim result.is_new(), result.is_valid()

  Sorter { to_do: Tasks(), taken: 0, size: 0 }
}

pub spec fn Sorter.is_new(self) -> Bool {
  @size == 0 and @taken == 0 and @to_do.list() == [Task.sorting(0, 0)]
}

// This is true of a new sorter, and each step keeps it so, whatever the records and the answers
// are.
pub spec fn Sorter.is_valid(self) -> Bool { @taken <= @size and @to_do.is_valid(@taken) }

// Each step lowers this, unless records were added. The sort has finished when it's 0.
pub spec fn Sorter.work_left(self) -> Int {
  claim result >= 0

  @to_do.exact_work()
    + if @taken < @size { Task.sorting_after(@taken, @size).exact_work() } else { 0 }
}

// Sorts until the allowance runs low. Returns true if the sort has finished.
pub inline fn Sorter.step<T: Any>(
  edit self,
  edit records: [T],
  allowance: Allowance,
  before: fn(T, T) -> Bool,
) -> Bool {
  claim is_permutation(records, old records)
  claim changed(records, old records) <= allowance
  claim pieces.compare.calls.size <= allowance except [before]
  claim fails == (records.size < old @size)
  claim if fails {
    identical(self, old self) and identical(records, old records)
  }

  claim if succeeds { @size == records.size }
  claim if (old self).is_valid() { @is_valid() }
  claim if (old self).is_valid() and succeeds { result == (@work_left() == 0) }
  claim if (old self).is_valid() { @carries_on(old self) }

  // Unless records have been added, it gets nearer to the end, and does nothing once it's there.
  spec is_steady = (old self).is_valid() and records.size == old @size
  claim if is_steady { @work_left() <= max((old self).work_left() - 1, 0) }

  claim if is_steady and (old self).work_left() == 0 {
    identical(records, old records) and pieces.compare.calls.size == 0
  } except [before]

  spec goal = (old self).outcome(old records, before)
  spec is_on_course = is_order(before) and (old self).is_on_course(old records, before)
  claim if is_on_course { succeeds and @is_sorting(records, goal, before) }
  claim if is_on_course and succeeds and result { identical(records, plain(goal, before)) }

  proof changes.only_within(records, records, 0, 0)
  @notice(records.size)
  proof noticing(self, old self, records, before)
  spec first = self
  var places: [u16; pieces.max_merged] = [0; pieces.max_merged], left: Int = allowance
  while left >= pieces.min_budget and not @is_finished() {
    invariant is_permutation(records, old records) and 0 <= left <= allowance
    invariant changed(records, old records) <= allowance - left
    invariant pieces.compare.calls.size <= allowance - left
    invariant @size == first.size
    invariant if first.is_valid() {
      @is_valid()
        and @work_left() <= first.work_left() - Int(left < allowance)
        and @carries_on(first)
    }

    invariant left < allowance or identical(records, old records)

    // Each piece leaves the sort heading for the same result.
    invariant if is_on_course { @is_sorting(records, goal, before) }
    decreases left

    spec (was, earlier) = (records, self)
    if @to_do.is_empty() { @take_in() }
    proof starting_on_new_records(self, earlier, records, before)

    spec ready = self
    left -= pieces.do_next(edit records[..@taken], edit @to_do, left, edit places, before)
    proof {
      changes.same_in_part(records, was, @taken)
      changes.adding_up(records, was, old records)
      advancing(self, records, ready, was, before)
    }
  }

  proof finishing(self, records, before)
  @is_finished()
}

// Does all that's left, at the speed of the one-call sort.
pub inline fn Sorter.finish<T: Any>(edit self, edit records: [T], before: fn(T, T) -> Bool) {
  claim is_permutation(records, old records)
  claim fails == (records.size < old @size)
  claim if fails {
    identical(self, old self) and identical(records, old records)
  }

  claim if succeeds { @size == records.size }
  claim if (old self).is_valid() and succeeds { @is_valid() and @work_left() == 0 }
  claim if (old self).is_valid() and records.size == old @size and (old self).work_left() == 0 {
    identical(self, old self) and identical(records, old records)
  }

  spec goal = (old self).outcome(old records, before)
  claim if is_order(before)
      and (old self).is_valid()
      and (old self).is_on_course(old records, before) {
    succeeds and @is_sorting(records, goal, before) and identical(records, plain(goal, before))
  }

  @notice(records.size)
  if @is_finished() { return }

  spec first = self
  pieces.finish_rotation(edit records[..@taken], edit @to_do, before)
  proof {
    advancing(self, records, first, old records, before)
    dropping_the_tasks(self, records, before)
  }

  stable.sort_after_runs(edit records, @to_do.reached(@taken), short.max_run, before)
  @to_do.clear()
  @taken = @size
  proof being_sorted(self, records, before)
}

// Notes how many records there are now, or fails if that's fewer than there were.
inline fn Sorter.notice(edit self, size: Size) {
  if size < @size { fail TooFewRecords { given: size, needed: @size } }
  @size = size
}

// Starts on the records that are waiting.
inline fn Sorter.take_in(edit self) {
  claim @taken == @size == old @size
  claim @to_do.list() == (old @to_do).list() + [Task.sorting_after(old @taken, @size)]
  claim if (old self).is_valid() and (old @to_do).list().size == 0 and old @taken < @size {
    @is_valid() and @work_left() == (old self).work_left() and @carries_on(old self)
  }

  @to_do.push(Task.sorting_after(@taken, @size))
  @taken = @size
}

fn Sorter.is_finished(self) -> Bool {
  claim if @is_valid() { result == (@work_left() == 0) }

  @to_do.is_empty() and @taken == @size
}
