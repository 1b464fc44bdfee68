// A sort that can stop and carry on. Users reach it through blocksort.stet.
//
// It's a merge sort that keeps its recursion in a stack of tasks. It borrows no keys, so that all
// it has to remember between steps is positions.

import ../blocksort { Allowance, TooFewRecords }
import ./pieces
import ./positions { Pair }
import ./proofs/changes { changed }
import ./proofs/order { is_order, plain, sort_alike }
import ./proofs/outcomes
import ./short
import ./stable
import ./tasks { Task, Tasks }

part proofs/steps

// The tasks sort the first `taken` records. The rest, up to `size`, came later. They wait until the
// tasks are done and are then taken in together, since even one costs a merge with all the others.
// The progress is measured against `most_work`. That's the work of sorting all the records afresh,
// or the most that has ever been shown as left, if that's more.
pub type Sorter { to_do: Tasks, taken: Size, pub readonly size: Size, most_work: i128 }

// Its first task has nothing to sort, but means that it hasn't finished until a step says so.
pub fn Sorter.new() -> Sorter {
  claim result.is_new(), result.is_valid(), result.is_to_scale(), result.percentage() == 0

  to_do = Tasks()
  Sorter { to_do, taken: 0, size: 0, most_work: to_do.work() }
}

pub spec fn Sorter.is_new(self) -> Bool {
  @size == 0 and @taken == 0 and @to_do.list() == [Task.sorting(0, 0)]
}

// This is true of a new sorter, and each step keeps it so, whatever the records and the answers
// are.
pub spec fn Sorter.is_valid(self) -> Bool {
  @taken <= @size
    and @to_do.is_valid(@taken)
    and max(@exact_shown_work(), 1) <= @most_work <= 1 << 80
}

// So is this. It's kept apart, since slow/never_panics.sh finds no proof if `is_valid` includes it.
pub spec fn Sorter.is_to_scale(self) -> Bool { Task.sorting(0, @size).exact_work() <= @most_work }

// The work that's left. The sort has finished when there's none.
pub spec fn Sorter.work_left(self) -> Int {
  claim result >= 0

  @to_do.exact_work()
    + if @taken < @size { Task.sorting_after(@taken, @size).exact_work() } else { 0 }
}

// This is `shown_work` for proofs.
spec fn Sorter.exact_shown_work(self) -> Int {
  claim 0 <= result <= @work_left(), (result == 0) == (@work_left() == 0)

  @work_left()
    - if @taken < @size { min(@to_do.exact_work(), @merging_in().exact_work()) } else { 0 }
}

pub spec fn Sorter.percentage(self) -> Int {
  opaque

  claim if @is_valid() {
    0 <= result <= 100 and (result == 100) == (@work_left() == 0)
  }

  100 * (@most_work - @exact_shown_work()) / max(@most_work, 1)
}

pub proof fn percentage_rises(now: Sorter, was: Sorter) {
  claim if was.is_valid()
      and now.most_work == was.most_work
      and now.size == was.size
      and now.carries_on(was) {
    now.percentage() >= was.percentage()
  }
}

pub inline fn Sorter.progress(self) -> Int {
  claim if @is_valid() { result == @percentage() }

  Int(100 * (@most_work - @shown_work()) / @most_work)
}

// Sorts until the allowance runs low. Returns true if the sort has finished.
pub inline fn Sorter.step<T: Any>(
  edit self,
  edit records: [T],
  allowance: Allowance,
  before: fn(T, T) -> Bool,
) -> Bool {
  claim is_permutation(records, old records)
  claim changed(records, old records) <= allowance
  claim pieces.compare.calls.size <= allowance except [before]
  claim fails == (records.size < old @size)
  claim if fails {
    identical(self, old self) and identical(records, old records)
  }

  claim if succeeds { @size == records.size }
  claim if (old self).is_to_scale() { @is_to_scale() }
  claim if (old self).is_valid() { @is_valid() }
  claim if (old self).is_valid() and succeeds { result == (@work_left() == 0) }
  claim if (old self).is_valid() { @carries_on(old self) }

  // Unless records have been added, it gets nearer to the end, and does nothing once it's there.
  spec is_steady = (old self).is_valid() and records.size == old @size
  claim if is_steady {
    @most_work == old @most_work and @work_left() <= max((old self).work_left() - 1, 0)
  }

  claim if is_steady and (old self).work_left() == 0 {
    identical(records, old records) and pieces.compare.calls.size == 0
  } except [before]

  spec goal = (old self).outcome(old records, before)
  spec is_on_course = is_order(before) and (old self).is_on_course(old records, before)
  claim if is_on_course { succeeds and @is_sorting(records, goal, before) }
  claim if is_on_course and succeeds and result { identical(records, plain(goal, before)) }

  proof changes.only_within(records, records, 0, 0)
  @notice(records.size)
  proof noticing(self, old self, records, before)
  spec first = self
  var places: [u16; pieces.max_merged] = [0; pieces.max_merged], left: Int = allowance
  while left >= pieces.min_budget and not @is_finished() {
    invariant is_permutation(records, old records) and 0 <= left <= allowance
    invariant changed(records, old records) <= allowance - left
    invariant pieces.compare.calls.size <= allowance - left
    invariant @size == first.size and @most_work == first.most_work
    invariant if first.is_valid() {
      @is_valid()
        and @work_left() <= first.work_left() - Int(left < allowance)
        and @carries_on(first)
    }

    invariant left < allowance or identical(records, old records)

    // Each piece leaves the sort heading for the same result.
    invariant if is_on_course { @is_sorting(records, goal, before) }
    decreases left

    spec (was, earlier) = (records, self)
    if @to_do.is_empty() { @take_in() }
    proof starting_on_new_records(self, earlier, records, before)

    spec ready = self
    left -= pieces.do_next(edit records[..@taken], edit @to_do, left, edit places, before)
    proof {
      changes.same_in_part(records, was, @taken)
      changes.adding_up(records, was, old records)
      advancing(self, records, ready, was, before)
    }
  }

  proof finishing(self, records, before)
  @is_finished()
}

// Does all that's left, at the speed of the one-call sort.
pub inline fn Sorter.finish<T: Any>(edit self, edit records: [T], before: fn(T, T) -> Bool) {
  claim is_permutation(records, old records)
  claim fails == (records.size < old @size)
  claim if fails {
    identical(self, old self) and identical(records, old records)
  }

  claim if succeeds { @size == records.size }
  claim if (old self).is_to_scale() { @is_to_scale() }
  claim if (old self).is_valid() and succeeds { @is_valid() and @work_left() == 0 }
  claim if (old self).is_valid() and records.size == old @size and (old self).work_left() == 0 {
    identical(self, old self) and identical(records, old records)
  }

  spec goal = (old self).outcome(old records, before)
  claim if is_order(before)
      and (old self).is_valid()
      and (old self).is_on_course(old records, before) {
    succeeds and @is_sorting(records, goal, before) and identical(records, plain(goal, before))
  }

  @notice(records.size)
  if @is_finished() { return }

  spec first = self
  pieces.finish_rotation(edit records[..@taken], edit @to_do, before)
  proof {
    advancing(self, records, first, old records, before)
    dropping_the_tasks(self, records, before)
  }

  stable.sort_after_runs(edit records, @to_do.reached(@taken), short.max_run, before)
  @to_do.clear()
  @taken = @size
  proof being_sorted(self, records, before)
}

// Notes how many records there are now, or fails if that's fewer than there were.
inline fn Sorter.notice(edit self, size: Size) {
  if size < @size { fail TooFewRecords { given: size, needed: @size } }

  if size > @size {
    @size = size
    @most_work = max(@most_work, max(@shown_work(), Task.sorting(0, size).work()))
  }
}

// Starts on the records that are waiting.
inline fn Sorter.take_in(edit self) {
  claim @taken == @size == old @size and @most_work == old @most_work
  claim @to_do.list() == (old @to_do).list() + [Task.sorting_after(old @taken, @size)]
  claim if (old self).is_valid() and (old @to_do).list().size == 0 and old @taken < @size {
    @is_valid() and @work_left() == (old self).work_left() and @carries_on(old self)
  }

  @to_do.push(Task.sorting_after(@taken, @size))
  @taken = @size
}

fn Sorter.is_finished(self) -> Bool {
  claim if @is_valid() { result == (@work_left() == 0) }

  @to_do.is_empty() and @taken == @size
}

// The work that the progress shows as left. While records wait, that leaves out a merge's worth of
// the tasks. Otherwise a few that came in two batches would set it back twice as far as in one.
inline fn Sorter.shown_work(self) -> i128 {
  claim if @to_do.is_valid(@taken) { result == @exact_shown_work() and result <= 1 << 80 }

  under_way = @to_do.work()
  if @taken < @size {
    Task.sorting_after(@taken, @size).work() + max(under_way - @merging_in().work(), 0)
  } else {
    under_way
  }
}

// The merge that ends the task for the records that are waiting.
fn Sorter.merging_in(self) -> Task { Task { ..Task.sorting_after(@taken, @size), kind: :merge } }
