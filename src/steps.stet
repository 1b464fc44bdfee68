// A sort that can stop and carry on. Users reach it through blocksort.stet.
//
// It's a merge sort that keeps its recursion in a stack of tasks. It borrows no keys, so that all
// it has to remember between steps is positions.

import ./pieces
import ./tasks { Task, Tasks }

pub type Allowance = Int where it >= 100

// The tasks sort the first `taken` records.
pub type Sorter { to_do: Tasks = Tasks(), taken: Size = 0 }

pub fn Sorter.new() -> Sorter { Sorter {} }

// Sorts until the allowance runs low. Returns true if the sort has finished.
pub fn Sorter.step<T: Any>(
  edit self,
  edit records: [T],
  allowance: Allowance,
  before: fn(T, T) -> Bool,
) -> Bool {
  if @taken == 0 {
    @to_do.push(Task.sorting(0, records.size))
    @taken = records.size
  }

  var places: [u16; pieces.max_merged] = [0; pieces.max_merged], left: Int = allowance
  while left >= pieces.min_allowance and not @to_do.is_empty() {
    left -= pieces.do_next(edit records, edit @to_do, left, edit places, before)
  }

  @to_do.is_empty()
}
