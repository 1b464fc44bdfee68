// The work that a sort in steps has left to do. It's a stack of tasks, which hold only positions.

import ./merges { Pair }

// What's to be done with a pair:
// - `sort` sorts all of it, given that its left run is sorted already. That run may be empty.
// - `merge` merges its runs, which are both sorted.
// - `reverse` reverses all of it.
pub type Kind = sort | merge | reverse

pub data Task { kind: Kind, pair: Pair }

// Sorts `start..end`, with nothing sorted so far.
pub fn Task.sorting(start: Int, end: Int) -> Task {
  Task { kind: :sort, pair: Pair { start, middle: start, end } }
}

pub fn Task.reversing(start: Int, end: Int) -> Task {
  Task { kind: :reverse, pair: Pair { start, middle: start, end } }
}

// Roughly how much work the task is, in proportion to others. It's more than the work of the tasks
// that replace it, so the total only falls.
pub fn Task.work(self) -> i128 {
  1 + match @kind {
    :sort if @pair.start == @pair.middle => sorting_work(@pair.size())
    :sort => 2 + sorting_work(@pair.right_size()) + merging_work(@pair.size())
    :merge => merging_work(@pair.size())
    :reverse => i128(@pair.size())
  }
}

// How many times a size has to be halved, rounding up, to get to 1.
fn levels(size: Size) -> Int { max(size - 1, 0).bit_width() }

// Each level of a merge moves a record twice at most. The rest pays for the tasks themselves.
fn merging_work(size: Size) -> i128 { i128(size) * (4 * levels(size)) }

// That's the sum of the merges at each level, and again a little for the tasks.
fn sorting_work(size: Size) -> i128 { i128(size) * (levels(size) * (2 * levels(size) + 3)) }

// One task waits for each bit of a size, and one more for new records. The merge that's under way
// adds its own halves and three reversals.
const max_tasks = 56 + 1 + 4

pub type Tasks { slots: [Task; max_tasks] = [Task.sorting(0, 0); max_tasks], count: Int }

// Starts with one task, which has no records to sort.
pub fn Tasks.new() -> Tasks { Tasks { count: 1 } }

pub fn Tasks.is_empty(self) -> Bool { @count == 0 }

pub fn Tasks.work(self) -> i128 { @slots[..@count].sum(Task.work) }

pub fn Tasks.push(edit self, task: Task) {
  @slots[@count] = task
  @count += 1
}

pub fn Tasks.pop(edit self) -> Task {
  @count -= 1
  @slots[@count]
}
