// The work that a sort in steps has left to do. It's a stack of tasks, which hold only positions.

import ./merges { Pair }

// What's to be done with a pair:
// - `sort` sorts all of it, given that its left run is sorted already. That run may be empty.
// - `merge` merges its runs, which are both sorted.
// - `reverse` reverses all of it.
pub type Kind = sort | merge | reverse

pub data Task { kind: Kind, pair: Pair }

// Sorts `start..end`, with nothing sorted so far.
pub fn Task.sorting(start: Int, end: Int) -> Task {
  Task { kind: :sort, pair: Pair { start, middle: start, end } }
}

pub fn Task.reversing(start: Int, end: Int) -> Task {
  Task { kind: :reverse, pair: Pair { start, middle: start, end } }
}

// One task waits for each bit of a size, and one more for new records. The merge that's under way
// adds its own halves and three reversals.
const max_tasks = 56 + 1 + 4

pub type Tasks { slots: [Task; max_tasks] = [Task.sorting(0, 0); max_tasks], count: Int = 0 }

pub fn Tasks.new() -> Tasks { Tasks {} }

pub fn Tasks.is_empty(self) -> Bool { @count == 0 }

pub fn Tasks.push(edit self, task: Task) {
  @slots[@count] = task
  @count += 1
}

pub fn Tasks.pop(edit self) -> Task {
  @count -= 1
  @slots[@count]
}
