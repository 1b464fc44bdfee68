// The work that a sort in steps has left to do. It's a stack of tasks, which hold only positions.
//
// Each task has an estimate of its `work`, which the progress adds up. Proofs use a twin of that
// with no limit on its numbers, `exact_work`, which also shows that the steps come to an end.

import ./positions { Pair, max_size, size_bits }

part proofs/tasks

// What's to be done with a pair:
// - `sort` sorts all of it, given that its left run is sorted already. That run may be empty.
// - `merge` merges its runs, which are both sorted.
// - `reverse` reverses all of it.
pub type Kind = sort | merge | reverse

pub data Task { kind: Kind, pair: Pair }

// Sorts `start..end`, with nothing sorted so far.
pub fn Task.sorting(start: Int, end: Int) -> Task {
  Task { kind: :sort, pair: Pair { start, middle: start, end } }
}

// Sorts `0..end`, whose first `sorted_count` records are sorted already.
pub fn Task.sorting_after(sorted_count: Int, end: Int) -> Task {
  Task { kind: :sort, pair: Pair { start: 0, middle: sorted_count, end } }
}

pub fn Task.reversing(start: Int, end: Int) -> Task {
  Task { kind: :reverse, pair: Pair { start, middle: start, end } }
}

// Roughly how much work the task is, in proportion to others. It's more than the work of the tasks
// that replace it, so the total only falls.
pub fn Task.work(self) -> i128 {
  require @pair.is_within(max_size)
  claim result == @exact_work()

  1 + match @kind {
    :sort if @pair.start == @pair.middle => sorting_work(@pair.size())
    :sort => 2 + sorting_work(@pair.right_size()) + merging_work(@pair.size())
    :merge => merging_work(@pair.size())
    :reverse => i128(@pair.size())
  }
}

// How many times a size has to be halved, rounding up, to get to 1.
fn levels(size: Size) -> Int {
  claim 0 <= result <= size_bits

  max(size - 1, 0).bit_width()
}

// Each level of a merge moves a record twice at most. The rest pays for the tasks themselves.
fn merging_work(size: Size) -> i128 { i128(size) * (4 * levels(size)) }

// That's the sum of the merges at each level, and again a little for the tasks.
fn sorting_work(size: Size) -> i128 { i128(size) * (levels(size) * (2 * levels(size) + 3)) }

// One task waits for each bit of a size, and one more for new records. The merge that's under way
// adds its own halves and three reversals.
const max_tasks = size_bits + 1 + 4

pub type Tasks { slots: [Task; max_tasks] = [Task.sorting(0, 0); max_tasks], count: Int }

// Starts with one task, which has no records to sort.
pub fn Tasks.new() -> Tasks { Tasks { count: 1 } }

// The tasks, from the last that will be done to the next.
pub spec fn Tasks.list(self) -> [Task] {
  if 0 <= @count <= max_tasks { @slots[..@count] } else { [] }
}

// This is `Tasks.work` for proofs.
pub spec fn Tasks.exact_work(self) -> Int {
  opaque

  claim @list().size <= result

  @list().sum(task => task.exact_work())
}

// Each task is within `size` records, and has room for the ones that will replace it. Any reversals
// are on top.
pub spec fn Tasks.is_valid(self, size: Int) -> Bool {
  0 <= @count <= max_tasks and every k in 0..@count {
    @slots[k].pair.fits(size) and k + @slots[k].depth() <= max_tasks and @can_lie_at(k, @slots[k])
  }
}

// Only a reversal may lie on top of another.
spec fn Tasks.can_lie_at(self, k: Int, task: Task) -> Bool {
  task.kind == :reverse or every below in 0..min(k, max_tasks) { @slots[below].kind != :reverse }
}

// They'd still be valid with this task on top.
pub spec fn Tasks.has_room(self, task: Task, size: Int) -> Bool {
  @is_valid(size)
    and task.pair.fits(size)
    and @count + task.depth() <= max_tasks
    and @can_lie_at(@count, task)
}

// The task has been done, or replaced by less work, on top of the ones that there were.
pub spec fn Tasks.has_advanced(self, was: Tasks, task: Task, size: Int) -> Bool {
  not was.has_room(task, size)
    or (@is_valid(size) and @exact_work() < was.exact_work() + task.exact_work())
}

pub fn Tasks.is_empty(self) -> Bool { @count == 0 }

pub fn Tasks.is_reversal_next(self) -> Bool {
  claim if result {
    @list().size > 0 and @list()[@list().size - 1].kind == :reverse
  }

  claim if @is_valid(max_size) and not result { have_no_reversal(@list()) }

  @count > 0 and @slots[@count - 1].kind == :reverse
}

pub spec fn have_no_reversal(to_do: [Task]) -> Bool {
  every task in to_do { task.kind != :reverse }
}

// Returns how many of the `size` records the work so far has reached. Those are a few sorted runs,
// apart from any rotation, and the rest haven't been touched.
pub inline fn Tasks.reached(self, size: Size) -> Int {
  claim if @is_valid(size) { 0 <= result <= size }

  for k in reverse 0..@count {
    if @slots[k].kind == :sort { return @slots[k].pair.middle }
  }

  size
}

pub inline fn Tasks.work(self) -> i128 {
  claim if @is_valid(max_size) { result == @exact_work() and result <= max_tasks * (1 << 70) }

  var total: i128 = 0
  for k in 0..@count {
    invariant if @is_valid(max_size) {
      total == @slots[..k].sum(task => task.exact_work()) and 0 <= total <= k * (1 << 70)
    }

    total += @slots[k].work()
  }

  total
}

pub fn Tasks.push(edit self, task: Task) {
  require 0 <= @count < max_tasks
  claim @list() == (old self).list() + [task]
  claim @exact_work() == (old self).exact_work() + task.exact_work()
  claim every size: Int { not (old self).has_room(task, size) or @is_valid(size) }

  @slots[@count] = task
  @count += 1
}

pub fn Tasks.pop(edit self) -> Task {
  require 0 < @count <= max_tasks
  claim @count == old @count - 1
  claim (old self).list() == @list() + [result]
  claim (old self).exact_work() == @exact_work() + result.exact_work()
  claim every size: Int { not (old self).is_valid(size) or @has_room(result, size) }

  @count -= 1
  @slots[@count]
}

pub fn Tasks.clear(edit self) {
  claim @list().size == 0 and @exact_work() == 0
  claim every size: Int { @is_valid(size) }

  @count = 0
}
