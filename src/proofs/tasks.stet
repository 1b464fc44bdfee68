part of tasks

// This is `Task.work` for proofs, whose numbers have no limit.
pub spec fn Task.exact_work(self) -> Int {
  opaque

  claim result >= 1
  claim if @pair.fits(max_size) { result <= 1 << 70 }

  if not @pair.fits(max_size) { return 1 }
  (size, right_size) = (@pair.end - @pair.start, @pair.end - @pair.middle)
  1 + match @kind {
    :sort if @pair.start == @pair.middle => exact_sorting_work(size)
    :sort => 2 + exact_sorting_work(right_size) + exact_merging_work(size)
    :merge => exact_merging_work(size)
    :reverse => size
  }
}

spec fn exact_merging_work(size: Size) -> Int {
  claim 0 <= result <= 1 << 64

  size * (4 * levels(size))
}

spec fn exact_sorting_work(size: Size) -> Int {
  claim 0 <= result <= 1 << 69

  size * (levels(size) * (2 * levels(size) + 3))
}

// How many slots the task needs, counting its own.
pub spec fn Task.depth(self) -> Int {
  opaque

  claim 1 <= result <= max_tasks

  if not @pair.fits(max_size) { return 1 }
  (size, right_size) = (@pair.end - @pair.start, @pair.end - @pair.middle)
  match @kind {
    :sort if @pair.start < @pair.middle => 4 + max(levels(size), 1 + levels(right_size))
    :sort | :merge => 4 + levels(size)
    :reverse => 1
  }
}

proof fn halving(size: Size, half: Size) {
  require size >= 2, size / 2 <= half <= size - size / 2
  claim levels(half) < levels(size)
  claim exact_merging_work(half) <= half * (4 * (levels(size) - 1))
  claim exact_sorting_work(half) <= half * ((levels(size) - 1) * (2 * levels(size) + 1))
}

// Each of these lemmas says that the tasks that replace one have room, and less work in all.

pub proof fn sorting_the_rest(pair: Pair) {
  require pair.fits(max_size), pair.start < pair.middle

  spec whole = Task { kind: :sort, pair }
  spec merge = Task { kind: :merge, pair }
  spec rest = Task.sorting(pair.middle, pair.end)
  claim merge.depth() <= whole.depth(), rest.depth() < whole.depth()
  claim merge.exact_work() + rest.exact_work() < whole.exact_work()
}

pub proof fn halving_a_sort(start: Int, middle: Int, end: Int) {
  require 0 <= start, start + 4 <= end <= max_size, middle == start + (end - start) / 2

  spec whole = Task.sorting(start, end)
  spec first = Task.sorting(start, middle)
  spec rest = Task { kind: :sort, pair: Pair { start, middle, end } }
  claim rest.depth() <= whole.depth(), first.depth() < whole.depth()
  claim first.exact_work() + rest.exact_work() < whole.exact_work()

  // Each half is a level lower, and that level pays for the merge.
  halving(end - start, middle - start)
  halving(end - start, end - middle)
}

pub proof fn halving_a_merge(pair: Pair, low: Pair, high: Pair) {
  require pair.fits(max_size), pair.start + 3 <= pair.end, low.is_inside(pair), high.is_inside(pair)
  require low.start == pair.start, high.end == pair.end
  require low.end == high.start == pair.start + (pair.end - pair.start) / 2
  require low.middle <= pair.middle <= high.middle

  spec whole = Task { kind: :merge, pair }
  spec first = Task { kind: :merge, pair: low }
  spec second = Task { kind: :merge, pair: high }
  claim second.depth() <= whole.depth(), first.depth() < whole.depth(), whole.depth() >= 5
  claim first.exact_work() + second.exact_work() + 2 * (pair.end - pair.start) + 3
    < whole.exact_work()

  // Each half is a level lower, and that level pays for the reversals.
  halving(pair.end - pair.start, low.end - low.start)
  halving(pair.end - pair.start, high.end - high.start)
}

proof fn reversing(task: Task) {
  about task.depth()
  claim if task.kind == :reverse and task.pair.fits(max_size) {
    task.depth() == 1 and task.exact_work() == 1 + task.pair.end - task.pair.start
  }
}

// The rest of this file is for the proof that the progress stays high, in proofs/progress.stet.

// The most work that it takes to sort the last hundred of `size` records, and merge them in.
pub spec fn work_for_a_few(size: Size) -> Int {
  3 + exact_sorting_work(100) + exact_merging_work(size)
}

pub proof fn sorting_a_few(pair: Pair) {
  require 0 <= pair.end <= max_size
  claim if 0 == pair.start and 0 < pair.middle <= pair.end <= pair.middle + 100 {
    Task { kind: :sort, pair }.exact_work() <= work_for_a_few(pair.end)
  }
}

// Two such batches, with only one merge counted, are at most 15% of a large sort.
pub proof fn few_beside_all(pair: Pair) {
  require pair.fits(max_size), pair.start == 0, pair.end >= 100_000

  spec both = 2 * work_for_a_few(pair.end) - Task { kind: :merge, pair }.exact_work()
  claim work_for_a_few(pair.end) <= both, 100 * both <= 15 * Task.sorting(0, pair.end).exact_work()
}
