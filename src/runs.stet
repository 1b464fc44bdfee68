// Divides a range into runs, and says in what order to merge them.

import ./moves
import ./positions { Pair, max_size, size_bits }
import ./proofs/multiples { is_power_of_two }
import ./proofs/order { ascends, is_order, sort_alike }
import ./rotations
import ./short { Scratch }

part proofs/runs

// The runs of `width` records that cover `start..end`. The last may be shorter.
pub data Runs { start: Int, end: Int, width: Int }

pub inline fn Runs.is_valid(self) -> Bool {
  0 <= @start <= @end <= max_size and 1 <= @width <= max_size
}

pub spec fn Runs.exact_count(self) -> Int {
  opaque

  claim if @is_valid() {
    0 <= result <= @end - @start and (result - 1) * @width < @end - @start <= result * @width
  }

  if @width < 1 { 0 } else { (@end - @start + @width - 1) / @width }
}

// A run starts here, if it's before the end.
pub spec fn Runs.is_boundary(self, at: Int) -> Bool { @width >= 1 and (at - @start) % @width == 0 }

// The range lies within one run.
pub spec fn Runs.has_run(self, start: Int, end: Int) -> Bool {
  @start <= start < end <= @end and every at in start + 1..end { not @is_boundary(at) }
}

// Each of the runs is sorted, as far as `start..end` goes.
pub spec fn Runs.ascend<T: Any>(
  self,
  records: [T],
  start: Int,
  end: Int,
  before: fn(T, T) -> Bool,
) -> Bool {
  0 <= start
    and end <= records.size
    and every at in start + 1..end { @is_boundary(at) or not before(records[at], records[at - 1]) }
}

pub fn Runs.count(self) -> Int {
  require @is_valid()
  claim result == @exact_count()

  (@end - @start).ceil_div(@width)
}

// Returns the position where a run starts. For an index of `count`, that's the end of the last run.
pub fn Runs.boundary(self, index: Int) -> Int {
  require @is_valid(), 0 <= index <= @count()
  claim result == min(@start + index * @width, @end), @start <= result
  claim if index < @exact_count() {
    result == @start + index * @width and result < @end and @is_boundary(result)
  } else {
    result == @end
  }

  proof scaling_keeps_order(index, @exact_count(), @width)
  min(@start + index * @width, @end)
}

// Gives each pair of neighbors in turn, until the whole range is one run. The two of each pair are
// nearly equal in length, and come as soon as both are ready, while they're still in the cache.
//
// The runs are spread over the leaves of a full binary tree, so some leaves are empty. The bits of
// `done` say which of its nodes are ready, so there's no need for recursion or a stack.
pub type Pairs { pub readonly runs: Runs, count: Int, depth: Int, done: Int = 2, half: Int = 1 }

// The powers of two in these proofs are a little above `max_size`, since the tree may have up to
// twice as many leaves as runs, and `done` ends beyond the last leaf.
pub spec fn Pairs.is_valid(self) -> Bool {
  0 <= @depth <= 57
    and is_tree(@runs, 1 << @depth)
    and @count == @runs.exact_count()
    and is_node(@done, @half)
    and @done <= (1 << @depth) + 2
    and (@done <= 1 << @depth or @half == 1)
}

// The range is one run, once the pairs that were given so far have been merged.
pub spec fn Pairs.has_run(self, start: Int, end: Int) -> Bool {
  0 <= @depth <= 57 and is_run(@runs, 1 << @depth, @done, @half, start, end)
}

// Each of the runs that there are now is sorted.
pub spec fn Pairs.ascend<T: Any>(self, records: [T], before: fn(T, T) -> Bool) -> Bool {
  every start: Int, end: Int {
    if @has_run(start, end) { ascends(records, start, end, before) }
  }
}

// Each pair lowers this.
pub spec fn Pairs.work_left(self) -> Int {
  claim result >= 0

  max(((1 << 58) - @done) * (1 << 59) + (1 << 58) - @half, 0)
}

pub fn Runs.pairs(self) -> Pairs {
  require @is_valid()
  claim result.runs == self, result.is_valid()
  claim every start: Int, end: Int {
    if result.has_run(start, end) { @has_run(start, end) }
  }

  count = @count()
  var depth = 0
  while 1 << depth < count {
    invariant 0 <= depth <= size_bits

    depth += 1
  }

  proof first_runs(self, 1 << depth)
  Pairs { runs: self, count, depth }
}

pub fn Pairs.next(edit self) -> Pair? {
  require @half >= 1

  // Callers ensure: @is_valid()
  spec valid = (old self).is_valid()
  claim @runs == old @runs, if valid { @is_valid() }
  claim if valid and result is some(pair) {
    @runs.start <= pair.start < pair.middle < pair.end <= @runs.end
      and @work_left() < (old self).work_left()
      and (old self).has_run(pair.start, pair.middle)
      and (old self).has_run(pair.middle, pair.end)
      and every start: Int, end: Int {
        if @has_run(start, end) {
          (start == pair.start and end == pair.end)
            or ((old self).has_run(start, end) and (end <= pair.start or pair.end <= start))
        }
      }
  }

  claim if valid and result is none {
    @runs.start == @runs.end or (old self).has_run(@runs.start, @runs.end)
  }

  leaves = 1 << @depth
  var done = @done, half = @half
  while done <= leaves {
    invariant if valid {
      is_node(done, half) and done <= leaves + 2 and (done <= leaves or half == 1)
    }

    invariant if valid { @done < done or (@done == done and @half <= half) }
    invariant every start: Int, end: Int {
      if valid and is_run(@runs, leaves, done, half, start, end) {
        is_run(@runs, leaves, @done, @half, start, end)
      }
    }

    // This has to fall even if the Pairs isn't valid, or a user couldn't say `must terminate`.
    decreases (leaves - done, Int.max_value() - half)

    if done & (2 * half - 1) != 0 {
      proof if valid { passing_runs(@runs, leaves, done, half) }
      (done, half) = (done + 2, 1)
      continue
    }

    proof if valid { joining_runs(@runs, leaves, done, half) }
    pair = Pair {
      start: @leaf_boundary(done - 2 * half),
      middle: @leaf_boundary(done - half),
      end: @leaf_boundary(done),
    }

    half *= 2
    if pair.start < pair.middle < pair.end {
      (@done, @half) = (done, half)
      return pair
    }
  }

  proof if valid { last_run(@runs, leaves, done, half) }
  none
}

fn Pairs.leaf_boundary(self, leaf: Int) -> Int {
  spec valid = @is_valid() and 0 <= leaf <= 1 << @depth
  claim if valid { result == leaf_start(@runs, 1 << @depth, leaf) }

  proof if valid { scaling_keeps_order(leaf, 1 << @depth, @count) }
  prove if valid { 0 <= leaf * @count / (1 << @depth) <= @count }
  @runs.boundary(Int((i128(leaf) * @count) >> @depth))
}

// Sorts short runs of `width` records, and merges them by rotation. That needs no borrowed records,
// and suits a few thousand.
pub fn sort_without_keys<T: Any>(
  edit records: [T],
  width: Int,
  edit scratch: Scratch,
  before: fn(T, T) -> Bool,
) {
  require 1 <= width <= short.max_run
  claim is_permutation(records, old records)
  claim if is_order(before) {
    records.sorted(before) and sort_alike(records, old records, before)
  }

  runs = Runs { start: 0, end: records.size, width }
  for index in 0..runs.count() {
    invariant is_permutation(records, old records)
    invariant if is_order(before) {
      runs.ascend(records, 0, min(index * width, records.size), before)
        and sort_alike(records, old records, before)
    }

    spec was = records
    (start, end) = (runs.boundary(index), runs.boundary(index + 1))
    short.sort(edit records[start..end], edit scratch, before)
    proof order.alike_within(records, was, start, end, before)
  }

  var pairs = runs.pairs()
  while pairs.next() is some(pair) {
    invariant is_permutation(records, old records) and pairs.runs == runs and pairs.is_valid()
    invariant if is_order(before) {
      pairs.ascend(records, before) and sort_alike(records, old records, before)
    }

    decreases pairs.work_left()

    proof {
      order.ascending_is_sorted(records, pair.start, pair.middle, before)
      order.ascending_is_sorted(records, pair.middle, pair.end, before)
    }

    rotations.merge(edit records, pair, before)
  }

  proof order.ascending_is_sorted(records, 0, records.size, before)
}

// Returns how many records are in order, from the first one on.
pub fn sorted_count<T: Any>(records: [T], before: fn(T, T) -> Bool) -> Size {
  claim result <= records.size, ascends(records, 0, result, before)

  for at in 1..records.size {
    invariant ascends(records, 0, min(at, records.size), before)

    records.prefetch(at + moves.fetched_ahead)
    if before(records[at], records[at - 1]) { return at }
  }

  records.size
}
