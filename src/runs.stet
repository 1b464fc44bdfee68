// Divides a range into runs, and says in what order to merge them.

import ./merges { Pair }
import ./moves
import ./rotations
import ./short { Scratch }

// The runs of `width` records that cover `start..end`. The last may be shorter.
pub data Runs { start: Int, end: Int, width: Int }

pub fn Runs.count(self) -> Int { (@end - @start).ceil_div(@width) }

// Returns the position where a run starts. For an index of `count`, that's the end of the last run.
pub fn Runs.boundary(self, index: Int) -> Int { min(@start + index * @width, @end) }

// Calls `merge` with each pair of neighbors in turn, until the whole range is one run. The two of
// each pair are nearly equal in length, and are merged as soon as both are ready, while they're
// still in the cache.
pub inline fn Runs.each_pair(self, merge: fn(Pair)) {
  // The runs are spread over the leaves of a full binary tree, so some leaves are empty. The bits
  // of `done` say which of its nodes are ready, so there's no need for recursion or a stack.
  count = @count()
  var leaves = 1
  while leaves < count { leaves *= 2 }
  for done in 2..=leaves by 2 {
    var half = 1
    while done & (2 * half - 1) == 0 {
      pair = Pair {
        start: @leaf_boundary(done - 2 * half, leaves, count),
        middle: @leaf_boundary(done - half, leaves, count),
        end: @leaf_boundary(done, leaves, count),
      }

      if pair.start < pair.middle < pair.end { merge(pair) }
      half *= 2
    }
  }
}

fn Runs.leaf_boundary(self, leaf: Int, leaves: Int, count: Int) -> Int {
  @boundary(Int((i128(leaf) * count) >> leaves.trailing_zeros()))
}

// Sorts short runs of `width` records, and merges them by rotation. That needs no borrowed records,
// and suits a few thousand.
pub fn sort_without_keys<T: Any>(
  edit records: [T],
  width: Int,
  edit scratch: Scratch,
  before: fn(T, T) -> Bool,
) {
  runs = Runs { start: 0, end: records.size, width }
  for index in 0..runs.count() {
    short.sort(edit records[runs.boundary(index)..runs.boundary(index + 1)], edit scratch, before)
  }

  runs.each_pair(pair => rotations.merge(edit records, pair, before))
}

// Returns how many records are in order, from the first one on.
pub fn sorted_count<T: Any>(records: [T], before: fn(T, T) -> Bool) -> Size {
  for at in 1..records.size {
    records.prefetch(at + moves.fetched_ahead)
    if before(records[at], records[at - 1]) { return at }
  }

  records.size
}
