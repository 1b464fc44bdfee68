// Follows a merge through a list of blocks, without regard to where those are in memory.

import ./merging { can_merge, is_cut, merged }
import ./order { is_order, sort_alike }

// The records of all the blocks, in order.
pub spec fn joined<T: Any>(blocks: [List<T>]) -> [T] {
  opaque

  claim if blocks.size == 0 { result.size == 0 }

  if blocks.size == 0 { [] } else { joined(blocks[..blocks.size - 1]) + blocks[blocks.size - 1] }
}

pub proof fn splitting<T: Any>(blocks: [List<T>], start: Int, middle: Int, end: Int) {
  require 0 <= start <= middle <= end <= blocks.size
  decreases end
  claim identical(
    joined(blocks[start..end]),
    joined(blocks[start..middle]) + joined(blocks[middle..end]),
  )

  if middle < end {
    splitting(blocks, start, middle, end - 1)
    last_block(blocks, start, end)
    last_block(blocks, middle, end)
  }
}

pub proof fn last_block<T: Any>(blocks: [List<T>], start: Int, end: Int) {
  require 0 <= start < end <= blocks.size
  claim identical(joined(blocks[start..end]), joined(blocks[start..end - 1]) + blocks[end - 1])

  unfold joined(blocks[start..end])
}

pub proof fn first_block<T: Any>(blocks: [List<T>], start: Int, end: Int) {
  require 0 <= start <= end <= blocks.size
  claim if start < end {
    identical(joined(blocks[start..end]), blocks[start] + joined(blocks[start + 1..end]))
  }

  if start < end {
    splitting(blocks, start, start + 1, end)
    last_block(blocks, start, start + 1)
  }
}

// The records of the blocks `start..end`, after the first `used`.
pub spec fn unread<T: Any>(blocks: [List<T>], start: Int, end: Int, used: Int) -> [T] {
  if not (0 <= start < end <= blocks.size and 0 <= used <= blocks[start].size) { return [] }
  blocks[start][used..] + joined(blocks[start + 1..end])
}

// The records of the blocks before `end`, but for the last `room`.
pub spec fn written<T: Any>(blocks: [List<T>], end: Int, room: Int) -> [T] {
  if not (0 < end <= blocks.size and 0 <= room <= blocks[end - 1].size) { return [] }
  joined(blocks[..end - 1]) + blocks[end - 1][..blocks[end - 1].size - room]
}

// The merge of two blocks may go this far, whatever follows them in their runs.
pub spec fn is_safe_cut<T: Any>(
  left: [T],
  right: [T],
  i: Int,
  j: Int,
  before: fn(T, T) -> Bool,
) -> Bool {
  0 <= i <= left.size
    and 0 <= j <= right.size
    and (i == 0 or right.size == 0 or not before(right[min(j, right.size - 1)], left[i - 1]))
    and (j == 0 or left.size == 0 or before(right[j - 1], left[min(i, left.size - 1)]))
}

pub proof fn cutting_safely<T: Any>(
  left: [T],
  right: [T],
  left_size: Int,
  right_size: Int,
  i: Int,
  j: Int,
  before: fn(T, T) -> Bool,
) {
  require is_order(before), left.sorted(before), right.sorted(before)
  require min(left.size, 1) <= left_size <= left.size,
    min(right.size, 1) <= right_size <= right.size
  require is_safe_cut(left[..left_size], right[..right_size], i, j, before)
  claim identical(
    merged(left, right, before),
    merged(left[..i], right[..j], before) + merged(left[i..], right[j..], before),
  )

  merging.sorted_can_merge(left, right, before)
  merging.passes_too(left, right, i - 1, i - 1, j, j - 1, before)
  merging.passes_too(left, right, i - 1, i, j - 1, j - 1, before)
  merging.cutting(left, right, i, j, before)
}

// The blocks `start..end` hold a sorted run.
pub spec fn is_run<T: Any>(
  blocks: [List<T>],
  start: Int,
  end: Int,
  before: fn(T, T) -> Bool,
) -> Bool {
  opaque
  0 <= start <= end <= blocks.size and joined(blocks[start..end]).sorted(before)
}

// The blocks from `from` on are as they were, apart from `start..end`.
pub spec fn are_same_outside<T: Any>(
  now: [List<T>],
  was: [List<T>],
  from: Int,
  start: Int,
  end: Int,
) -> Bool {
  now.size == was.size
    and 0 <= from
    and every i in from..was.size { start <= i < end or identical(now[i], was[i]) }
}

// The blocks `start..end` now hold the merge of the two runs that they held.
pub spec fn are_merged<T: Any>(
  now: [List<T>],
  was: [List<T>],
  from: Int,
  start: Int,
  middle: Int,
  end: Int,
  before: fn(T, T) -> Bool,
) -> Bool {
  from <= start <= middle <= end <= was.size
    and are_same_outside(now, was, from, start, end)
    and identical(
      joined(now[start..end]),
      merged(joined(was[start..middle]), joined(was[middle..end]), before),
    )
}

pub proof fn merging_runs<T: Any>(
  now: [List<T>],
  was: [List<T>],
  from: Int,
  start: Int,
  middle: Int,
  end: Int,
  before: fn(T, T) -> Bool,
) {
  require is_order(before), is_run(was, start, middle, before), is_run(was, middle, end, before)
  require are_merged(now, was, from, start, middle, end, before)
  claim is_run(now, start, end, before),
    sort_alike(joined(now[from..]), joined(was[from..]), before)
  claim every a: Int, b: Int {
    if is_run(was, a, b, before) and from <= a and (b <= start or end <= a) {
      is_run(now, a, b, before)
    }
  } by {
    unfold is_run(was, a, b, before)
    unfold is_run(now, a, b, before)
    prove identical(now[a..b], was[a..b])
  }

  unfold is_run(was, start, middle, before)
  unfold is_run(was, middle, end, before)
  unfold is_run(now, start, end, before)
  merging.merging_sorts(joined(was[start..middle]), joined(was[middle..end]), before)
  splitting(was, start, middle, end)
  splitting(was, from, start, end)
  splitting(was, from, end, was.size)
  splitting(now, from, start, end)
  splitting(now, from, end, now.size)
  prove identical(now[from..start], was[from..start]), identical(now[end..], was[end..])
  order.alike_between(
    joined(was[from..start]),
    joined(now[start..end]),
    joined(was[start..end]),
    joined(was[end..]),
    before,
  )
}

// The left run's blocks before `first` stay as they are, if they end before the right run starts.
pub proof fn skipping<T: Any>(
  blocks: [List<T>],
  start: Int,
  first: Int,
  middle: Int,
  end: Int,
  before: fn(T, T) -> Bool,
) {
  require 0 <= start <= first <= middle < end <= blocks.size,
    every block in blocks { block.size > 0 }
  require is_order(before),
    is_run(blocks, start, middle, before),
    is_run(blocks, middle, end, before)
  require first == start
    or not before(blocks[middle][0], blocks[first - 1][blocks[first - 1].size - 1])

  spec right = joined(blocks[middle..end])
  claim is_run(blocks, first, middle, before)
  claim identical(
    merged(joined(blocks[start..middle]), right, before),
    joined(blocks[start..first]) + merged(joined(blocks[first..middle]), right, before),
  )

  unfold is_run(blocks, start, middle, before)
  unfold is_run(blocks, middle, end, before)
  unfold is_run(blocks, first, middle, before)
  (left, kept) = (joined(blocks[start..middle]), joined(blocks[start..first]))
  splitting(blocks, start, first, middle)
  first_block(blocks, middle, end)
  if start < first { last_block(blocks, start, first) }
  merging.sorted_can_merge(left, right, before)
  merging.cutting(left, right, kept.size, 0, before)
  prove identical(left[..kept.size], kept),
    identical(left[kept.size..], joined(blocks[first..middle]))
}
