// Merges two runs a block at a time, when keys are too scarce for a buffer.
//
// Both runs are cut into blocks, which are placed in the order of their first records. Each record
// is then near its final position, and gets there by a rotation merge with the records just before
// it. That's fast, since with so few keys a block has only a handful.
//
//     | finished | pending | waiting blocks of the left run | rest of the right run |
//
// The waiting blocks are shuffled as the right run's blocks pass them. Their own keys may tie, so
// each has a tag, which is a borrowed record that moves in step with it and says where it belongs.

import ./moves
import ./positions { Pair, max_size }
import ./proofs/merging { can_merge, is_cut, merged }
import ./proofs/order { are_keys, is_order, is_same_outside, sort_alike }
import ./proofs/shuffles { are_distinct }
import ./rotations

part proofs/blocks

// With fewer keys than this, one rotation merge of the whole runs moves fewer records.
const min_tags = 24

type Side = left | right

// The placed records from `start` on, which a later block may still overtake. They're sorted, and
// all come from one side.
type Pending { start: Int, side: Side }

// The left run's blocks that aren't placed yet. The tag of the one at index i is the record at
// `first_tag + i`, and `earliest` is the index of the one with the least tag.
type Waiting { start: Int, count: Int, block_size: Int, first_tag: Int, earliest: Int }

// A left run needs a tag for each of its blocks, unless it's only one.
pub spec fn tags_needed(left_size: Int, block_size: Int) -> Int {
  if left_size <= block_size or block_size < 1 { 0 } else { left_size / block_size }
}

// Returns the size of the blocks for a left run. There's a search of the tags for each block, so
// more of them than about the square root of its records wouldn't pay.
pub fn fitting_size(left_size: Int, tag_count: Int) -> Int {
  require 1 <= left_size <= max_size, 0 <= tag_count
  claim 1 <= result <= max_size, 0 <= tags_needed(left_size, result) <= tag_count

  if tag_count < min_tags { return left_size }
  max(2 * left_size.isqrt(), left_size.ceil_div(tag_count))
}

// The records have to start with a tag for each block of the left run. The tags have to be sorted,
// and are sorted again afterward.
pub fn merge<T: Any>(edit records: [T], pair: Pair, block_size: Int, before: fn(T, T) -> Bool) {
  require 0 <= pair.start < pair.middle < pair.end <= records.size, 1 <= block_size <= max_size
  require pair.left_size() <= block_size or pair.left_size() / block_size <= pair.start
  spec tag_count = tags_needed(pair.middle - pair.start, block_size)
  spec was = old records
  spec left = pair.left_of(was)
  spec right = pair.right_of(was)
  spec valid = is_order(before)
    and are_keys(was[..tag_count], before)
    and left.sorted(before)
    and right.sorted(before)
  claim is_permutation(records, was)
  claim if valid {
    is_same_outside(records, was, pair.start, pair.end)
      and records[pair.start..pair.end].sorted(before)
      and sort_alike(records, was, before)
  }

  proof if valid { merging.merging_sorts(left, right, before) }
  if not before(records[pair.middle], records[pair.middle - 1]) {
    proof if valid {
      order.ascending_is_sorted(records, pair.start, pair.end, before)
    }

    return
  }

  left_size = pair.middle - pair.start
  if left_size <= block_size { return rotations.merge(edit records, pair, before) }

  // What's left over from whole blocks is at the start of the left run, and the end of the right.
  var pending = Pending { start: pair.start, side: :left }
  var waiting = Waiting {
    start: pair.start + left_size % block_size,
    count: left_size / block_size,
    block_size,
    first_tag: 0,
    earliest: 0,
  }

  spec var numbers = range_list(0, waiting.count)
  proof all_waiting(waiting, records, pair)
  proof unfold is_settled(
    records[pair.start..waiting.start],
    left,
    right,
    left_size % block_size,
    0,
    :left,
    before,
  )
  while waiting.start < pair.end {
    spec left_count = left_size - waiting.count * block_size

    invariant is_permutation(records, was) and waiting.fits(pair.start, pair.end)
    invariant waiting.block_size == block_size and waiting.first_tag + waiting.count == tag_count
    invariant pair.start <= pending.start <= waiting.start and numbers.size == waiting.count
    invariant if valid { waiting.holds(records, was, pair, numbers) }
    invariant if valid {
      is_settled(
        records[pair.start..waiting.start],
        left,
        right,
        left_count,
        pending.start - pair.start,
        pending.side,
        before,
      )
    }

    decreases pair.end - waiting.start

    spec (unplaced, was_waiting, was_pending, count) = (records, waiting, pending, left_count)
    proof if valid { next_blocks(waiting, records, was, pair, numbers) }
    proof scaling_keeps_order(waiting.earliest, waiting.count, block_size)
    block_start = waiting.start
    side = waiting.next_side(records[..pair.end], before)
    match side {
      :left => {
        waiting.place_earliest(edit records, before)
        proof if valid {
          placing(waiting, was_waiting, records, unplaced, was, pair, numbers, before)
        }

        spec numbers = numbers.swapped(0, was_waiting.earliest)[1..]
      }
      :right => {
        size = min(block_size, pair.end - waiting.end())
        waiting.let_pass(edit records, size)
        proof if valid {
          passing(waiting, was_waiting, size, records, unplaced, was, pair, numbers)
        }

        spec numbers = was_waiting.numbers_after_passing(numbers, size)
      }
    }

    spec (unsettled, so_far, block) =
      (records, unplaced[pair.start..block_start], records[block_start..waiting.start])
    prove identical(records[pair.start..waiting.start], so_far + block)
    prove if valid {
      is_next_block(block, left, right, count, so_far.size - count, side, before)
    }

    // A block settles what's pending from its own side, since no later block starts before it does.
    placed = Pair { start: pending.start, middle: block_start, end: waiting.start }
    if side == pending.side or placed.start == placed.middle {
      proof if valid {
        following_on(
          so_far,
          block,
          left,
          right,
          count,
          pending.start - pair.start,
          pending.side,
          side,
          before,
        )
      }

      pending = Pending { start: block_start, side }
      continue
    }

    pending = settle_either(edit records, placed, side, before)
    proof if valid {
      still_waiting(waiting, records, unsettled, was, pair, numbers)
      (now, from, to) =
        (records[pair.start..waiting.start], placed.start - pair.start, pending.start - pair.start)
      prove identical(now[from..], records[placed.start..placed.end]),
        identical(so_far[from..], placed.left_of(unsettled))
      settling(
        now, so_far, block, left, right, count, from, was_pending.side, side, to, pending.side,
        before,
      )
    }
  }

  proof if valid {
    next_blocks(waiting, records, was, pair, numbers)
    prove waiting.count == 0
    all_settled(
      records[pair.start..pair.end],
      left,
      right,
      pending.start - pair.start,
      pending.side,
      before,
    )
    prove identical(left + right, was[pair.start..pair.end])
    order.alike_within(records, was, pair.start, pair.end, before)
  }
}

// This is `settle`, with the ties going to the left run's records, whichever those are.
inline fn settle_either<T: Any>(
  edit records: [T],
  pair: Pair,
  block_side: Side,
  before: fn(T, T) -> Bool,
) -> Pending {
  require 0 <= pair.start < pair.middle < pair.end <= records.size
  spec pending = pair.left_of(old records)
  spec block = pair.right_of(old records)
  claim is_permutation(records, old records),
    is_same_outside(records, old records, pair.start, pair.end)
  claim pair.start <= result.start <= pair.end
  claim is_merged_with(
    records[pair.start..pair.end],
    pending,
    block,
    block_side,
    result.start - pair.start,
    result.side,
    before,
  )

  if block_side == :right { return settle(edit records, pair, block_side, before) }

  // This block was ahead of the pending records at first, so it wins their ties.
  rest = settle(edit records, pair, block_side, (a, b) => not before(b, a))
  proof if can_merge(block, pending, before) {
    unfold can_merge(block, pending, before)
    result = records[pair.start..pair.end]
    prove merging.is_flipped_merge(result, block, pending, before)
    merging.flipping(result, block, pending, before)
  }

  rest
}

// Merges the pending records with a new block from the other side, and returns what's now pending.
// That's the tail of whichever ends later, which lies beyond all of the other.
inline fn settle<T: Any>(
  edit records: [T],
  pair: Pair,
  block_side: Side,
  before: fn(T, T) -> Bool,
) -> Pending {
  require 0 <= pair.start < pair.middle < pair.end <= records.size
  spec pending = pair.left_of(old records)
  spec block = pair.right_of(old records)
  claim is_permutation(records, old records),
    is_same_outside(records, old records, pair.start, pair.end)
  claim pair.start <= result.start <= pair.end
  claim if can_merge(pending, block, before) {
    identical(records[pair.start..pair.end], merged(pending, block, before))
      and leaves_pending(
        pending,
        block,
        result.start - pair.start,
        if result.side == block_side { :right } else { :left },
        before,
      )
  }

  // This says the same by calling `before` itself, so that it still applies when that's a closure.
  claim if merging.passes_in_order(pending, block, before) {
    merging.is_merge(records[pair.start..pair.end], pending, block, before)
      and leaves_pending(
        pending,
        block,
        result.start - pair.start,
        if result.side == block_side { :right } else { :left },
        before,
      )
  } by {
    merging.merged_is_merge(pending, block, before)
  }

  Pair { start, middle, end } = pair
  if before(records[end - 1], records[middle - 1]) {
    passed = records[start..middle].partition_point(record => not before(records[end - 1], record))
    rotations.merge(edit records, pair, before)
    Pending { start: end - (middle - start - passed), side: block_side.other() }
  } else {
    passing = records[middle..end].partition_point(record => before(record, records[middle - 1]))
    proof if can_merge(pending, block, before) {
      merging.cutting(pending, block, pending.size, passing, before)
      prove identical(pending[..pending.size], pending),
        identical(block[..passing], records[middle..middle + passing])
    }

    if passing > 0 {
      rotations.merge(edit records, Pair { ..pair, end: middle + passing }, before)
    }

    Pending { start: middle + passing, side: block_side }
  }
}

fn Side.other(self) -> Side {
  if self == :left { :right } else { :left }
}

fn Waiting.end(self) -> Int { @start + @count * @block_size }

fn Waiting.earliest_start(self) -> Int {
  claim result == @start + @earliest * @block_size
  claim if @fits(@start, max_size) and @count > 0 { @start <= result <= @stop() - @block_size }

  proof if @block_size > 0 { scaling_keeps_order(@earliest, @count, @block_size) }
  @start + @earliest * @block_size
}

// Returns the side whose block goes next. `records` has to stop where the right run does.
fn Waiting.next_side<T: Any>(self, records: [T], before: fn(T, T) -> Bool) -> Side {
  if @count == 0 { return :right }
  if @end() == records.size { return :left }
  if before(records[@end()], records[@earliest_start()]) { :right } else { :left }
}

// Places the earliest waiting block. Its tag is placed too, which is how the tags end up sorted.
fn Waiting.place_earliest<T: Any>(edit self, edit records: [T], before: fn(T, T) -> Bool) {
  require @count > 0
  spec fits = (old self).fits(old @start, records.size)
  claim is_permutation(records, old records), 0 <= @earliest < max(@count, 1)
  claim if fits {
    (old self).has_placed(records, old records) and @follows_placing(old self)
  }

  claim if fits and is_order(before) { @has_least_tag(records, before) }

  proof unfold is_order(before)
  proof if fits { scaling_keeps_order(0, @earliest, @block_size) }
  proof if fits { scaling_keeps_order(@earliest, @count, @block_size) }
  if @earliest > 0 {
    moves.swap_ranges(edit records, @start, @earliest_start(), @block_size)
    records.swap(@first_tag, @first_tag + @earliest)
  }

  @start += @block_size
  @count -= 1
  @first_tag += 1

  var least = 0
  for index in 1..@count {
    invariant 0 <= least < index and least < max(@count, 1)
    invariant if fits and is_order(before) {
      every at in @first_tag..@first_tag + min(index, @count) {
        not before(records[at], records[@first_tag + least])
      }
    }

    if before(records[@first_tag + index], records[@first_tag + least]) { least = index }
  }

  @earliest = least
}

// Places the right run's next `size` records ahead of the waiting blocks.
fn Waiting.let_pass<T: Any>(edit self, edit records: [T], size: Int) {
  require 0 < size <= @block_size
  claim is_permutation(records, old records)
  claim if (old self).fits(old @start, records.size - size) {
    (old self).has_let_pass(size, records, old records) and @follows_passing(old self, size)
  }

  proof scaling_keeps_order(0, @count, @block_size)
  if @count > 0 and size == @block_size {
    // The first waiting block becomes the last.
    moves.swap_ranges(edit records, @start, @end(), size)
    records[@first_tag..@first_tag + @count].rotate_left(1)
    @earliest = (@earliest + @count - 1) % @count
  } else if @count > 0 {
    // Only the last block can be short, so this happens at most once in a merge.
    records[@start..@end() + size].rotate_right(size)
  }

  @start += size
}
