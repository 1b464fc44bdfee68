// Merges two runs a block at a time, when keys are too scarce for a buffer.
//
// Both runs are cut into blocks, which are placed in the order of their first records. Each record
// is then near its final position, and gets there by a rotation merge with the records just before
// it. That's fast, since with so few keys a block has only a handful.
//
//     | finished | pending | waiting blocks of the left run | rest of the right run |
//
// The waiting blocks are shuffled as the right run's blocks pass them. Their own keys may tie, so
// each has a tag, which is a borrowed record that moves in step with it and says where it belongs.

import ./merges { Pair }
import ./moves
import ./rotations

// With fewer keys than this, one rotation merge of the whole runs moves fewer records.
const min_tags = 24

type Side = left | right

// The placed records from `start` on, which a later block may still overtake. They're sorted, and
// all come from one side.
type Pending { start: Int, side: Side }

// The left run's blocks that aren't placed yet. The tag of the one at index i is the record at
// `first_tag + i`, and `earliest` is the index of the one with the least tag.
type Waiting { start: Int, count: Int, block_size: Int, first_tag: Int, earliest: Int }

// Returns the size of the blocks for a left run. There's a search of the tags for each block, so
// more of them than about the square root of its records wouldn't pay.
pub fn fitting_size(left_size: Int, tag_count: Int) -> Int {
  if tag_count < min_tags { return left_size }
  max(2 * left_size.isqrt(), left_size.ceil_div(tag_count))
}

// The records have to start with a tag for each block of the left run. The tags have to be sorted,
// and are sorted again afterward.
pub fn merge<T: Any>(edit records: [T], pair: Pair, block_size: Int, before: fn(T, T) -> Bool) {
  if not before(records[pair.middle], records[pair.middle - 1]) { return }

  left_size = pair.middle - pair.start
  if left_size <= block_size { return rotations.merge(edit records, pair, before) }

  // What's left over from whole blocks is at the start of the left run, and the end of the right.
  var pending = Pending { start: pair.start, side: :left }
  var waiting = Waiting {
    start: pair.start + left_size % block_size,
    count: left_size / block_size,
    block_size,
    first_tag: 0,
    earliest: 0,
  }

  while waiting.start < pair.end {
    block_start = waiting.start
    side = waiting.next_side(records[..pair.end], before)
    match side {
      :left => waiting.place_earliest(edit records, before)
      :right => waiting.let_pass(edit records, min(block_size, pair.end - waiting.end()))
    }

    // A block settles what's pending from its own side, since no later block starts before it does.
    placed = Pair { start: pending.start, middle: block_start, end: waiting.start }
    pending = if side == pending.side or placed.start == placed.middle {
      Pending { start: block_start, side }
    } else if side == :right {
      settle(edit records, placed, side, before)
    } else {
      // This block was ahead of the pending records at first, so it wins their ties.
      settle(edit records, placed, side, (a, b) => not before(b, a))
    }
  }
}

// Merges the pending records with a new block from the other side, and returns what's now pending.
// That's the tail of whichever ends later, which lies beyond all of the other.
fn settle<T: Any>(
  edit records: [T],
  pair: Pair,
  block_side: Side,
  before: fn(T, T) -> Bool,
) -> Pending {
  Pair { start, middle, end } = pair
  if before(records[end - 1], records[middle - 1]) {
    passed = records[start..middle].partition_point(record => not before(records[end - 1], record))
    rotations.merge(edit records, pair, before)
    Pending { start: end - (middle - start - passed), side: block_side.other() }
  } else {
    passing = records[middle..end].partition_point(record => before(record, records[middle - 1]))
    if passing > 0 {
      rotations.merge(edit records, Pair { ..pair, end: middle + passing }, before)
    }

    Pending { start: middle + passing, side: block_side }
  }
}

fn Side.other(self) -> Side {
  if self == :left { :right } else { :left }
}

fn Waiting.end(self) -> Int { @start + @count * @block_size }

fn Waiting.earliest_start(self) -> Int { @start + @earliest * @block_size }

// Returns the side whose block goes next. `records` has to stop where the right run does.
fn Waiting.next_side<T: Any>(self, records: [T], before: fn(T, T) -> Bool) -> Side {
  if @count == 0 { return :right }
  if @end() == records.size { return :left }
  if before(records[@end()], records[@earliest_start()]) { :right } else { :left }
}

// Places the earliest waiting block. Its tag is placed too, which is how the tags end up sorted.
fn Waiting.place_earliest<T: Any>(edit self, edit records: [T], before: fn(T, T) -> Bool) {
  if @earliest > 0 {
    moves.swap_ranges(edit records, @start, @earliest_start(), @block_size)
    records.swap(@first_tag, @first_tag + @earliest)
  }

  @start += @block_size
  @count -= 1
  @first_tag += 1

  var least = 0
  for index in 1..@count {
    if before(records[@first_tag + index], records[@first_tag + least]) { least = index }
  }

  @earliest = least
}

// Places the right run's next `size` records ahead of the waiting blocks.
fn Waiting.let_pass<T: Any>(edit self, edit records: [T], size: Int) {
  if @count > 0 and size == @block_size {
    // The first waiting block becomes the last.
    moves.swap_ranges(edit records, @start, @end(), size)
    records[@first_tag..@first_tag + @count].rotate_left(1)
    @earliest = (@earliest + @count - 1) % @count
  } else if @count > 0 {
    // Only the last block can be short, so this happens at most once in a merge.
    records[@start..@end() + size].rotate_right(size)
  }

  @start += size
}
