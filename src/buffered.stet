// Merges runs through a buffer of two blocks, which is the fast way when there are enough keys.
//
// The runs are cut into blocks. A merge swaps its records into whichever block is free, and each
// block that it empties becomes free in turn. So blocks are never moved out of each other's way,
// and they get more and more out of place, until one pass at the end puts them all in order.
//
//     | ruler | tags | two free blocks | ... | the runs' blocks |
//
// Until then the tags say where each block is. The ruler's keys alternate with the tags' keys, and
// stay sorted, so a search of the ruler turns a tag into a number, which is that of a block.

import ./merges { Fetch, Pair, Span }
import ./moves
import ./runs { Runs }
import ./short { Scratch }

// A merge has up to a block's worth of gaps in the two that it's reading, and needs one to write.
const free_count = 2

// Returns a power of two. The square root of the count would need the fewest keys, but each block
// costs some searches, so larger ones are faster.
pub fn ideal_block_size(record_count: Int, run_size: Int) -> Int {
  max(2 << u64(record_count.isqrt()).bit_width(), run_size / 8)
}

// Returns how many keys it takes to merge this many records in blocks of this size.
pub fn keys_needed(record_count: Int, block_size: Int) -> Int {
  free_count * block_size + 2 * (record_count.ceil_div(block_size) + free_count)
}

// Returns how many records can be merged in blocks of this size, with this many keys. Tags are
// moved each time that a block is emptied, so it only takes linear time if there aren't too many.
fn reach(key_count: Int, block_size: Int) -> Int {
  tag_count = (key_count - free_count * block_size) / 2
  min(tag_count - free_count, 2 * block_size) * block_size
}

// A way to merge runs until they're `width` records long.
pub data Plan { block_size: Int, width: Int }

// Returns the plan that gets furthest with this many keys, or none if they can't merge two runs.
pub fn plan(all: Runs, key_count: Int, max_block_size: Int) -> Plan? {
  size = all.end - all.start
  var block_size = min(max_block_size, 1 << all.width.trailing_zeros())
  while block_size > 1
      and reach(key_count, block_size) < min(size, reach(key_count, block_size / 2)) {
    block_size /= 2
  }

  if reach(key_count, block_size) >= size { return Plan { block_size, width: size } }
  run_count = reach(key_count, block_size) / all.width
  if run_count < 2 { return none }

  // If the runs were too short for larger blocks, the next plan needs a width that those divide.
  merged = if block_size == all.width { 1 << (u64(run_count).bit_width() - 1) } else { run_count }
  Plan { block_size, width: merged * all.width }
}

// Merges the runs into one. Their sizes have to be multiples of `block_size`, and the records have
// to start with enough sorted keys, which are sorted again afterward.
pub fn merge_all<T: Any>(
  edit records: [T],
  all: Runs,
  block_size: Int,
  edit scratch: Scratch,
  before: fn(T, T) -> Bool,
) {
  table = Table {
    start: all.start,
    block_size,
    count: (all.end - all.start) / block_size + free_count,
  }

  for index in 1..table.count { records.swap(index, 2 * index) }
  runs.sort_without_keys(
    edit records[table.count..2 * table.count],
    short.max_run,
    edit scratch,
    before,
  )

  slots = Runs { start: free_count, end: table.count, width: all.width / block_size }
  var pairs = slots.pairs()
  while pairs.next() is some(pair) { table.merge(edit records, pair, before) }
  table.put_in_order(edit records, before)

  used = keys_needed(all.end - all.start, block_size)
  runs.sort_without_keys(edit records[..used], short.max_run, edit scratch, before)
}

// There are `count` blocks. The first two are the buffer, and the rest lie from `start` on. There's
// a slot for each, which holds a tag, and the blocks that the slots name are the runs, in order.
// Between merges, the first two slots name the free blocks.
type Table { start: Int, block_size: Int, count: Int }

fn Table.block(self, number: Int) -> Span {
  start = if number < free_count {
    2 * @count + number * @block_size
  } else {
    @start + (number - free_count) * @block_size
  }

  Span { start, end: start + @block_size }
}

fn Table.number_in<T: Any>(self, records: [T], slot: Int, before: fn(T, T) -> Bool) -> Int {
  merges.leading_count(@count - 1, index => before(records[1 + index], records[@count + slot]))
}

fn Table.block_in<T: Any>(self, records: [T], slot: Int, before: fn(T, T) -> Bool) -> Span {
  @block(@number_in(records, slot, before))
}

// Merges the runs that a pair of ranges of slots name.
fn Table.merge<T: Any>(self, edit records: [T], slots: Pair, before: fn(T, T) -> Bool) {
  // The left run's blocks can stay as they are, until one ends after the right run starts.
  right_first = @block_in(records, slots.middle, before).start
  var first = slots.start
  while not before(records[right_first], records[@block_in(records, first, before).end - 1]) {
    first += 1
    if first == slots.middle { return }
  }

  // The free blocks' tags go just ahead of the runs', and come back from just after what's merged.
  for k in reverse 0..free_count { records.swap(@count + k, @count + first - free_count + k) }
  end = @merge_forward(edit records, Pair { ..slots, start: first }, before)
  records[@count + first - free_count..@count + end].rotate_right(free_count)
  for k in 0..free_count { records.swap(@count + k, @count + first - free_count + k) }
}

// Merges into the free blocks, which the two slots ahead of the pair name. It stops when one run
// has ended, and returns the slot where the other's untouched blocks start.
//
//     | merged | free | the left run's | the right run's |
inline fn Table.merge_forward<T: Any>(
  self,
  edit records: [T],
  slots: Pair,
  before: fn(T, T) -> Bool,
) -> Int {
  var rest = slots, next_free = slots.start - free_count
  var left = @reader(records, rest.start, before), right = @reader(records, rest.middle, before)
  while rest.left_size() > 0 and rest.right_size() > 0 {
    var target = @block_in(records, next_free, before)
    next_free += 1
    while target.size() > 0 {
      (from_left, from_right) =
        next_shares(records, left.unread, right.unread, target.size(), before)
      fetch = Fetch {
        left: left.unread.start + left.to_next,
        right: right.unread.start + right.to_next,
      }

      left_part = left.unread.split_off(from_left)
      right_part = right.unread.split_off(from_right)
      merges.into(edit records, left_part, right_part, target.start, fetch, before)
      target.start += from_left + from_right

      if from_left > 0 and left.unread.size() == 0 {
        rest.start += 1
        if rest.left_size() > 0 { left = @reader(records, rest.start, before) }
      }

      if from_right > 0 and right.unread.size() == 0 {
        records[@count + rest.start..@count + rest.middle + 1].rotate_right(1)
        rest.start += 1
        rest.middle += 1
        if rest.right_size() > 0 { right = @reader(records, rest.middle, before) }
      }
    }
  }

  rest.start
}

// What's left of the block that a run has reached, and how far it is to the next slot's block.
data Reader { unread: Span, to_next: Int }

fn Table.reader<T: Any>(self, records: [T], slot: Int, before: fn(T, T) -> Bool) -> Reader {
  unread = @block_in(records, slot, before)
  next = if slot + 1 < @count { @block_in(records, slot + 1, before) } else { unread }
  Reader { unread, to_next: next.start - unread.start }
}

// Returns how many records of each block are merged before one of them ends, or the room does.
inline fn next_shares<T: Any>(
  records: [T],
  left: Span,
  right: Span,
  room: Int,
  before: fn(T, T) -> Bool,
) -> (Int, Int) {
  var left_part = left, right_part = right
  if left.size() > 0 and right.size() > 0 {
    if before(records[right.end - 1], records[left.end - 1]) {
      left_part.end = left.start + merges.leading_count(left.size() - 1, at => {
        not before(records[right.end - 1], records[left.start + at])
      })
    } else {
      right_part.end = right.start + merges.leading_count(right.size() - 1, at => {
        before(records[right.start + at], records[left.end - 1])
      })
    }
  }

  count = min(left_part.size() + right_part.size(), room)
  from_left = merges.left_share(records, left_part, right_part, count, before)
  (from_left, count - from_left)
}

// Moves each block to where its slot says that it belongs, which also sorts the tags.
fn Table.put_in_order<T: Any>(self, edit records: [T], before: fn(T, T) -> Bool) {
  // Each swap places a block, so these only run out if `before` isn't a valid order.
  var swaps_left = @count
  for slot in 0..@count {
    var placed = slot, source = @number_in(records, slot, before)
    while source != slot and swaps_left > 0 {
      moves.swap_ranges(edit records, @block(placed).start, @block(source).start, @block_size)
      records.swap(@count + slot, @count + source)
      swaps_left -= 1
      (placed, source) = (source, @number_in(records, slot, before))
    }
  }
}
