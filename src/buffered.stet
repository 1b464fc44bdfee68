// Merges runs through a buffer of two blocks, which is the fast way when there are enough keys.
//
// The runs are cut into blocks. A merge swaps its records into whichever block is free, and each
// block that it empties becomes free in turn. So blocks are never moved out of each other's way,
// and they get more and more out of place, until one pass at the end puts them all in order.
//
//     | ruler | tags | two free blocks | ... | the runs' blocks |
//
// Until then the tags say where each block is. The ruler's keys alternate with the tags' keys, and
// stay sorted, so a search of the ruler turns a tag into a number, which is that of a block.

import ./merges { Fetch }
import ./moves { are_apart, is_exchange, is_rotation }
import ./positions { Pair, Span, max_size }
import ./proofs/joining { is_run, joined }
import ./proofs/merging { can_merge, merged }
import ./proofs/multiples { is_power_of_two }
import ./proofs/order { are_keys, is_order, is_same_outside, sort_alike }
import ./proofs/shuffles { is_shuffle, misplaced }
import ./runs { Runs }
import ./short { Scratch }

part proofs/cursor
part proofs/table

// A merge has up to a block's worth of gaps in the two that it's reading, and needs one to write.
const free_count = 2

// That's the ideal size for the longest list that there can be.
const largest_block = 1 << 30

// Returns a power of two. The square root of the count would need the fewest keys, but each block
// costs some searches, so larger ones are faster.
pub fn ideal_block_size(record_count: Int, run_size: Int) -> Int {
  require 0 <= record_count <= max_size, 1 <= run_size <= short.max_run
  claim 2 <= result <= largest_block, if is_power_of_two(run_size) { is_power_of_two(result) }

  max(2 << u64(record_count.isqrt()).bit_width(), run_size / 8)
}

// This is `keys_needed` for proofs.
pub spec fn keys_for(record_count: Int, block_size: Int) -> Int {
  if block_size < 1 { return 0 }
  free_count * block_size + 2 * ((record_count + block_size - 1) / block_size + free_count)
}

// Returns how many keys it takes to merge this many records in blocks of this size.
pub fn keys_needed(record_count: Int, block_size: Int) -> Int {
  require 0 <= record_count <= max_size, 1 <= block_size <= largest_block
  claim result == keys_for(record_count, block_size), result > 0

  free_count * block_size + 2 * (record_count.ceil_div(block_size) + free_count)
}

// Returns how many records can be merged in blocks of this size, with this many keys. Tags are
// moved each time that a block is emptied, so it only takes linear time if there aren't too many.
fn reach(key_count: Int, block_size: Int) -> Int {
  require 0 <= key_count <= max_size, 1 <= block_size <= largest_block
  claim every size in 1..result + 1 { keys_for(size, block_size) <= key_count }

  tag_count = (key_count - free_count * block_size) / 2
  min(tag_count - free_count, 2 * block_size) * block_size
}

// A way to merge runs until they're `width` records long.
pub data Plan { block_size: Int, width: Int }

// The plan makes the runs longer, its blocks divide them, and there are enough keys for it.
pub spec fn Plan.suits(self, all: Runs, key_count: Int) -> Bool {
  1 <= @block_size <= largest_block
    and 1 <= all.width < @width <= all.end - all.start
    and all.width % @block_size == 0
    and (@width == all.end - all.start or @width % all.width == 0)
    and every size in 1..@width + 1 { keys_for(size, @block_size) <= key_count }
}

// Returns the plan that gets furthest with this many keys, or none if they can't merge two runs.
pub fn plan(all: Runs, key_count: Int, max_block_size: Int) -> Plan? {
  require all.is_valid(), all.width < all.end - all.start, 0 <= key_count <= max_size
  require 1 <= max_block_size <= largest_block, max_block_size & (max_block_size - 1) == 0
  claim if result is some(found) {
    found.suits(all, key_count) and max_block_size % found.block_size == 0
  }

  size = all.end - all.start
  var block_size = min(max_block_size, 1 << all.width.trailing_zeros())
  spec lowest_bit = 1 << all.width.trailing_zeros()
  prove is_power_of_two(lowest_bit) and lowest_bit <= all.width and all.width % lowest_bit == 0
  while block_size > 1
      and reach(key_count, block_size) < min(size, reach(key_count, block_size / 2)) {
    invariant is_power_of_two(block_size) and block_size <= min(max_block_size, lowest_bit)

    proof multiples.halving(block_size)
    block_size /= 2
  }

  proof {
    multiples.powers_divide(block_size, max_block_size)
    multiples.powers_divide(block_size, lowest_bit)
    multiples.multiple_of_multiple(all.width, lowest_bit, block_size)
  }

  if reach(key_count, block_size) >= size { return Plan { block_size, width: size } }
  run_count = reach(key_count, block_size) / all.width
  if run_count < 2 { return none }

  // If the runs were too short for larger blocks, the next plan needs a width that those divide.
  merged_count = if block_size == all.width {
    1 << (u64(run_count).bit_width() - 1)
  } else {
    run_count
  }

  prove 2 <= merged_count <= run_count
  proof scaling_keeps_order(merged_count, run_count, all.width)
  proof scaling_keeps_order(1, merged_count, all.width)
  Plan { block_size, width: merged_count * all.width }
}

// Merges the runs into one. Their sizes have to be multiples of `block_size`, and the records have
// to start with enough sorted keys, which are sorted again afterward.
pub fn merge_all<T: Any>(
  edit records: [T],
  all: Runs,
  block_size: Int,
  edit scratch: Scratch,
  before: fn(T, T) -> Bool,
) {
  require 1 <= block_size <= largest_block, all.is_valid(), all.end <= records.size
  require keys_needed(all.end - all.start, block_size) <= all.start
  require all.width % block_size == 0, (all.end - all.start) % block_size == 0
  spec key_count = keys_for(all.end - all.start, block_size)
  spec was = old records
  spec valid = is_order(before)
    and are_keys(was[..key_count], before)
    and all.ascend(was, all.start, all.end, before)
  claim is_permutation(records, was)
  claim if valid {
    is_same_outside(records, was, all.start, all.end)
      and records[all.start..all.end].sorted(before)
      and sort_alike(records, was, before)
  }

  table = Table {
    start: all.start,
    block_size,
    count: (all.end - all.start) / block_size + free_count,
  }

  prove table.end() == all.end and table.keys_end() == key_count
  table.set_up(edit records, edit scratch, before)
  spec (set_up, body) = (records, was[all.start..all.end])
  slots = Runs { start: free_count, end: table.count, width: all.width / block_size }
  var pairs = slots.pairs()
  prove every start: Int, end: Int {
    if valid and pairs.has_run(start, end) {
      is_run(table.view(records, before), start, end, before)
    }
  } by {
    runs_of_slots(table, all, slots, records, table.view(records, before), start, end, before)
  }

  proof if valid {
    in_order_is_contiguous(table, records, table.view(records, before), free_count, table.count)
    prove identical(joined(table.view(records, before)[free_count..]), body)
  }

  while pairs.next() is some(pair) {
    invariant is_permutation(records, was) and pairs.runs == slots and pairs.is_valid()
    invariant if valid {
      table.is_sound(records, before)
        and table.spares(records, was)
        and sort_alike(joined(table.view(records, before)[free_count..]), body, before)
        and every start: Int, end: Int {
          if pairs.has_run(start, end) { is_run(table.view(records, before), start, end, before) }
        }
    }

    decreases pairs.work_left()

    spec unmerged = records
    table.merge(edit records, pair, before)
    proof if valid {
      (now, earlier) = (table.view(records, before), table.view(unmerged, before))
      joining.merging_runs(now, earlier, free_count, pair.start, pair.middle, pair.end, before)
    }
  }

  spec out_of_place = records
  table.put_in_order(edit records, before)
  proof if valid {
    in_order = table.view(out_of_place, before)
    in_order_is_contiguous(table, records, in_order, free_count, table.count)
    unfold is_run(in_order, free_count, table.count, before)
  }

  spec sorted_body = records[all.start..all.end]
  prove if valid {
    sorted_body.sorted(before) and sort_alike(sorted_body, body, before)
  }

  used = keys_needed(all.end - all.start, block_size)
  runs.sort_without_keys(edit records[..used], short.max_run, edit scratch, before)
  proof if valid {
    prove identical(records[all.start..all.end], sorted_body)
    keys_are_back(table, records, was, before)
    order.alike_within(records, was, all.start, all.end, before)
  }
}

// There are `count` blocks. The first two are the buffer, and the rest lie from `start` on. There's
// a slot for each, which holds a tag, and the blocks that the slots name are the runs, in order.
// Between merges, the first two slots name the free blocks.
type Table { start: Int, block_size: Int, count: Int }

// The keys end before the runs start, and the runs are among the first `size` records.
fn Table.is_within(self, size: Size) -> Bool {
  claim result == @fits(size)

  free_count <= @count
    and 1 <= @block_size
    and 2 * @count + free_count * @block_size <= @start
    and @start + (@count - free_count) * @block_size <= size
}

// Deals the first keys out to the ruler and the tags, so that each slot names its own block.
inline fn Table.set_up<T: Any>(
  self,
  edit records: [T],
  edit scratch: Scratch,
  before: fn(T, T) -> Bool,
) {
  require @is_within(records.size)
  spec was = old records
  claim is_permutation(records, was), is_same_outside(records, was, 0, 2 * @count)
  claim if is_order(before) and are_keys(was[..2 * @count], before) {
    @is_sound(records, before) and @is_in_order(records, @view(records, before))
  }

  for index in 1..@count {
    invariant is_permutation(records, was) and is_same_outside(records, was, 0, 2 * index)
    invariant every i in 0..index { identical(records[i], was[2 * i]) }
    invariant is_permutation(records[index..2 * index], odd_keys(was, index))

    spec tags = records[index..2 * index]
    records.swap(index, 2 * index)
    prove identical(records[index + 1..2 * index + 2], tags[1..] + tags[..1] + [was[2 * index + 1]])
    prove identical(odd_keys(was, index + 1), odd_keys(was, index) + [was[2 * index + 1]])
    prove identical(tags, tags[..1] + tags[1..])
  }

  runs.sort_without_keys(edit records[@count..2 * @count], short.max_run, edit scratch, before)
  proof if is_order(before) and are_keys(was[..2 * @count], before) {
    setting_up(self, records, was, before)
  }
}

fn Table.block(self, number: Int) -> Span {
  claim result.start == @block_start(number), result.end == result.start + @block_size

  proof unfold @block_start(number)
  start = if number < free_count {
    2 * @count + number * @block_size
  } else {
    @start + (number - free_count) * @block_size
  }

  Span { start, end: start + @block_size }
}

fn Table.number_in<T: Any>(self, records: [T], slot: Int, before: fn(T, T) -> Bool) -> Int {
  require 0 <= slot < @count
  claim 0 <= result < @count
  claim if @is_sound(records, before) { result == @numbers(records, before)[slot] } by {
    unfold @is_sound(records, before)
    unfold @numbers(records, before)
    unfold is_order(before)
  }

  merges.leading_count(@count - 1, index => before(records[1 + index], records[@count + slot]))
}

fn Table.block_in<T: Any>(self, records: [T], slot: Int, before: fn(T, T) -> Bool) -> Span {
  require 0 <= slot < @count
  claim result.end == result.start + @block_size
  claim if @fits(records.size) { 0 <= result.start and result.end <= records.size }
  claim if @is_sound(records, before) { @is_end_of(result, @numbers(records, before), slot) }

  @block(@number_in(records, slot, before))
}

// Merges the runs that a pair of ranges of slots name.
fn Table.merge<T: Any>(self, edit records: [T], slots: Pair, before: fn(T, T) -> Bool) {
  require @is_within(records.size), free_count <= slots.start < slots.middle < slots.end <= @count
  spec blocks = @view(old records, before)
  spec valid = @is_sound(old records, before)
    and is_run(blocks, slots.start, slots.middle, before)
    and is_run(blocks, slots.middle, slots.end, before)
  claim is_permutation(records, old records)
  claim if valid {
    @is_sound(records, before)
      and @spares(records, old records)
      and joining.are_merged(
        @view(records, before),
        blocks,
        free_count,
        slots.start,
        slots.middle,
        slots.end,
        before,
      )
  }

  // The left run's blocks can stay as they are, until one ends after the right run starts.
  right_first = @block_in(records, slots.middle, before).start
  var first = slots.start
  while not before(records[right_first], records[@block_in(records, first, before).end - 1]) {
    invariant slots.start <= first < slots.middle
    invariant if valid and first > slots.start {
      not before(blocks[slots.middle][0], blocks[first - 1][@block_size - 1])
    }

    decreases slots.middle - first

    first += 1
    if first == slots.middle {
      proof if valid { merging_after(blocks, blocks, slots, first, before) }
      return
    }
  }

  // The free blocks' tags go just ahead of the runs', and come back from just after what's merged.
  rest = Pair { ..slots, start: first }
  proof if valid {
    merging_after(blocks, blocks, slots, first, before)
    lending(blocks, rest, before)
  }

  for k in reverse 0..free_count {
    invariant is_permutation(records, old records)
    invariant if valid {
      @is_sound(records, before)
        and @spares(records, old records)
        and identical(@view(records, before), lent(blocks, first, k))
    }

    proof swapping_tags(self, records, k, first - free_count + k, before)
    records.swap(@count + k, @count + first - free_count + k)
  }

  end = @merge_forward(edit records, rest, before)
  spec filled = records
  records[@count + first - free_count..@count + end].rotate_right(free_count)
  proof rotating_tags(self, records, filled, first - free_count, end - free_count, end, before)
  proof if valid {
    returning(@view(records, before), @view(filled, before), blocks, rest, end, before)
  }

  spec rotated = records
  for k in 0..free_count {
    invariant is_permutation(records, old records)
    invariant if valid {
      @is_sound(records, before)
        and @spares(records, old records)
        and identical(@view(records, before), returned(@view(rotated, before), first, k))
    }

    proof swapping_tags(self, records, k, first - free_count + k, before)
    records.swap(@count + k, @count + first - free_count + k)
  }

  proof if valid {
    merging_after(@view(records, before), blocks, slots, first, before)
  }
}

// How far a merge has got. `target` is the room that's left in the block before `next_free`.
//
//     | merged | free | the left run's | the right run's |
data Cursor { rest: Pair, next_free: Int, left: Reader, right: Reader, target: Span }

// Merges into the free blocks, which the two slots ahead of the pair name. It stops when one run
// has ended, and returns the slot where the other's untouched blocks start.
inline fn Table.merge_forward<T: Any>(
  self,
  edit records: [T],
  slots: Pair,
  before: fn(T, T) -> Bool,
) -> Int {
  require @is_within(records.size), free_count <= slots.start < slots.middle < slots.end <= @count
  spec was = old records
  spec blocks = @view(was, before)
  spec valid = @is_sound(was, before)
    and is_run(blocks, slots.start, slots.middle, before)
    and is_run(blocks, slots.middle, slots.end, before)
  claim is_permutation(records, was), slots.start <= result <= slots.end
  claim if valid {
    @is_sound(records, before)
      and @spares(records, was)
      and is_merged_forward(@view(records, before), blocks, slots, result, before)
  }

  var cursor = Cursor {
    rest: slots,
    next_free: slots.start - free_count,
    left: @reader(records, slots.start, before),
    right: @reader(records, slots.middle, before),
    target: Span { start: 0, end: 0 },
  }

  spec (outset, first) = (cursor, cursor.next_free)
  proof starting(outset, self, blocks, before)
  while cursor.rest.left_size() > 0 and cursor.rest.right_size() > 0 {
    invariant is_permutation(records, was)
      and cursor.fits(self, records.size)
      and cursor.is_refilled()
    invariant cursor.room() == 0 and first <= cursor.next_free and cursor.rest.end == slots.end
    invariant if valid { cursor.carries_on(records, outset, was, self, first, before) }

    decreases @count - cursor.next_free

    spec closed = cursor
    cursor.target = @block_in(records, cursor.next_free, before)
    cursor.next_free += 1
    proof if valid { opening(cursor, closed, self, records, before) }
    while cursor.target.size() > 0 {
      invariant is_permutation(records, was)
        and cursor.fits(self, records.size)
        and cursor.is_refilled()
      invariant cursor.next_free == closed.next_free + 1 and cursor.rest.end == slots.end
      invariant cursor.room() < @block_size or cursor.rest.start < cursor.rest.end
      invariant if valid { cursor.carries_on(records, outset, was, self, first, before) }

      decreases cursor.room()

      cursor.merge_some(self, edit records, before)
      cursor.refill_left(self, records, before)
      cursor.refill_right(self, edit records, before)
    }
  }

  proof if valid {
    finishing(cursor, self, @view(records, before), blocks, slots, before)
  }

  cursor.rest.start
}

// Merges until one of the two blocks ends, or the room does.
inline fn Cursor.merge_some<T: Any>(
  edit self,
  table: Table,
  edit records: [T],
  before: fn(T, T) -> Bool,
) {
  require @target.start < @target.end, @rest.start < @rest.end
  spec ready = (old self).fits(table, records.size) and (old self).is_refilled()
  spec valid = ready and (old self).is_sound(table, old records, before)
  claim is_permutation(records, old records), @rest == old @rest, @next_free == old @next_free
  claim if ready { @fits(table, records.size) and @room() < (old self).room() }
  claim if valid {
    @carries_on(records, old self, old records, table, @next_free - 1, before)
  }

  proof if valid { reading(self, table, records, before) }
  (from_left, from_right) =
    next_shares(records, @left.unread, @right.unread, @target.size(), before)
  fetch = Fetch {
    left: @left.unread.start + @left.to_next,
    right: @right.unread.start + @right.to_next,
  }

  left_part = @left.unread.split_off(from_left)
  right_part = @right.unread.split_off(from_right)
  merges.into(edit records, left_part, right_part, @target.start, fetch, before)
  @target.start += from_left + from_right
  proof if valid {
    merging_on(self, old self, table, records, old records, left_part, right_part, before)
  }
}

// If the left run's block is empty, it becomes free, and the run goes on to its next.
inline fn Cursor.refill_left<T: Any>(
  edit self,
  table: Table,
  records: [T],
  before: fn(T, T) -> Bool,
) {
  spec ready = (old self).fits(table, records.size)
  spec valid = ready and (old self).is_sound(table, records, before)
  claim if ready {
    @fits(table, records.size) and (@left_has_ended() or @left.unread.start < @left.unread.end)
  }

  claim @rest.end == old @rest.end, @next_free == old @next_free, @target == old @target
  claim if valid {
    @carries_on(records, old self, records, table, table.count, before)
  }

  if @left.unread.size() > 0 or @rest.left_size() == 0 { return }
  @rest.start += 1
  if @rest.left_size() > 0 { @left = table.reader(records, @rest.start, before) }
  proof if valid { leaving_left(self, old self, table, records, before) }
}

// This does the same for the right run, whose empty block has to pass the left run's.
inline fn Cursor.refill_right<T: Any>(
  edit self,
  table: Table,
  edit records: [T],
  before: fn(T, T) -> Bool,
) {
  spec ready = (old self).fits(table, records.size)
    and ((old self).left_has_ended() or old @left.unread.start < old @left.unread.end)
  spec valid = ready and (old self).is_sound(table, old records, before)
  claim is_permutation(records, old records),
    if ready { @fits(table, records.size) and @is_refilled() }
  claim @rest.end == old @rest.end, @next_free == old @next_free, @target == old @target
  claim if valid {
    @carries_on(records, old self, old records, table, @next_free, before)
  }

  if @right.unread.size() > 0 or @rest.right_size() == 0 { return }
  records[table.count + @rest.start..table.count + @rest.middle + 1].rotate_right(1)
  proof if ready {
    rotating_tags(table, records, old records, @rest.start, @rest.middle, @rest.middle + 1, before)
  }

  @rest.start += 1
  @rest.middle += 1
  if @rest.right_size() > 0 { @right = table.reader(records, @rest.middle, before) }
  proof if valid {
    leaving_right(self, old self, table, records, old records, before)
  }
}

// What's left of the block that a run has reached, and how far it is to the next slot's block.
data Reader { unread: Span, to_next: Int }

fn Table.reader<T: Any>(self, records: [T], slot: Int, before: fn(T, T) -> Bool) -> Reader {
  require 0 <= slot < @count
  claim if @fits(records.size) { result.fits(self, records.size) }, result.used(self, false) == 0
  claim if @is_sound(records, before) { @is_end_of(result.unread, @numbers(records, before), slot) }

  unread = @block_in(records, slot, before)
  next = if slot + 1 < @count { @block_in(records, slot + 1, before) } else { unread }
  Reader { unread, to_next: next.start - unread.start }
}

// Returns how many records of each block are merged before one of them ends, or the room does.
inline fn next_shares<T: Any>(
  records: [T],
  left: Span,
  right: Span,
  room: Int,
  before: fn(T, T) -> Bool,
) -> (Int, Int) {
  require left.is_within(records.size), right.is_within(records.size), room > 0
  spec valid =
    is_order(before) and left.of(records).sorted(before) and right.of(records).sorted(before)
  claim 0 <= result.0 <= left.size(), 0 <= result.1 <= right.size()
  claim min(left.size() + right.size(), 1) <= result.0 + result.1 <= room
  claim if valid {
    joining.is_safe_cut(left.of(records), right.of(records), result.0, result.1, before)
  }

  proof if valid {
    merging.sorted_can_merge(left.of(records), right.of(records), before)
  }

  proof merges.in_positions(records, left, right, before)
  var left_part = left, right_part = right
  if left.size() > 0 and right.size() > 0 {
    if before(records[right.end - 1], records[left.end - 1]) {
      left_part.end = left.start + merges.leading_count(left.size() - 1, at => {
        not before(records[right.end - 1], records[left.start + at])
      })
    } else {
      right_part.end = right.start + merges.leading_count(right.size() - 1, at => {
        before(records[right.start + at], records[left.end - 1])
      })
    }
  }

  proof if valid {
    merging.sorted_can_merge(left_part.of(records), right_part.of(records), before)
  }

  count = min(left_part.size() + right_part.size(), room)
  from_left = merges.left_share(records, left_part, right_part, count, before)
  (from_left, count - from_left)
}

// Moves each block to where its slot says that it belongs, which also sorts the tags.
fn Table.put_in_order<T: Any>(self, edit records: [T], before: fn(T, T) -> Bool) {
  require @is_within(records.size)
  spec blocks = @view(old records, before)
  spec valid = @is_sound(old records, before)
  claim is_permutation(records, old records)
  claim if valid {
    @spares(records, old records) and @is_in_order(records, blocks)
  }

  // Each swap places a block, so these only run out if `before` isn't a valid order.
  var swaps_left = @count
  for slot in 0..@count {
    invariant is_permutation(records, old records) and 0 <= swaps_left <= @count
    invariant if valid {
      @spares(records, old records)
        and @is_ordered_to(records, blocks, slot, before)
        and misplaced(@numbers(records, before)) <= swaps_left
    }

    proof if valid { starting_a_cycle(self, records, blocks, slot, before) }
    var placed = slot, source = @number_in(records, slot, before)
    while source != slot and swaps_left > 0 {
      invariant is_permutation(records, old records) and 0 <= swaps_left <= @count
      invariant 0 <= placed < @count and 0 <= source < @count
      invariant if valid {
        @is_sound(records, before)
          and @spares(records, old records)
          and @is_ordering(records, blocks, slot, placed, before)
          and source == @numbers(records, before)[slot]
          and misplaced(@numbers(records, before)) <= swaps_left
      }

      spec was = records
      moves.swap_ranges(edit records, @block(placed).start, @block(source).start, @block_size)
      proof if valid {
        following_a_cycle(self, records, was, blocks, slot, placed, source, before)
      }

      records.swap(@count + slot, @count + source)
      swaps_left -= 1
      (placed, source) = (source, @number_in(records, slot, before))
    }

    proof if valid { ending_a_cycle(self, records, blocks, slot, placed, before) }
  }
}
