part of buffered

spec fn Table.end(self) -> Int { @start + (@count - free_count) * @block_size }

spec fn Table.keys_end(self) -> Int { 2 * @count + free_count * @block_size }

spec fn Table.fits(self, size: Int) -> Bool {
  free_count <= @count and 1 <= @block_size and @keys_end() <= @start <= @end() <= size <= max_size
}

spec fn Table.block_start(self, number: Int) -> Int {
  opaque

  claim if @fits(@end()) and 0 <= number < @count {
    (2 * @count <= result <= @keys_end() - @block_size)
      or (@start <= result <= @end() - @block_size)
  } by {
    scaling_keeps_order(number - free_count, @count - free_count, max(@block_size, 0))
  }

  if number < free_count {
    2 * @count + number * @block_size
  } else {
    @start + (number - free_count) * @block_size
  }
}

proof fn blocks_are_apart(table: Table, a: Int, b: Int) {
  about table.block_start(a), table.block_start(b)
  claim if table.fits(table.end()) and 0 <= a < b < table.count {
    table.block_start(a) + table.block_size <= table.block_start(b)
  }

  unfold table.block_start(a)
  unfold table.block_start(b)
  scaling_keeps_order(a, b, max(table.block_size, 0))
  scaling_keeps_order(free_count, b, max(table.block_size, 0))
}

// The records of the block that has this number.
spec fn Table.contents<T: Any>(self, records: [T], number: Int) -> List<T> {
  if not (@fits(records.size) and 0 <= number < @count) { return [] }
  records[@block_start(number)..@block_start(number) + @block_size]
}

// The number that a tag stands for.
spec fn number_of<T: Any>(ruler: [T], tag: T, before: fn(T, T) -> Bool) -> Int {
  opaque

  claim 0 <= result < max(ruler.size, 1)
  claim result == 0 or before(ruler[result], tag)
  claim every i in result + 1..ruler.size { not before(ruler[i], tag) }

  last = ruler.size - 1
  if last <= 0 { return 0 }
  if before(ruler[last], tag) { last } else { number_of(ruler[..last], tag, before) }
}

// The number of the block that each slot names.
spec fn Table.numbers<T: Any>(self, records: [T], before: fn(T, T) -> Bool) -> [Int] {
  opaque

  claim if @fits(records.size) {
    result.size == @count and every number in result { 0 <= number < @count }
  }

  if not @fits(records.size) { return [] }
  records[@count..2 * @count].map(tag => number_of(records[..@count], tag, before))
}

// The blocks, in the order of their slots.
spec fn Table.view<T: Any>(self, records: [T], before: fn(T, T) -> Bool) -> [List<T>] {
  opaque

  claim if @fits(records.size) {
    result.size == @count and every block in result { block.size == @block_size }
  }

  claim if @fits(records.size) {
    every slot in 0..@count {
      identical(result[slot], @contents(records, @numbers(records, before)[slot]))
    }
  }

  @blocks(records, @numbers(records, before))
}

spec fn Table.blocks<T: Any>(self, records: [T], numbers: [Int]) -> [List<T>] {
  opaque

  claim result.size == numbers.size
  claim every i in 0..numbers.size { identical(result[i], @contents(records, numbers[i])) }

  last = numbers.size - 1
  if last < 0 {
    []
  } else {
    @blocks(records, numbers[..last]) + [@contents(records, numbers[last])]
  }
}

// The ruler is sorted, and the slots name each block once.
spec fn Table.is_sound<T: Any>(self, records: [T], before: fn(T, T) -> Bool) -> Bool {
  opaque

  claim if result { is_order(before) and @fits(records.size) }

  is_order(before)
    and @fits(records.size)
    and records[..@count].sorted(before)
    and is_shuffle(@numbers(records, before))
}

// Nothing has changed but the keys and the blocks.
spec fn Table.spares<T: Any>(self, now: [T], was: [T]) -> Bool {
  now.size == was.size and every at in 0..was.size {
    at < @keys_end() or @start <= at < @end() or identical(now[at], was[at])
  }
}

proof fn viewing<T: Any>(table: Table, records: [T], slot: Int, before: fn(T, T) -> Bool) {
  require table.fits(records.size)
  claim if 0 <= slot < table.count {
    identical(
      table.view(records, before)[slot],
      table.contents(records, table.numbers(records, before)[slot]),
    )
  }
}

// Moving only the tags reorders the blocks in the same way.
proof fn moving_tags<T: Any>(
  table: Table,
  now: [T],
  was: [T],
  sources: [Int],
  before: fn(T, T) -> Bool,
) {
  require table.is_sound(was, before), is_same_outside(now, was, table.count, 2 * table.count)
  require sources.size == table.count, is_shuffle(sources)
  require every slot in 0..table.count {
    identical(now[table.count + slot], was[table.count + sources[slot]])
  }

  claim table.is_sound(now, before)
  claim every slot in 0..table.count {
    table.numbers(now, before)[slot] == table.numbers(was, before)[sources[slot]]
  }

  claim every slot in 0..table.count {
    identical(table.view(now, before)[slot], table.view(was, before)[sources[slot]])
  } by {
    viewing(table, now, slot, before)
    viewing(table, was, sources[slot], before)
  }

  prove identical(now[..table.count], was[..table.count])
  prove every slot in 0..table.count {
    table.numbers(now, before)[slot] == table.numbers(was, before)[sources[slot]]
  } by {
    unfold table.numbers(now, before)
    unfold table.numbers(was, before)
  }

  unfold table.is_sound(was, before)
  unfold table.is_sound(now, before)
}

proof fn swapping_tags<T: Any>(
  table: Table,
  records: [T],
  a: Int,
  b: Int,
  before: fn(T, T) -> Bool,
) {
  require table.fits(records.size), 0 <= a < table.count, 0 <= b < table.count

  spec now = records.swapped(table.count + a, table.count + b)
  claim if table.is_sound(records, before) {
    table.is_sound(now, before)
      and table.numbers(now, before) == table.numbers(records, before).swapped(a, b)
      and identical(table.view(now, before), table.view(records, before).swapped(a, b))
  }

  if table.is_sound(records, before) {
    moving_tags(table, now, records, range_list(0, table.count).swapped(a, b), before)
  }
}

proof fn rotating_tags<T: Any>(
  table: Table,
  now: [T],
  was: [T],
  start: Int,
  middle: Int,
  end: Int,
  before: fn(T, T) -> Bool,
) {
  require table.fits(was.size), 0 <= start <= middle <= end <= table.count
  require is_rotation(now, was, table.count + start, table.count + middle, table.count + end)
  claim if table.is_sound(was, before) {
    table.is_sound(now, before)
      and is_rotation(table.numbers(now, before), table.numbers(was, before), start, middle, end)
      and is_rotation(table.view(now, before), table.view(was, before), start, middle, end)
  }

  if table.is_sound(was, before) {
    sources = range_list(0, start)
      + range_list(middle, end)
      + range_list(start, middle)
      + range_list(end, table.count)
    moving_tags(table, now, was, sources, before)
  }
}

// Moving the blocks' records leaves the slots as they were.
proof fn keeping_tags<T: Any>(table: Table, now: [T], was: [T], before: fn(T, T) -> Bool) {
  require table.is_sound(was, before), is_same_outside(now, was, 2 * table.count, was.size)
  claim table.is_sound(now, before), table.numbers(now, before) == table.numbers(was, before)

  moving_nothing(table, now, was, before)
  unfold table.is_sound(was, before)
  unfold table.is_sound(now, before)
}

proof fn moving_nothing<T: Any>(table: Table, now: [T], was: [T], before: fn(T, T) -> Bool) {
  require table.fits(was.size), is_same_outside(now, was, 2 * table.count, was.size)
  claim table.numbers(now, before) == table.numbers(was, before)

  prove identical(now[..table.count], was[..table.count])

  unfold table.numbers(now, before)
  unfold table.numbers(was, before)
}

// Each block is where its slot says that it belongs.
spec fn Table.is_in_order<T: Any>(self, records: [T], blocks: [List<T>]) -> Bool {
  blocks.size == @count
    and every number in 0..@count { identical(@contents(records, number), blocks[number]) }
}

proof fn in_order_is_contiguous<T: Any>(
  table: Table,
  records: [T],
  blocks: [List<T>],
  start: Int,
  end: Int,
) {
  require table.fits(records.size),
    table.is_in_order(records, blocks),
    free_count <= start <= end <= table.count
  decreases end

  spec from = table.start + (start - free_count) * table.block_size
  spec to = table.start + (end - free_count) * table.block_size
  claim table.start <= from <= to <= table.end()
    and identical(joined(blocks[start..end]), records[from..to])

  scaling_keeps_order(free_count, start, table.block_size)
  scaling_keeps_order(end, table.count, table.block_size)
  if start < end {
    in_order_is_contiguous(table, records, blocks, start, end - 1)
    joining.last_block(blocks, start, end)
    unfold table.block_start(end - 1)
    prove identical(table.contents(records, end - 1), blocks[end - 1])
  }
}

// Where the block that belongs at `number` is, while the cycle that starts at `slot` is followed.
// What was at `slot` has been carried to `placed`, whose own block is the one that `slot` names.
spec fn location(numbers: [Int], slot: Int, placed: Int, number: Int) -> Int {
  require 0 <= slot < numbers.size, 0 <= number < numbers.size

  if number == slot and placed != slot { return slot }
  named = numbers[if number == placed { slot } else { number }]
  if named == slot { placed } else { named }
}

spec fn Table.is_ordering<T: Any>(
  self,
  records: [T],
  blocks: [List<T>],
  slot: Int,
  placed: Int,
  before: fn(T, T) -> Bool,
) -> Bool {
  opaque
  numbers = @numbers(records, before)
  @is_sound(records, before)
    and blocks.size == @count
    and 0 <= slot <= placed < @count
    and (placed == slot or numbers[placed] == placed)
    and (every number in 0..slot { numbers[number] == number })
    and every number in 0..@count {
      identical(@contents(records, location(numbers, slot, placed, number)), blocks[number])
    }
}

// The slots before `slot` name their own blocks, and no cycle is being followed.
spec fn Table.is_ordered_to<T: Any>(
  self,
  records: [T],
  blocks: [List<T>],
  slot: Int,
  before: fn(T, T) -> Bool,
) -> Bool {
  numbers = @numbers(records, before)
  @is_sound(records, before)
    and blocks.size == @count
    and slot <= @count
    and (every number in 0..slot { numbers[number] == number })
    and every number in 0..@count {
      identical(@contents(records, numbers[number]), blocks[number])
    }
}

proof fn starting_a_cycle<T: Any>(
  table: Table,
  records: [T],
  blocks: [List<T>],
  slot: Int,
  before: fn(T, T) -> Bool,
) {
  require table.is_ordered_to(records, blocks, slot, before), 0 <= slot < table.count
  claim table.is_ordering(records, blocks, slot, slot, before)

  unfold table.is_ordering(records, blocks, slot, slot, before)
}

proof fn ending_a_cycle<T: Any>(
  table: Table,
  records: [T],
  blocks: [List<T>],
  slot: Int,
  placed: Int,
  before: fn(T, T) -> Bool,
) {
  require table.is_sound(records, before),
    table.is_ordering(records, blocks, slot, placed, before),
    0 <= slot < table.count

  spec numbers = table.numbers(records, before)
  claim if numbers[slot] == slot {
    table.is_ordered_to(records, blocks, slot + 1, before)
  } else {
    misplaced(numbers) > 0
  }

  unfold table.is_ordering(records, blocks, slot, placed, before)
  unfold table.is_sound(records, before)
  if numbers[slot] == slot {
    prove every number in 0..table.count {
      location(numbers, slot, placed, number) == numbers[number]
    }
  } else {
    shuffles.sending(numbers, numbers, slot)
  }
}

proof fn following_a_cycle<T: Any>(
  table: Table,
  moved: [T],
  was: [T],
  blocks: [List<T>],
  slot: Int,
  placed: Int,
  source: Int,
  before: fn(T, T) -> Bool,
) {
  require table.is_sound(was, before),
    table.is_ordering(was, blocks, slot, placed, before),
    moved.size == was.size
  require 0 <= slot < table.count, source == table.numbers(was, before)[slot], source != slot

  spec from = table.block_start(placed)

  require not are_apart(from, table.block_start(source), table.block_size)
    or is_exchange(moved, was, from, table.block_start(source), table.block_size)

  spec now = moved.swapped(table.count + slot, table.count + source)
  claim table.is_sound(now, before),
    table.is_ordering(now, blocks, slot, source, before),
    table.spares(now, was)
  claim misplaced(table.numbers(now, before)) < misplaced(table.numbers(was, before))

  unfold table.is_ordering(was, blocks, slot, placed, before)
  unfold table.is_sound(was, before)
  numbers = table.numbers(was, before)
  prove numbers[source] != numbers[slot]
  prove source != placed and source > slot
  prove is_exchange(moved, was, from, table.block_start(source), table.block_size)
  keeping_tags(table, moved, was, before)
  swapping_tags(table, moved, slot, source, before)
  shuffles.sending(numbers, numbers, slot)
  prove every number in 0..table.count {
    other = if number == placed { source } else if number == source { placed } else { number }
    identical(table.contents(now, number), table.contents(was, other))
  }

  prove every number in 0..table.count {
    at = location(numbers, slot, placed, number)
    location(numbers.swapped(slot, source), slot, source, number)
      == if at == placed { source } else if at == source { placed } else { at }
  }

  unfold table.is_ordering(now, blocks, slot, source, before)
}

// The first `count` of the keys at odd positions, which become the tags.
spec fn odd_keys<T: Any>(records: [T], count: Int) -> [T] {
  require 0 <= 2 * count <= records.size

  range_list(0, count).map(i => records[2 * i + 1])
}

// Once the tags are sorted, each slot names its own block.
proof fn setting_up<T: Any>(table: Table, now: [T], was: [T], before: fn(T, T) -> Bool) {
  require is_order(before),
    table.fits(was.size),
    are_keys(was[..2 * table.count], before),
    now.size == was.size
  require every i in 0..table.count { identical(now[i], was[2 * i]) }

  spec tags = now[table.count..2 * table.count]

  require is_permutation(tags, odd_keys(was, table.count)), tags.sorted(before)

  claim table.is_sound(now, before), table.is_in_order(now, table.view(now, before))

  order.keys_are_sorted(was[..2 * table.count], before)
  permutation_sorted(tags, odd_keys(was, table.count), before)
  prove every slot in 0..table.count { table.numbers(now, before)[slot] == slot } by {
    unfold table.numbers(now, before)
    prove identical(tags[slot], was[2 * slot + 1]), before(now[slot], tags[slot])
  }

  unfold table.is_sound(now, before)
}

// A run of slots holds no more than one run of records.
proof fn runs_of_slots<T: Any>(
  table: Table,
  all: Runs,
  slots: Runs,
  records: [T],
  blocks: [List<T>],
  start: Int,
  end: Int,
  before: fn(T, T) -> Bool,
) {
  require table.fits(records.size), table.is_in_order(records, blocks), is_order(before)
  require all.start == table.start,
    all.end == table.end(),
    all.ascend(records, all.start, all.end, before)
  require slots.start == free_count,
    slots.end == table.count,
    slots.width >= 1,
    all.width == slots.width * table.block_size
  require slots.has_run(start, end)
  claim is_run(blocks, start, end, before)

  size = table.block_size
  (from, to) = (table.start + (start - free_count) * size, table.start + (end - free_count) * size)
  in_order_is_contiguous(table, records, blocks, start, end)
  prove every at in from + 1..to { not all.is_boundary(at) } by {
    slot = free_count + (at - all.start) / all.width * slots.width
    prove at == table.start + (slot - free_count) * size
    scaling_keeps_order(slot, start, size)
    scaling_keeps_order(end, slot, size)
    prove start < slot < end and slots.is_boundary(slot)
  }

  order.ascending_is_sorted(records, from, to, before)
  unfold is_run(blocks, start, end, before)
}

// No record is lost, so if the blocks have the records that they had, the keys are all back.
proof fn keys_are_back<T: Any>(table: Table, now: [T], was: [T], before: fn(T, T) -> Bool) {
  require is_order(before), table.fits(was.size), table.spares(now, was), is_permutation(now, was)

  spec used = table.keys_end()

  require sort_alike(now[table.start..table.end()], was[table.start..table.end()], before)
  require are_keys(was[..used], before), now[..used].sorted(before)

  claim is_same_outside(now, was, table.start, table.end())

  (body, old_body) = (now[table.start..table.end()], was[table.start..table.end()])
  order.plain_is_stable_sort(body, before)
  order.plain_is_stable_sort(old_body, before)
  (gap, rest) = (was[used..table.start], was[table.end()..])
  prove identical(now, now[..used] + gap + body + rest),
    identical(was, was[..used] + gap + old_body + rest)
  prove is_permutation(body, old_body)
  prove is_permutation(now[..used], was[..used])
  permutation_sorted(now[..used], was[..used], before)
}
