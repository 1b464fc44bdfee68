part of buffered

// How many records of a run's first block have been merged.
spec fn Reader.used(self, table: Table, has_ended: Bool) -> Int {
  if has_ended { 0 } else { table.block_size - (@unread.end - @unread.start) }
}

spec fn Reader.fits(self, table: Table, size: Int) -> Bool {
  block_start = @unread.end - table.block_size
  0 <= block_start <= @unread.start <= @unread.end <= size
    and 0 <= block_start + @to_next <= size - table.block_size
}

spec fn Cursor.left_has_ended(self) -> Bool { @rest.start >= @rest.middle }

spec fn Cursor.right_has_ended(self) -> Bool { @rest.middle >= @rest.end }

spec fn Cursor.left_used(self, table: Table) -> Int { @left.used(table, @left_has_ended()) }

spec fn Cursor.right_used(self, table: Table) -> Int { @right.used(table, @right_has_ended()) }

spec fn Cursor.room(self) -> Int { @target.end - @target.start }

// The gaps in the two runs' blocks, the room in the target and the free blocks add up to two
// blocks.
spec fn Cursor.fits(self, table: Table, size: Int) -> Bool {
  gaps = @left_used(table) + @right_used(table) + @room()
  free = @rest.start - @next_free
  table.fits(size)
    and 0 <= @next_free <= @rest.start <= @rest.middle <= @rest.end <= table.count
    and @left.fits(table, size)
    and @right.fits(table, size)
    and 0 <= @target.start <= @target.end <= size
    and @room() <= table.block_size
    and (not @left_has_ended() or @left.unread.start == @left.unread.end)
    and (not @right_has_ended() or @right.unread.start == @right.unread.end)
    and ((free == 2 and gaps == 0)
      or (free == 1 and gaps == table.block_size)
      or (free == 0 and gaps == 2 * table.block_size))
}

// A run that hasn't ended has records to read.
spec fn Cursor.is_refilled(self) -> Bool {
  (@left_has_ended() or @left.unread.start < @left.unread.end)
    and (@right_has_ended() or @right.unread.start < @right.unread.end)
}

spec fn Cursor.left_of<T: Any>(self, table: Table, blocks: [List<T>]) -> [T] {
  opaque
  joining.unread(blocks, @rest.start, @rest.middle, @left_used(table))
}

spec fn Cursor.right_of<T: Any>(self, table: Table, blocks: [List<T>]) -> [T] {
  opaque
  joining.unread(blocks, @rest.middle, @rest.end, @right_used(table))
}

// The span is the end of the block that the slot names.
spec fn Table.is_end_of(self, span: Span, numbers: [Int], slot: Int) -> Bool {
  0 <= slot < numbers.size and span.end == @block_start(numbers[slot]) + @block_size
}

// Each span is in its slot's block, and what's left of the runs is sorted.
spec fn Cursor.is_sound<T: Any>(
  self,
  table: Table,
  records: [T],
  before: fn(T, T) -> Bool,
) -> Bool {
  numbers = table.numbers(records, before)
  blocks = table.view(records, before)
  table.is_sound(records, before)
    and (@left_has_ended() or table.is_end_of(@left.unread, numbers, @rest.start))
    and (@right_has_ended() or table.is_end_of(@right.unread, numbers, @rest.middle))
    and (@room() == 0 or table.is_end_of(@target, numbers, @next_free - 1))
    and is_sorted(@left_of(table, blocks), before)
    and is_sorted(@right_of(table, blocks), before)
}

spec fn is_sorted<T: Any>(items: [T], before: fn(T, T) -> Bool) -> Bool {
  opaque
  items.sorted(before)
}

// What the slots' blocks will hold, up to the end of the merge, once it has finished.
spec fn Cursor.outcome<T: Any>(
  self,
  table: Table,
  blocks: [List<T>],
  before: fn(T, T) -> Bool,
) -> [T] {
  joining.written(blocks, @next_free, @room())
    + merged(@left_of(table, blocks), @right_of(table, blocks), before)
}

// The merge is as sound as it was, and is heading for the same outcome. No slot has changed before
// `first`, or after the runs.
spec fn Cursor.carries_on<T: Any>(
  self,
  records: [T],
  earlier: Cursor,
  was: [T],
  table: Table,
  first: Int,
  before: fn(T, T) -> Bool,
) -> Bool {
  (blocks, old_blocks) = (table.view(records, before), table.view(was, before))
  @is_sound(table, records, before)
    and table.spares(records, was)
    and joining.are_same_outside(blocks, old_blocks, 0, first, @rest.end)
    and identical(@outcome(table, blocks, before), earlier.outcome(table, old_blocks, before))
}

proof fn starting<T: Any>(
  cursor: Cursor,
  table: Table,
  blocks: [List<T>],
  before: fn(T, T) -> Bool,
) {
  spec rest = cursor.rest

  require cursor.room() == 0, cursor.left_used(table) == 0, cursor.right_used(table) == 0
  require 0 <= cursor.next_free <= rest.start <= rest.middle <= rest.end <= blocks.size

  spec left = joined(blocks[rest.start..rest.middle])
  spec right = joined(blocks[rest.middle..rest.end])
  claim identical(
    cursor.outcome(table, blocks, before),
    joined(blocks[..cursor.next_free]) + merged(left, right, before),
  )
  claim is_sorted(cursor.left_of(table, blocks), before)
    == is_run(blocks, rest.start, rest.middle, before)
  claim is_sorted(cursor.right_of(table, blocks), before)
    == is_run(blocks, rest.middle, rest.end, before)

  joining.first_block(blocks, rest.start, rest.middle)
  joining.first_block(blocks, rest.middle, rest.end)
  if cursor.next_free > 0 { joining.last_block(blocks, 0, cursor.next_free) }
  prove identical(cursor.left_of(table, blocks), left) by { unfold cursor.left_of(table, blocks) }

  prove identical(cursor.right_of(table, blocks), right) by {
    unfold cursor.right_of(table, blocks)
  }
}

proof fn opening<T: Any>(
  next: Cursor,
  cursor: Cursor,
  table: Table,
  records: [T],
  before: fn(T, T) -> Bool,
) {
  require cursor.fits(table, records.size),
    cursor.is_sound(table, records, before),
    cursor.room() == 0
  require next.rest == cursor.rest, next.left == cursor.left, next.right == cursor.right
  require next.next_free == cursor.next_free + 1,
    next.next_free <= table.count,
    next.room() == table.block_size
  require table.is_end_of(next.target, table.numbers(records, before), cursor.next_free)
  claim next.carries_on(records, cursor, records, table, table.count, before)

  blocks = table.view(records, before)
  if cursor.next_free > 0 { joining.last_block(blocks, 0, cursor.next_free) }
  unfold next.left_of(table, blocks)
  unfold next.right_of(table, blocks)
  unfold cursor.left_of(table, blocks)
  unfold cursor.right_of(table, blocks)
}

// The unread records of a run start with those of its span.
proof fn reading<T: Any>(cursor: Cursor, table: Table, records: [T], before: fn(T, T) -> Bool) {
  require cursor.fits(table, records.size),
    cursor.is_refilled(),
    cursor.is_sound(table, records, before)

  spec left = cursor.left.unread.of(records)
  spec right = cursor.right.unread.of(records)
  spec left_run = cursor.left_of(table, table.view(records, before))
  spec right_run = cursor.right_of(table, table.view(records, before))
  claim min(left_run.size, 1) <= left.size <= left_run.size
    and identical(left, left_run[..left.size])
  claim min(right_run.size, 1) <= right.size <= right_run.size
    and identical(right, right_run[..right.size])
  claim left_run.sorted(before), right_run.sorted(before), left.sorted(before), right.sorted(before)

  viewing(table, records, cursor.rest.start, before)
  viewing(table, records, cursor.rest.middle, before)
  unfold cursor.left_of(table, table.view(records, before))
  unfold cursor.right_of(table, table.view(records, before))
  unfold is_sorted(left_run, before)
  unfold is_sorted(right_run, before)
}

spec fn Cursor.follows(self, was: Cursor, left: Span, right: Span) -> Bool {
  @rest == was.rest
    and @next_free == was.next_free
    and was.left.unread.start == left.start
    and was.right.unread.start == right.start
    and left.start <= left.end <= was.left.unread.end
    and right.start <= right.end <= was.right.unread.end
    and @left.unread == Span { start: left.end, end: was.left.unread.end }
    and @right.unread == Span { start: right.end, end: was.right.unread.end }
    and @target.start == was.target.start + left.end - left.start + right.end - right.start
    and @target.end == was.target.end
    and @room() >= 0
}

// The merge of two parts goes to the end of what's written, and no other record that matters moves.
proof fn writing<T: Any>(
  next: Cursor,
  cursor: Cursor,
  table: Table,
  now: [T],
  was: [T],
  left: Span,
  right: Span,
  before: fn(T, T) -> Bool,
) {
  require cursor.fits(table, was.size), cursor.is_refilled(), cursor.is_sound(table, was, before)
  require cursor.room() > 0, next.follows(cursor, left, right)

  spec blocks = table.view(now, before)
  spec old_blocks = table.view(was, before)
  spec chunk = merged(left.of(was), right.of(was), before)
  claim merges.fit(was.size, left, right, cursor.target.start)
  claim if merges.is_merged_into(now, was, left, right, cursor.target.start, before) {
    table.is_sound(now, before)
      and table.numbers(now, before) == table.numbers(was, before)
      and table.spares(now, was)
      and joining.are_same_outside(blocks, old_blocks, 0, cursor.next_free - 1, cursor.rest.end)
      and identical(
        joining.written(blocks, next.next_free, next.room()),
        joining.written(old_blocks, cursor.next_free, cursor.room()) + chunk,
      )
      and identical(cursor.left_of(table, old_blocks), left.of(was) + next.left_of(table, blocks))
      and identical(
        cursor.right_of(table, old_blocks),
        right.of(was) + next.right_of(table, blocks),
      )
  }

  unfold table.is_sound(was, before)
  numbers = table.numbers(was, before)
  (filled, rest) = (cursor.next_free - 1, cursor.rest)
  prove merges.fit(was.size, left, right, cursor.target.start)
  if merges.is_merged_into(now, was, left, right, cursor.target.start, before) {
    keeping_tags(table, now, was, before)
    prove every slot in 0..table.count {
      slot == filled
        or (slot == rest.start and not cursor.left_has_ended())
        or (slot == rest.middle and not cursor.right_has_ended())
        or identical(blocks[slot], old_blocks[slot])
    } by {
      viewing(table, now, slot, before)
      viewing(table, was, slot, before)
    }

    prove identical(
      blocks[filled][..table.block_size - next.room()],
      old_blocks[filled][..table.block_size - cursor.room()] + chunk,
    ) by {
      viewing(table, now, filled, before)
      viewing(table, was, filled, before)
    }

    prove identical(blocks[..filled], old_blocks[..filled])
    prove identical(
      cursor.left_of(table, old_blocks),
      left.of(was) + next.left_of(table, blocks),
    ) by {
      unfold cursor.left_of(table, old_blocks)
      unfold next.left_of(table, blocks)
      if not cursor.left_has_ended() {
        viewing(table, now, rest.start, before)
        viewing(table, was, rest.start, before)
        prove identical(
          blocks[rest.start + 1..rest.middle],
          old_blocks[rest.start + 1..rest.middle],
        )
        prove identical(
          old_blocks[rest.start][cursor.left_used(table)..],
          left.of(was) + blocks[rest.start][next.left_used(table)..],
        )
      }
    }

    prove identical(
      cursor.right_of(table, old_blocks),
      right.of(was) + next.right_of(table, blocks),
    ) by {
      unfold cursor.right_of(table, old_blocks)
      unfold next.right_of(table, blocks)
      if not cursor.right_has_ended() {
        viewing(table, now, rest.middle, before)
        viewing(table, was, rest.middle, before)
        prove identical(blocks[rest.middle + 1..rest.end], old_blocks[rest.middle + 1..rest.end])
        prove identical(
          old_blocks[rest.middle][cursor.right_used(table)..],
          right.of(was) + blocks[rest.middle][next.right_used(table)..],
        )
      }
    }
  }
}

proof fn merging_on<T: Any>(
  next: Cursor,
  cursor: Cursor,
  table: Table,
  now: [T],
  was: [T],
  left: Span,
  right: Span,
  before: fn(T, T) -> Bool,
) {
  require cursor.fits(table, was.size), cursor.is_refilled(), cursor.is_sound(table, was, before)
  require cursor.room() > 0, next.follows(cursor, left, right)
  require joining.is_safe_cut(
    cursor.left.unread.of(was),
    cursor.right.unread.of(was),
    left.end - left.start,
    right.end - right.start,
    before,
  )
  require not merges.is_ready(was, left, right, cursor.target.start, before)
    or merges.is_merged_into(now, was, left, right, cursor.target.start, before)
  claim next.carries_on(now, cursor, was, table, cursor.next_free - 1, before)

  reading(cursor, table, was, before)
  writing(next, cursor, table, now, was, left, right, before)
  (blocks, old_blocks) = (table.view(now, before), table.view(was, before))
  (left_run, right_run) = (cursor.left_of(table, old_blocks), cursor.right_of(table, old_blocks))
  (i, j) = (left.end - left.start, right.end - right.start)
  prove identical(left.of(was), left_run[..i]), identical(right.of(was), right_run[..j])
  prove merges.is_ready(was, left, right, cursor.target.start, before)
  joining.cutting_safely(
    left_run,
    right_run,
    cursor.left.unread.of(was).size,
    cursor.right.unread.of(was).size,
    i,
    j,
    before,
  )
  prove identical(next.left_of(table, blocks), left_run[i..]),
    identical(next.right_of(table, blocks), right_run[j..])
  unfold is_sorted(next.left_of(table, blocks), before)
  unfold is_sorted(next.right_of(table, blocks), before)
}

proof fn leaving_left<T: Any>(
  next: Cursor,
  cursor: Cursor,
  table: Table,
  records: [T],
  before: fn(T, T) -> Bool,
) {
  spec rest = cursor.rest

  require cursor.fits(table, records.size), cursor.is_sound(table, records, before)
  require not cursor.left_has_ended(), cursor.left_used(table) == table.block_size
  require next.rest.start == rest.start + 1,
    next.rest.middle == rest.middle,
    next.rest.end == rest.end
  require next.next_free == cursor.next_free,
    next.right == cursor.right,
    next.target == cursor.target
  require next.left_used(table) == 0
  require next.left_has_ended()
    or table.is_end_of(next.left.unread, table.numbers(records, before), rest.start + 1)

  claim next.carries_on(records, cursor, records, table, table.count, before)

  blocks = table.view(records, before)
  joining.first_block(blocks, rest.start + 1, rest.middle)
  prove identical(next.left_of(table, blocks), cursor.left_of(table, blocks)) by {
    unfold next.left_of(table, blocks)
    unfold cursor.left_of(table, blocks)
  }

  unfold next.right_of(table, blocks)
  unfold cursor.right_of(table, blocks)
}

proof fn leaving_right<T: Any>(
  next: Cursor,
  cursor: Cursor,
  table: Table,
  now: [T],
  was: [T],
  before: fn(T, T) -> Bool,
) {
  spec rest = cursor.rest

  require cursor.fits(table, was.size), cursor.is_sound(table, was, before)
  require not cursor.right_has_ended(), cursor.right_used(table) == table.block_size
  require is_rotation(
    now,
    was,
    table.count + rest.start,
    table.count + rest.middle,
    table.count + rest.middle + 1,
  )
  require next.rest.start == rest.start + 1,
    next.rest.middle == rest.middle + 1,
    next.rest.end == rest.end
  require next.next_free == cursor.next_free, next.left == cursor.left, next.target == cursor.target
  require next.right_used(table) == 0
  require next.right_has_ended()
    or table.is_end_of(next.right.unread, table.numbers(now, before), rest.middle + 1)

  claim next.carries_on(now, cursor, was, table, rest.start, before)

  rotating_tags(table, now, was, rest.start, rest.middle, rest.middle + 1, before)
  (blocks, old_blocks) = (table.view(now, before), table.view(was, before))
  joining.first_block(blocks, rest.middle + 1, rest.end)
  prove identical(next.right_of(table, blocks), cursor.right_of(table, old_blocks)) by {
    prove identical(blocks[rest.middle + 1..rest.end], old_blocks[rest.middle + 1..rest.end])
    unfold next.right_of(table, blocks)
    unfold cursor.right_of(table, old_blocks)
  }

  prove identical(next.left_of(table, blocks), cursor.left_of(table, old_blocks)) by {
    if rest.start < rest.middle {
      prove identical(
        blocks[rest.start + 2..rest.middle + 1],
        old_blocks[rest.start + 1..rest.middle],
      )
    }

    unfold next.left_of(table, blocks)
    unfold cursor.left_of(table, old_blocks)
  }

  if next.next_free > 0 {
    prove identical(blocks[..next.next_free - 1], old_blocks[..next.next_free - 1])
  }
}

// The blocks from `first` up to the two free ones, and then those from `end` on, hold the merge.
spec fn is_merged_forward<T: Any>(
  now: [List<T>],
  was: [List<T>],
  slots: Pair,
  end: Int,
  before: fn(T, T) -> Bool,
) -> Bool {
  first = slots.start - free_count
  0 <= first <= end - free_count
    and end <= slots.end
    and slots.fits(was.size)
    and joining.are_same_outside(now, was, 0, first, slots.end)
    and identical(
      joined(now[first..end - free_count]) + joined(now[end..slots.end]),
      merged(joined(was[slots.start..slots.middle]), joined(was[slots.middle..slots.end]), before),
    )
}

proof fn finishing<T: Any>(
  cursor: Cursor,
  table: Table,
  now: [List<T>],
  was: [List<T>],
  slots: Pair,
  before: fn(T, T) -> Bool,
) {
  spec rest = cursor.rest
  spec first = slots.start - free_count

  require cursor.room() == 0, cursor.left_used(table) == 0, cursor.right_used(table) == 0
  require 0 <= first <= cursor.next_free, cursor.next_free == rest.start - free_count
  require slots.fits(was.size), rest.fits(was.size), rest.end == slots.end
  require cursor.left_has_ended() or cursor.right_has_ended()
  require joining.are_same_outside(now, was, 0, first, slots.end)
  require identical(
    cursor.outcome(table, now, before),
    joined(was[..first]) + merged(
      joined(was[slots.start..slots.middle]),
      joined(was[slots.middle..slots.end]),
      before,
    ),
  )

  claim is_merged_forward(now, was, slots, rest.start, before)

  starting(cursor, table, now, before)
  joining.splitting(now, 0, first, cursor.next_free)
  joining.splitting(now, rest.start, rest.middle, rest.end)
  prove identical(now[..first], was[..first])
  (kept, done) =
    (joined(was[..first]), joined(now[first..cursor.next_free]) + joined(now[rest.start..rest.end]))
  prove identical(cursor.outcome(table, now, before), kept + done)
  prove identical(done, cursor.outcome(table, now, before)[kept.size..])
}

// The free blocks' slots from `k` on have changed places with those just ahead of `first`.
spec fn lent<T: Any>(blocks: [List<T>], first: Int, k: Int) -> [List<T>] {
  require free_count <= first <= blocks.size

  if k >= 2 { return blocks }
  if k == 1 {
    blocks.swapped(1, first - 1)
  } else {
    blocks.swapped(1, first - 1).swapped(0, first - 2)
  }
}

// The first `k` of them have changed back.
spec fn returned<T: Any>(blocks: [List<T>], first: Int, k: Int) -> [List<T>] {
  require free_count <= first <= blocks.size

  if k <= 0 { return blocks }
  if k == 1 {
    blocks.swapped(0, first - 2)
  } else {
    blocks.swapped(0, first - 2).swapped(1, first - 1)
  }
}

proof fn lending<T: Any>(blocks: [List<T>], slots: Pair, before: fn(T, T) -> Bool) {
  require slots.fits(blocks.size), free_count <= slots.start
  require is_run(blocks, slots.start, slots.middle, before),
    is_run(blocks, slots.middle, slots.end, before)

  spec now = lent(blocks, slots.start, 0)
  claim is_run(now, slots.start, slots.middle, before), is_run(now, slots.middle, slots.end, before)
  claim identical(now[slots.start..slots.middle], blocks[slots.start..slots.middle])
  claim identical(now[slots.middle..slots.end], blocks[slots.middle..slots.end])

  prove identical(now[slots.start..slots.middle], blocks[slots.start..slots.middle])
  prove identical(now[slots.middle..slots.end], blocks[slots.middle..slots.end])
}

proof fn returning<T: Any>(
  rotated: [List<T>],
  filled: [List<T>],
  was: [List<T>],
  slots: Pair,
  end: Int,
  before: fn(T, T) -> Bool,
) {
  require slots.fits(was.size), free_count <= slots.start, rotated.size == was.size
  require is_run(was, slots.start, slots.middle, before),
    is_run(was, slots.middle, slots.end, before)
  require is_merged_forward(filled, lent(was, slots.start, 0), slots, end, before)
  require is_rotation(rotated, filled, slots.start - free_count, end - free_count, end)

  spec now = returned(rotated, slots.start, free_count)
  claim joining.are_merged(now, was, free_count, slots.start, slots.middle, slots.end, before)

  lending(was, slots, before)
  joining.splitting(now, slots.start, end, slots.end)
  prove identical(now[slots.start..end], filled[slots.start - free_count..end - free_count])
  prove identical(now[end..slots.end], filled[end..slots.end])
}

// Blocks that needn't move are part of the merge too.
proof fn merging_after<T: Any>(
  now: [List<T>],
  was: [List<T>],
  slots: Pair,
  first: Int,
  before: fn(T, T) -> Bool,
) {
  require slots.fits(was.size), free_count <= slots.start <= first <= slots.middle < slots.end
  require is_order(before), every block in was { block.size > 0 }
  require is_run(was, slots.start, slots.middle, before),
    is_run(was, slots.middle, slots.end, before)
  require first == slots.start
    or not before(was[slots.middle][0], was[first - 1][was[first - 1].size - 1])
  claim is_run(was, first, slots.middle, before)
  claim if joining.are_merged(now, was, free_count, first, slots.middle, slots.end, before) {
    joining.are_merged(now, was, free_count, slots.start, slots.middle, slots.end, before)
  }

  joining.skipping(was, slots.start, first, slots.middle, slots.end, before)
  if joining.are_merged(now, was, free_count, first, slots.middle, slots.end, before) {
    joining.splitting(now, slots.start, first, slots.end)
    prove identical(now[slots.start..first], was[slots.start..first])
  }
}
