part of blocks

spec fn Waiting.stop(self) -> Int { @start + @count * @block_size }

// The waiting blocks are among the first `end` records, and their tags are before `tags_end`.
spec fn Waiting.fits(self, tags_end: Int, end: Int) -> Bool {
  0 <= @first_tag
    and 0 <= @count
    and @first_tag + @count <= tags_end <= @start <= @stop() <= end <= max_size
    and 1 <= @block_size <= max_size
    and 0 <= @earliest < max(@count, 1)
}

// Where the record at `at` was, before the earliest block was placed.
spec fn Waiting.before_placing(self, at: Int) -> Int {
  distance = @earliest * @block_size
  if at == @first_tag { return at + @earliest }
  if at == @first_tag + @earliest { return @first_tag }
  if @start <= at < @start + @block_size { return at + distance }
  if @start + distance <= at < @start + distance + @block_size { at - distance } else { at }
}

// Where the record at `at` was, before `size` records were let pass.
spec fn Waiting.before_passing(self, size: Int, at: Int) -> Int {
  if @start <= at < @start + size { return at + @stop() - @start }
  if size != @block_size {
    return if @start <= at < @stop() + size { at - size } else { at }
  }

  if @stop() <= at < @stop() + size { return at - @stop() + @start }
  if at == @first_tag + @count - 1 and @count > 0 { return @first_tag }
  if @first_tag <= at < @first_tag + @count { at + 1 } else { at }
}

spec fn came_from<T: Any>(now: [T], at: Int, was: [T], from: Int) -> Bool {
  0 <= at < now.size and 0 <= from < was.size and identical(now[at], was[from])
}

spec fn Waiting.has_placed<T: Any>(self, now: [T], was: [T]) -> Bool {
  now.size == was.size and every at in 0..now.size { came_from(now, at, was, @before_placing(at)) }
}

spec fn Waiting.has_let_pass<T: Any>(self, size: Int, now: [T], was: [T]) -> Bool {
  now.size == was.size
    and every at in 0..now.size { came_from(now, at, was, @before_passing(size, at)) }
}

spec fn Waiting.has_least_tag<T: Any>(self, records: [T], before: fn(T, T) -> Bool) -> Bool {
  0 <= @first_tag
    and @first_tag + @count <= records.size
    and (@count <= 0 or 0 <= @earliest < @count)
    and every at in @first_tag..@first_tag + @count {
      not before(records[at], records[@first_tag + @earliest])
    }
}

spec fn is_same_block<T: Any>(now: [T], at: Int, was: [T], from: Int, size: Int) -> Bool {
  0 <= at <= at + size <= now.size
    and 0 <= from <= was.size - size
    and identical(now[at..at + size], was[from..from + size])
}

// `numbers` says which of the left run's blocks each waiting one is. Each has its own tag, and all
// else is as it was, apart from what has been placed.
spec fn Waiting.holds<T: Any>(self, records: [T], was: [T], pair: Pair, numbers: [Int]) -> Bool {
  opaque
  total = @first_tag + @count
  first = pair.middle - total * @block_size
  records.size == was.size
    and pair.fits(was.size)
    and @fits(pair.start, pair.end)
    and pair.start <= first
    and pair.middle <= @stop()
    and numbers.size == @count
    and are_distinct(numbers)
    and (@count == 0 or numbers[@earliest] == @first_tag)
    and (every i in 0..@count {
      @first_tag <= numbers[i] < total and identical(records[@first_tag + i], was[numbers[i]])
    })
    and (every i in 0..@count {
      is_same_block(
        records,
        @start + i * @block_size,
        was,
        first + numbers[i] * @block_size,
        @block_size,
      )
    })
    and every at in 0..was.size {
      @first_tag <= at < total or pair.start <= at < @stop() or identical(records[at], was[at])
    }
}

proof fn all_waiting<T: Any>(waiting: Waiting, records: [T], pair: Pair) {
  require pair.fits(records.size), waiting.fits(pair.start, pair.end), waiting.stop() == pair.middle
  require waiting.first_tag == 0, waiting.earliest == 0
  claim waiting.holds(records, records, pair, range_list(0, waiting.count))

  prove every i in 0..waiting.count {
    0 <= i * waiting.block_size <= (waiting.count - 1) * waiting.block_size
  } by {
    scaling_keeps_order(i, waiting.count, waiting.block_size)
  }

  unfold waiting.holds(records, records, pair, range_list(0, waiting.count))
}

// What comes next from each run is where the merge looks for it.
proof fn next_blocks<T: Any>(waiting: Waiting, records: [T], was: [T], pair: Pair, numbers: [Int]) {
  require waiting.holds(records, was, pair, numbers)

  spec size = waiting.block_size
  spec from = pair.middle - waiting.count * size
  claim records.size == was.size, pair.start <= from <= pair.middle <= waiting.stop()
  claim if waiting.count > 0 {
    from + size <= pair.middle
      and is_same_block(records, waiting.start + waiting.earliest * size, was, from, size)
  }

  claim every at in waiting.stop()..was.size { identical(records[at], was[at]) }
  claim if waiting.count == 0 {
    every at in 0..pair.start { identical(records[at], was[at]) }
  }

  unfold waiting.holds(records, was, pair, numbers)
}

proof fn still_waiting<T: Any>(
  waiting: Waiting,
  now: [T],
  records: [T],
  was: [T],
  pair: Pair,
  numbers: [Int],
) {
  require waiting.holds(records, was, pair, numbers),
    is_same_outside(now, records, pair.start, waiting.start)
  claim waiting.holds(now, was, pair, numbers)

  unfold waiting.holds(records, was, pair, numbers)
  unfold waiting.holds(now, was, pair, numbers)
  size = waiting.block_size
  prove every i in 0..waiting.count {
    is_same_block(now, waiting.start + i * size, records, waiting.start + i * size, size)
  } by {
    scaling_keeps_order(i, waiting.count, size)
  }
}

proof fn placing<T: Any>(
  next: Waiting,
  waiting: Waiting,
  now: [T],
  records: [T],
  was: [T],
  pair: Pair,
  numbers: [Int],
  before: fn(T, T) -> Bool,
) {
  require waiting.holds(records, was, pair, numbers), waiting.has_placed(now, records)
  require 0 <= waiting.earliest < waiting.count, numbers.size == waiting.count
  require next.follows_placing(waiting),
    next.has_least_tag(now, before),
    next.earliest == 0 or next.count > 0
  require is_order(before), 0 <= waiting.first_tag + waiting.count <= was.size
  require are_keys(was[..waiting.first_tag + waiting.count], before)

  spec rest = numbers.swapped(0, waiting.earliest)[1..]
  claim next.holds(now, was, pair, rest)

  unfold waiting.holds(records, was, pair, numbers)
  size = waiting.block_size
  total = waiting.first_tag + waiting.count
  scaling_keeps_order(waiting.earliest, waiting.count, size)
  scaling_keeps_order(0, waiting.earliest, size)
  prove next.stop() == waiting.stop(), are_distinct(rest)
  prove every i in 0..next.count {
    next.first_tag <= rest[i] < total and identical(now[next.first_tag + i], was[rest[i]])
  }

  prove every i in 0..next.count {
    from = if i + 1 == waiting.earliest { 0 } else { i + 1 }
    rest[i] == numbers[from]
      and is_same_block(now, next.start + i * size, records, waiting.start + from * size, size)
  } by {
    scaling_keeps_order(i + 1, waiting.earliest, size)
    scaling_keeps_order(i + 1, waiting.count, size)
    scaling_keeps_order(0, i + 1, size)
  }

  if next.count > 0 {
    pigeonhole_in_range(rest, number => number, next.first_tag, total)
    least = rest.find(next.first_tag) else 0
    prove rest[least] == next.first_tag
    prove not before(now[next.first_tag + least], now[next.first_tag + next.earliest])
    prove rest[next.earliest] == next.first_tag
  }

  unfold next.holds(now, was, pair, rest)
}

spec fn Waiting.follows_placing(self, was: Waiting) -> Bool {
  @block_size == was.block_size
    and @start == was.start + @block_size
    and @count == was.count - 1
    and @first_tag == was.first_tag + 1
}

spec fn Waiting.follows_passing(self, was: Waiting, size: Int) -> Bool {
  is_rolled = size == was.block_size and was.count > 0
  @block_size == was.block_size
    and @start == was.start + size
    and @count == was.count
    and @first_tag == was.first_tag
    and @earliest
      == if not is_rolled {
        was.earliest
      } else if was.earliest == 0 {
        @count - 1
      } else {
        was.earliest - 1
      }
}

spec fn Waiting.numbers_after_passing(self, numbers: [Int], size: Int) -> [Int] {
  if size == @block_size and numbers.size > 0 { numbers[1..] + numbers[..1] } else { numbers }
}

proof fn passing<T: Any>(
  next: Waiting,
  waiting: Waiting,
  size: Int,
  now: [T],
  records: [T],
  was: [T],
  pair: Pair,
  numbers: [Int],
) {
  require waiting.holds(records, was, pair, numbers), waiting.has_let_pass(size, now, records)
  require next.follows_passing(waiting, size),
    0 < size <= waiting.block_size,
    waiting.stop() + size <= pair.end

  spec rest = waiting.numbers_after_passing(numbers, size)
  claim next.holds(now, was, pair, rest)

  unfold waiting.holds(records, was, pair, numbers)
  block_size = waiting.block_size
  prove next.stop() == waiting.stop() + size, are_distinct(rest)
  prove every i in 0..next.count {
    from = if size != block_size { i } else if i + 1 == next.count { 0 } else { i + 1 }
    rest[i] == numbers[from]
      and identical(now[next.first_tag + i], records[next.first_tag + from])
      and is_same_block(
        now,
        next.start + i * block_size,
        records,
        waiting.start + from * block_size,
        block_size,
      )
  } by {
    scaling_keeps_order(i + 1, waiting.count, block_size)
    scaling_keeps_order(0, i, block_size)
    cases size == block_size, i + 1 == next.count
  }

  unfold next.holds(now, was, pair, rest)
}

// `placed` has the first `left_count` records of the left run and the rest from the right one.
// Those before `start` are finished, and the others are the latest of one run's.
spec fn is_settled<T: Any>(
  placed: [T],
  left: [T],
  right: [T],
  left_count: Int,
  start: Int,
  side: Side,
  before: fn(T, T) -> Bool,
) -> Bool {
  opaque
  right_count = placed.size - left_count
  i = if side == :left { start - right_count } else { left_count }
  j = start - i
  is_cut(left, right, i, j, before)
    and i <= left_count <= left.size
    and j <= right_count <= right.size
    and identical(
      placed,
      merged(left, right, before)[..start] + left[i..left_count] + right[j..right_count],
    )
}

// The block is the next part of the run that's further behind.
spec fn is_next_block<T: Any>(
  block: [T],
  left: [T],
  right: [T],
  i: Int,
  j: Int,
  side: Side,
  before: fn(T, T) -> Bool,
) -> Bool {
  0 <= i <= left.size
    and 0 <= j <= right.size
    and block.size > 0
    and if side == :left {
      i + block.size <= left.size
        and identical(block, left[i..i + block.size])
        and (j == right.size or not before(right[j], left[i]))
    } else {
      j + block.size <= right.size
        and identical(block, right[j..j + block.size])
        and (i == left.size or before(right[j], left[i]))
    }
}

proof fn following_on<T: Any>(
  placed: [T],
  block: [T],
  left: [T],
  right: [T],
  count: Int,
  start: Int,
  side: Side,
  block_side: Side,
  before: fn(T, T) -> Bool,
) {
  require can_merge(left, right, before),
    is_settled(placed, left, right, count, start, side, before)
  require is_next_block(block, left, right, count, placed.size - count, block_side, before)

  spec next_count = if block_side == :left { count + block.size } else { count }
  claim if side == block_side or start == placed.size {
    is_settled(placed + block, left, right, next_count, placed.size, block_side, before)
  }

  unfold is_settled(placed, left, right, count, start, side, before)
  unfold is_settled(placed + block, left, right, next_count, placed.size, block_side, before)
  right_count = placed.size - count
  i = if side == :left { start - right_count } else { count }
  if side == block_side {
    merging.passes_too(left, right, count - 1, count, right_count, right_count, before)
    merging.passes_too(left, right, i, count, right_count - 1, right_count - 1, before)
    merging.passes_too(left, right, count, count, right_count, right_count - 1, before)
    merging.passes_too(left, right, count - 1, count - 1, right_count, start - i, before)
    merging.between_cuts(left, right, i, start - i, count, right_count, before)
  }
}

// Merging these two parts finishes the first `count` records, and the rest come from `side`.
spec fn leaves_pending<T: Any>(
  left: [T],
  right: [T],
  count: Int,
  side: Side,
  before: fn(T, T) -> Bool,
) -> Bool {
  (i, j) = (count - right.size, count - left.size)
  left.size > 0
    and right.size > 0
    and if side == :left {
      last = right[right.size - 1]
      0 <= i < left.size and before(last, left[i]) and (i == 0 or not before(last, left[i - 1]))
    } else {
      last = left[left.size - 1]
      0 <= j < right.size and not before(right[j], last) and (j == 0 or before(right[j - 1], last))
    }
}

// A merge of the next parts of the two runs carries the whole merge on, until one of the parts
// ends.
proof fn merging_on<T: Any>(
  left: [T],
  right: [T],
  i: Int,
  j: Int,
  left_end: Int,
  right_end: Int,
  count: Int,
  side: Side,
  before: fn(T, T) -> Bool,
) {
  require can_merge(left, right, before), is_cut(left, right, i, j, before)
  require i < left_end <= left.size, j < right_end <= right.size
  require leaves_pending(left[i..left_end], right[j..right_end], count, side, before)

  spec placed =
    merged(left, right, before)[..i + j] + merged(left[i..left_end], right[j..right_end], before)
  claim is_settled(placed, left, right, left_end, i + j + count, side, before)

  from_left = if side == :left { count - (right_end - j) } else { left_end - i }
  (next_i, next_j) = (i + from_left, j + count - from_left)
  merging.parts_can_merge(left, right, i, left_end, j, right_end, before)
  merging.cutting(left[i..left_end], right[j..right_end], from_left, count - from_left, before)
  merging.passes_too(left, right, next_i - 1, next_i - 1, next_j, next_j - 1, before)
  merging.passes_too(left, right, next_i - 1, next_i - 1, next_j, j, before)
  merging.passes_too(left, right, next_i - 1, next_i, next_j - 1, next_j - 1, before)
  merging.passes_too(left, right, i, next_i, next_j - 1, next_j - 1, before)
  prove is_cut(left, right, next_i, next_j, before)
  merging.between_cuts(left, right, i, j, next_i, next_j, before)
  prove identical(left[i..left_end][..from_left], left[i..next_i])
  prove identical(right[j..right_end][..count - from_left], right[j..next_j])
  unfold is_settled(placed, left, right, left_end, i + j + count, side, before)
}

// The pending records have been merged with a block from the other side.
spec fn is_merged_with<T: Any>(
  result: [T],
  pending: [T],
  block: [T],
  block_side: Side,
  count: Int,
  side: Side,
  before: fn(T, T) -> Bool,
) -> Bool {
  opaque
  (left, right) = if block_side == :right { (pending, block) } else { (block, pending) }
  not can_merge(left, right, before)
    or (identical(result, merged(left, right, before))
      and leaves_pending(left, right, count, side, before))
}

proof fn settling<T: Any>(
  now: [T],
  placed: [T],
  block: [T],
  left: [T],
  right: [T],
  count: Int,
  pending: Int,
  side: Side,
  block_side: Side,
  next_pending: Int,
  next_side: Side,
  before: fn(T, T) -> Bool,
) {
  require can_merge(left, right, before),
    is_settled(placed, left, right, count, pending, side, before)
  require is_next_block(block, left, right, count, placed.size - count, block_side, before)
  require side != block_side, 0 <= pending < placed.size, now.size == placed.size + block.size
  require identical(now[..pending], placed[..pending])
  require is_merged_with(
    now[pending..],
    placed[pending..],
    block,
    block_side,
    next_pending - pending,
    next_side,
    before,
  )

  spec next_count = if block_side == :left { count + block.size } else { count }
  claim is_settled(now, left, right, next_count, next_pending, next_side, before)

  unfold is_settled(placed, left, right, count, pending, side, before)
  unfold is_merged_with(
    now[pending..],
    placed[pending..],
    block,
    block_side,
    next_pending - pending,
    next_side,
    before,
  )
  i = if side == :left { pending - (placed.size - count) } else { count }
  (j, right_end) = (pending - i, now.size - next_count)
  (left_part, right_part) = (left[i..next_count], right[j..right_end])
  prove identical(placed[pending..], if side == :left { left_part } else { right_part })
  prove identical(block, if side == :left { right_part } else { left_part })
  merging.parts_can_merge(left, right, i, next_count, j, right_end, before)
  merging_on(left, right, i, j, next_count, right_end, next_pending - pending, next_side, before)
  prove identical(now, merged(left, right, before)[..i + j] + merged(left_part, right_part, before))
}

proof fn all_settled<T: Any>(
  placed: [T],
  left: [T],
  right: [T],
  start: Int,
  side: Side,
  before: fn(T, T) -> Bool,
) {
  require can_merge(left, right, before),
    is_settled(placed, left, right, left.size, start, side, before)
  require placed.size == left.size + right.size
  claim identical(placed, merged(left, right, before))

  unfold is_settled(placed, left, right, left.size, start, side, before)
  i = if side == :left { start - right.size } else { left.size }
  merging.cutting(left, right, i, start - i, before)
}
