part of rotations

// The records once the pair has been merged.
pub spec fn finished<T: Any>(records: [T], pair: Pair, before: fn(T, T) -> Bool) -> [T] {
  opaque

  claim result.size == records.size

  if not pair.fits(records.size) { return records }
  whole = merged(pair.left_of(records), pair.right_of(records), before)
  records[..pair.start] + whole + records[pair.end..]
}

pub spec fn can_finish<T: Any>(records: [T], pair: Pair, before: fn(T, T) -> Bool) -> Bool {
  opaque
  pair.fits(records.size) and can_merge(pair.left_of(records), pair.right_of(records), before)
}

// Merging the pair would give the goal.
pub spec fn gives<T: Any>(records: [T], pair: Pair, goal: [T], before: fn(T, T) -> Bool) -> Bool {
  can_finish(records, pair, before) and identical(finished(records, pair, before), goal)
}

// Merging one pair and then the other would give the goal.
pub spec fn both_give<T: Any>(
  records: [T],
  first: Pair,
  second: Pair,
  goal: [T],
  before: fn(T, T) -> Bool,
) -> Bool {
  can_finish(records, first, before)
    and gives(finished(records, first, before), second, goal, before)
}

// Merging the first `count` waiting pairs, from the last one back, would give the goal.
spec fn all_give<T: Any>(
  records: [T],
  waiting: [Pair],
  goal: [T],
  before: fn(T, T) -> Bool,
) -> Bool {
  opaque

  decreases waiting.size

  pair = waiting.last() else return identical(records, goal)
  can_finish(records, pair, before)
    and all_give(finished(records, pair, before), waiting[..waiting.size - 1], goal, before)
}

// Splitting a merge lowers this, since it makes two pairs of the same records.
spec fn work(pair: Pair) -> Int { max(2 * (pair.end - pair.start) - 1, 1) }

spec fn work_in(waiting: [Pair]) -> Int {
  claim result >= 0

  pair = waiting.last() else return 0
  work_in(waiting[..waiting.size - 1]) + work(pair)
}

// The merge starts with the left run up to `left`, and the right run up to `right`.
pub spec fn is_cut_at<T: Any>(
  records: [T],
  pair: Pair,
  left: Int,
  right: Int,
  before: fn(T, T) -> Bool,
) -> Bool {
  0 <= pair.start <= left <= pair.middle <= right <= pair.end <= records.size
    and (left == pair.start or right == pair.end or not before(records[right], records[left - 1]))
    and (right == pair.middle or left == pair.middle or before(records[right - 1], records[left]))
}

// Some of the right run has to pass some of the left.
spec fn is_crossed<T: Any>(records: [T], pair: Pair, before: fn(T, T) -> Bool) -> Bool {
  0 < pair.middle < records.size and before(records[pair.middle], records[pair.middle - 1])
}

proof fn passes_in_order<T: Any>(records: [T], pair: Pair, before: fn(T, T) -> Bool) {
  require pair.fits(records.size)
  claim if can_finish(records, pair, before) {
    every later in pair.start..pair.middle, i in pair.start..later + 1 {
      every j in pair.middle..pair.end, earlier in pair.middle..j + 1 {
        not before(records[j], records[i]) or before(records[earlier], records[later])
      }
    }
  }

  unfold can_finish(records, pair, before)
  left = Span { start: pair.start, end: pair.middle }
  merges.in_positions(records, left, Span { start: pair.middle, end: pair.end }, before)
}

// A pair that has an empty run is merged already.
proof fn nothing_to_merge<T: Any>(records: [T], pair: Pair, before: fn(T, T) -> Bool) {
  about finished(records, pair, before)
  claim if pair.start == pair.middle or pair.middle == pair.end {
    identical(finished(records, pair, before), records)
  } by {
    unfold finished(records, pair, before)
  }
}

// Rotating the records between the two ends of a cut leaves two merges, to be done in either order.
pub proof fn crossing_over<T: Any>(
  now: [T],
  was: [T],
  pair: Pair,
  left: Int,
  right: Int,
  before: fn(T, T) -> Bool,
) {
  require pair.fits(was.size), pair.start <= left <= pair.middle <= right <= pair.end
  require was.size <= max_size
  require moves.is_rotation(now, was, left, pair.middle, right)

  spec border = left + right - pair.middle
  spec low = Pair { start: pair.start, middle: left, end: border }
  spec high = Pair { start: border, middle: right, end: pair.end }
  spec goal = finished(was, pair, before)
  claim if can_finish(was, pair, before) and is_cut_at(was, pair, left, right, before) {
    both_give(now, low, high, goal, before) and both_give(now, high, low, goal, before)
  }

  if can_finish(was, pair, before) and is_cut_at(was, pair, left, right, before) {
    (left_run, right_run) = (pair.left_of(was), pair.right_of(was))
    (i, j) = (left - pair.start, right - pair.middle)
    unfold can_finish(was, pair, before)
    merging.cutting(left_run, right_run, i, j, before)
    prove identical(low.left_of(now), left_run[..i]), identical(low.right_of(now), right_run[..j])
    prove identical(high.left_of(now), left_run[i..]), identical(high.right_of(now), right_run[j..])
    side_by_side(now, low, high, before)
    unfold finished(was, pair, before)
    prove identical(now[..pair.start], was[..pair.start]),
      identical(now[pair.end..], was[pair.end..])
  }
}

spec fn both_finished<T: Any>(
  records: [T],
  low: Pair,
  high: Pair,
  before: fn(T, T) -> Bool,
) -> [T] {
  require low.fits(records.size), high.fits(records.size)

  low_part = merged(low.left_of(records), low.right_of(records), before)
  high_part = merged(high.left_of(records), high.right_of(records), before)
  records[..low.start] + low_part + high_part + records[high.end..]
}

proof fn side_by_side<T: Any>(records: [T], low: Pair, high: Pair, before: fn(T, T) -> Bool) {
  require low.fits(records.size), high.fits(records.size), low.end == high.start
  require can_merge(low.left_of(records), low.right_of(records), before)
  require can_merge(high.left_of(records), high.right_of(records), before)

  spec goal = both_finished(records, low, high, before)
  claim both_give(records, low, high, goal, before), both_give(records, high, low, goal, before)

  (after_low, after_high) = (finished(records, low, before), finished(records, high, before))
  unfold finished(records, low, before)
  unfold finished(records, high, before)
  prove identical(high.left_of(after_low), high.left_of(records))
  prove identical(high.right_of(after_low), high.right_of(records))
  prove identical(low.left_of(after_high), low.left_of(records))
  prove identical(low.right_of(after_high), low.right_of(records))
  unfold finished(after_low, high, before)
  unfold finished(after_high, low, before)
}

// Records that are in place at either end can be left out of a merge.
proof fn narrowing<T: Any>(records: [T], pair: Pair, inner: Pair, before: fn(T, T) -> Bool) {
  require pair.fits(records.size), inner.is_inside(pair), inner.middle == pair.middle
  require records.size <= max_size
  claim if can_finish(records, pair, before)
      and is_cut_at(records, pair, inner.start, pair.middle, before)
      and is_cut_at(records, Pair { ..pair, start: inner.start }, pair.middle, inner.end, before) {
    gives(records, inner, finished(records, pair, before), before)
  }

  crossing_over(records, records, pair, inner.start, pair.middle, before)
  crossing_over(
    records,
    records,
    Pair { ..pair, start: inner.start },
    pair.middle,
    inner.end,
    before,
  )
}

pub proof fn finishing<T: Any>(records: [T], pair: Pair, before: fn(T, T) -> Bool) {
  require pair.fits(records.size)

  spec left = pair.left_of(records)
  spec right = pair.right_of(records)
  claim can_finish(records, pair, before) == can_merge(left, right, before)
  claim identical(
    finished(records, pair, before)[pair.start..pair.end],
    merged(left, right, before),
  )

  unfold finished(records, pair, before)
}

// A rotation within the pair moves nothing outside it.
proof fn stays_inside<T: Exact>(now: [T], was: [T], pair: Pair, left: Int, right: Int) {
  require 0 <= pair.start <= left, right <= pair.end <= was.size
  require moves.is_rotation(now, was, left, pair.middle, right)
  claim is_same_outside(now, was, pair.start, pair.end)
}
