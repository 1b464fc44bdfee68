part of short

// Each position's record goes ahead of the next one's, in a stable sort.
pub spec fn are_in_order<T: Any>(records: [T], positions: [u16], before: fn(T, T) -> Bool) -> Bool {
  every j in 0..positions.size, i in 0..j {
    rank(records, positions[i], before) < rank(records, positions[j], before)
  }
}

// The pair's two runs are in order, and the left one has the lower positions.
spec fn is_ready<T: Any>(records: [T], pair: [u16], middle: Int, before: fn(T, T) -> Bool) -> Bool {
  is_order(before)
    and 0 <= middle <= pair.size
    and are_in_order(records, pair[..middle], before)
    and are_in_order(records, pair[middle..], before)
    and every i in 0..middle, j in middle..pair.size { pair[i] < pair[j] }
}

// The range is in order, and has only positions that were in it at first.
spec fn is_run<T: Any>(
  records: [T],
  positions: [u16],
  first: [u16],
  start: Int,
  end: Int,
  before: fn(T, T) -> Bool,
) -> Bool {
  opaque
  0 <= start < end <= positions.size
    and end <= first.size
    and are_in_order(records, positions[start..end], before)
    and every i in start..end { first[start] <= positions[i] <= first[end - 1] }
}

// Those runs of `width` positions that start before `end` are each in order.
spec fn are_runs<T: Any>(
  records: [T],
  positions: [u16],
  first: [u16],
  width: Int,
  end: Int,
  before: fn(T, T) -> Bool,
) -> Bool {
  width >= 1 and every start in 0..min(end, positions.size) {
    start % width != 0
      or is_run(records, positions, first, start, min(start + width, positions.size), before)
  }
}

proof fn two_runs<T: Any>(
  records: [T],
  source: [u16],
  first: [u16],
  width: Int,
  start: Int,
  before: fn(T, T) -> Bool,
) {
  require is_order(before),
    are_rising(first),
    are_runs(records, source, first, width, source.size, before)
  require 0 <= start < source.size, start % (2 * width) == 0

  spec end = min(start + 2 * width, source.size)
  claim end <= first.size and every i in start..end { first[start] <= source[i] <= first[end - 1] }
  claim is_ready(records, source[start..end], min(width, end - start), before)

  middle = min(start + width, source.size)
  prove start % width == 0 by { prove start == start / (2 * width) * 2 * width }
  prove is_run(records, source, first, start, middle, before)
  unfold is_run(records, source, first, start, middle, before)
  if middle < end {
    prove middle % width == 0
    prove is_run(records, source, first, middle, end, before)
    unfold is_run(records, source, first, middle, end, before)
  }
}

proof fn one_more_run<T: Any>(
  records: [T],
  now: [u16],
  was: [u16],
  first: [u16],
  width: Int,
  start: Int,
  before: fn(T, T) -> Bool,
) {
  require now.size == was.size, 0 <= start < now.size, now[..start] == was[..start]
  require are_runs(records, was, first, width, start, before), start % width == 0
  require is_run(records, now, first, start, min(start + width, now.size), before)
  claim are_runs(records, now, first, width, start + width, before)

  prove every at in 0..min(start + width, now.size) {
    at % width != 0 or is_run(records, now, first, at, min(at + width, now.size), before)
  } by {
    multiples_are_apart(at, start, width)
    if at < start {
      prove now[at..at + width] == was[at..at + width]
      unfold is_run(records, was, first, at, at + width, before)
      unfold is_run(records, now, first, at, at + width, before)
    }
  }
}

// The merge has taken its first positions, up to `left` and `right`.
spec fn is_front<T: Any>(
  records: [T],
  taken: [u16],
  pair: [u16],
  middle: Int,
  left: Int,
  right: Int,
  before: fn(T, T) -> Bool,
) -> Bool {
  0 <= left <= middle <= right <= pair.size
    and are_in_order(records, taken, before)
    and every i in 0..taken.size {
      (left == middle or rank(records, taken[i], before) < rank(records, pair[left], before))
        and (right == pair.size
          or rank(records, taken[i], before) < rank(records, pair[right], before))
    }
}

// The merge has taken its last positions, back to just after `left` and `right`.
spec fn is_back<T: Any>(
  records: [T],
  taken: [u16],
  pair: [u16],
  middle: Int,
  left: Int,
  right: Int,
  before: fn(T, T) -> Bool,
) -> Bool {
  -1 <= left < middle <= right + 1 <= pair.size
    and are_in_order(records, taken, before)
    and every i in 0..taken.size {
      (left < 0 or rank(records, taken[i], before) > rank(records, pair[left], before))
        and (right < middle or rank(records, taken[i], before) > rank(records, pair[right], before))
    }
}

// The positions before `left` and `right`, in their runs, all go ahead of those from there on.
spec fn is_cut<T: Any>(
  records: [T],
  pair: [u16],
  middle: Int,
  left: Int,
  right: Int,
  before: fn(T, T) -> Bool,
) -> Bool {
  0 <= left <= middle <= right <= pair.size
    and (left == 0
      or right == pair.size
      or rank(records, pair[left - 1], before) < rank(records, pair[right], before))
    and (right == middle
      or left == middle
      or rank(records, pair[right - 1], before) < rank(records, pair[left], before))
}

// Taking the next position of either run loses none.
proof fn taking_first(
  now: [u16],
  was: [u16],
  pair: [u16],
  middle: Int,
  left: Int,
  right: Int,
  is_right: Bool,
) {
  require 0 <= left < middle <= right < pair.size,
    is_permutation(was, pair[..left] + pair[middle..right])
  require now == was + [pair[if is_right { right } else { left }]]
  claim is_permutation(now, pair[..left + 1 - Int(is_right)] + pair[middle..right + Int(is_right)])

  prove pair[..left + 1] == pair[..left] + [pair[left]]
  prove pair[middle..right + 1] == pair[middle..right] + [pair[right]]

  cases is_right
}

// The same from the back, where `left` and `right` are the first positions that are now taken.
proof fn taking_last(
  now: [u16],
  was: [u16],
  pair: [u16],
  middle: Int,
  left: Int,
  right: Int,
  is_left: Bool,
) {
  require 0 <= left <= middle - Int(is_left), middle <= right <= pair.size - 1 + Int(is_left)
  require is_permutation(was, pair[left + Int(is_left)..middle] + pair[right + 1 - Int(is_left)..])
  require now == [pair[if is_left { left } else { right }]] + was
  claim is_permutation(now, pair[left..middle] + pair[right..])

  if is_left {
    prove pair[left..middle] == [pair[left]] + pair[left + 1..middle]
  } else {
    prove pair[right..] == [pair[right]] + pair[right + 1..]
  }
}
