// Says what merging two runs gives, and how a merge divides into smaller ones.

import ./order { is_order, plain, sort_alike }

// An ordinary merge, in which ties go to the left run.
pub spec fn merged<T: Any>(left: [T], right: [T], before: fn(T, T) -> Bool) -> [T] {
  opaque

  decreases left.size + right.size
  claim result.size == left.size + right.size
  claim if left.size == 0 { identical(result, right) }
  claim if right.size == 0 { identical(result, left) }

  if left.size == 0 { return right }
  if right.size == 0 { return left }
  if before(right[0], left[0]) {
    [right[0]] + merged(left, right[1..], before)
  } else {
    [left[0]] + merged(left[1..], right, before)
  }
}

// If a right record passes a left one, then the earlier right records pass the later left ones.
// That holds for sorted runs, whichever of them wins ties, and it's all that a merge needs.
pub spec fn can_merge<T: Any>(left: [T], right: [T], before: fn(T, T) -> Bool) -> Bool {
  opaque
  passes_in_order(left, right, before)
}

pub inline spec fn passes_in_order<T: Any>(
  left: [T],
  right: [T],
  before: fn(T, T) -> Bool,
) -> Bool {
  every later in 0..left.size, i in 0..later + 1, j in 0..right.size, earlier in 0..j + 1 {
    not before(right[j], left[i]) or before(right[earlier], left[later])
  }
}

// The merge starts with the first `i` records of the left run and the first `j` of the right.
pub spec fn is_cut<T: Any>(
  left: [T],
  right: [T],
  i: Int,
  j: Int,
  before: fn(T, T) -> Bool,
) -> Bool {
  0 <= i <= left.size
    and 0 <= j <= right.size
    and (i == 0 or j == right.size or not before(right[j], left[i - 1]))
    and (j == 0 or i == left.size or before(right[j - 1], left[i]))
}

pub proof fn passes_too<T: Any>(
  left: [T],
  right: [T],
  i: Int,
  later: Int,
  j: Int,
  earlier: Int,
  before: fn(T, T) -> Bool,
) {
  claim if can_merge(left, right, before)
      and 0 <= i <= later < left.size
      and 0 <= earlier <= j < right.size {
    not before(right[j], left[i]) or before(right[earlier], left[later])
  }

  unfold can_merge(left, right, before)
}

pub proof fn parts_can_merge<T: Any>(
  left: [T],
  right: [T],
  i: Int,
  left_end: Int,
  j: Int,
  right_end: Int,
  before: fn(T, T) -> Bool,
) {
  require can_merge(left, right, before)
  require 0 <= i <= left_end <= left.size, 0 <= j <= right_end <= right.size
  claim can_merge(left[i..left_end], right[j..right_end], before)

  unfold can_merge(left, right, before)
  unfold can_merge(left[i..left_end], right[j..right_end], before)
}

pub proof fn cutting<T: Any>(left: [T], right: [T], i: Int, j: Int, before: fn(T, T) -> Bool) {
  require can_merge(left, right, before), is_cut(left, right, i, j, before)
  decreases i + j
  claim can_merge(left[..i], right[..j], before), can_merge(left[i..], right[j..], before)
  claim identical(
    merged(left, right, before),
    merged(left[..i], right[..j], before) + merged(left[i..], right[j..], before),
  )

  parts_can_merge(left, right, 0, i, 0, j, before)
  parts_can_merge(left, right, i, left.size, j, right.size, before)
  if i + j > 0 and left.size > 0 and right.size > 0 {
    unfold merged(left, right, before)
    unfold merged(left[..i], right[..j], before)
    passes_too(left, right, 0, i - 1, 0, 0, before)
    passes_too(left, right, 0, 0, j - 1, 0, before)
    if before(right[0], left[0]) {
      parts_can_merge(left, right, 0, left.size, 1, right.size, before)
      cutting(left, right[1..], i, j - 1, before)
    } else {
      parts_can_merge(left, right, 1, left.size, 0, right.size, before)
      cutting(left[1..], right, i - 1, j, before)
    }
  }
}

// A later cut is no earlier in either run, and what lies between the two is a merge of its own.
pub proof fn between_cuts<T: Any>(
  left: [T],
  right: [T],
  i: Int,
  j: Int,
  next_i: Int,
  next_j: Int,
  before: fn(T, T) -> Bool,
) {
  require can_merge(left, right, before), i + j <= next_i + next_j
  require is_cut(left, right, i, j, before), is_cut(left, right, next_i, next_j, before)
  claim i <= next_i
    and j <= next_j
    and identical(
      merged(left, right, before)[i + j..next_i + next_j],
      merged(left[i..next_i], right[j..next_j], before),
    )

  passes_too(left, right, next_i, i - 1, next_j - 1, j, before)
  passes_too(left, right, i, next_i - 1, j - 1, next_j, before)
  prove i <= next_i and j <= next_j
  cutting(left, right, next_i, next_j, before)
  cutting(left[..next_i], right[..next_j], i, j, before)
}

// The right run has the record that follows a cut.
pub spec fn is_right_next<T: Any>(
  left: [T],
  right: [T],
  i: Int,
  j: Int,
  before: fn(T, T) -> Bool,
) -> Bool {
  0 <= j < right.size and (not (0 <= i < left.size) or before(right[j], left[i]))
}

pub proof fn stepping<T: Any>(left: [T], right: [T], i: Int, j: Int, before: fn(T, T) -> Bool) {
  require can_merge(left, right, before), is_cut(left, right, i, j, before)
  require i + j < left.size + right.size
  claim if is_right_next(left, right, i, j, before) {
    is_cut(left, right, i, j + 1, before)
      and identical(merged(left, right, before)[i + j], right[j])
  } else {
    is_cut(left, right, i + 1, j, before) and identical(merged(left, right, before)[i + j], left[i])
  }

  if is_right_next(left, right, i, j, before) {
    passes_too(left, right, i - 1, i - 1, j + 1, j, before)
    between_cuts(left, right, i, j, i, j + 1, before)
  } else {
    passes_too(left, right, i, i + 1, j - 1, j - 1, before)
    between_cuts(left, right, i, j, i + 1, j, before)
  }
}

// How many of the first `count` records of a merge come from its left run.
pub spec fn share<T: Any>(left: [T], right: [T], count: Int, before: fn(T, T) -> Bool) -> Int {
  opaque

  claim if 0 <= count <= left.size + right.size {
    0 <= result <= left.size and 0 <= count - result <= right.size
  }

  if count <= 0 { return 0 }
  i = share(left, right, count - 1, before)
  if is_right_next(left, right, i, count - 1 - i, before) { i } else { i + 1 }
}

pub proof fn share_is_cut<T: Any>(left: [T], right: [T], count: Int, before: fn(T, T) -> Bool) {
  require can_merge(left, right, before), 0 <= count <= left.size + right.size

  spec i = share(left, right, count, before)
  claim is_cut(left, right, i, count - i, before)

  unfold share(left, right, count, before)
  if count > 0 {
    earlier = share(left, right, count - 1, before)
    share_is_cut(left, right, count - 1, before)
    stepping(left, right, earlier, count - 1 - earlier, before)
  }
}

pub proof fn sorted_can_merge<T: Any>(left: [T], right: [T], before: fn(T, T) -> Bool) {
  require is_order(before), left.sorted(before), right.sorted(before)
  claim can_merge(left, right, before)

  unfold is_order(before)
  unfold can_merge(left, right, before)
}

// Each cut is followed by the record that a merge would put there.
pub spec fn is_merge<T: Any>(items: [T], left: [T], right: [T], before: fn(T, T) -> Bool) -> Bool {
  items.size == left.size + right.size and every i in 0..left.size + 1, j in 0..right.size + 1 {
    i + j == items.size
      or not is_cut(left, right, i, j, before)
      or identical(
        items[i + j],
        if is_right_next(left, right, i, j, before) { right[j] } else { left[i] },
      )
  }
}

pub proof fn merged_is_merge<T: Any>(left: [T], right: [T], before: fn(T, T) -> Bool) {
  claim if passes_in_order(left, right, before) {
    can_merge(left, right, before) and is_merge(merged(left, right, before), left, right, before)
  }

  unfold can_merge(left, right, before)
  if can_merge(left, right, before) {
    items = merged(left, right, before)
    prove every i in 0..left.size + 1, j in 0..right.size + 1 {
      i + j == items.size
        or not is_cut(left, right, i, j, before)
        or identical(
          items[i + j],
          if is_right_next(left, right, i, j, before) { right[j] } else { left[i] },
        )
    } by {
      stepping(left, right, i, j, before)
    }
  }
}

pub spec fn is_flipped_merge<T: Any>(
  items: [T],
  left: [T],
  right: [T],
  before: fn(T, T) -> Bool,
) -> Bool {
  is_merge(items, right, left, (a, b) => not before(b, a))
}

// The runs can lie the other way round, if the right one is given the ties.
pub proof fn flipping<T: Any>(items: [T], left: [T], right: [T], before: fn(T, T) -> Bool) {
  require can_merge(left, right, before), is_flipped_merge(items, left, right, before)
  claim identical(items, merged(left, right, before))

  prove every n in 0..items.size { identical(items[n], merged(left, right, before)[n]) } by {
    i = share(left, right, n, before)
    share_is_cut(left, right, n, before)
    stepping(left, right, i, n - i, before)
  }
}

pub proof fn merging_sorts<T: Any>(left: [T], right: [T], before: fn(T, T) -> Bool) {
  require is_order(before), left.sorted(before), right.sorted(before)
  claim can_merge(left, right, before)
  claim identical(merged(left, right, before), plain(left + right, before))
  claim merged(left, right, before).sorted(before)
  claim sort_alike(merged(left, right, before), left + right, before)
  decreases left.size + right.size

  sorted_can_merge(left, right, before)
  order.plain_is_stable_sort(left + right, before)
  order.sorted_is_plain(plain(left + right, before), before)
  if left.size == 0 or right.size == 0 {
    order.sorted_is_plain(left + right, before)
  } else {
    unfold merged(left, right, before)
    if before(right[0], left[0]) {
      merging_sorts(left, right[1..], before)
      prove every i in 0..left.size {
        before(right[0], left[i]) and not before(left[i], right[0])
      } by {
        unfold is_order(before)
      }

      order.passing([], left, [right[0]], right[1..], before)
      order.least_first(right[0], left + right[1..], before)
      prove identical([] + left + [right[0]] + right[1..], left + right)
      prove identical([] + [right[0]] + left + right[1..], [right[0]] + (left + right[1..]))
    } else {
      merging_sorts(left[1..], right, before)
      prove every j in 0..right.size { not before(right[j], left[0]) } by {
        unfold is_order(before)
      }

      order.least_first(left[0], left[1..] + right, before)
      prove identical([left[0]] + (left[1..] + right), left + right)
    }
  }
}

// A record only passes those that it comes before, so ties keep their order even in unsorted runs.
pub proof fn merged_is_alike<T: Any>(left: [T], right: [T], before: fn(T, T) -> Bool) {
  require is_order(before), can_merge(left, right, before)
  decreases left.size + right.size
  claim sort_alike(merged(left, right, before), left + right, before)

  if left.size > 0 and right.size > 0 {
    if before(right[0], left[0]) {
      rest = right[1..]
      merged_is_alike(left, rest, before)
      order.alike_between([right[0]], merged(left, rest, before), left + rest, [], before)

      // It comes before all of the left run, so it ties with none of it.
      prove every i in 0..left.size { before(right[0], left[i]) } by {
        passes_too(left, right, 0, i, 0, 0, before)
      }

      order.passing([], left, [right[0]], rest, before)
    } else {
      rest = left[1..]
      merged_is_alike(rest, right, before)
      order.alike_between([left[0]], merged(rest, right, before), rest + right, [], before)
    }
  }
}
