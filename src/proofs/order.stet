// Says what a stable sort gives, and which moves leave that the same.
//
// Each step of the sort is proved to keep `plain(records)` as it was. Once the records are sorted,
// they're their own `plain`, so they're what a stable sort of the original records gives.

import ./shuffles { index_of, is_shuffle }

// `before` is a strict weak order. No two values each come before the other, and if `a` comes
// before `c`, then any `b` comes after `a` or before `c`.
pub spec fn is_order<T: Any>(before: fn(T, T) -> Bool) -> Bool {
  opaque
  (every a: T, b: T { not (before(a, b) and before(b, a)) })
    and every a: T, b: T, c: T { not before(a, c) or before(a, b) or before(b, c) }
}

// The positions of the first `count` items, in the order that an insertion sort leaves them.
spec fn ranking<T: Any>(items: [T], count: Int, before: fn(T, T) -> Bool) -> [Int] {
  opaque

  require 0 <= count <= items.size
  claim result.size == count, every i in 0..count { 0 <= result[i] < count }
  claim is_shuffle(result)

  if count == 0 { return [] }
  earlier = ranking(items, count - 1, before)
  at = earlier.find_where(from => before(items[count - 1], items[from])) else earlier.size
  earlier[..at] + [count - 1] + earlier[at..]
}

// What a plain, stable insertion sort makes of the items.
pub spec fn plain<T: Any>(items: [T], before: fn(T, T) -> Bool) -> [T] {
  opaque

  claim result.size == items.size

  ranking(items, items.size, before).map(from => items[from])
}

// A stable sort makes the same of both.
pub spec fn sort_alike<T: Any>(a: [T], b: [T], before: fn(T, T) -> Bool) -> Bool {
  identical(plain(a, before), plain(b, before))
}

// Each item came from its source, and no two that tie have passed each other.
pub spec fn is_stable_move<T: Any>(
  now: [T],
  was: [T],
  sources: [Int],
  before: fn(T, T) -> Bool,
) -> Bool {
  now.size == was.size
    and sources.size == was.size
    and is_shuffle(sources)
    and (every i in 0..now.size { identical(now[i], was[sources[i]]) })
    and every j in 0..now.size, i in 0..j {
      sources[i] < sources[j] or not are_tied(now[i], now[j], before)
    }
}

proof fn ranking_is_sorted<T: Any>(items: [T], count: Int, before: fn(T, T) -> Bool) {
  require 0 <= count <= items.size, is_order(before)

  spec ranks = ranking(items, count, before)
  claim every j in 0..count, i in 0..j {
    not before(items[ranks[j]], items[ranks[i]])
      and (ranks[i] < ranks[j] or before(items[ranks[i]], items[ranks[j]]))
  }

  unfold is_order(before)
  unfold ranking(items, count, before)
  if count > 0 { ranking_is_sorted(items, count - 1, before) }
}

// Where each item of `plain(items)` came from.
pub spec fn sources_of<T: Any>(items: [T], before: fn(T, T) -> Bool) -> [Int] {
  opaque

  claim result.size == items.size
  claim every i in 0..items.size {
    0 <= result[i] < items.size and identical(plain(items, before)[i], items[result[i]])
  }

  ranking(items, items.size, before)
}

proof fn plain_is_stable_move<T: Any>(items: [T], before: fn(T, T) -> Bool) {
  require is_order(before)
  claim is_stable_move(plain(items, before), items, sources_of(items, before), before)
  claim plain(items, before).sorted(before)

  ranking_is_sorted(items, items.size, before)
  unfold sources_of(items, before)
}

proof fn counted_once(sources: [Int], source: Int) {
  require every j in 0..sources.size, i in 0..j { sources[i] != sources[j] }
  claim sources.count_of(source) == Int(sources.has(source))

  if sources.size > 0 { counted_once(sources[..sources.size - 1], source) }
}

proof fn stable_move_keeps_ties<T: Any>(
  now: [T],
  was: [T],
  sources: [Int],
  before: fn(T, T) -> Bool,
) {
  require is_order(before), is_stable_move(now, was, sources, before)
  claim keeps_ties(now, was, before)

  prove every source in 0..now.size { sources.count_of(source) == 1 } by {
    prove sources[index_of(sources, source)] == source
    counted_once(sources, source)
  }

  prove every j in 0..now.size, i in 0..j {
    not (before(now[i], now[j]) and before(now[j], now[i]))
  } by {
    unfold is_order(before)
  }

  keeps_ties_by_indexes(now, was, sources, before)
}

// This ties `plain` to std's own words for a stable sort.
pub proof fn plain_is_stable_sort<T: Any>(items: [T], before: fn(T, T) -> Bool) {
  require is_order(before)
  claim plain(items, before).sorted(before), keeps_ties(plain(items, before), items, before)
  claim is_permutation(plain(items, before), items)

  plain_is_stable_move(items, before)
  stable_move_keeps_ties(plain(items, before), items, sources_of(items, before), before)
}

pub proof fn stable_move<T: Any>(now: [T], was: [T], sources: [Int], before: fn(T, T) -> Bool) {
  require is_order(before), is_stable_move(now, was, sources, before)
  claim sort_alike(now, was, before)

  sorted = plain(now, before)
  later = sources_of(now, before)
  plain_is_stable_move(now, before)
  both = later.map(from => sources[from])
  prove is_shuffle(both)
  prove is_stable_move(sorted, was, both, before)
  stable_move_keeps_ties(sorted, was, both, before)
  plain_is_stable_sort(was, before)
  stable_sorts_agree(sorted, plain(was, before), was, before)
}

pub proof fn sorted_is_plain<T: Any>(items: [T], before: fn(T, T) -> Bool) {
  claim if is_order(before) and items.sorted(before) { identical(plain(items, before), items) }

  if is_order(before) and items.sorted(before) {
    stable_move_keeps_ties(items, items, range_list(0, items.size), before)
    plain_is_stable_sort(items, before)
    stable_sorts_agree(items, plain(items, before), items, before)
  }
}

pub proof fn sorting_a_part<T: Any>(ahead: [T], part: [T], behind: [T], before: fn(T, T) -> Bool) {
  require is_order(before)
  claim sort_alike(ahead + plain(part, before) + behind, ahead + part + behind, before)

  plain_is_stable_move(part, before)
  end = ahead.size + part.size
  inner = sources_of(part, before)
  sources = range_list(0, end + behind.size).map(at => {
    if ahead.size <= at < end { ahead.size + inner[at - ahead.size] } else { at }
  })

  prove is_shuffle(sources)
  stable_move(ahead + plain(part, before) + behind, ahead + part + behind, sources, before)
}

// A part can be replaced by any that sorts alike.
pub proof fn alike_between<T: Any>(
  ahead: [T],
  a: [T],
  b: [T],
  behind: [T],
  before: fn(T, T) -> Bool,
) {
  require is_order(before), sort_alike(a, b, before)
  claim sort_alike(ahead + a + behind, ahead + b + behind, before)

  sorting_a_part(ahead, a, behind, before)
  sorting_a_part(ahead, b, behind, before)
}

// Nothing outside `start..end` has changed.
pub spec fn is_same_outside<T: Exact>(now: [T], was: [T], start: Int, end: Int) -> Bool {
  now.size == was.size
    and 0 <= start <= end <= was.size
    and every i in 0..was.size { start <= i < end or identical(now[i], was[i]) }
}

pub proof fn alike_within<T: Any>(
  now: [T],
  was: [T],
  start: Int,
  end: Int,
  before: fn(T, T) -> Bool,
) {
  require is_same_outside(now, was, start, end)
  claim if is_order(before) and sort_alike(now[start..end], was[start..end], before) {
    sort_alike(now, was, before)
  }

  if is_order(before) and sort_alike(now[start..end], was[start..end], before) {
    alike_between(was[..start], now[start..end], was[start..end], was[end..], before)
    prove identical(now, was[..start] + now[start..end] + was[end..])
    prove identical(was, was[..start] + was[start..end] + was[end..])
  }
}

// No item of one ties with an item of the other.
pub spec fn have_no_ties<T: Any>(a: [T], b: [T], before: fn(T, T) -> Bool) -> Bool {
  every i in 0..a.size, j in 0..b.size { not are_tied(a[i], b[j], before) }
}

// Two neighboring parts can change places if they have no ties.
pub proof fn passing<T: Any>(ahead: [T], a: [T], b: [T], behind: [T], before: fn(T, T) -> Bool) {
  require is_order(before), have_no_ties(a, b, before)
  claim sort_alike(ahead + b + a + behind, ahead + a + b + behind, before)

  stable_move(b + a, a + b, range_list(a.size, a.size + b.size) + range_list(0, a.size), before)
  alike_between(ahead, b + a, a + b, behind, before)
}

pub proof fn least_first<T: Any>(least: T, rest: [T], before: fn(T, T) -> Bool) {
  require is_order(before), every i in 0..rest.size { not before(rest[i], least) }
  claim identical(plain([least] + rest, before), [least] + plain(rest, before))

  plain_is_stable_move(rest, before)
  sorting_a_part([least], rest, [], before)
  sorted_is_plain([least] + plain(rest, before), before)
}

// No record of `start..end` comes before the previous one.
pub spec fn ascends<T: Any>(items: [T], start: Int, end: Int, before: fn(T, T) -> Bool) -> Bool {
  0 <= start <= end <= items.size
    and every at in start + 1..end { not before(items[at], items[at - 1]) }
}

pub proof fn ascending_is_sorted<T: Any>(
  items: [T],
  start: Int,
  end: Int,
  before: fn(T, T) -> Bool,
) {
  decreases end - start
  claim if is_order(before) and ascends(items, start, end, before) {
    items[start..end].sorted(before)
  }

  unfold is_order(before)
  if start < end { ascending_is_sorted(items, start, end - 1, before) }
}

// Where a stable sort would put the item that's at `at`.
pub spec fn rank<T: Any>(items: [T], at: Int, before: fn(T, T) -> Bool) -> Int {
  opaque
  index_of(sources_of(items, before), at)
}

pub proof fn ranks_compare<T: Any>(items: [T], i: Int, j: Int, before: fn(T, T) -> Bool) {
  about rank(items, i, before), rank(items, j, before)
  claim if is_order(before) and 0 <= i < j < items.size {
    rank(items, i, before) != rank(items, j, before)
      and before(items[j], items[i]) == (rank(items, j, before) < rank(items, i, before))
      and not (before(items[i], items[j]) and before(items[j], items[i]))
  }

  if is_order(before) {
    plain_is_stable_move(items, before)
    unfold rank(items, i, before)
    unfold rank(items, j, before)
    unfold is_order(before)
  }
}

pub proof fn swapping_neighbors<T: Any>(items: [T], at: Int, before: fn(T, T) -> Bool) {
  require 0 < at < items.size
  claim if is_order(before) and before(items[at], items[at - 1]) {
    sort_alike(items.swapped(at - 1, at), items, before)
  }

  if is_order(before) and before(items[at], items[at - 1]) {
    stable_move(
      items.swapped(at - 1, at),
      items,
      range_list(0, items.size).swapped(at - 1, at),
      before,
    )
  }
}

// This is `stable_move`, given where each item went.
pub proof fn stable_placing<T: Any>(now: [T], was: [T], places: [Int], before: fn(T, T) -> Bool) {
  require now.size == was.size, places.size == was.size, is_shuffle(places)
  require every i in 0..was.size { identical(now[places[i]], was[i]) }
  require is_order(before),
    every j in 0..was.size, i in 0..j {
      places[i] < places[j] or not are_tied(was[i], was[j], before)
    }

  claim sort_alike(now, was, before)

  stable_move(was, now, places, before)
}

// The items up to `last` are sorted, except that the one at `at` may belong further forward.
pub spec fn is_inserting<T: Any>(items: [T], at: Int, last: Int, before: fn(T, T) -> Bool) -> Bool {
  last < items.size
    and every j in 0..last + 1, i in 0..j { j == at or not before(items[j], items[i]) }
}

// One of the keys ties with the record.
pub spec fn has_tie<T: Any>(keys: [T], record: T, before: fn(T, T) -> Bool) -> Bool {
  opaque
  any i in 0..keys.size { are_tied(keys[i], record, before) }
}

// The items are sorted, and no two of them tie.
pub spec fn are_keys<T: Any>(items: [T], before: fn(T, T) -> Bool) -> Bool {
  every j in 0..items.size, i in 0..j { before(items[i], items[j]) }
}

pub proof fn keys_are_sorted<T: Any>(items: [T], before: fn(T, T) -> Bool) {
  claim if is_order(before) and are_keys(items, before) {
    items.sorted(before) and items.strictly_sorted(before)
  }

  unfold is_order(before)
}

pub proof fn distinct_keys_sort_strictly<T: Any>(items: [T], before: fn(T, T) -> Bool) {
  require is_order(before),
    every j in 0..items.size, i in 0..j { not are_tied(items[i], items[j], before) }
  claim are_keys(plain(items, before), before)

  plain_is_stable_move(items, before)
}

pub proof fn rising_are_keys<T: Any>(items: [T], before: fn(T, T) -> Bool) {
  require is_order(before), every at in 1..items.size { before(items[at - 1], items[at]) }
  claim are_keys(items, before)

  unfold is_order(before)
  if items.size > 0 { rising_are_keys(items[..items.size - 1], before) }
}
