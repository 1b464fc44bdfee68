part of keys

// The records as they'd be if the borrowed ones, at `start..start + count`, were at the front.
spec fn with_keys_first<T: Any>(records: [T], start: Int, count: Int) -> [T] {
  require 0 <= start <= start + count <= records.size

  records[start..start + count] + records[..start] + records[start + count..]
}

// Each of the records ties with one of the keys.
spec fn are_known<T: Any>(records: [T], keys: [T], before: fn(T, T) -> Bool) -> Bool {
  every at in 0..records.size { has_tie(keys, records[at], before) }
}

// The search has got to `next`. Unless it has all that it wants, it has every key before there.
spec fn is_borrowing<T: Any>(
  records: [T],
  was: [T],
  start: Int,
  count: Int,
  next: Int,
  wants_more: Bool,
  before: fn(T, T) -> Bool,
) -> Bool {
  opaque
  if not (0 <= start <= start + count <= next <= records.size) { return false }
  keys = records[start..start + count]
  are_keys(keys, before)
    and sort_alike(with_keys_first(records, start, count), was, before)
    and (not wants_more or are_known(records[..start] + records[start + count..next], keys, before))
}

// The positions' records are the batch's first of each key that isn't among `keys`, in order.
spec fn are_new<T: Any>(positions: [u16], keys: [T], batch: [T], before: fn(T, T) -> Bool) -> Bool {
  opaque
  are_below(positions, batch.size)
    and have_distinct_keys(positions, batch, before)
    and stand_for_strangers(positions, keys, batch, before)
}

spec fn have_distinct_keys<T: Any>(positions: [u16], batch: [T], before: fn(T, T) -> Bool) -> Bool {
  are_below(positions, batch.size)
    and every j in 0..positions.size, i in 0..j { before(batch[positions[i]], batch[positions[j]]) }
}

// One of the positions is `at`, or is an earlier one whose record ties with the one there.
spec fn stand_for<T: Any>(positions: [u16], batch: [T], at: Int, before: fn(T, T) -> Bool) -> Bool {
  at < batch.size and any i in 0..positions.size {
    positions[i] <= at and are_tied(batch[positions[i]], batch[at], before)
  }
}

spec fn stand_for_strangers<T: Any>(
  positions: [u16],
  keys: [T],
  batch: [T],
  before: fn(T, T) -> Bool,
) -> Bool {
  opaque
  are_below(positions, batch.size)
    and (every i in 0..positions.size { not has_tie(keys, batch[positions[i]], before) })
    and every at in 0..batch.size {
      has_tie(keys, batch[at], before) or stand_for(positions, batch, at, before)
    }
}

// Each of the positions is one of those in `was`, and each of those has one that stands for it.
spec fn is_summary<T: Any>(
  positions: [u16],
  was: [u16],
  batch: [T],
  before: fn(T, T) -> Bool,
) -> Bool {
  (every i in 0..positions.size {
    any k in 0..was.size { positions[i] == was[k] }
  }) and every k in 0..was.size { stand_for(positions, batch, was[k], before) }
}

spec fn have_ties_in_order<T: Any>(positions: [u16], batch: [T], before: fn(T, T) -> Bool) -> Bool {
  are_below(positions, batch.size) and every j in 0..positions.size, i in 0..j {
    positions[i] < positions[j] or not are_tied(batch[positions[i]], batch[positions[j]], before)
  }
}

spec fn have_sorted_keys<T: Any>(positions: [u16], batch: [T], before: fn(T, T) -> Bool) -> Bool {
  are_below(positions, batch.size) and every j in 0..positions.size, i in 0..j {
    not before(batch[positions[j]], batch[positions[i]])
  }
}

proof fn listed_strangers<T: Any>(
  positions: [u16],
  keys: [T],
  batch: [T],
  before: fn(T, T) -> Bool,
) {
  require is_order(before), buckets.are_strangers(positions, keys, batch, batch.size, before)
  claim stand_for_strangers(positions, keys, batch, before)

  prove every at in 0..batch.size { are_tied(batch[at], batch[at], before) } by {
    unfold is_order(before)
  }

  unfold stand_for_strangers(positions, keys, batch, before)
}

proof fn summarizing<T: Any>(
  now: [u16],
  was: [u16],
  keys: [T],
  batch: [T],
  before: fn(T, T) -> Bool,
) {
  require is_order(before),
    stand_for_strangers(was, keys, batch, before),
    is_summary(now, was, batch, before)
  claim stand_for_strangers(now, keys, batch, before)

  unfold is_order(before)
  unfold stand_for_strangers(was, keys, batch, before)
  unfold stand_for_strangers(now, keys, batch, before)
}

proof fn reordering<T: Any>(
  now: [u16],
  was: [u16],
  keys: [T],
  batch: [T],
  before: fn(T, T) -> Bool,
) {
  require stand_for_strangers(was, keys, batch, before), is_permutation(now, was)
  claim stand_for_strangers(now, keys, batch, before)

  permutation_has_same_items(now, was)
  unfold stand_for_strangers(was, keys, batch, before)
  unfold stand_for_strangers(now, keys, batch, before)
}

// No earlier record of the batch ties with the one at any of these positions.
spec fn are_firsts<T: Any>(positions: [u16], batch: [T], before: fn(T, T) -> Bool) -> Bool {
  are_below(positions, batch.size) and every i in 0..positions.size, at in 0..positions[i] {
    not are_tied(batch[at], batch[positions[i]], before)
  }
}

proof fn new_keys_are_firsts<T: Any>(
  positions: [u16],
  keys: [T],
  batch: [T],
  before: fn(T, T) -> Bool,
) {
  require is_order(before), are_new(positions, keys, batch, before)
  claim are_firsts(positions, batch, before)
  claim if positions.size == 0 { are_known(batch, keys, before) }

  unfold are_new(positions, keys, batch, before)
  unfold stand_for_strangers(positions, keys, batch, before)
  prove every i in 0..positions.size, at in 0..positions[i] {
    not are_tied(batch[at], batch[positions[i]], before)
  } by {
    ties_spread(keys, batch[at], batch[positions[i]], before)
    unfold is_order(before)
  }
}

proof fn ties_spread<T: Any>(keys: [T], a: T, b: T, before: fn(T, T) -> Bool) {
  require is_order(before)
  claim if has_tie(keys, a, before) and are_tied(a, b, before) { has_tie(keys, b, before) }

  unfold is_order(before)
  unfold has_tie(keys, a, before)
  unfold has_tie(keys, b, before)
}

// The batch starts with `count` new keys, which are all that it has if `is_all`.
spec fn starts_with_new<T: Any>(
  batch: [T],
  count: Int,
  keys: [T],
  is_all: Bool,
  before: fn(T, T) -> Bool,
) -> Bool {
  opaque
  0 <= count <= batch.size
    and are_keys(batch[..count], before)
    and (every i in 0..count { not has_tie(keys, batch[i], before) })
    and (not is_all or every at in 0..batch.size {
      has_tie(keys, batch[at], before) or has_tie(batch[..count], batch[at], before)
    })
}

// Each record went to its place, and only the chosen ones have passed any others.
spec fn is_placed_forward<T: Any>(now: [T], was: [T], chosen: [u16], places: [u16]) -> Bool {
  opaque
  now.size == was.size
    and places.size == was.size
    and is_shuffle(places)
    and (every i in 0..was.size { identical(now[places[i]], was[i]) })
    and every j in 0..was.size, i in 0..j {
      places[i] < places[j] or (places[j] < chosen.size and chosen[places[j]] == j)
    }
}

spec fn is_brought_forward<T: Any>(now: [T], was: [T], chosen: [u16]) -> Bool {
  chosen.size <= now.size
    and (every i in 0..chosen.size { chosen[i] < was.size and identical(now[i], was[chosen[i]]) })
    and any places: List<u16> { is_placed_forward(now, was, chosen, places) }
}

proof fn placing_forward<T: Any>(now: [T], was: [T], chosen: [u16], places: [u16]) {
  require was.size <= short.max_run, is_placed_forward(now, was, chosen, places)
  claim any found: List<u16> { is_placed_forward(now, was, chosen, found) }

  unfold is_placed_forward(now, was, chosen, places)
}

proof fn passing_no_ties<T: Any>(now: [T], was: [T], chosen: [u16], before: fn(T, T) -> Bool) {
  require is_order(before), is_brought_forward(now, was, chosen), are_firsts(chosen, was, before)
  claim sort_alike(now, was, before)

  prove every places: List<u16> {
    if is_placed_forward(now, was, chosen, places) { sort_alike(now, was, before) }
  } by {
    unfold is_placed_forward(now, was, chosen, places)
    order.stable_placing(now, was, places, before)
  }
}

proof fn brought_forward<T: Any>(
  now: [T],
  was: [T],
  positions: [u16],
  count: Int,
  keys: [T],
  before: fn(T, T) -> Bool,
) {
  require are_new(positions, keys, was, before),
    are_below(positions, was.size),
    is_permutation(now, was)
  require 0 <= count <= min(positions.size, now.size),
    every i in 0..count { identical(now[i], was[positions[i]]) }
  claim starts_with_new(now, count, keys, count == positions.size, before)

  unfold are_new(positions, keys, was, before)
  unfold stand_for_strangers(positions, keys, was, before)
  unfold starts_with_new(now, count, keys, count == positions.size, before)
  if count == positions.size {
    prove every at in 0..was.size {
      has_tie(keys, was[at], before) or has_tie(now[..count], was[at], before)
    } by {
      unfold has_tie(now[..count], was[at], before)
    }

    permutation_has_same_items(now, was)
  }
}

// Merging two lists of keys that have none in common gives a list of keys, with all of theirs.
proof fn joining_keys<T: Any>(keys: [T], more: [T], before: fn(T, T) -> Bool) {
  require is_order(before), are_keys(keys, before), are_keys(more, before)
  require every i in 0..more.size { not has_tie(keys, more[i], before) }

  spec all = merged(keys, more, before)
  claim are_keys(all, before), sort_alike(all, keys + more, before)
  claim every record: T {
    if has_tie(keys, record, before) or has_tie(more, record, before) {
      has_tie(all, record, before)
    }
  } by {
    unfold has_tie(keys, record, before)
    unfold has_tie(more, record, before)
    unfold has_tie(all, record, before)
  }

  order.keys_are_sorted(keys, before)
  order.keys_are_sorted(more, before)
  merging.merging_sorts(keys, more, before)
  prove order.have_no_ties(keys, more, before) by {
    prove every j in 0..more.size, i in 0..keys.size { not are_tied(keys[i], more[j], before) } by {
      unfold has_tie(keys, more[j], before)
    }
  }

  order.distinct_keys_sort_strictly(keys + more, before)
  order.plain_is_stable_sort(keys + more, before)
  permutation_has_same_items(all, keys + more)
  prove every i in 0..keys.size { identical(keys[i], (keys + more)[i]) }
  prove every i in 0..more.size { identical(more[i], (keys + more)[keys.size + i]) }
}

// The new keys can pass the records that were passed over, since those all have old ones.
proof fn taking_in<T: Any>(
  keys: [T],
  passed: [T],
  batch: [T],
  count: Int,
  rest: [T],
  is_all: Bool,
  before: fn(T, T) -> Bool,
) {
  require is_order(before), are_keys(keys, before), are_known(passed, keys, before)
  require 0 <= count <= batch.size, starts_with_new(batch, count, keys, is_all, before)

  spec all = merged(keys, batch[..count], before)
  claim can_merge(keys, batch[..count], before), are_keys(all, before)
  claim sort_alike(all + passed + batch[count..] + rest, keys + passed + batch + rest, before)
  claim if is_all { are_known(passed + batch[count..], all, before) }

  unfold starts_with_new(batch, count, keys, is_all, before)
  (more, others) = (batch[..count], batch[count..] + rest)
  order.keys_are_sorted(keys, before)
  order.keys_are_sorted(more, before)
  merging.sorted_can_merge(keys, more, before)
  joining_keys(keys, more, before)
  prove every i in 0..passed.size, j in 0..count { not are_tied(passed[i], more[j], before) } by {
    ties_spread(keys, passed[i], more[j], before)
  }

  order.passing(keys, passed, more, others, before)
  order.alike_between([], all, keys + more, passed + others, before)
  prove identical([] + all + (passed + others), all + passed + batch[count..] + rest)
  prove identical([] + (keys + more) + (passed + others), keys + more + passed + others)
  prove identical(keys + passed + more + others, keys + passed + batch + rest)
}

// A batch's new keys are at its front. Rolling the others up to them and merging carries on the
// search.
proof fn borrowing_more<T: Any>(
  now: [T],
  was: [T],
  first: [T],
  start: Int,
  count: Int,
  next: Int,
  end: Int,
  taken: Int,
  is_all: Bool,
  before: fn(T, T) -> Bool,
) {
  require is_order(before), is_borrowing(was, first, start, count, next, true, before)
  require 0 <= start <= start + count <= next <= next + taken <= end <= was.size
  require starts_with_new(was[next..end], taken, was[start..start + count], is_all, before)

  spec keys = was[start..start + count]
  spec more = was[next..next + taken]
  spec passed = was[..start] + was[start + count..next]
  claim can_merge(keys, more, before)
  claim if identical(now, passed + merged(keys, more, before) + was[next + taken..]) {
    is_borrowing(now, first, next - count, count + taken, end, is_all, before)
  }

  unfold is_borrowing(was, first, start, count, next, true, before)
  batch = was[next..end]
  taking_in(keys, passed, batch, taken, was[end..], is_all, before)
  prove identical(batch[..taken], more)
  prove identical(with_keys_first(was, start, count), keys + passed + batch + was[end..])
  all = merged(keys, more, before)
  if identical(now, passed + all + was[next + taken..]) {
    prove identical(now[next - count..next + taken], all)
    prove identical(
      with_keys_first(now, next - count, count + taken),
      all + passed + batch[taken..] + was[end..],
    )
    prove identical(now[..next - count] + now[next + taken..end], passed + batch[taken..])
    unfold is_borrowing(now, first, next - count, count + taken, end, is_all, before)
  }
}

// The search goes on as it was, whatever stable move is made within the next batch.
proof fn moving_in_batch<T: Any>(
  now: [T],
  was: [T],
  first: [T],
  start: Int,
  count: Int,
  next: Int,
  end: Int,
  before: fn(T, T) -> Bool,
) {
  require is_order(before), is_borrowing(was, first, start, count, next, true, before)
  require is_same_outside(now, was, next, end), sort_alike(now[next..end], was[next..end], before)
  claim is_borrowing(now, first, start, count, next, true, before)

  unfold is_borrowing(was, first, start, count, next, true, before)
  unfold is_borrowing(now, first, start, count, next, true, before)
  (now_first, was_first) = (with_keys_first(now, start, count), with_keys_first(was, start, count))
  prove identical(now_first[next..end], now[next..end]),
    identical(was_first[next..end], was[next..end])
  order.alike_within(now_first, was_first, next, end, before)
  prove identical(now[start..start + count], was[start..start + count])
}
