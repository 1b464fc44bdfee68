part of mending

spec fn is_descent<T: Any>(run: [T], at: Int, before: fn(T, T) -> Bool) -> Bool {
  0 < at < run.size and before(run[at], run[at - 1])
}

// Each position has a record of the run, and so does the one before it.
spec fn are_inside(positions: [u16], size: Int) -> Bool {
  every i in 0..positions.size { 0 < positions[i] < size }
}

// These are the run's descents before `end`, in order.
spec fn are_descents<T: Any>(
  positions: [u16],
  run: [T],
  end: Int,
  before: fn(T, T) -> Bool,
) -> Bool {
  are_rising(positions)
    and (every i in 0..positions.size {
      positions[i] < end and is_descent(run, positions[i], before)
    })
    and every at in 1..end { not is_descent(run, at, before) or is_listed(positions, at) }
}

spec fn is_listed(positions: [u16], at: Int) -> Bool {
  any i in 0..positions.size { positions[i] == at }
}

// The position at `index`, or the end of the run once there are no more.
spec fn position_or_end(positions: [u16], index: Int, size: Int) -> Int {
  if 0 <= index < positions.size { positions[index] } else { size + 1 }
}

// The descents of `was` before `next` have been swapped, so any new one is beside one of those.
spec fn is_swapped_to<T: Any>(run: [T], was: [T], next: Int, before: fn(T, T) -> Bool) -> Bool {
  opaque
  run.size == was.size
    and (every at in max(next, 0)..run.size { identical(run[at], was[at]) })
    and (next >= run.size or is_descent(run, next, before))
    and every at in 1..run.size {
      not is_descent(run, at, before)
        or (at >= next and is_descent(was, at, before))
        or (at + 1 < next and is_descent(was, at + 1, before))
        or (at <= next and is_descent(was, at - 1, before) and not is_descent(was, at, before))
    }
}

proof fn no_descent_between<T: Any>(listed: [u16], was: [T], index: Int, before: fn(T, T) -> Bool) {
  require are_descents(listed, was, was.size, before), 0 <= index <= listed.size

  spec from = if index == 0 { 0 } else { listed[index - 1] + 1 }
  claim every at in from..position_or_end(listed, index, was.size) {
    not is_descent(was, at, before)
  }
}

proof fn swapping_a_descent<T: Any>(
  run: [T],
  was: [T],
  listed: [u16],
  index: Int,
  before: fn(T, T) -> Bool,
) {
  require is_order(before), are_descents(listed, was, was.size, before), 0 <= index < listed.size
  require is_swapped_to(run, was, listed[index], before), run.size == was.size

  spec at = listed[index]
  spec next = position_or_end(listed, index + 1, was.size)
  claim is_swapped_to(run.swapped(at, at - 1), was, next, before)
  claim sort_alike(run.swapped(at, at - 1), run, before)

  unfold is_swapped_to(run, was, at, before)
  unfold is_swapped_to(run.swapped(at, at - 1), was, next, before)
  unfold is_order(before)
  no_descent_between(listed, was, index + 1, before)
  order.swapping_neighbors(run, at, before)
  prove identical(run.swapped(at, at - 1), run.swapped(at - 1, at))
}

// After a round, any descent between two old ones is just after the first or just before the
// second.
proof fn new_descents<T: Any>(
  run: [T],
  was: [T],
  listed: [u16],
  index: Int,
  before: fn(T, T) -> Bool,
) {
  require are_descents(listed, was, was.size, before), 0 <= index <= listed.size
  require is_swapped_to(run, was, was.size + 1, before)

  spec from = if index == 0 { 0 } else { Int(listed[index - 1]) }
  claim every at in from..position_or_end(listed, index, was.size) - 1 {
    not is_descent(run, at, before) or (index > 0 and at == from + 1)
  }

  unfold is_swapped_to(run, was, was.size + 1, before)
  no_descent_between(listed, was, index, before)
}

// Looking at one more position adds it to the list, if it's a descent.
proof fn listing<T: Any>(
  now: [u16],
  was: [u16],
  run: [T],
  at: Int,
  end: Int,
  before: fn(T, T) -> Bool,
) {
  require are_descents(was, run, at, before), at < end
  require now.size == was.size + Int(is_descent(run, at, before)), now[..was.size] == was
  require now.size == was.size or now[was.size] == at
  require every later in at + 1..end { not is_descent(run, later, before) }
  claim are_descents(now, run, end, before)

  prove every i in 0..was.size { now[i] == was[i] }
}

// The run is sorted before `next`, and any later descent was there at first.
spec fn has_no_new_descent<T: Any>(
  run: [T],
  was: [T],
  next: Int,
  before: fn(T, T) -> Bool,
) -> Bool {
  every at in 1..run.size {
    not is_descent(run, at, before) or (at >= next and is_descent(was, at, before))
  }
}
