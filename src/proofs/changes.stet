// Counts the places that a step has changed.

import ./order { is_same_outside }

// How many places hold a different record than they did.
pub spec fn changed<T: Exact>(now: [T], was: [T]) -> Int {
  opaque
  range_list(0, min(now.size, was.size)).count(at => not identical(now[at], was[at]))
}

pub proof fn adding_up<T: Exact>(now: [T], between: [T], was: [T]) {
  require now.size == was.size, between.size == was.size
  claim changed(now, was) <= changed(now, between) + changed(between, was)
}

pub proof fn only_within<T: Exact>(now: [T], was: [T], start: Int, end: Int) {
  require is_same_outside(now, was, start, end)
  claim changed(now, was) <= end - start

  only_at_ends(now, was, start, end, end, end)
}

pub proof fn only_at_ends<T: Exact>(now: [T], was: [T], start: Int, low: Int, high: Int, end: Int) {
  require is_same_outside(now, was, start, end), start <= low <= high <= end
  require every at in low..high { identical(now[at], was[at]) }
  claim changed(now, was) <= low - start + end - high

  prove every size in 0..=was.size {
    range_list(0, size).count(at => not identical(now[at], was[at]))
      <= size.clamp(start, low) - start + size.clamp(high, end) - high
  }
}

pub proof fn same_in_part<T: Exact>(now: [T], was: [T], size: Int) {
  require is_same_outside(now, was, 0, size)
  claim changed(now, was) == changed(now[..size], was[..size])

  unfold changed(now, was)
  unfold changed(now[..size], was[..size])
}
