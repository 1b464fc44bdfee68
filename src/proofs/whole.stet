part of stable

// Records that strictly descend have no ties, so reversing them is a stable sort.
proof fn reversing<T: Any>(now: [T], was: [T], before: fn(T, T) -> Bool) {
  require is_order(before), now.size == was.size
  require every at in 0..was.size { identical(now[at], was[was.size - 1 - at]) }
  require every at in 1..was.size { before(was[at], was[at - 1]) }
  claim now.sorted(before), sort_alike(now, was, before)

  prove every at in 1..now.size { before(now[at - 1], now[at]) } by {
    prove before(was[was.size - at], was[was.size - at - 1])
  }

  order.rising_are_keys(now, before)
  order.keys_are_sorted(now, before)
  order.stable_move(now, was, range_list(0, was.size).map(at => was.size - 1 - at), before)
}

// The records start with the borrowed keys, each of the body's runs is sorted, and they would still
// sort as they did at first.
spec fn is_sorted_by_runs<T: Any>(
  records: [T],
  was: [T],
  body: Runs,
  borrowed: Int,
  before: fn(T, T) -> Bool,
) -> Bool {
  0 <= borrowed <= records.size
    and are_keys(records[..borrowed], before)
    and body.ascend(records, body.start, body.end, before)
    and sort_alike(records, was, before)
}

// The runs of a section are the body's own, if it starts where one of those does.
proof fn same_boundaries(body: Runs, section: Runs) {
  require body.is_valid(), section.width == body.width, body.start <= section.start
  require body.is_boundary(section.start)
  claim every at in section.start..section.end {
    not body.is_boundary(at) or section.is_boundary(at)
  } by {
    multiples.multiples_add_up(at - body.start, section.start - body.start, body.width)
  }
}
