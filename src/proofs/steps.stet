part of steps

// What the records will be once the tasks are done. The new ones are still at the end.
pub spec fn Sorter.outcome<T: Any>(self, records: [T], before: fn(T, T) -> Bool) -> [T] {
  opaque

  if @taken > records.size { return records }
  outcomes.outcome(records[..@taken], @to_do.list(), before) + records[@taken..]
}

// The tasks can be done, and will sort the records that have been taken in.
pub spec fn Sorter.is_on_course<T: Any>(self, records: [T], before: fn(T, T) -> Bool) -> Bool {
  opaque
  @taken <= @size <= records.size
    and outcomes.can_do_all(records[..@taken], @to_do.list(), before)
    and outcomes.outcome(records[..@taken], @to_do.list(), before).sorted(before)
}

// The sort is on course to give what a stable sort would make of the records that have arrived.
pub spec fn Sorter.is_sorting<T: Any>(
  self,
  records: [T],
  arrived: [T],
  before: fn(T, T) -> Bool,
) -> Bool {
  is_order(before)
    and @is_on_course(records, before)
    and sort_alike(@outcome(records, before), arrived, before)
}

pub proof fn beginning<T: Any>(sorter: Sorter, records: [T], before: fn(T, T) -> Bool) {
  require sorter.is_new()
  claim if is_order(before) { sorter.is_sorting(records, records, before) }
}

pub proof fn adding<T: Any>(
  sorter: Sorter,
  records: [T],
  arrived: [T],
  more: [T],
  before: fn(T, T) -> Bool,
) {
  claim if sorter.is_sorting(records, arrived, before) {
    sorter.is_sorting(records + more, arrived + more, before)
  }

  if sorter.is_sorting(records, arrived, before) {
    order.alike_between([], sorter.outcome(records, before), arrived, more, before)
    prove identical(
      sorter.outcome(records + more, before),
      [] + sorter.outcome(records, before) + more,
    )
  }
}

// With no tasks left, the records that have been taken in are sorted.
proof fn being_idle<T: Any>(sorter: Sorter, records: [T], before: fn(T, T) -> Bool) {
  claim if sorter.to_do.list().size == 0 and sorter.is_on_course(records, before) {
    sorter.taken <= records.size
      and records[..sorter.taken].sorted(before)
      and identical(sorter.outcome(records, before), records)
  }
}

// Seeing that there are new records makes no difference until they're taken in.
proof fn noticing<T: Any>(now: Sorter, was: Sorter, records: [T], before: fn(T, T) -> Bool) {
  require now.to_do == was.to_do, now.taken == was.taken, was.size <= now.size == records.size
  claim if is_order(before) and was.is_on_course(records, before) {
    now.is_sorting(records, was.outcome(records, before), before)
  }
}

proof fn starting_on_new_records<T: Any>(
  now: Sorter,
  was: Sorter,
  records: [T],
  before: fn(T, T) -> Bool,
) {
  spec has_begun = now.taken == now.size == was.size == records.size
    and was.to_do.list().size == 0
    and now.to_do.list() == [Task.sorting_after(was.taken, was.size)]
  claim if has_begun and is_order(before) and was.is_on_course(records, before) {
    now.is_sorting(records, was.outcome(records, before), before)
  }

  if has_begun and is_order(before) and was.is_on_course(records, before) {
    task = Task.sorting_after(was.taken, was.size)
    sorted = plain(records, before)
    being_idle(was, records, before)
    order.plain_is_stable_sort(records, before)
    order.sorted_is_plain(sorted, before)
    outcomes.stacking(records, [], task, before)
  }
}

proof fn advancing<T: Any>(
  now: Sorter,
  records: [T],
  was: Sorter,
  earlier: [T],
  before: fn(T, T) -> Bool,
) {
  require now.taken == was.taken, now.size == was.size
  require order.is_same_outside(records, earlier, 0, was.taken)

  spec (part, earlier_part) = (records[..was.taken], earlier[..was.taken])
  spec can_do_all = outcomes.can_do_all(earlier_part, was.to_do.list(), before)
  claim if was.is_on_course(earlier, before) { can_do_all }
  claim if was.is_on_course(earlier, before)
      and outcomes.leads_to(part, now.to_do.list(), earlier_part, was.to_do.list(), before) {
    now.is_on_course(records, before)
      and identical(now.outcome(records, before), was.outcome(earlier, before))
  }
}

proof fn finishing<T: Any>(sorter: Sorter, records: [T], before: fn(T, T) -> Bool) {
  spec is_finished = sorter.to_do.list().size == 0 and sorter.taken == records.size
  claim if is_finished and is_order(before) and sorter.is_on_course(records, before) {
    identical(records, plain(sorter.outcome(records, before), before))
  }

  order.sorted_is_plain(records, before)
}

// Without a rotation under way, a stable sort of the records would do all that the tasks would.
proof fn dropping_the_tasks<T: Any>(sorter: Sorter, records: [T], before: fn(T, T) -> Bool) {
  spec can_drop = is_order(before)
    and sorter.is_on_course(records, before)
    and tasks.have_no_reversal(sorter.to_do.list())
  claim if can_drop { sort_alike(sorter.outcome(records, before), records, before) }

  if can_drop {
    outcomes.outcome_is_alike(records[..sorter.taken], sorter.to_do.list(), before)
    order.alike_within(sorter.outcome(records, before), records, 0, sorter.taken, before)
  }
}

proof fn being_sorted<T: Any>(sorter: Sorter, records: [T], before: fn(T, T) -> Bool) {
  require sorter.to_do.list().size == 0, sorter.taken == sorter.size == records.size
  claim if is_order(before) and records.sorted(before) {
    sorter.is_sorting(records, records, before) and identical(records, plain(records, before))
  }

  order.sorted_is_plain(records, before)
}

// The tasks are what's left of the ones that there were, or of taking in the records that waited.
pub spec fn Sorter.carries_on(self, was: Sorter) -> Bool {
  if @taken == was.taken { return @to_do.exact_work() <= was.to_do.exact_work() }
  was.taken < @taken
    and @taken == @size
    and @to_do.exact_work() <= Task.sorting_after(was.taken, @size).exact_work()
}
