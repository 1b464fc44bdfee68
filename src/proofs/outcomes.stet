// Says what a stack of tasks will make of the records. Each piece of a sort in steps is proved to
// leave that as it was, so once there are no tasks, it's what the records are.

import ../positions { Pair, max_size }
import ../rotations { can_finish, finished }
import ../tasks { Task }
import ./merging
import ./order { is_order, is_same_outside, plain, sort_alike }

// The records, with this part in place of the pair.
spec fn replaced<T: Exact>(records: [T], pair: Pair, part: [T]) -> [T] {
  require pair.fits(records.size)

  records[..pair.start] + part + records[pair.end..]
}

// The records once the task has been done.
pub spec fn done<T: Any>(records: [T], task: Task, before: fn(T, T) -> Bool) -> [T] {
  opaque

  claim result.size == records.size

  pair = task.pair
  if not pair.fits(records.size) { return records }
  match task.kind {
    :sort => replaced(records, pair, plain(records[pair.start..pair.end], before))
    :merge => finished(records, pair, before)
    :reverse => replaced(records, pair, records[pair.start..pair.end].reversed())
  }
}

pub spec fn can_do<T: Any>(records: [T], task: Task, before: fn(T, T) -> Bool) -> Bool {
  opaque
  task.pair.fits(records.size) and match task.kind {
    :sort => task.pair.left_of(records).sorted(before)
    :merge => can_finish(records, task.pair, before)
    :reverse => true
  }
}

// The records once all the tasks have been done, from the last one back.
pub spec fn outcome<T: Any>(records: [T], to_do: [Task], before: fn(T, T) -> Bool) -> [T] {
  opaque

  decreases to_do.size
  claim result.size == records.size

  task = to_do.last() else return records
  outcome(done(records, task, before), to_do[..to_do.size - 1], before)
}

pub spec fn can_do_all<T: Any>(records: [T], to_do: [Task], before: fn(T, T) -> Bool) -> Bool {
  opaque

  decreases to_do.size

  task = to_do.last() else return true
  can_do(records, task, before)
    and can_do_all(done(records, task, before), to_do[..to_do.size - 1], before)
}

// Doing `to_do` to the records comes to the same as doing `rest` to the goal.
pub spec fn leads_to<T: Any>(
  records: [T],
  to_do: [Task],
  goal: [T],
  rest: [Task],
  before: fn(T, T) -> Bool,
) -> Bool {
  can_do_all(records, to_do, before) == can_do_all(goal, rest, before)
    and identical(outcome(records, to_do, before), outcome(goal, rest, before))
}

pub proof fn stacking<T: Any>(records: [T], rest: [Task], task: Task, before: fn(T, T) -> Bool) {
  spec next = done(records, task, before)
  claim can_do_all(records, rest + [task], before)
    == (can_do(records, task, before) and can_do_all(next, rest, before))
  claim identical(outcome(records, rest + [task], before), outcome(next, rest, before))
}

// The piece has done the task, or left others on the stack that will.
pub spec fn stands_for<T: Any>(
  now: [T],
  to_do: [Task],
  was: [T],
  rest: [Task],
  task: Task,
  before: fn(T, T) -> Bool,
) -> Bool {
  not (is_order(before) and can_do(was, task, before))
    or leads_to(now, to_do, done(was, task, before), rest, before)
}

pub proof fn sorting_at_once<T: Any>(now: [T], was: [T], pair: Pair, before: fn(T, T) -> Bool) {
  require pair.fits(was.size), is_same_outside(now, was, pair.start, pair.end)

  spec part = now[pair.start..pair.end]
  claim if is_order(before)
      and part.sorted(before)
      and sort_alike(part, was[pair.start..pair.end], before) {
    identical(now, done(was, Task { kind: :sort, pair }, before))
  }

  order.sorted_is_plain(part, before)
}

// A sort can begin by sorting any part.
proof fn sorting_a_part_first<T: Any>(
  records: [T],
  part: Pair,
  whole: Pair,
  before: fn(T, T) -> Bool,
) {
  require is_order(before), whole.fits(records.size), part.is_inside(whole)

  spec next = done(records, Task { kind: :sort, pair: part }, before)
  claim is_same_outside(next, records, part.start, part.end),
    next[part.start..part.end].sorted(before)
  claim sort_alike(next[whole.start..whole.end], records[whole.start..whole.end], before)

  (ahead, inner, behind) =
    (records[whole.start..part.start], records[part.start..part.end], records[part.end..whole.end])
  order.plain_is_stable_sort(inner, before)
  order.sorting_a_part(ahead, inner, behind, before)
}

pub proof fn halving_a_sort<T: Any>(
  records: [T],
  rest: [Task],
  pair: Pair,
  before: fn(T, T) -> Bool,
) {
  require pair.fits(records.size), records.size <= max_size

  spec first = Task.sorting(pair.start, pair.middle)
  spec second = Task { kind: :sort, pair }
  spec whole = Task.sorting(pair.start, pair.end)
  claim stands_for(records, rest + [second] + [first], records, rest, whole, before)

  if is_order(before) {
    next = done(records, first, before)
    sorting_a_part_first(records, first.pair, pair, before)
    prove identical(done(next, second, before), done(records, whole, before))

    stacking(records, rest + [second], first, before)
  }
}

pub proof fn sorting_the_rest<T: Any>(
  records: [T],
  rest: [Task],
  pair: Pair,
  before: fn(T, T) -> Bool,
) {
  require pair.fits(records.size), records.size <= max_size

  spec first = Task.sorting(pair.middle, pair.end)
  spec second = Task { kind: :merge, pair }
  spec whole = Task { kind: :sort, pair }
  claim stands_for(records, rest + [second] + [first], records, rest, whole, before)

  if is_order(before) and can_do(records, whole, before) {
    next = done(records, first, before)
    sorting_a_part_first(records, first.pair, pair, before)
    unfold can_do(records, first, before)
    prove identical(pair.left_of(next), pair.left_of(records))
    prove identical(pair.left_of(next) + pair.right_of(next), next[pair.start..pair.end])
    merging.merging_sorts(pair.left_of(next), pair.right_of(next), before)
    unfold can_finish(next, pair, before)
    prove identical(done(next, second, before), done(records, whole, before))

    stacking(records, rest + [second], first, before)
  }
}

// A merge is `rotations.finished`.
pub proof fn as_a_merge<T: Any>(records: [T], pair: Pair, before: fn(T, T) -> Bool) {
  require pair.fits(records.size)

  spec task = Task { kind: :merge, pair }
  claim can_do(records, task, before) == can_finish(records, pair, before)
  claim identical(done(records, task, before), finished(records, pair, before))
}

pub proof fn reversing<T: Any>(records: [T], task: Task, before: fn(T, T) -> Bool) {
  require task.kind == :reverse, task.pair.fits(records.size)

  spec (start, end) = (task.pair.start, task.pair.end)
  claim can_do(records, task, before)
  claim every i in 0..records.size {
    identical(
      done(records, task, before)[i],
      records[if start <= i < end { start + end - 1 - i } else { i }],
    )
  }
}

// The tasks that swap the runs of a pair, if both have any records.
pub spec fn with_rotation(rest: [Task], pair: Pair) -> [Task] {
  Pair { start, middle, end } = pair
  if not (start < middle < end) { return rest }
  rest
    + [Task.reversing(start, end)]
    + [Task.reversing(middle, end)]
    + [Task.reversing(start, middle)]
}

proof fn rotating<T: Any>(records: [T], rest: [Task], pair: Pair, before: fn(T, T) -> Bool) {
  require pair.fits(records.size)

  spec (start, middle, end) = (pair.start, pair.middle, pair.end)
  spec goal = replaced(records, pair, records[middle..end] + records[start..middle])
  claim leads_to(records, with_rotation(rest, pair), goal, rest, before)

  if start < middle < end {
    (left, right, both) =
      (Task.reversing(start, middle), Task.reversing(middle, end), Task.reversing(start, end))
    once = done(records, left, before)
    twice = done(once, right, before)
    prove identical(done(twice, both, before), goal)
    stacking(records, rest + [both] + [right], left, before)
  }
}

pub proof fn halving_a_merge<T: Any>(
  records: [T],
  rest: [Task],
  pair: Pair,
  low: Pair,
  high: Pair,
  before: fn(T, T) -> Bool,
) {
  require pair.fits(records.size), records.size <= max_size
  require pair.start
    == low.start
    <= low.middle
    <= pair.middle
    <= high.middle
    <= high.end
    == pair.end
  require low.end == high.start == low.middle + high.middle - pair.middle

  spec crossing = Pair { start: low.middle, middle: pair.middle, end: high.middle }
  spec halves = rest + [Task { kind: :merge, pair: high }] + [Task { kind: :merge, pair: low }]
  claim if rotations.is_cut_at(records, pair, low.middle, high.middle, before) {
    stands_for(
      records,
      with_rotation(halves, crossing),
      records,
      rest,
      Task { kind: :merge, pair },
      before,
    )
  }

  rotated = replaced(records, crossing, crossing.right_of(records) + crossing.left_of(records))
  rotating(records, halves, crossing, before)
  rotations.crossing_over(rotated, records, pair, low.middle, high.middle, before)
  as_a_merge(finished(rotated, low, before), high, before)
  stacking(
    rotated,
    rest + [Task { kind: :merge, pair: high }],
    Task { kind: :merge, pair: low },
    before,
  )
}

pub proof fn merging_at_once<T: Any>(now: [T], was: [T], pair: Pair, before: fn(T, T) -> Bool) {
  require pair.fits(was.size), is_same_outside(now, was, pair.start, pair.end)

  spec (left, right) = (pair.left_of(was), pair.right_of(was))
  claim can_finish(was, pair, before) == merging.can_merge(left, right, before)
  claim if identical(now[pair.start..pair.end], merging.merged(left, right, before)) {
    identical(now, finished(was, pair, before))
  }
}

// `count` records from each end of the pair have been swapped, and a task is left for any others.
pub spec fn is_reversing<T: Exact>(
  now: [T],
  to_do: [Task],
  was: [T],
  rest: [Task],
  pair: Pair,
  count: Int,
) -> Bool {
  (start, end) = (pair.start, pair.end)
  pair.fits(was.size)
    and now.size == was.size
    and 0 <= 2 * count <= end - start
    and to_do
      == (if count < (end - start) / 2 {
        rest + [Task.reversing(start + count, end - count)]
      } else {
        rest
      })
    and every i in 0..was.size {
      is_swapped = start <= i < start + count or end - count <= i < end
      identical(now[i], was[if is_swapped { start + end - 1 - i } else { i }])
    }
}

pub proof fn reversing_the_ends<T: Any>(
  now: [T],
  to_do: [Task],
  was: [T],
  rest: [Task],
  pair: Pair,
  count: Int,
  before: fn(T, T) -> Bool,
) {
  require is_reversing(now, to_do, was, rest, pair, count)

  spec task = Task { kind: :reverse, pair }
  claim stands_for(now, to_do, was, rest, task, before)

  // Reversing what lies between the swapped ends completes the whole reversal.
  inner = Task.reversing(pair.start + count, pair.end - count)
  prove identical(done(now, inner, before), done(was, task, before)) by {
    reversing(was, task, before)
    reversing(now, inner, before)
  }
}

// Only a reversal can change the order of records that tie.
proof fn done_is_alike<T: Any>(records: [T], task: Task, before: fn(T, T) -> Bool) {
  require is_order(before), can_do(records, task, before), task.kind != :reverse

  spec next = done(records, task, before)
  claim sort_alike(next, records, before)

  pair = task.pair
  unfold done(records, task, before)
  (ahead, part, behind) =
    (records[..pair.start], records[pair.start..pair.end], records[pair.end..])
  if task.kind == :sort {
    order.sorting_a_part(ahead, part, behind, before)
  } else {
    (left, right) = (pair.left_of(records), pair.right_of(records))
    merging.merged_is_alike(left, right, before)
    order.alike_between(ahead, merging.merged(left, right, before), part, behind, before)
  }
}

pub proof fn outcome_is_alike<T: Any>(records: [T], to_do: [Task], before: fn(T, T) -> Bool) {
  require is_order(before), can_do_all(records, to_do, before), tasks.have_no_reversal(to_do)
  decreases to_do.size
  claim sort_alike(outcome(records, to_do, before), records, before)

  if to_do.last() is some(task) {
    done_is_alike(records, task, before)
    outcome_is_alike(done(records, task, before), to_do[..to_do.size - 1], before)
  }
}
