// Does one piece of a sort in steps. Its budget is what's left of the step's allowance. A task that
// fits the budget is done at once, and any other is replaced by smaller ones.
//
// Each piece returns its cost, which covers both its comparisons and the places that it changed.
// That's at least 1, so a step's time follows its allowance even if there's nothing to move.

import ./moves
import ./positions { Pair }
import ./proofs/changes { changed }
import ./proofs/merging { can_merge, is_cut, merged }
import ./proofs/order { is_order, sort_alike }
import ./proofs/outcomes { can_do_all, leads_to, stands_for }
import ./proofs/shuffles { is_shuffle }
import ./rotations
import ./tasks { Task, Tasks }

part proofs/pieces

// A step stops once it has less than this left of its allowance, which was at least 100. It's
// enough for any task to get further, since it pays for a binary search of `max_size` records.
pub const min_budget = 64

// The longest sort that's done at once, by insertion. It's lower than `short.max_inserted`, which
// is chosen for speed, since this sort's comparisons have to fit in `min_budget`.
const max_sorted = 8

// The longest merge that's done at once. A step's stack takes two bytes for each of these records.
pub const max_merged = 4096

// Does all or some of the top task.
pub inline fn do_next<T: Any>(
  edit records: [T],
  edit to_do: Tasks,
  budget: Int,
  edit places: [u16; max_merged],
  before: fn(T, T) -> Bool,
) -> Int {
  require budget >= min_budget
  claim is_permutation(records, old records)
  claim 1 <= result <= budget, changed(records, old records) <= result
  claim compare.calls.size <= result except [before]
  claim if (old to_do).is_valid(records.size) {
    to_do.is_valid(records.size) and to_do.exact_work() < (old to_do).exact_work()
  }

  claim if is_order(before) and can_do_all(old records, (old to_do).list(), before) {
    leads_to(records, to_do.list(), old records, (old to_do).list(), before)
  }

  Task { kind, pair } = to_do.pop()
  proof outcomes.stacking(records, to_do.list(), Task { kind, pair }, before)
  match kind {
    :sort => sort(edit records, pair, edit to_do, before)
    :merge => merge(edit records, pair, edit to_do, budget, edit places, before)
    :reverse => {
      spec rest = to_do.list()
      cost = reverse(edit records, pair, edit to_do, budget)
      proof outcomes.reversing_the_ends(
        records,
        to_do.list(),
        old records,
        rest,
        pair,
        cost / 2,
        before,
      )
      cost
    }
  }
}

// Completes the rotation that's under way, if there is one. Until its three reversals are done,
// records that tie may be out of order, and no sort could tell. Only the claims use `before`.
pub inline fn finish_rotation<T: Any>(
  edit records: [T],
  edit to_do: Tasks,
  before: fn(T, T) -> Bool,
) {
  claim is_permutation(records, old records)
  spec is_valid = (old to_do).is_valid(records.size)
  claim if is_valid {
    to_do.is_valid(records.size) and tasks.have_no_reversal(to_do.list())
  }

  claim if is_order(before) and can_do_all(old records, (old to_do).list(), before) {
    leads_to(records, to_do.list(), old records, (old to_do).list(), before)
  }

  while to_do.is_reversal_next() {
    invariant if is_valid { to_do.is_valid(records.size) }

    // Each reversal leaves the tasks heading for the same result.
    invariant if is_order(before) and can_do_all(old records, (old to_do).list(), before) {
      leads_to(records, to_do.list(), old records, (old to_do).list(), before)
    }

    decreases to_do.list().size

    spec was = records
    pair = to_do.pop().pair
    swap_ends(edit records[pair.start..pair.end], pair.size() / 2)
    proof if pair.fits(records.size) {
      rest = to_do.list()
      outcomes.stacking(was, rest, Task { kind: :reverse, pair }, before)
      outcomes.reversing_the_ends(records, rest, was, rest, pair, pair.size() / 2, before)
    }
  }
}

// Every comparison goes through this, so that claims can count them.
pub inline fn compare<T: Any>(a: T, b: T, before: fn(T, T) -> Bool) -> Bool { before(a, b) }

inline fn sort<T: Any>(
  edit records: [T],
  pair: Pair,
  edit to_do: Tasks,
  before: fn(T, T) -> Bool,
) -> Int {
  require pair.is_within(records.size)
  claim is_permutation(records, old records)
  claim 1 <= result <= min_budget, changed(records, old records) <= result
  claim compare.calls.size <= result except [before]
  spec task = Task { kind: :sort, pair }
  claim to_do.has_advanced(old to_do, task, records.size)
  claim stands_for(records, to_do.list(), old records, (old to_do).list(), task, before)

  proof changes.only_within(records, records, 0, 0)
  Pair { start, middle, end } = pair
  if start < middle {
    proof {
      tasks.sorting_the_rest(pair)
      outcomes.sorting_the_rest(records, to_do.list(), pair, before)
    }

    to_do.push(Task { kind: :merge, pair })
    to_do.push(Task.sorting(middle, end))
    return 1
  }

  if pair.size() > max_sorted {
    half_way = start + pair.size() / 2
    proof {
      tasks.halving_a_sort(start, half_way, end)
      outcomes.halving_a_sort(records, to_do.list(), Pair { start, middle: half_way, end }, before)
    }

    to_do.push(Task { kind: :sort, pair: Pair { start, middle: half_way, end } })
    to_do.push(Task.sorting(start, half_way))
    return 1
  }

  comparisons = insertion_sort(edit records[start..end], before)
  proof {
    changes.only_within(records, old records, start, end)
    outcomes.sorting_at_once(records, old records, pair, before)
  }

  max(comparisons, pair.size()) + 1
}

// This is `short.insertion_sort`, except that it returns how many comparisons it made. The step is
// charged for just those, and the loops' invariants prove that the count is right.
inline fn insertion_sort<T: Any>(edit records: [T], before: fn(T, T) -> Bool) -> Int {
  require records.size <= max_sorted
  claim is_permutation(records, old records)
  claim 0 <= result < min_budget
  claim compare.calls.size <= result except [before]
  claim if is_order(before) {
    records.sorted(before) and sort_alike(records, old records, before)
  }

  var comparisons = 0
  for next in 1..records.size {
    invariant is_permutation(records, old records)
    invariant compare.calls.size == comparisons and comparisons <= (next - 1) * max_sorted
    invariant if is_order(before) {
      records[..min(next, records.size)].sorted(before) and sort_alike(records, old records, before)
    }

    for at in reverse 1..next + 1 {
      invariant is_permutation(records, old records)
      invariant compare.calls.size == comparisons and comparisons <= next * max_sorted - at
      invariant if is_order(before) {
        order.is_inserting(records, at - 1, next, before)
          and sort_alike(records, old records, before)
      }

      comparisons += 1
      if not compare(records[at], records[at - 1], before) { break }
      proof order.swapping_neighbors(records, at, before)
      records.swap(at - 1, at)
    }
  }

  comparisons
}

inline fn merge<T: Any>(
  edit records: [T],
  pair: Pair,
  edit to_do: Tasks,
  budget: Int,
  edit places: [u16; max_merged],
  before: fn(T, T) -> Bool,
) -> Int {
  require pair.is_within(records.size), budget >= min_budget
  claim is_permutation(records, old records)
  claim 1 <= result <= budget, changed(records, old records) <= result
  claim compare.calls.size <= result except [before]
  spec task = Task { kind: :merge, pair }
  claim to_do.has_advanced(old to_do, task, records.size)
  claim stands_for(records, to_do.list(), old records, (old to_do).list(), task, before)

  proof {
    changes.only_within(records, records, 0, 0)
    outcomes.as_a_merge(records, pair, before)
  }

  Pair { start, middle, end } = pair
  if start == middle or middle == end or not compare(records[middle], records[middle - 1], before) {
    proof rotations.crossing_over(records, records, pair, middle, middle, before)
    return 1
  }

  if pair.size() < min(budget, max_merged + 1) {
    merge_at_once(edit records[start..end], pair.left_size(), edit places[..pair.size()], before)
    proof {
      changes.only_within(records, old records, start, end)
      outcomes.merging_at_once(records, old records, pair, before)
    }

    return pair.size() + 1
  }

  // The first half of the result is the left run up to `left`, and the right run up to `right`.
  // Rotating what lies between those, by three reversals, leaves a merge in each half.
  half_way = start + pair.size() / 2
  left = find_cut(records, pair, half_way, before)
  right = middle + half_way - left
  low = Pair { start, middle: left, end: half_way }
  high = Pair { start: half_way, middle: right, end }
  proof {
    tasks.halving_a_merge(pair, low, high)
    outcomes.halving_a_merge(records, to_do.list(), pair, low, high, before)
  }

  to_do.push(Task { kind: :merge, pair: high })
  to_do.push(Task { kind: :merge, pair: low })
  if left < middle < right {
    to_do.push(Task.reversing(left, right))
    to_do.push(Task.reversing(middle, right))
    to_do.push(Task.reversing(left, middle))
  }

  pair.size().bit_width() + 1
}

// Merges the runs on either side of `middle`. It works out where each record belongs first, and
// then moves each only once.
fn merge_at_once<T: Any>(
  edit records: [T],
  middle: Size,
  edit places: [u16],
  before: fn(T, T) -> Bool,
) {
  require middle <= records.size <= max_merged, places.size == records.size
  claim is_permutation(records, old records)
  claim compare.calls.size <= records.size except [before]
  spec first = (old records)[..middle]
  spec second = (old records)[middle..]
  spec goal = merged(first, second, before)
  spec valid = can_merge(first, second, before)
  claim if valid { identical(records, goal) }

  var left = 0, right: Int = middle
  while left < middle and right < records.size {
    invariant have_places(places, left, middle, right)
    invariant compare.calls.size == left + right - middle
    invariant if valid {
      is_cut(first, second, left, right - middle, before)
        and are_placed(goal, records, places, left, middle, right)
    }

    decreases middle + records.size - left - right

    proof if valid {
      merging.stepping(first, second, left, right - middle, before)
    }

    // Writing both saves a branch. The record that isn't taken is given a later place.
    places[left] = u16(left + right - middle)
    places[right] = u16(left + right - middle)
    is_right_first = compare(records[right], records[left], before)
    right += Int(is_right_first)
    left = left + 1 - Int(is_right_first)
  }

  proof if valid { merging.cutting(first, second, left, right - middle, before) }
  for at in left..middle {
    invariant have_places(places, at, middle, right)
    invariant if valid { are_placed(goal, records, places, at, middle, right) }

    places[at] = u16(at + right - middle)
  }

  for at in right..records.size {
    invariant have_places(places, middle, middle, at)
    invariant if valid { are_placed(goal, records, places, middle, middle, at) }

    places[at] = u16(at)
  }

  spec chosen = places
  prove is_shuffle(chosen)
  moves.permute(edit records, edit places)
  proof if valid { reaching_the_goal(goal, records, old records, chosen) }
}

// Returns the position of the first record of the left run that the merge puts at `border` or
// later. `merges.left_share` finds the same cut for the one-call sort, but claims no limit on its
// comparisons. This loop makes them through `compare`, and proves that they fit the budget.
inline fn find_cut<T: Any>(records: [T], pair: Pair, border: Int, before: fn(T, T) -> Bool) -> Int {
  require pair.is_within(records.size), pair.start <= border <= pair.end
  claim pair.start <= result <= pair.middle, 0 <= border - result <= pair.right_size()
  claim compare.calls.size <= pair.size().bit_width() except [before]
  claim rotations.is_cut_at(records, pair, result, pair.middle + border - result, before)

  var low = max(pair.start, border - pair.right_size()), high = min(pair.middle, border)
  while low < high {
    invariant max(pair.start, border - pair.right_size()) <= low <= high <= min(pair.middle, border)
    invariant compare.calls.size + (high - low).bit_width() <= pair.size().bit_width()
    invariant low == max(pair.start, border - pair.right_size())
      or not before(records[pair.middle + border - low], records[low - 1])
    invariant high == min(pair.middle, border)
      or before(records[pair.middle + border - high - 1], records[high])
    decreases high - low

    left = low + (high - low) / 2
    if compare(records[pair.middle + border - left - 1], records[left], before) {
      high = left
    } else {
      low = left + 1
    }
  }

  low
}

// Swaps as many records from each end as the budget pays for.
inline fn reverse<T: Any>(edit records: [T], pair: Pair, edit to_do: Tasks, budget: Int) -> Int {
  require pair.is_within(records.size), budget >= min_budget
  claim is_permutation(records, old records)
  claim 1 <= result <= budget, changed(records, old records) <= result
  spec task = Task { kind: :reverse, pair }
  claim to_do.has_advanced(old to_do, task, records.size)
  claim outcomes.is_reversing(
    records,
    to_do.list(),
    old records,
    (old to_do).list(),
    pair,
    result / 2,
  )

  count = min(pair.size(), budget - 1) / 2
  swap_ends(edit records[pair.start..pair.end], count)
  proof changes.only_at_ends(
    records,
    old records,
    pair.start,
    pair.start + count,
    pair.end - count,
    pair.end,
  )
  if count < pair.size() / 2 {
    to_do.push(Task.reversing(pair.start + count, pair.end - count))
  }

  2 * count + 1
}

// Swaps the first `count` records with the last. Unlike `moves.turn_around`, which always reverses
// all that it's given, this can stop part of the way, when the budget runs out.
fn swap_ends<T: Any>(edit records: [T], count: Size) {
  require count <= records.size / 2
  claim is_permutation(records, old records), are_ends_swapped(records, old records, count)

  for at in 0..count { records.swap(at, records.size - 1 - at) }
}
