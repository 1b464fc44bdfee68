// Merges two sorted runs into some other place, by swapping their records with the ones there.
//
// It only asks whether a record of the right run comes before one of the left, so ties go to the
// left run.

import ./moves
import ./positions { Span, max_size }
import ./proofs/merging { can_merge, is_cut, merged, share }
import ./proofs/order { is_order }

part proofs/merges

// The records that the next merges will read, which are fetched from memory during this one. It
// fetches as many from each of these positions on as it takes from that run.
pub data Fetch { left: Size, right: Size }

// How many parts of a merge run side by side. Each step of one has to wait for the last.
const lane_count = 4

// If one run is this many times as long as the other, it's faster to move it in streaks.
const lopsided = 32

// The runs and the target are among `size` records, and none overlaps another.
pub spec fn fit(size: Int, left: Span, right: Span, target: Int) -> Bool {
  end = target + left.end - left.start + right.end - right.start
  0 <= left.start <= left.end <= size <= max_size
    and 0 <= right.start <= right.end <= size
    and 0 <= target <= end <= size
    and (min(left.end, right.end) <= max(left.start, right.start))
    and (min(left.end, end) <= max(left.start, target))
    and (min(right.end, end) <= max(right.start, target))
}

pub spec fn is_ready<T: Any>(
  records: [T],
  left: Span,
  right: Span,
  target: Int,
  before: fn(T, T) -> Bool,
) -> Bool {
  is_order(before)
    and fit(records.size, left, right, target)
    and left.of(records).sorted(before)
    and right.of(records).sorted(before)
}

// Nothing has changed but the runs and the target.
pub spec fn is_same_elsewhere<T: Exact>(
  now: [T],
  was: [T],
  left: Span,
  right: Span,
  target: Int,
) -> Bool {
  end = target + left.end - left.start + right.end - right.start
  now.size == was.size and every at in 0..was.size {
    left.has(at) or right.has(at) or target <= at < end or identical(now[at], was[at])
  }
}

// The target has the merge of what the runs had.
pub spec fn is_merged_into<T: Any>(
  now: [T],
  was: [T],
  left: Span,
  right: Span,
  target: Int,
  before: fn(T, T) -> Bool,
) -> Bool {
  goal = merged(left.of(was), right.of(was), before)
  is_same_elsewhere(now, was, left, right, target)
    and 0 <= target <= now.size - goal.size
    and identical(now[target..target + goal.size], goal)
}

// Merges the runs into the range that starts at `target`, which mustn't overlap them. The records
// that were there end up where the runs were, in some other order.
pub fn into<T: Any>(
  edit records: [T],
  left: Span,
  right: Span,
  target: Int,
  fetch: Fetch,
  before: fn(T, T) -> Bool,
) {
  require left.is_within(records.size), right.is_within(records.size)
  require 0 <= target <= records.size - left.size() - right.size()
  spec ready = is_ready(old records, left, right, target, before)
  claim is_permutation(records, old records)
  claim if ready {
    is_merged_into(records, old records, left, right, target, before)
  }

  size = left.size() + right.size()
  steps = size / (2 * lane_count) * 2  // Lanes take their steps in twos.

  // Lanes can stray if `before` isn't a valid order. This checks once that they'd stay in range.
  has_room = max(left.end, right.end) + steps < records.size
  shorter = min(left.size(), right.size())
  if shorter < 2 * lane_count or shorter * lopsided < size or not has_room {
    return in_streaks(edit records, left, right, target, before)
  }

  // These few don't divide among the lanes.
  var left_rest = left, right_rest = right
  odd = size - steps * lane_count
  spec (left_run, right_run) = (left.of(records), right.of(records))
  proof if ready { merging.sorted_can_merge(left_run, right_run, before) }
  for at in target..target + odd {
    invariant is_permutation(records, old records)
    invariant left_rest.is_end_of(left) and right_rest.is_end_of(right)
    invariant left_rest.size() + right_rest.size() == target + size - at
    invariant if ready {
      is_under_way(records, old records, left, right, target, left_rest, right_rest, before)
    }

    proof streak(
      left_run,
      right_run,
      left_rest.start - left.start,
      right_rest.start - right.start,
      1,
      before,
    )
    is_right = before(records[right_rest.start], records[left_rest.start])
    records.swap(at, if is_right { right_rest.start } else { left_rest.start })
    right_rest.start += Int(is_right)
    left_rest.start += Int(not is_right)
  }

  proof if ready {
    (i, j) = (left_rest.start - left.start, right_rest.start - right.start)
    merging.cutting(left_run, right_run, i, j, before)
    prove identical(left_rest.of(records), left_run[i..])
    prove identical(right_rest.of(records), right_run[j..])
    prove is_ready(records, left_rest, right_rest, target + odd, before)
  }

  lanes = divide(records, left_rest, right_rest, steps, proof_only(target + odd), before)
  spec runs = (left_rest, right_rest)
  run_lanes(edit records, lanes, target + odd, steps, fetch, left.size(), proof_only(runs), before)
}

// Returns how many of the first `count` records of a merge come from its left run. A step uses
// `pieces.find_cut` instead, since it has to count its comparisons.
pub inline fn left_share<T: Any>(
  records: [T],
  left: Span,
  right: Span,
  count: Int,
  before: fn(T, T) -> Bool,
) -> Int {
  require left.is_within(records.size), right.is_within(records.size)
  require 0 <= count <= left.size() + right.size()
  claim 0 <= result <= left.size(), 0 <= count - result <= right.size()
  claim if can_merge(left.of(records), right.of(records), before) {
    is_cut(left.of(records), right.of(records), result, count - result, before)
  }

  proof in_positions(records, left, right, before)
  least = max(count - right.size(), 0)
  least + leading_count(min(count, left.size()) - least, extra => {
    not before(
      records[right.start + count - least - extra - 1],
      records[left.start + least + extra],
    )
  })
}

// A part of a merge, which is at `left` and `right`. It mustn't look beyond its own records, which
// other lanes are swapping away. So when it takes `first_end`, the last record of the run that ends
// first, it merges the rest of the other run with that run's own last record, `last_end`.
data Lane { left: Int, right: Int, first_end: Int, last_end: Int, left_ends_first: Bool = false }

inline fn Lane.of<T: Any>(records: [T], left: Span, right: Span, before: fn(T, T) -> Bool) -> Lane {
  require 0 <= left.start <= records.size, 0 <= left.end <= records.size
  require 0 <= right.start <= records.size, 0 <= right.end <= records.size
  require left.size() > 0 or right.size() > 0
  claim result.stays_below(max(left.end, right.end))
  claim if left.size() >= 0 and right.size() >= 0 {
    result.is_at(records, left.start, left.end, right.start, right.end, before)
  }

  if left.size() <= 0 or right.size() <= 0 {
    only = if left.size() > 0 { left } else { right }
    return Lane { left: only.start, right: only.end - 1, first_end: -1, last_end: only.end - 1 }
  }

  is_left_last = before(records[right.end - 1], records[left.end - 1])
  Lane {
    left: left.start,
    right: right.start,
    first_end: if is_left_last { right.end - 1 } else { left.end - 1 },
    last_end: if is_left_last { left.end - 1 } else { right.end - 1 },
    left_ends_first: not is_left_last,
  }
}

// Divides a merge into lanes of `steps` records each.
inline fn divide<T: Any>(
  records: [T],
  left: Span,
  right: Span,
  steps: Int,
  target: ProofOnly<Int>,
  before: fn(T, T) -> Bool,
) -> [Lane; lane_count] {
  require left.is_within(records.size), right.is_within(records.size)
  require steps > 0, left.size() + right.size() == lane_count * steps
  spec job = Job { was: records, left, right, target }
  spec valid = job.is_valid(before)
  claim every k in 0..lane_count { result[k].stays_below(max(left.end, right.end)) }
  claim if job.is_valid(before) {
    every k in 0..lane_count { job.is_aimed(result[k], k * steps, (k + 1) * steps, before) }
  }

  spec (left_run, right_run) = (left.of(records), right.of(records))
  proof if valid { merging.sorted_can_merge(left_run, right_run, before) }

  // This is `left_share` for each lane's start. The searches take turns, so that their waits
  // overlap.
  var shares = [0; lane_count + 1], choices = [0; lane_count], most_choices = 0
  for k in 1..lane_count {
    shares[k] = max(k * steps - right.size(), 0)
    choices[k] = min(k * steps, left.size()) - shares[k] + 1
    most_choices = max(most_choices, choices[k])
  }

  while most_choices > 1 {
    invariant shares[0] == 0
    invariant every j in 1..lane_count {
      choices[j] <= most_choices and are_choices(left, right, j * steps, shares[j], choices[j])
    }

    invariant if valid {
      every j in 1..lane_count {
        shares[j] <= share(left_run, right_run, j * steps, before) < shares[j] + choices[j]
      }
    }

    for k in 1..lane_count {
      invariant shares[0] == 0
      invariant every j in 1..lane_count {
        choices[j] <= (if j < k { most_choices - (most_choices >> 1) } else { most_choices })
          and are_choices(left, right, j * steps, shares[j], choices[j])
      }

      invariant if valid {
        every j in 1..lane_count {
          shares[j] <= share(left_run, right_run, j * steps, before) < shares[j] + choices[j]
        }
      }

      half = choices[k] >> 1
      if half == 0 { continue }
      tried = shares[k] + half
      proof if valid { halving(left_run, right_run, k * steps, tried, before) }
      is_too_many =
        before(records[right.start + k * steps - tried], records[left.start + tried - 1])
      shares[k] = if is_too_many { shares[k] } else { tried }
      choices[k] -= half
    }

    most_choices -= most_choices >> 1
  }

  shares[lane_count] = left.size()
  var lanes = [Lane { left: 0, right: 0, first_end: 0, last_end: 0 }; lane_count]
  for k in 0..lane_count {
    invariant every j in 0..k { lanes[j].stays_below(max(left.end, right.end)) }
    invariant if valid {
      every j in 0..k { job.is_aimed(lanes[j], j * steps, (j + 1) * steps, before) }
    }

    proof if valid {
      prove shares[k] == share(left_run, right_run, k * steps, before)
      prove shares[k + 1] == share(left_run, right_run, (k + 1) * steps, before)
      shares_rise(job, k * steps, (k + 1) * steps, before)
    }

    lanes[k] = Lane.of(
      records,
      Span { start: left.start + shares[k], end: left.start + shares[k + 1] },
      Span {
        start: right.start + k * steps - shares[k],
        end: right.start + (k + 1) * steps - shares[k + 1],
      },
      before,
    )
  }

  lanes
}

fn Lane.is_within(self, limit: Int) -> Bool { 0 <= @left <= limit and 0 <= @right <= limit }

// Takes an even number of steps in each lane. The invariants remove the loop's guards.
fn run_lanes<T: Any>(
  edit records: [T],
  lanes: [Lane; lane_count],
  target: Size,
  steps: Size,
  fetch: Fetch,
  left_size: Size,
  runs: ProofOnly<(Span, Span)>,
  before: fn(T, T) -> Bool,
) {
  require target + lane_count * steps <= records.size, steps % 2 == 0
  require lanes[0].is_within(records.size - steps), lanes[1].is_within(records.size - steps)
  require lanes[2].is_within(records.size - steps), lanes[3].is_within(records.size - steps)
  spec has_room = every k in 0..lane_count { lanes[k].stays_below(records.size - steps) }
  spec job = Job { was: old records, left: runs.0, right: runs.1, target }
  spec valid = has_room
    and job.size() == lane_count * steps
    and job.is_valid(before)
    and every k in 0..lane_count { job.is_aimed(lanes[k], k * steps, (k + 1) * steps, before) }
  claim is_permutation(records, old records)
  claim if valid {
    is_merged_into(records, old records, job.left, job.right, target, before)
  }

  limit = records.size - steps
  left_steps = left_size / lane_count
  var a = lanes[0], b = lanes[1], c = lanes[2], d = lanes[3]
  proof if valid { lanes_start(job, a, b, c, d, steps, before) }
  for step in 0..steps - 1 by 2 {
    invariant a.is_within(limit + step) and b.is_within(limit + step)
    invariant c.is_within(limit + step) and d.is_within(limit + step)
    invariant step % 2 == 0
    invariant is_permutation(records, old records)
    invariant if has_room {
      every lane in [a, b, c, d] { 0 <= lane.last_end <= limit }
    }

    invariant if valid { job.is_running(records, a, b, c, d, steps, step, before) }

    fetched =
      lane_count * step + (if step < left_steps { fetch.left } else { fetch.right - left_size })
    records.prefetch(fetched)
    records.prefetch(fetched + lane_count)
    for extra in 0..2 {
      invariant a.is_within(limit + step + extra) and b.is_within(limit + step + extra)
      invariant c.is_within(limit + step + extra) and d.is_within(limit + step + extra)
      invariant is_permutation(records, old records)
      invariant if has_room {
        every lane in [a, b, c, d] { 0 <= lane.last_end <= limit }
      }

      invariant if valid {
        job.is_running(records, a, b, c, d, steps, step + extra, before)
      }

      spec done = step + extra
      proof if valid { lane_steps(job, a, records, 0, done, steps, before) }
      a.step(edit records, target + step + extra, limit, before)
      proof if valid {
        lane_steps(job, b, records, steps, steps + done, 2 * steps, before)
      }

      b.step(edit records, target + steps + step + extra, limit, before)
      proof if valid {
        lane_steps(job, c, records, 2 * steps, 2 * steps + done, 3 * steps, before)
      }

      c.step(edit records, target + 2 * steps + step + extra, limit, before)
      proof if valid {
        lane_steps(job, d, records, 3 * steps, 3 * steps + done, 4 * steps, before)
      }

      d.step(edit records, target + 3 * steps + step + extra, limit, before)
    }
  }

  proof if valid { lanes_finish(job, records, a, b, c, d, steps, before) }
}

// Swaps the lane's next record to `target`. No branch depends on the comparison.
inline fn Lane.step<T: Any>(
  edit self,
  edit records: [T],
  target: Int,
  limit: Int,
  before: fn(T, T) -> Bool,
) {
  is_right = before(records[@right], records[@left])
  taken = if is_right { @right } else { @left }
  @right = if is_right { taken + 1 } else { @right }
  @left = if is_right { @left } else { taken + 1 }
  records.swap(target, taken)
  if taken == @first_end {
    // Checking this here, and not before the loop, keeps this rare case a branch. Otherwise the
    // compiler works it out at every step.
    if not (0 <= @last_end <= limit) { panic("a lane has no room to stray") }
    @left = if @left_ends_first { @right } else { @left }
    @right = @last_end
  }
}

// Merges a streak of records from one run, then a streak from the other, and so on. The end of each
// is mispredicted, so this is only fast if they're long.
fn in_streaks<T: Any>(
  edit records: [T],
  left: Span,
  right: Span,
  target: Int,
  before: fn(T, T) -> Bool,
) {
  require left.is_within(records.size), right.is_within(records.size)
  require 0 <= target <= records.size - left.size() - right.size()
  spec ready = is_ready(old records, left, right, target, before)
  claim is_permutation(records, old records)
  claim if ready {
    is_merged_into(records, old records, left, right, target, before)
  }

  var left_rest = left, right_rest = right, next = target
  spec (left_run, right_run) = (left.of(records), right.of(records))
  proof if ready { merging.sorted_can_merge(left_run, right_run, before) }
  while left_rest.size() > 0 and right_rest.size() > 0 {
    invariant is_permutation(records, old records)
    invariant left_rest.is_end_of(left) and right_rest.is_end_of(right)
    invariant next - target == left_rest.start - left.start + right_rest.start - right.start
    invariant if ready {
      is_under_way(records, old records, left, right, target, left_rest, right_rest, before)
    }

    decreases right_rest.size()

    spec (i, j) = (left_rest.start - left.start, right_rest.start - right.start)
    move_streak(
      edit records,
      edit left_rest,
      right_rest.start,
      edit next,
      (a, b) => not before(b, a),
    )
    spec next_i = left_rest.start - left.start
    proof streak(left_run, right_run, i, j, next_i - i, before)
    prove if ready {
      is_under_way(records, old records, left, right, target, left_rest, right_rest, before)
    }

    if left_rest.size() == 0 { break }

    // This record ended the left run's streak, so it's next.
    records.swap(next, right_rest.start)
    right_rest.start += 1
    next += 1
    proof streak(left_run, right_run, next_i, j, 1, before)
    prove if ready {
      is_under_way(records, old records, left, right, target, left_rest, right_rest, before)
    }

    move_streak(edit records, edit right_rest, left_rest.start, edit next, before)
    proof streak(left_run, right_run, next_i, j + 1, right_rest.start - right.start - j - 1, before)
  }

  rest = if left_rest.size() > 0 { left_rest } else { right_rest }
  proof streak(
    left_run,
    right_run,
    left_rest.start - left.start,
    right_rest.start - right.start,
    rest.size(),
    before,
  )
  moves.swap_ranges(edit records, next, rest.start, rest.size())
}

// How many records of a streak are moved for each comparison.
const stride = 8

// Moves records from the start of `run` to `target`, for as long as they go ahead of the rival.
inline fn move_streak<T: Any>(
  edit records: [T],
  edit run: Span,
  rival: Int,
  edit target: Int,
  goes_ahead: fn(T, T) -> Bool,
) {
  require run.is_within(records.size), 0 <= rival < records.size
  require 0 <= target <= records.size - run.size()
  spec from = old run.start
  spec to = old target
  spec was = old records
  spec is_clear = moves.are_apart(to, from, old run.size())
    and not (old run).has(rival)
    and not (to <= rival < to + old run.size())
  claim is_permutation(records, was), run.is_end_of(old run), target - to == run.start - from
  claim if is_clear {
    moves.is_exchange(records, was, to, from, target - to)
      and (run.start == from or goes_ahead(was[run.start - 1], was[rival]))
      and (run.size() == 0 or not goes_ahead(was[run.start], was[rival]))
  }

  while run.size() >= stride and goes_ahead(records[run.start + stride - 1], records[rival]) {
    invariant is_permutation(records, was), run.is_end_of(old run), target - to == run.start - from
    invariant if is_clear {
      moves.is_exchange(records, was, to, from, target - to)
        and (run.start == from or goes_ahead(was[run.start - 1], was[rival]))
    }

    for k in 0..stride by 4 { records.prefetch(run.start + moves.fetched_ahead + k) }
    moves.swap_few<T, stride>(edit records, target, run.start)
    run.start += stride
    target += stride
  }

  while run.size() > 0 and goes_ahead(records[run.start], records[rival]) {
    invariant is_permutation(records, was), run.is_end_of(old run), target - to == run.start - from
    invariant if is_clear {
      moves.is_exchange(records, was, to, from, target - to)
        and (run.start == from or goes_ahead(was[run.start - 1], was[rival]))
    }

    records.swap(target, run.start)
    run.start += 1
    target += 1
  }
}

// Returns how many of the numbers from 0 up to `count` pass a test, which has to pass for the first
// few and then for no more. No branch depends on the test, so none is mispredicted.
pub inline fn leading_count(count: Int, passes: fn(Int) -> Bool) -> Int {
  require 0 <= count <= max_size
  claim 0 <= result <= count
  claim result == 0 or passes(result - 1)
  claim result == count or any failure in 0..result + 1 { not passes(failure) }

  var low = 0, choices = count + 1
  while choices > 1 {
    invariant 0 <= low and 1 <= choices and low + choices <= count + 1
    invariant low == 0 or passes(low - 1)
    invariant low + choices == count + 1 or any failure in 0..low + choices { not passes(failure) }

    half = choices >> 1
    has_passed = passes(low + half - 1)
    low = if has_passed { low + half } else { low }
    prove low == 0 or passes(low - 1) by { cases has_passed }
    choices -= half
  }

  low
}
