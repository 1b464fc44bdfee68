// Merges two sorted runs into some other place, by swapping their records with the ones there.
//
// It only asks whether a record of the right run comes before one of the left, so ties go to the
// left run.

import ./moves

// The positions of two runs that lie side by side, which are `start..middle` and `middle..end`.
pub data Pair { start: Int, middle: Int, end: Int }

pub fn Pair.size(self) -> Int { @end - @start }

pub fn Pair.left_size(self) -> Int { @middle - @start }

pub fn Pair.right_size(self) -> Int { @end - @middle }

// The positions `start..end`.
pub data Span { start: Int, end: Int }

pub fn Span.size(self) -> Int { @end - @start }

// Removes the first `count` positions, and returns them.
pub fn Span.split_off(edit self, count: Int) -> Span {
  @start += count
  Span { start: @start - count, end: @start }
}

// The records that the next merges will read, which are fetched from memory during this one. It
// fetches as many from each of these positions on as it takes from that run.
pub data Fetch { left: Size, right: Size }

// How many parts of a merge run side by side. Each step of one has to wait for the last.
const lane_count = 4

// If one run is this many times as long as the other, it's faster to move it in streaks.
const lopsided = 32

// Merges the runs into the range that starts at `target`, which mustn't overlap them. The records
// that were there end up where the runs were, in some other order.
pub fn into<T: Any>(
  edit records: [T],
  left: Span,
  right: Span,
  target: Int,
  fetch: Fetch,
  before: fn(T, T) -> Bool,
) {
  size = left.size() + right.size()
  steps = size / (2 * lane_count) * 2  // Lanes take their steps in twos.

  // Lanes can stray if `before` isn't a valid order. This checks once that they'd stay in range.
  has_room = max(left.end, right.end) + steps < records.size
  shorter = min(left.size(), right.size())
  if shorter < 2 * lane_count or shorter * lopsided < size or not has_room {
    return in_streaks(edit records, left, right, target, before)
  }

  // These few don't divide among the lanes.
  var left_rest = left, right_rest = right
  odd = size - steps * lane_count
  for at in target..target + odd {
    is_right = before(records[right_rest.start], records[left_rest.start])
    records.swap(at, if is_right { right_rest.start } else { left_rest.start })
    right_rest.start += Int(is_right)
    left_rest.start += Int(not is_right)
  }

  lanes = divide(records, left_rest, right_rest, steps, before)
  run_lanes(edit records, lanes, target + odd, steps, fetch, left.size(), before)
}

// Returns how many of the first `count` records of a merge come from its left run.
pub inline fn left_share<T: Any>(
  records: [T],
  left: Span,
  right: Span,
  count: Int,
  before: fn(T, T) -> Bool,
) -> Int {
  least = max(count - right.size(), 0)
  least + leading_count(min(count, left.size()) - least, extra => {
    not before(
      records[right.start + count - least - extra - 1],
      records[left.start + least + extra],
    )
  })
}

// A part of a merge, which is at `left` and `right`. It mustn't look beyond its own records, which
// other lanes are swapping away. So when it takes `first_end`, the last record of the run that ends
// first, it merges the rest of the other run with that run's own last record, `last_end`.
data Lane { left: Int, right: Int, first_end: Int, last_end: Int, left_ends_first: Bool = false }

inline fn Lane.of<T: Any>(records: [T], left: Span, right: Span, before: fn(T, T) -> Bool) -> Lane {
  if left.size() <= 0 or right.size() <= 0 {
    only = if left.size() > 0 { left } else { right }
    return Lane { left: only.start, right: only.end - 1, first_end: -1, last_end: only.end - 1 }
  }

  is_left_last = before(records[right.end - 1], records[left.end - 1])
  Lane {
    left: left.start,
    right: right.start,
    first_end: if is_left_last { right.end - 1 } else { left.end - 1 },
    last_end: if is_left_last { left.end - 1 } else { right.end - 1 },
    left_ends_first: not is_left_last,
  }
}

// Divides a merge into lanes of `steps` records each.
inline fn divide<T: Any>(
  records: [T],
  left: Span,
  right: Span,
  steps: Int,
  before: fn(T, T) -> Bool,
) -> [Lane; lane_count] {
  // This is `left_share` for each lane's start. The searches take turns, so that their waits
  // overlap.
  var shares = [0; lane_count + 1], choices = [0; lane_count], most_choices = 0
  for k in 1..lane_count {
    shares[k] = max(k * steps - right.size(), 0)
    choices[k] = min(k * steps, left.size()) - shares[k] + 1
    most_choices = max(most_choices, choices[k])
  }

  while most_choices > 1 {
    for k in 1..lane_count {
      half = choices[k] >> 1
      if half == 0 { continue }
      share = shares[k] + half
      is_too_many =
        before(records[right.start + k * steps - share], records[left.start + share - 1])
      shares[k] = if is_too_many { shares[k] } else { share }
      choices[k] -= half
    }

    most_choices -= most_choices >> 1
  }

  shares[lane_count] = left.size()
  var lanes = [Lane { left: 0, right: 0, first_end: 0, last_end: 0 }; lane_count]
  for k in 0..lane_count {
    lanes[k] = Lane.of(
      records,
      Span { start: left.start + shares[k], end: left.start + shares[k + 1] },
      Span {
        start: right.start + k * steps - shares[k],
        end: right.start + (k + 1) * steps - shares[k + 1],
      },
      before,
    )
  }

  lanes
}

fn Lane.is_within(self, limit: Int) -> Bool { 0 <= @left <= limit and 0 <= @right <= limit }

// Takes an even number of steps in each lane. The invariants remove the loop's guards.
fn run_lanes<T: Any>(
  edit records: [T],
  lanes: [Lane; lane_count],
  target: Size,
  steps: Size,
  fetch: Fetch,
  left_size: Size,
  before: fn(T, T) -> Bool,
) {
  require target + lane_count * steps <= records.size
  require lanes[0].is_within(records.size - steps), lanes[1].is_within(records.size - steps)
  require lanes[2].is_within(records.size - steps), lanes[3].is_within(records.size - steps)

  limit = records.size - steps
  left_steps = left_size / lane_count
  var a = lanes[0], b = lanes[1], c = lanes[2], d = lanes[3]
  for step in 0..steps - 1 by 2 {
    invariant a.is_within(limit + step) and b.is_within(limit + step)
    invariant c.is_within(limit + step) and d.is_within(limit + step)

    fetched =
      lane_count * step + (if step < left_steps { fetch.left } else { fetch.right - left_size })
    records.prefetch(fetched)
    records.prefetch(fetched + lane_count)
    for extra in 0..2 {
      invariant a.is_within(limit + step + extra) and b.is_within(limit + step + extra)
      invariant c.is_within(limit + step + extra) and d.is_within(limit + step + extra)

      a.step(edit records, target + step + extra, limit, before)
      b.step(edit records, target + steps + step + extra, limit, before)
      c.step(edit records, target + 2 * steps + step + extra, limit, before)
      d.step(edit records, target + 3 * steps + step + extra, limit, before)
    }
  }
}

// Swaps the lane's next record to `target`. No branch depends on the comparison.
inline fn Lane.step<T: Any>(
  edit self,
  edit records: [T],
  target: Int,
  limit: Int,
  before: fn(T, T) -> Bool,
) {
  is_right = before(records[@right], records[@left])
  taken = if is_right { @right } else { @left }
  @right = if is_right { taken + 1 } else { @right }
  @left = if is_right { @left } else { taken + 1 }
  records.swap(target, taken)
  if taken == @first_end {
    // Checking this here, and not before the loop, keeps this rare case a branch. Otherwise the
    // compiler works it out at every step.
    if not (0 <= @last_end <= limit) { panic("a lane has no room to stray") }
    @left = if @left_ends_first { @right } else { @left }
    @right = @last_end
  }
}

// Merges a streak of records from one run, then a streak from the other, and so on. The end of each
// is mispredicted, so this is only fast if they're long.
fn in_streaks<T: Any>(
  edit records: [T],
  left: Span,
  right: Span,
  target: Int,
  before: fn(T, T) -> Bool,
) {
  var left_rest = left, right_rest = right, next = target
  while left_rest.size() > 0 and right_rest.size() > 0 {
    move_streak(
      edit records,
      edit left_rest,
      right_rest.start,
      edit next,
      (a, b) => not before(b, a),
    )
    if left_rest.size() == 0 { break }

    // This record ended the left run's streak, so it's next.
    records.swap(next, right_rest.start)
    right_rest.start += 1
    next += 1
    move_streak(edit records, edit right_rest, left_rest.start, edit next, before)
  }

  rest = if left_rest.size() > 0 { left_rest } else { right_rest }
  moves.swap_ranges(edit records, next, rest.start, rest.size())
}

// How many records of a streak are moved for each comparison.
const stride = 8

// Moves records from the start of `run` to `target`, for as long as they go ahead of the rival.
inline fn move_streak<T: Any>(
  edit records: [T],
  edit run: Span,
  rival: Int,
  edit target: Int,
  goes_ahead: fn(T, T) -> Bool,
) {
  while run.size() >= stride and goes_ahead(records[run.start + stride - 1], records[rival]) {
    for k in 0..stride by 4 { records.prefetch(run.start + moves.fetched_ahead + k) }
    moves.swap_few<T, stride>(edit records, target, run.start)
    run.start += stride
    target += stride
  }

  while run.size() > 0 and goes_ahead(records[run.start], records[rival]) {
    records.swap(target, run.start)
    run.start += 1
    target += 1
  }
}

// Returns how many of the numbers from 0 up to `count` pass a test, which has to pass for the first
// few and then for no more. No branch depends on the test, so none is mispredicted.
pub inline fn leading_count(count: Int, passes: fn(Int) -> Bool) -> Int {
  var low = 0, choices = count + 1
  while choices > 1 {
    half = choices >> 1
    low = if passes(low + half - 1) { low + half } else { low }
    choices -= half
  }

  low
}
