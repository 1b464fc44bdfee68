part of merges

// `done` records have gone to the target, and the rest of the merge is still to come.
spec fn is_under_way<T: Any>(
  records: [T],
  was: [T],
  left: Span,
  right: Span,
  target: Int,
  left_rest: Span,
  right_rest: Span,
  before: fn(T, T) -> Bool,
) -> Bool {
  done = left.size() + right.size() - left_rest.size() - right_rest.size()
  fit(was.size, left, right, target)
    and left_rest.is_end_of(left)
    and right_rest.is_end_of(right)
    and is_same_elsewhere(
      records,
      was,
      Span { start: left.start, end: left_rest.start },
      Span { start: right.start, end: right_rest.start },
      target,
    )
    and is_cut(
      left.of(was),
      right.of(was),
      left_rest.start - left.start,
      right_rest.start - right.start,
      before,
    )
    and every n in 0..done {
      identical(records[target + n], merged(left.of(was), right.of(was), before)[n])
    }
}

// A streak of either run is the next part of the merge, if its last record goes ahead of the other.
proof fn streak<T: Any>(
  left: [T],
  right: [T],
  i: Int,
  j: Int,
  count: Int,
  before: fn(T, T) -> Bool,
) {
  require 0 <= count
  claim if can_merge(left, right, before)
      and is_cut(left, right, i, j, before)
      and i + count <= left.size
      and (count == 0 or j == right.size or not before(right[j], left[i + count - 1])) {
    is_cut(left, right, i + count, j, before)
      and every n in i + j..i + j + count { identical(merged(left, right, before)[n], left[n - j]) }
  } by {
    merging.passes_too(left, right, i, i + count, j - 1, j - 1, before)
    merging.between_cuts(left, right, i, j, i + count, j, before)
  }

  claim if can_merge(left, right, before)
      and is_cut(left, right, i, j, before)
      and j + count <= right.size
      and (count == 0 or i == left.size or before(right[j + count - 1], left[i])) {
    is_cut(left, right, i, j + count, before) and every n in i + j..i + j + count {
      identical(merged(left, right, before)[n], right[n - i])
    }
  } by {
    merging.passes_too(left, right, i - 1, i - 1, j + count, j, before)
    merging.between_cuts(left, right, i, j, i, j + count, before)
  }
}

// A merge that lanes share, with the records as they were when it started.
spec data Job<T: Any> { was: List<T>, left: Span, right: Span, target: Int }

spec fn Job.size(self) -> Int { @left.end - @left.start + @right.end - @right.start }

spec fn Job.is_valid(self, before: fn(T, T) -> Bool) -> Bool {
  is_ready(@was, @left, @right, @target, before)
}

// Where the left run has got to after `count` records.
spec fn Job.left_at(self, count: Int, before: fn(T, T) -> Bool) -> Int {
  @left.start + share(@left.of(@was), @right.of(@was), count, before)
}

spec fn Job.right_at(self, count: Int, before: fn(T, T) -> Bool) -> Int {
  @right.start + count - share(@left.of(@was), @right.of(@was), count, before)
}

spec fn Job.goal(self, before: fn(T, T) -> Bool) -> [T] {
  merged(@left.of(@was), @right.of(@was), before)
}

// The lane is set to merge what's left of two runs.
spec fn Lane.is_at<T: Any>(
  self,
  was: [T],
  left: Int,
  left_end: Int,
  right: Int,
  right_end: Int,
  before: fn(T, T) -> Bool,
) -> Bool {
  if not (0 <= left <= left_end <= was.size and 0 <= right <= right_end <= was.size) {
    false
  } else if left < left_end and right < right_end {
    @left == left
      and @right == right
      and @left_ends_first == not before(was[right_end - 1], was[left_end - 1])
      and @first_end == (if @left_ends_first { left_end } else { right_end }) - 1
      and @last_end == (if @left_ends_first { right_end } else { left_end }) - 1
  } else if left < left_end {
    @left == left and @right == left_end - 1 and not (left <= @first_end < left_end)
  } else {
    right == right_end
      or (@left == right and @right == right_end - 1 and not (right <= @first_end < right_end))
  }
}

// The lane is set to merge the records that go to `next..end`, counting from the target.
spec fn Job.is_aimed(self, lane: Lane, next: Int, end: Int, before: fn(T, T) -> Bool) -> Bool {
  opaque
  0 <= next <= end <= @size()
    and lane.is_at(
      @was,
      @left_at(next, before),
      @left_at(end, before),
      @right_at(next, before),
      @right_at(end, before),
      before,
    )
}

// Of the part `start..end` of the merge, all is written up to `next`, and the rest hasn't moved.
spec fn Job.has_reached(
  self,
  records: [T],
  start: Int,
  next: Int,
  end: Int,
  before: fn(T, T) -> Bool,
) -> Bool {
  opaque
  @is_valid(before)
    and records.size == @was.size
    and 0 <= start <= next <= end <= @size()
    and (every n in start..next { identical(records[@target + n], @goal(before)[n]) })
    and (every at in @left_at(next, before)..@left_at(end, before) {
      identical(records[at], @was[at])
    })
    and every at in @right_at(next, before)..@right_at(end, before) {
      identical(records[at], @was[at])
    }
}

spec fn Job.is_on_track(
  self,
  lane: Lane,
  records: [T],
  start: Int,
  next: Int,
  end: Int,
  before: fn(T, T) -> Bool,
) -> Bool {
  @is_aimed(lane, next, end, before) and @has_reached(records, start, next, end, before)
}

// The position of the record that goes to `n`.
spec fn Job.source(self, n: Int, before: fn(T, T) -> Bool) -> Int {
  if @left_at(n + 1, before) > @left_at(n, before) {
    @left_at(n, before)
  } else {
    @right_at(n, before)
  }
}

proof fn shares_rise<T: Any>(job: Job<T>, count: Int, more: Int, before: fn(T, T) -> Bool) {
  require job.is_valid(before), 0 <= count <= more <= job.size()
  claim job.left_at(count, before) <= job.left_at(more, before)
  claim job.right_at(count, before) <= job.right_at(more, before)

  (left, right) = (job.left.of(job.was), job.right.of(job.was))
  (i, next_i) = (share(left, right, count, before), share(left, right, more, before))
  merging.sorted_can_merge(left, right, before)
  merging.share_is_cut(left, right, count, before)
  merging.share_is_cut(left, right, more, before)
  merging.between_cuts(left, right, i, count - i, next_i, more - next_i, before)
}

// A lane that's aimed right takes the right record, and stays aimed.
proof fn aim_holds<T: Any>(job: Job<T>, lane: Lane, next: Int, end: Int, before: fn(T, T) -> Bool) {
  require job.is_valid(before), job.is_aimed(lane, next, end, before), next < end
  require 0 <= lane.left < job.was.size, 0 <= lane.right < job.was.size

  spec is_right = before(job.was[lane.right], job.was[lane.left])
  claim 0 <= next, end <= job.size(), lane.taken(is_right) == job.source(next, before)
  claim identical(job.was[lane.taken(is_right)], job.goal(before)[next])
  claim job.is_aimed(lane.after(is_right), next + 1, end, before)

  unfold job.is_aimed(lane, next, end, before)
  unfold job.is_aimed(lane.after(is_right), next + 1, end, before)
  (left, right) = (job.left.of(job.was), job.right.of(job.was))
  (i, end_i) = (share(left, right, next, before), share(left, right, end, before))
  (j, end_j) = (next - i, end - end_i)
  merging.sorted_can_merge(left, right, before)
  merging.share_is_cut(left, right, next, before)
  merging.stepping(left, right, i, j, before)
  shares_rise(job, next + 1, end, before)
  unfold share(left, right, next + 1, before)
  merging.passes_too(left, right, i, end_i - 1, j, j, before)
  merging.passes_too(left, right, i, i, end_j - 1, j, before)
  prove not before(job.was[lane.left], job.was[lane.left]) by { unfold is_order(before) }
  cases i < end_i, j < end_j
}

// One step of a lane keeps it on track, and leaves the other parts of the merge as they were.
proof fn lane_steps<T: Any>(
  job: Job<T>,
  lane: Lane,
  records: [T],
  start: Int,
  next: Int,
  end: Int,
  before: fn(T, T) -> Bool,
) {
  require job.is_on_track(lane, records, start, next, end, before), next < end
  require 0 <= lane.left < records.size, 0 <= lane.right < records.size
  require 0 <= job.target + next < records.size

  spec is_right = before(records[lane.right], records[lane.left])
  spec now = records.swapped(job.target + next, lane.taken(is_right))
  claim job.is_on_track(lane.after(is_right), now, start, next + 1, end, before)
  claim job.has_moved(now, records, next, before)
  claim if job.spares_others(records) { job.spares_others(now) }

  unfold job.has_reached(records, start, next, end, before)
  prove is_right == before(job.was[lane.right], job.was[lane.left]) by {
    unfold job.is_aimed(lane, next, end, before)
  }

  aim_holds(job, lane, next, end, before)
  shares_rise(job, next, next + 1, before)
  shares_rise(job, next + 1, end, before)
  unfold job.has_reached(now, start, next + 1, end, before)
  unfold job.has_moved(now, records, next, before)
}

spec fn Job.spares_others(self, records: [T]) -> Bool {
  opaque
  is_same_elsewhere(records, @was, @left, @right, @target)
}

// Nothing has changed but the place of the merge's record `n`, and where that came from.
spec fn Job.has_moved(self, now: [T], was: [T], n: Int, before: fn(T, T) -> Bool) -> Bool {
  opaque
  0 <= n < @size() and now.size == was.size and every at in 0..was.size {
    at == @target + n or at == @source(n, before) or identical(now[at], was[at])
  }
}

proof fn others_are_undisturbed<T: Any>(
  job: Job<T>,
  now: [T],
  was: [T],
  n: Int,
  start: Int,
  next: Int,
  end: Int,
  before: fn(T, T) -> Bool,
) {
  about job.has_moved(now, was, n, before), job.has_reached(was, start, next, end, before)
  claim if job.has_moved(now, was, n, before)
      and job.has_reached(was, start, next, end, before)
      and not (start <= n < end) {
    job.has_reached(now, start, next, end, before)
  } by {
    unfold job.has_moved(now, was, n, before)
    unfold job.has_reached(was, start, next, end, before)
    unfold job.has_reached(now, start, next, end, before)
    shares_rise(job, n, n + 1, before)
    if n < start { shares_rise(job, n + 1, next, before) } else { shares_rise(job, end, n, before) }
  }
}

spec fn Lane.taken(self, is_right: Bool) -> Int {
  if is_right { @right } else { @left }
}

spec fn Lane.after(self, is_right: Bool) -> Lane {
  require 0 <= @left <= 1 << 60, 0 <= @right <= 1 << 60

  (left, right) = (@left + Int(not is_right), @right + Int(is_right))
  if @taken(is_right) != @first_end { return Lane { ..self, left, right } }
  Lane { ..self, left: if @left_ends_first { right } else { left }, right: @last_end }
}

spec fn Lane.stays_below(self, limit: Int) -> Bool { @is_within(limit) and 0 <= @last_end <= limit }

// Each of the lanes has taken `done` of its steps.
spec fn Job.is_running(
  self,
  records: [T],
  a: Lane,
  b: Lane,
  c: Lane,
  d: Lane,
  steps: Int,
  done: Int,
  before: fn(T, T) -> Bool,
) -> Bool {
  @spares_others(records)
    and @is_on_track(a, records, 0, done, steps, before)
    and @is_on_track(b, records, steps, steps + done, 2 * steps, before)
    and @is_on_track(c, records, 2 * steps, 2 * steps + done, 3 * steps, before)
    and @is_on_track(d, records, 3 * steps, 3 * steps + done, 4 * steps, before)
}

proof fn lanes_start<T: Any>(
  job: Job<T>,
  a: Lane,
  b: Lane,
  c: Lane,
  d: Lane,
  steps: Int,
  before: fn(T, T) -> Bool,
) {
  require job.is_valid(before), job.size() == lane_count * steps
  require job.is_aimed(a, 0, steps, before), job.is_aimed(b, steps, 2 * steps, before)
  require job.is_aimed(c, 2 * steps, 3 * steps, before),
    job.is_aimed(d, 3 * steps, 4 * steps, before)
  claim job.is_running(job.was, a, b, c, d, steps, 0, before)
}

proof fn lanes_finish<T: Any>(
  job: Job<T>,
  records: [T],
  a: Lane,
  b: Lane,
  c: Lane,
  d: Lane,
  steps: Int,
  before: fn(T, T) -> Bool,
) {
  require job.size() == lane_count * steps,
    job.is_running(records, a, b, c, d, steps, steps, before)
  claim is_merged_into(records, job.was, job.left, job.right, job.target, before)

  unfold job.spares_others(records)
  unfold job.has_reached(records, 0, steps, steps, before)
  unfold job.has_reached(records, steps, 2 * steps, 2 * steps, before)
  unfold job.has_reached(records, 2 * steps, 3 * steps, 3 * steps, before)
  unfold job.has_reached(records, 3 * steps, 4 * steps, 4 * steps, before)
}

// Each of the `choices` from `low` on could be the left run's share of `count` records.
spec fn are_choices(left: Span, right: Span, count: Int, low: Int, choices: Int) -> Bool {
  1 <= choices
    and max(count - (right.end - right.start), 0) <= low
    and low + choices <= min(count, left.end - left.start) + 1
}

proof fn halving<T: Any>(left: [T], right: [T], count: Int, tried: Int, before: fn(T, T) -> Bool) {
  require can_merge(left, right, before), 0 < tried <= left.size, 0 <= count - tried < right.size
  claim before(right[count - tried], left[tried - 1]) == (share(left, right, count, before) < tried)

  i = share(left, right, count, before)
  merging.share_is_cut(left, right, count, before)
  merging.passes_too(left, right, i, tried - 1, count - i - 1, count - tried, before)
  merging.passes_too(left, right, tried - 1, i - 1, count - tried, count - i, before)
}

// This is `can_merge`, in terms of the records' positions.
pub proof fn in_positions<T: Any>(records: [T], left: Span, right: Span, before: fn(T, T) -> Bool) {
  require 0 <= left.start <= left.end <= records.size, 0 <= right.start <= right.end <= records.size
  claim if can_merge(left.of(records), right.of(records), before) {
    every later in left.start..left.end, i in left.start..later + 1 {
      every j in right.start..right.end, earlier in right.start..j + 1 {
        not before(records[j], records[i]) or before(records[earlier], records[later])
      }
    }
  }

  (left_run, right_run) = (left.of(records), right.of(records))
  unfold can_merge(left_run, right_run, before)
  prove every i in left.start..left.end { identical(records[i], left_run[i - left.start]) }
  prove every j in right.start..right.end { identical(records[j], right_run[j - right.start]) }
}
