// Ranges of positions among the records, which every part of the sort uses.

pub const size_bits = 56

// No list or slice is longer than this, since it's the greatest `Size`. So it's no limit of the
// sort's own. Contracts name it to show that sums of positions can't overflow.
pub const max_size = 1 << size_bits

// The positions of two runs that lie side by side, which are `start..middle` and `middle..end`.
pub data Pair { start: Int, middle: Int, end: Int }

pub fn Pair.size(self) -> Int { @end - @start }

pub fn Pair.left_size(self) -> Int { @middle - @start }

pub fn Pair.right_size(self) -> Int { @end - @middle }

pub fn Pair.is_within(self, size: Int) -> Bool { 0 <= @start <= @middle <= @end <= size }

// This is `is_within` for proofs, whose sizes have no limit.
pub inline spec fn Pair.fits(self, size: Int) -> Bool { 0 <= @start <= @middle <= @end <= size }

pub inline spec fn Pair.is_inside(self, outer: Pair) -> Bool {
  outer.start <= @start <= @middle <= @end <= outer.end
}

pub inline spec fn Pair.left_of<T: Exact>(self, records: [T]) -> [T] {
  if @fits(records.size) { records[@start..@middle] } else { [] }
}

pub inline spec fn Pair.right_of<T: Exact>(self, records: [T]) -> [T] {
  if @fits(records.size) { records[@middle..@end] } else { [] }
}

// The positions `start..end`.
pub data Span { start: Int, end: Int }

pub fn Span.size(self) -> Int { @end - @start }

pub fn Span.is_within(self, size: Int) -> Bool { 0 <= @start <= @end <= size }

pub spec fn Span.has(self, at: Int) -> Bool { @start <= at < @end }

// The records at these positions.
pub inline spec fn Span.of<T: Exact>(self, records: [T]) -> [T] {
  if 0 <= @start <= @end <= records.size { records[@start..@end] } else { [] }
}

// Removes the first `count` positions, and returns them.
pub fn Span.split_off(edit self, count: Int) -> Span {
  @start += count
  Span { start: @start - count, end: @start }
}

pub spec fn Span.is_end_of(self, whole: Span) -> Bool {
  whole.start <= @start <= @end and @end == whole.end
}
