import random

// Merges two runs into a target, with the three in any order, and some room or none after them.
// Each record is a key and a serial number.
fn merges_stably(left_keys: [Int], right_keys: [Int], is_left_first: Bool, room: Int) -> Bool {
  size = left_keys.size + right_keys.size
  buffer = List.filled_by(size, serial => (serial % 3, -1 - serial))
  left_run = List.filled_by(left_keys.size, at => (left_keys[at], at)).sorted()
  right_run = List.filled_by(right_keys.size, at => (right_keys[at], left_keys.size + at)).sorted()
  beyond = List.filled(room, (0, 0))

  var records =
    buffer + (if is_left_first { left_run + right_run } else { right_run + left_run }) + beyond
  left_start = if is_left_first { size } else { size + right_run.size }
  right_start = if is_left_first { size + left_run.size } else { size }
  left = Span { start: left_start, end: left_start + left_run.size }
  right = Span { start: right_start, end: right_start + right_run.size }
  into(edit records, left, right, 0, Fetch { left: 0, right: 0 }, (a, b) => a.0 < b.0)

  records[..size] == (left_run + right_run).sorted()
    and records[size..2 * size].sorted() == buffer.sorted()
    and records[2 * size..] == beyond
}

type FewKeys = Int where 0 <= it < 4
type Run = List<FewKeys> where it.size <= 12

test "a merge is stable, and keeps the buffer's records" (left: Run, right: Run, room: u8) {
  expect merges_stably(left, right, each(true, false), Int(room) % 32)
}

test "runs of any two lengths merge stably, in lanes or in streaks" {
  left_size = each(0, 3, 4, 21, 150, 400)
  right_size = each(0, 3, 4, 22, 151, 400)
  key_count = each(1, 3, 20, 10_000)
  var rng = random.new(left_size + right_size)
  left = List.filled_by(left_size, _ => rng.below(key_count))
  right = List.filled_by(right_size, _ => rng.below(key_count))
  expect merges_stably(left, right, each(true, false), each(0, 500))
}
