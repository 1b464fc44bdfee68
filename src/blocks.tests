// Merges the runs behind some tags and a buffer. Each record is a key and its original position.
fn merges_stably(left: [Int], right: [Int], tag_count: Int, buffer_size: Int) -> Bool {
  borrowed = tag_count + buffer_size
  all_keys = List.filled_by(borrowed, key => key) + left + right
  original = List.filled_by(all_keys.size, serial => (all_keys[serial], serial))
  pair = Pair { start: borrowed, middle: borrowed + left.size, end: original.size }
  workspace = Workspace { tag_count, buffer: Buffer { start: tag_count, size: buffer_size } }

  var records = copy original
  merge(edit records, pair, workspace, (a, b) => a.0 < b.0)
  records[..tag_count] == original[..tag_count]
    and records[tag_count..borrowed].sorted() == original[tag_count..borrowed]
    and records[borrowed..] == original[borrowed..].sorted()
}

// Returns each sorted run that has 1 to `max_size` records, with keys from 0 to 2.
fn every_run(max_size: Int) -> List<List<Int>> {
  var found = List<List<Int>>()
  for size in 1..=max_size {
    for zeros in 0..=size {
      for ones in 0..=size - zeros {
        found.push(
          List.filled(zeros, 0) + List.filled(ones, 1) + List.filled(size - zeros - ones, 2)
        )
      }
    }
  }

  found
}

test "every pair of small runs of three keys merges stably, and leaves the tags sorted" {
  tag_count = each(1, 3, 7)
  buffer_size = each(0, 4)
  small_runs = every_run(7)
  for left in small_runs {
    for right in small_runs { expect merges_stably(left, right, tag_count, buffer_size) }
  }
}

test "generated runs merge stably" (left: List<u8>, right: List<u8>, tags: u8, room: u8) {
  left_keys = (left + [128]).map(key => Int(key)).sorted()
  right_keys = (right + [128]).map(key => Int(key)).sorted()
  expect merges_stably(left_keys, right_keys, 1 + Int(tags) % 16, Int(room) % 16)
}
