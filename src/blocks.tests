// Merges the runs behind some tags. Each record is a key and its original position.
fn merges_stably(left: [Int], right: [Int], block_size: Int) -> Bool {
  tag_count = left.size / block_size
  all_keys = List.filled_by(tag_count, key => key) + left + right
  original = List.filled_by(all_keys.size, serial => (all_keys[serial], serial))
  pair = Pair { start: tag_count, middle: tag_count + left.size, end: original.size }

  var records = copy original
  merge(edit records, pair, block_size, (a, b) => a.0 < b.0)
  records == original[..tag_count] + original[tag_count..].sorted()
}

// Returns each sorted run that has 1 to `longest` records, with keys from 0 to 2.
fn every_run(longest: Int) -> List<List<Int>> {
  var found = List<List<Int>>()
  for size in 1..=longest {
    for zeros in 0..=size {
      for ones in 0..=size - zeros {
        found.push(
          List.filled(zeros, 0) + List.filled(ones, 1) + List.filled(size - zeros - ones, 2)
        )
      }
    }
  }

  found
}

test "every pair of small runs of three keys merges stably, and leaves the tags sorted" {
  block_size = each(1, 2, 3, 7)
  small_runs = every_run(7)
  for left in small_runs {
    for right in small_runs { expect merges_stably(left, right, block_size) }
  }
}

test "generated runs merge stably" (left: List<u8>, right: List<u8>, block_size: u8) {
  left_keys = (left + [128]).map(key => Int(key)).sorted()
  right_keys = (right + [128]).map(key => Int(key)).sorted()
  expect merges_stably(left_keys, right_keys, 1 + Int(block_size) % 16)
}
