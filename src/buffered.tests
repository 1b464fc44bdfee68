import random

test "runs merge stably, and the keys end up sorted" {
  block_size = each(1, 4, 32)
  width = block_size * each(1, 3)
  key_count = each(2, 30, 10_000)
  var rng = random.new(block_size + key_count), scratch = Scratch {}
  for block_count in 1..20 {
    borrowed = keys_needed(block_count * block_size, block_size)
    all = Runs { start: borrowed + 1, end: borrowed + 1 + block_count * block_size, width }
    original =
      List.filled_by(all.end, at => (if at < borrowed { at } else { rng.below(key_count) }, at))

    var records = copy original
    for index in 0..all.count() { records[all.boundary(index)..all.boundary(index + 1)].sort() }
    merge_all(edit records, all, block_size, edit scratch, (a, b) => a.0 < b.0)
    expect records == original[..all.start] + original[all.start..].sorted()
  }
}

test "a plan takes no more keys than there are, and its blocks divide the runs" {
  all = Runs { start: 0, end: 256 * each(2, 3, 100, 10_000), width: each(16, 48, 256) }
  for key_count in 0..3000 by 7 {
    found = plan(all, key_count, 256) else continue
    expect keys_needed(found.width, found.block_size) <= key_count
    expect all.width % found.block_size == 0
    expect found.width == all.end or (found.width > all.width and found.width % all.width == 0)
  }
}

// Merging distinct keys by rotation would give the right answer, but slowly.
test "with all the keys that are needed, plans merge any number of runs into one" {
  for step in 1..3000 {
    size = 9000 + step * step * step * 7
    block_size = ideal_block_size(size, short.max_run)
    var all = Runs {
      start: 0,
      end: size - size % max(block_size, short.max_run),
      width: short.max_run,
    }

    while all.count() > 1 {
      found = plan(all, keys_needed(size, block_size), block_size) else panic("no plan for {size}")
      expect found.width > all.width
      all.width = found.width
    }
  }
}
