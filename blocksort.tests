// Tests the sort in one call, by valid orders. The other tests are in tests/. These stay beside
// blocksort.stet, since Stet generates calls for the tested claims of `sort_by` only from here.

import random
import ./src/buffered
import ./src/short
import ./src/stable { sort_in_runs }
import ./test/lib/records { numbered }
import ./tests/helpers {
  Shape, Voucher, floats_that_tie, plain_sort, random_keys, shaped_keys, small_run, sorted_bits,
}

fn sorts_like_plain(keys: [Int]) -> Bool {
  var records = numbered(keys), in_small_runs = numbered(keys)
  expected = plain_sort(records)
  sort_with(edit records, (a, b) => a.key < b.key)
  sort_in_runs(edit in_small_runs, small_run, (a, b) => a.key < b.key)
  records == expected and in_small_runs == expected
}

test "generated keys sort as they do in the plain version" (keys: List<Int>) {
  expect sorts_like_plain(keys)
}

test "every small size sorts, with one key, a few or many" {
  key_count = each(1, 2, 3, 5, 12, 1000)
  for size in 0..200 { expect sorts_like_plain(random_keys(size, key_count, size)) }
}

test "sort agrees with std's sort" (numbers: List<Int>) {
  var records = copy numbers
  sort(edit records)
  expect records == numbers.sorted()
}

test "sort_by takes a key that borrows from its record" {
  var stock: List<(Text, Int)> = [("nut", 1), ("bolt", 2), ("nut", 3), ("axle", 4), ("bolt", 5)]
  sort_by(edit stock, line => line.0[..])
  expect stock.map(line => line.1) == [4, 2, 5, 1, 3]
}

test "keys with a NaN go last, in their original order, as they do in std's sort" {
  weights = [2.0, 0.0 / 0.0, -0.0, 0.0, -1.5, F64.infinity()]
  var records = numbered(random_keys(200, 36, 1))
  expected = records.sorted_by(record => (weights[record.key / 6], weights[record.key % 6]))
  sort_by(edit records, record => (weights[record.key / 6], weights[record.key % 6]))
  expect records == expected
}

test "sort keeps the order of floats that tie, and puts NaNs last" {
  set_time_limit(120s)
  size = each(5, 30, 200, 3 * short.max_run + 1500)
  var floats = floats_that_tie(size)
  expected = sorted_bits(floats)
  sort(edit floats)
  expect floats.map(F64.bits) == expected
}

test "a comparison sorts stably if it's valid on the records at hand, and has side effects" {
  set_time_limit(120s)
  size = each(30, 200, 3 * short.max_run + 1500)
  var records = numbered(random_keys(size, each(12, 700), 1)), calls = 0
  expected = plain_sort(records)

  // This would be invalid if any key were negative, since the root of that is a NaN.
  sort_with(edit records, (a, b) => {
    calls += 1
    F64(a.key).sqrt() < F64(b.key).sqrt()
  })

  expect records == expected
  expect calls >= size - 1
}

test "records that own memory sort stably at a size that borrows keys" {
  set_time_limit(120s)
  keys = random_keys(3 * short.max_run + 1500, each(12, 100_000), 1)
  var lines = numbered(keys).map(record => ("item {record.key}", "scan {record.serial}"))
  expected = lines.sorted_by(line => line.0[..])
  sort_by(edit lines, line => line.0[..])
  expect lines == expected
}

test "records that can't be copied can still be sorted" {
  var vouchers = List.filled_by(100, index => Voucher { number: 99 - index })
  sort_by(edit vouchers, voucher => voucher.number)
  for index, voucher in vouchers { expect voucher.number == index }
}

test "every count of keys sorts, from one to more than are borrowed" {
  shape = each(Shape.all)
  size = 1500
  wanted = buffered.keys_needed(size, buffered.ideal_block_size(size, small_run))
  for key_count in 1..wanted + 5 {
    expect sorts_like_plain(shaped_keys(shape, size, key_count, key_count))
  }
}

test "generated sizes and shapes sort" (shape: Shape, seed: Int) {
  var rng = random.new(seed)
  size = rng.between(1, 5000)
  key_count = rng.between(1, 1 << rng.between(1, 13))
  expect sorts_like_plain(shaped_keys(shape, size, key_count, seed))
}

test "each shape sorts at a size that borrows keys with runs of the usual length" {
  set_time_limit(120s)
  shape = each(Shape.all)
  expect sorts_like_plain(shaped_keys(shape, 3 * short.max_run + 1500, each(12, 700, 100_000), 1))
}

test "no shape takes more than 2 n log2 n comparisons" {
  shape = each(Shape.all)
  key_count = each(1, 3, 20, 150, 400, 1 << 14)
  var records = shaped_keys(shape, 1 << 14, key_count, 1), comparisons = 0
  sort_with(edit records, (a, b) => {
    comparisons += 1
    a < b
  })

  expect records.is_sorted()
  expect comparisons <= 2 * records.size * 14
}

test "keys that descend, apart from one tie or one rise, sort stably" {
  step = each(0, 1)
  for size in 2..40 {
    for flaw in 1..size {
      expect sorts_like_plain(List.filled_by(size, at => if at == flaw {
        1 - at + step
      } else {
        -at
      }))
    }
  }
}

test "a sorted start of any length is merged with the rest" {
  keys = random_keys(120, each(3, 1000), 1)
  for count in 0..=keys.size {
    expect sorts_like_plain(keys[..count].sorted() + keys[count..])
  }
}
