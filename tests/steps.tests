// Tests the sort in steps, by valid orders.

import random
import ../blocksort { Allowance, Sorting, TooFewRecords }
import ../test/lib/records { Record, numbered }
import ./helpers {
  Shape, Voucher, by_key, checked_step, floats_that_tie, plain_sort, random_allowance, random_keys,
  shaped_keys, sorted_bits, step_to_the_end, ten_thousand_scans,
}

test "three scans sort in steps, and a further step compares nothing" {
  var scans: List<(Int, Int)> = [(7, 10), (3, 1), (7, 4)], sorting = Sorting(), readings = 0
  expect sorting.progress() == 0
  while not sorting.step_by(edit scans, 100, scan => scan.0) {}
  expect scans.map(scan => scan.1) == [1, 10, 4] and sorting.progress() == 100

  is_finished = sorting.step_by(edit scans, 100, scan => {
    readings += 1
    scan.0
  })

  expect is_finished and readings == 0 and scans.map(scan => scan.1) == [1, 10, 4]
}

test "with no records, the first step finishes" {
  var numbers = List<Int>(), sorting = Sorting()
  expect sorting.progress() == 0
  expect sorting.step(edit numbers, 100) and sorting.progress() == 100
}

test "plain numbers sort in steps, with the least allowance or the greatest" {
  var numbers = [5, 3, 9, 3], sorting = Sorting()
  while not sorting.step(edit numbers, each(100, Int.max_value())) {}
  expect numbers == [3, 3, 5, 9]
}

expect Allowance.of(99) is none

test "steps put NaNs last, and keep the order of floats that tie" {
  weights = [0.0 / 0.0, 0.0, -0.0, 0.0 / 0.0, -1.0]
  var serials = [0, 1, 2, 3, 4], by_weight = Sorting()
  while not by_weight.step_by(edit serials, 100, serial => weights[serial]) {}
  expect serials == [4, 1, 2, 0, 3]

  var floats = floats_that_tie(500)
  var ascending = Sorting()
  expected = sorted_bits(floats)
  while not ascending.step(edit floats, 100) {}
  expect floats.map(F64.bits) == expected
}

test "10,000 scans sort in steps by a comparison, with one allowance or several" {
  set_time_limit(120s)
  var scans = ten_thousand_scans(), sorting = Sorting()
  allowances: List<Allowance> = if each(false, true) { [100, 5000, 137] } else { [100] }
  step_to_the_end(edit sorting, edit scans, allowances, by_key)
  expect [0, 1, 2, 1000, 9999].map(at => scans[at].serial) == [0, 10, 20, 3, 9997]
  expect scans == plain_sort(ten_thousand_scans())
}

test "a step by a key reads it twice for each comparison at most" {
  var scans = ten_thousand_scans(), sorting = Sorting(), is_finished = false
  while not is_finished {
    var readings = 0
    is_finished = sorting.step_by(edit scans, 100, scan => {
      readings += 1
      scan.key
    })

    expect readings <= 200
  }

  expect scans == plain_sort(ten_thousand_scans())
}

test "every small size sorts in steps" {
  key_count = each(1, 2, 5, 1000)
  for size in 0..260 {
    var records = numbered(random_keys(size, key_count, size)), sorting = Sorting()
    expected = plain_sort(records)
    step_to_the_end(edit sorting, edit records, [100], by_key)
    expect records == expected
  }
}

test "generated shapes sort in steps of generated allowances" (shape: Shape, seed: Int) {
  var rng = random.new(seed), sorting = Sorting()
  size = rng.between(1, 1 << rng.between(1, 11))
  var records = numbered(shaped_keys(shape, size, rng.between(1, 1 << rng.between(1, 12)), seed))
  expected = plain_sort(records)
  allowances = List.filled_by(7, _ => random_allowance(edit rng))
  step_to_the_end(edit sorting, edit records, allowances, by_key)
  expect records == expected
}

test "two sorts can take turns, while other parts of their records change" {
  keys = random_keys(600, 20, 1)
  var lines = numbered(keys).map(record => ("item {record.key}", record.serial, 0))
  var vouchers = List.filled_by(900, index => Voucher { number: 899 - index })
  var by_name = Sorting(), by_number = Sorting(), turns = 0, is_finished = false
  expected = lines.sorted_by(line => line.0[..])
  while not is_finished {
    has_lines = by_name.step_by(edit lines, 100, line => line.0[..])
    is_finished = by_number.step_by(edit vouchers, 100, voucher => voucher.number) and has_lines
    for edit line in lines { line.2 += 1 }
    turns += 1
  }

  expect lines == expected.map(line => (line.0, line.1, turns))
  for index, voucher in vouchers { expect voucher.number == index }
}

test "scans that are added during the sort, and after it, are taken in" {
  set_time_limit(120s)
  var scans = ten_thousand_scans(), sorting = Sorting()
  for _ in 0..3 {
    expect not checked_step(edit sorting, edit scans, 100, by_key)
  }

  scans.push(Record { key: 0, serial: 10_000 })
  _ = checked_step(edit sorting, edit scans, 100, by_key, has_new: true)
  step_to_the_end(edit sorting, edit scans, [100], by_key)
  scans.push(Record { key: 9, serial: 10_001 })
  scans.push(Record { key: 0, serial: 10_002 })
  _ = checked_step(edit sorting, edit scans, 100, by_key, has_new: true)
  step_to_the_end(edit sorting, edit scans, [100], by_key)
  expect scans[999..=1002].map(scan => scan.serial) == [9990, 10_000, 10_002, 3]
  expect scans.last_items(2).map(scan => scan.serial) == [9997, 10_001]
}

test "a step that's given too few scans is refused, and the sort carries on" {
  set_time_limit(120s)
  var scans = ten_thousand_scans(), sorting = Sorting()
  for _ in 0..3 {
    expect not checked_step(edit sorting, edit scans, 100, by_key)
  }

  (scans_before, sorting_before) = (copy scans, copy sorting)
  expect sorting.step_by(edit scans[..9999], 100, scan => scan.key) fails TooFewRecords {
    given: 9999,
    needed: 10_000,
  }

  expect scans == scans_before and sorting == sorting_before
  expect sorting.progress() == sorting_before.progress()

  step_to_the_end(edit sorting, edit scans, [100], by_key)
  expect scans == plain_sort(ten_thousand_scans())
}

test "too few records are refused while new ones wait, and after the sort has finished" {
  var numbers = random_keys(300, 1000, 1), sorting = Sorting()
  expect not sorting.step(edit numbers[..200], 100) and not sorting.step(edit numbers, 100)
  expect sorting.step(edit numbers[..299], 100) fails TooFewRecords { given: 299, needed: 300 }
  while not sorting.step(edit numbers, 100) {}
  expect sorting.step(edit numbers[..0], 100) fails TooFewRecords { given: 0, needed: 300 }
  expect sorting.progress() == 100
  expect sorting.step(edit numbers, 100) and numbers.is_sorted()
}
