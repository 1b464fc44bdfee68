// Tests finishing a sort in steps at once, by valid orders.

import random
import ../blocksort { Allowance, Sorting, TooFewRecords }
import ../src/stable { sort_after_runs }
import ../test/lib/records { Record, numbered }
import ./helpers {
  Shape, begun, by_key, checked_step, floats_that_tie, plain_sort, random_allowance, random_keys,
  shaped_keys, small_run, sorted_bits,
}

fn distinct_scans() -> List<Record> { numbered(List.filled_by(10_000, at => 7919 * at % 10_007)) }

fn scans_of_fifty_items(count: Size) -> List<Record> {
  numbered(List.filled_by(count, at => 7919 * at % 50))
}

test "three scans are finished before any step, and then nothing is compared" {
  var scans: List<(Int, Int)> = [(7, 10), (3, 1), (5, 4)], sorting = Sorting(), readings = 0
  sorting.finish_by(edit scans, scan => scan.0)
  expect scans.map(scan => scan.1) == [1, 4, 10] and sorting.progress() == 100

  finished = copy sorting
  is_finished = sorting.step_by(edit scans, 100, scan => {
    readings += 1
    scan.0
  })

  sorting.finish_by(edit scans, scan => {
    readings += 1
    scan.0
  })

  expect is_finished and readings == 0 and sorting == finished
  expect scans.map(scan => scan.1) == [1, 4, 10]
  expect sorting.step_by(edit scans[..2], 100, scan => scan.0) fails TooFewRecords {
    given: 2,
    needed: 3,
  }
}

test "with no records, a finish leaves the progress at 100" {
  var numbers = List<Int>(), sorting = Sorting()
  sorting.finish(edit numbers)
  expect sorting.progress() == 100
}

test "plain numbers are finished in ascending order, and a NaN goes last" {
  var numbers = [5, 3, 9, 1], ascending = Sorting()
  ascending.finish(edit numbers)
  expect numbers == [1, 3, 5, 9]

  weights = [2.5, 0.0 / 0.0, -1.0]
  var serials = [0, 1, 2], by_weight = Sorting()
  by_weight.finish_by(edit serials, serial => weights[serial])
  expect serials == [2, 0, 1]
}

test "a finish keeps the order of floats that tie, and puts NaNs last" {
  var floats = floats_that_tie(500)
  var sorting = Sorting()
  expected = sorted_bits(floats)
  for _ in 0..each(0..60) { _ = sorting.step(edit floats, 100) }
  sorting.finish(edit floats)
  expect floats.map(F64.bits) == expected
}

test "10,000 scans are finished part of the way, by a key or a comparison" {
  set_time_limit(120s)
  var scans = distinct_scans(), sorting = begun(edit scans, each(1, 50, 500))
  if each(false, true) {
    sorting.finish_with(edit scans, by_key)
  } else {
    sorting.finish_by(edit scans, scan => scan.key)
  }

  expect [0, 1, 2, 3, 9999].map(at => scans[at].serial) == [0, 8967, 7927, 6887, 1040]
  expect scans == plain_sort(distinct_scans()) and sorting.progress() == 100
}

test "20,000 scans are finished part of the way in descending order, as one call sorts them" {
  set_time_limit(120s)
  var scans = scans_of_fifty_items(20_000), in_one_call = copy scans, sorting = Sorting()
  for _ in 0..37 {
    _ = sorting.step_with(edit scans, 1000, (a, b) => a.key > b.key)
  }

  sorting.finish_with(edit scans, (a, b) => a.key > b.key)
  expect [0, 1, 399, 400, 19_999].map(at => scans[at].serial) == [21, 71, 19_971, 42, 19_950]

  blocksort.sort_with(edit in_one_call, (a, b) => a.key > b.key)
  expect in_one_call == scans
}

test "scans that are added just before a finish, and after it, are taken in" {
  set_time_limit(120s)
  var scans = distinct_scans(), sorting = begun(edit scans, 500)
  scans.push(Record { key: 20_000, serial: 10_000 })
  sorting.finish_by(edit scans, scan => scan.key)
  scans.push(Record { key: -1, serial: 10_001 })
  while not sorting.step_by(edit scans, 100, scan => scan.key) {}
  expect scans[..3].map(scan => scan.serial) == [10_001, 0, 8967]
  expect scans.last_items(2).map(scan => scan.serial) == [1040, 10_000]
}

test "a finish that's given too few scans is refused, and the sort carries on" {
  set_time_limit(120s)
  var scans = distinct_scans(), sorting = begun(edit scans, 500)
  (scans_before, sorting_before) = (copy scans, copy sorting)
  expect sorting.finish_by(edit scans[..9999], scan => scan.key) fails TooFewRecords {
    given: 9999,
    needed: 10_000,
  }

  expect scans == scans_before and sorting == sorting_before
  expect sorting.progress() == sorting_before.progress()

  sorting.finish_by(edit scans, scan => scan.key)
  expect scans == plain_sort(distinct_scans())
  expect sorting.finish_by(edit scans[..9999], scan => scan.key) fails TooFewRecords { .. }
  expect sorting.progress() == 100
}

// Many of these steps stop in the middle of a rotation, when ties are out of order.
test "a finish after any number of steps keeps ties in order" {
  set_time_limit(120s)
  all = numbered(random_keys(1000, each(2, 12, 300), 1))
  expected = plain_sort(all)
  var stepped = copy all[..each(700, 1000)], sorting = Sorting(), is_finished = false
  while not is_finished {
    is_finished = sorting.step_with(edit stepped, 100, by_key)
    var records = stepped + all[stepped.size..], docked = copy sorting
    docked.finish_with(edit records, by_key)
    expect records == expected and docked.progress() == 100
  }
}

test "scans that were finished before a restart keep their ties in a new sort" {
  set_time_limit(120s)
  var scans = scans_of_fifty_items(10_000), sorting = Sorting()
  for _ in 0..5 { _ = sorting.step_by(edit scans, 1000, scan => scan.key) }
  sorting.finish_by(edit scans, scan => scan.key)

  var restored = copy scans, restarted = Sorting()
  restored.push(Record { key: 25, serial: 10_000 })
  restarted.finish_by(edit restored, scan => scan.key)
  expect restored[5009..=5011].map(scan => scan.serial) == [475, 525, 575]
  expect restored[5199..=5200].map(scan => scan.serial) == [9975, 10_000]
}

test "a new sort by another key keeps the order that a finish left among its ties" {
  set_time_limit(120s)
  var scans = scans_of_fifty_items(20_000), by_item = Sorting(), by_serial = Sorting()
  by_item.finish_by(edit scans, scan => scan.key)
  while not by_serial.step_by(edit scans, 1000, scan => scan.serial % 3) {}
  expect [0, 1, 133, 134, 6667, 19_999].map(at => scans[at].serial)
    == [0, 150, 19_950, 129, 100, 19_871]
}

test "a refilled memory is sorted by a new sort" {
  var numbers = [3, 1, 2], sorting = Sorting()
  sorting.finish(edit numbers)
  expect numbers == [1, 2, 3]

  numbers = [9, 8, 7]
  sorting = Sorting()
  expect sorting.progress() == 0
  sorting.finish(edit numbers)
  expect numbers == [7, 8, 9] and sorting.progress() == 100
}

test "steps, finishes and new records can come in any order" (shape: Shape, seed: Int) {
  finish_chance = each(0.0, 0.1)
  does_allowance_vary = each(false, true)
  var rng = random.new(seed), sorting = Sorting(), records = List<Record>()
  size = rng.between(1, 1 << rng.between(1, 10))
  all = numbered(shaped_keys(shape, size, rng.between(1, 1 << rng.between(1, 10)), seed))
  loop {
    earlier = records.size
    if rng.chance(0.3) {
      records.extend(all[records.size..].first_items(rng.below(2 << rng.below(9))))
    }

    allowance: Allowance = if does_allowance_vary { random_allowance(edit rng) } else { 100 }
    has_new = records.size > earlier
    if rng.chance(finish_chance) {
      sorting.finish_with(edit records, by_key)
    } else if not checked_step(edit sorting, edit records, allowance, by_key, has_new) {
      continue
    }

    expect records == plain_sort(all[..records.size]) and sorting.progress() == 100
    if records.size == size { break }
  }
}

// A finish has this work left. With short runs, these sizes reach both of its ways to merge.
test "records that start with a few sorted runs sort stably" (shape: Shape, seed: Int) {
  var rng = random.new(seed), count = 0
  size = rng.between(1, 2500)
  var records = numbered(shaped_keys(shape, size, rng.between(1, 1 << rng.between(1, 14)), seed))
  expected = plain_sort(records)
  for _ in 0..rng.below(4) {
    end = rng.between(count, size)
    records[count..end].sort_by_int(record => record.key)
    count = end
  }

  sort_after_runs(edit records, count, small_run, by_key)
  expect records == expected
}
