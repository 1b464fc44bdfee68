// Tests how the progress follows the work. `checked_step` checks its other rules in the other
// files' tests, and test/long_progress.sh has the large sorts.

import ../blocksort { Allowance, Sorting }
import ../test/lib/records { Record, numbered }
import ./helpers { by_key, random_keys }

test "the progress keeps within 20 points of the share of the steps that have been taken" {
  set_time_limit(120s)
  var numbers = random_keys(each(5000, 16_385, 30_000), each(12, 100_000), 1), sorting = Sorting()
  allowance: Allowance = each(100, 1000)
  var readings = List<Int>()
  while not sorting.step(edit numbers, allowance) { readings.push(sorting.progress()) }
  for turn, progress in readings { expect (progress - 100 * turn / readings.size).abs() <= 20 }
}

test "the progress also keeps within 20 points of that share while records wait" {
  set_time_limit(120s)
  var numbers = random_keys(10_000, 100_000, 1), sorting = Sorting(), readings = List<Int>()
  _ = sorting.step(edit numbers[..each(100, 1000, 5000, 9999)], 100)
  while not sorting.step(edit numbers, 100) { readings.push(sorting.progress()) }
  for turn, progress in readings { expect (progress - 100 * turn / readings.size).abs() <= 20 }
}

test "a new record sets the progress back only a little" {
  var numbers = random_keys(5000, 1000, 1), sorting = Sorting()
  while sorting.progress() < 60 { _ = sorting.step(edit numbers, 100) }
  numbers.push(7)
  _ = sorting.step(edit numbers, 100)
  expect sorting.progress() >= 40
}

test "after a finish, a new record sets the progress back as far as it would after steps" {
  var stepped = numbered(random_keys(3000, 1000, 1)), docked = copy stepped
  var by_steps = Sorting(), at_once = Sorting()
  while not by_steps.step_with(edit stepped, 1000, by_key) {}
  at_once.finish_with(edit docked, by_key)

  stepped.push(Record { key: 7, serial: 3000 })
  docked.push(Record { key: 7, serial: 3000 })
  expect not by_steps.step_with(edit stepped, 100, by_key)
  expect not at_once.step_with(edit docked, 100, by_key)
  expect at_once.progress() == by_steps.progress() and at_once.progress() >= 70
}

test "the progress stays at 100 until a step finds the new records" {
  var numbers = List<Int>(), sorting = Sorting()
  sorting.finish(edit numbers)
  numbers.extend([2, 1])
  expect sorting.progress() == 100

  while not sorting.step(edit numbers, 100) {}
  expect numbers == [1, 2] and sorting.progress() == 100
}
