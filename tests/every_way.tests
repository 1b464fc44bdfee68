// Tests a few exact answers that one call, steps and a finish all have to give.

import ../blocksort { Sorting }

type Way = in_one_call | in_steps | by_a_finish

// Returns the keys' serials, in the order of the keys.
fn sorted_serials<K: Ordered + Plain>(keys: [K], way: Way) -> List<Int> {
  var serials = List.filled_by(keys.size, serial => serial), sorting = Sorting()
  match way {
    :in_one_call => blocksort.sort_by(edit serials, serial => keys[serial])
    :in_steps => {
      while not sorting.step_by(edit serials, 100, serial => keys[serial]) {}
    }
    :by_a_finish => sorting.finish_by(edit serials, serial => keys[serial])
  }

  serials
}

test "sorting a slice leaves the records around it alone" {
  var numbers = [9, 5, 3, 4, 0], sorting = Sorting()
  match each(Way.all) {
    :in_one_call => blocksort.sort(edit numbers[1..=3])
    :in_steps => {
      while not sorting.step(edit numbers[1..=3], 100) {}
    }
    :by_a_finish => sorting.finish(edit numbers[1..=3])
  }

  expect numbers == [9, 3, 4, 5, 0]
}

test "pairs that hold a NaN go last, and pairs that differ in a zero's sign tie" {
  nan = 0.0 / 0.0
  keys = [(2, nan), (3, 0.0), (1, nan), (3, -0.0), (2, F64.infinity())]
  expect sorted_serials(keys, each(Way.all)) == [4, 1, 3, 0, 2]
}

test "the greatest and least Ints sort stably as keys" {
  keys = [Int.max_value(), 0, Int.min_value(), -1, Int.max_value(), Int.min_value()]
  expect sorted_serials(keys, each(Way.all)) == [2, 5, 3, 1, 0, 4]
}
