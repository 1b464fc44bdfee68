// Tests that one call, steps and a finish all end and lose no record, even if the order is invalid.

import random
import ../blocksort { Sorting, sort_with }
import ../src/short
import ../src/stable { sort_in_runs }
import ../test/lib/mistakes { InvalidOrder, Mistake }
import ../test/lib/records { numbered }
import ./helpers {
  Shape, begun, by_key, checked_step, random_allowance, random_keys, shaped_keys, small_run,
  step_to_the_end, ten_thousand_scans,
}

fn keeps_every_record(keys: [Int], run_size: Int, mistake: Mistake, rarity: Int) -> Bool {
  var records = numbered(keys), order = InvalidOrder { mistake, rarity }
  sort_in_runs(edit records, run_size, (a, b) => order.compare(a, b))

  records.sort_by_int(record => record.serial)
  records == numbered(keys)
}

test "a comparison that answers at random loses no record" (size: u8, seed: Int) {
  var rng = random.new(seed), serials = List.filled_by(4 * Int(size), serial => serial)
  original = copy serials
  sort_with(edit serials, (_, _) => rng.chance(0.5))
  expect serials.sorted() == original

  sort_in_runs(edit serials, small_run, (_, _) => rng.chance(0.5))
  expect serials.sorted() == original
}

test "a comparison that isn't a valid order loses no record" {
  keys = random_keys(each(2, 50, 3000), each(1, 3, 1000), 1)
  expect keeps_every_record(keys, each(small_run, short.max_run), each(Mistake.all), 101)
}

test "an invalid order loses no record at a size that borrows keys with the usual runs" {
  set_time_limit(120s)
  keys = random_keys(3 * short.max_run + 1500, each(12, 700, 100_000), 1)
  expect keeps_every_record(keys, short.max_run, each(Mistake.all), 4001)
}

test "generated mistakes lose no record" (shape: Shape, mistake: Mistake, seed: Int) {
  var rng = random.new(seed)
  keys = shaped_keys(shape, rng.between(1, 3000), rng.between(1, 1 << rng.between(1, 12)), seed)
  expect keeps_every_record(keys, small_run, mistake, rng.between(2, 2 << rng.between(1, 12)))
}

test "one wrong answer loses no record, whenever it comes" {
  set_time_limit(120s)
  original = numbered(random_keys(300, each(30, 1000), 1))
  for wrong in 0..4000 by 3 {
    var records = copy original, calls = 0
    sort_in_runs(edit records, small_run, (a, b) => {
      calls += 1
      (a.key < b.key) != (calls == wrong)
    })

    expect records.sorted_by(record => record.serial) == original
  }
}

test "steps finish if the comparison always answers yes, or answers at random" {
  set_time_limit(120s)
  var scans = ten_thousand_scans(), sorting = Sorting(), rng = random.new(1)
  is_random = each(false, true)
  step_to_the_end(edit sorting, edit scans, [100], (_, _) => not is_random or rng.chance(0.5))
  expect scans.sorted_by(scan => scan.serial) == ten_thousand_scans()
}

test "steps finish despite generated mistakes" (shape: Shape, mistake: Mistake, seed: Int) {
  var rng = random.new(seed), sorting = Sorting()
  var records = numbered(shaped_keys(shape, rng.between(1, 1 << rng.between(1, 11)), 300, seed))
  var order = InvalidOrder { mistake, rarity: rng.between(2, 200) }
  allowances = List.filled_by(7, _ => random_allowance(edit rng))
  step_to_the_end(edit sorting, edit records, allowances, (a, b) => order.compare(a, b))
}

test "steps finish if the keys and the order change between them" {
  var records = numbered(random_keys(1000, 50, 1)), sorting = Sorting(), rng = random.new(1)
  while not checked_step(edit sorting, edit records, 100, by_key) {
    records[rng.below(1000)].key = rng.below(50)
    records.swap(rng.below(1000), rng.below(1000))
  }

  expect records.map(record => record.serial).sorted() == List.filled_by(1000, serial => serial)
}

test "a finish loses no record despite generated mistakes" (mistake: Mistake, seed: Int) {
  var rng = random.new(seed)
  all = numbered(random_keys(rng.between(1, 1 << rng.between(1, 11)), 300, seed))
  var records = copy all, sorting = begun(edit records, rng.below(1 + all.size / 5))
  var order = InvalidOrder { mistake, rarity: rng.between(2, 200) }
  sorting.finish_with(edit records, (a, b) => order.compare(a, b))

  expect records.sorted_by(record => record.serial) == all and sorting.progress() == 100
}
