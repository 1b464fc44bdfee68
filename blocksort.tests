import random
import ./src/buffered
import ./src/short
import ./src/stable { sort_after_runs, sort_in_runs }

// The serial number tells apart records with equal keys.
data Record { key: Int, serial: Int }

fn numbered(keys: [Int]) -> List<Record> {
  List.filled_by(keys.size, serial => Record { key: keys[serial], serial })
}

// The plain version: an ordinary merge sort, which uses all the memory that it likes.
fn plain_sort(records: [Record]) -> List<Record> {
  if records.size < 2 { return records.list() }
  left = plain_sort(records[..records.size / 2])
  right = plain_sort(records[records.size / 2..])
  var merged = List<Record>(), i = 0, j = 0
  while i < left.size and j < right.size {
    if right[j].key < left[i].key {
      merged.push(right[j])
      j += 1
    } else {
      merged.push(left[i])
      i += 1
    }
  }

  merged + left[i..] + right[j..]
}

// With runs this short, a few hundred records are enough to borrow keys and merge blocks.
const small_run = 16

fn sorts_like_plain(keys: [Int]) -> Bool {
  var records = numbered(keys), in_small_runs = numbered(keys)
  expected = plain_sort(records)
  sort_with(edit records, (a, b) => a.key < b.key)
  sort_in_runs(edit in_small_runs, small_run, (a, b) => a.key < b.key)
  records == expected and in_small_runs == expected
}

fn random_keys(size: Int, key_count: Int, seed: Int) -> List<Int> {
  var rng = random.new(seed)
  List.filled_by(size, _ => rng.below(key_count))
}

test "generated keys sort as they do in the plain version" (keys: List<Int>) {
  expect sorts_like_plain(keys)
}

test "every small size sorts, with one key, a few or many" {
  key_count = each(1, 2, 3, 5, 12, 1000)
  for size in 0..200 { expect sorts_like_plain(random_keys(size, key_count, size)) }
}

test "a comparison that answers at random loses no record" (size: u8, seed: Int) {
  var rng = random.new(seed), serials = List.filled_by(4 * Int(size), serial => serial)
  original = copy serials
  sort_with(edit serials, (_, _) => rng.chance(0.5))
  expect serials.sorted() == original

  sort_in_runs(edit serials, small_run, (_, _) => rng.chance(0.5))
  expect serials.sorted() == original
}

test "sort agrees with std's sort" (numbers: List<Int>) {
  var records = copy numbers
  sort(edit records)
  expect records == numbers.sorted()
}

test "sort_by takes a key that borrows from its record" {
  var stock: List<(Text, Int)> = [("nut", 1), ("bolt", 2), ("nut", 3), ("axle", 4), ("bolt", 5)]
  sort_by(edit stock, line => line.0[..])
  expect stock.map(line => line.1) == [4, 2, 5, 1, 3]
}

test "keys with a NaN go last, in their original order, as they do in std's sort" {
  weights = [2.0, 0.0 / 0.0, -0.0, 0.0, -1.5, F64.infinity()]
  var records = numbered(random_keys(200, 36, 1))
  expected = records.sorted_by(record => (weights[record.key / 6], weights[record.key % 6]))
  sort_by(edit records, record => (weights[record.key / 6], weights[record.key % 6]))
  expect records == expected
}

// Ints that tie are identical, so they can't show whether `sort` is stable. These floats can.
const signed_floats = [0.0, -0.0, 1.5, F64.from_bits(0x7ff8 << 48), F64.from_bits(0x7ff9 << 48)]

test "sort keeps the order of floats that tie, and puts NaNs last" {
  set_time_limit(120s)
  size = each(5, 30, 200, 3 * short.max_run + 1500)
  var floats = random_keys(size, signed_floats.size, 1).map(key => signed_floats[key])
  expected = floats.filter(x => x == 0.0) + floats.filter(x => x > 0.0) + floats.filter(F64.is_nan)
  sort(edit floats)
  expect floats.map(F64.bits) == expected.map(F64.bits)
}

test "a comparison sorts stably if it's valid on the records at hand, and has side effects" {
  set_time_limit(120s)
  size = each(30, 200, 3 * short.max_run + 1500)
  var records = numbered(random_keys(size, each(12, 700), 1)), calls = 0
  expected = plain_sort(records)

  // This would be invalid if any key were negative, since the root of that is a NaN.
  sort_with(edit records, (a, b) => {
    calls += 1
    F64(a.key).sqrt() < F64(b.key).sqrt()
  })

  expect records == expected
  expect calls >= size - 1
}

test "records that own memory sort stably at a size that borrows keys" {
  set_time_limit(120s)
  keys = random_keys(3 * short.max_run + 1500, each(12, 100_000), 1)
  var lines = numbered(keys).map(record => ("item {record.key}", "scan {record.serial}"))
  expected = lines.sorted_by(line => line.0[..])
  sort_by(edit lines, line => line.0[..])
  expect lines == expected
}

unique type Voucher { number: Int }

test "records that can't be copied can still be sorted" {
  var vouchers = List.filled_by(100, index => Voucher { number: 99 - index })
  sort_by(edit vouchers, voucher => voucher.number)
  for index, voucher in vouchers { expect voucher.number == index }
}

type Shape = shuffled | descending | sawtooth | organ_pipe | nearly_sorted | late_keys | one_common

fn shaped_keys(shape: Shape, size: Int, key_count: Int, seed: Int) -> List<Int> {
  var rng = random.new(seed)
  List.filled_by(size, at => match shape {
    :shuffled => rng.below(key_count)
    :descending => (size - 1 - at) * key_count / size
    :sawtooth => at % key_count
    :organ_pipe => 2 * min(at, size - 1 - at) * key_count / size
    :nearly_sorted => if rng.chance(0.02) { rng.below(key_count) } else { at * key_count / size }
    :late_keys => max(at - (size - key_count), 0) * 7919 % key_count
    :one_common => if rng.chance(0.9) { key_count / 2 } else { rng.below(key_count) }
  })
}

test "every count of keys sorts, from one to more than are borrowed" {
  shape = each(Shape.all)
  size = 1500
  wanted = buffered.keys_needed(size, buffered.ideal_block_size(size, small_run))
  for key_count in 1..wanted + 5 {
    expect sorts_like_plain(shaped_keys(shape, size, key_count, key_count))
  }
}

test "generated sizes and shapes sort" (shape: Shape, seed: Int) {
  var rng = random.new(seed)
  size = rng.between(1, 5000)
  key_count = rng.between(1, 1 << rng.between(1, 13))
  expect sorts_like_plain(shaped_keys(shape, size, key_count, seed))
}

test "each shape sorts at a size that borrows keys with runs of the usual length" {
  set_time_limit(120s)
  shape = each(Shape.all)
  expect sorts_like_plain(shaped_keys(shape, 3 * short.max_run + 1500, each(12, 700, 100_000), 1))
}

test "no shape takes more than 2 n log2 n comparisons" {
  shape = each(Shape.all)
  key_count = each(1, 3, 20, 150, 400, 1 << 14)
  var records = shaped_keys(shape, 1 << 14, key_count, 1), comparisons = 0
  sort_with(edit records, (a, b) => {
    comparisons += 1
    a < b
  })

  expect records.is_sorted()
  expect comparisons <= 2 * records.size * 14
}

// The first three are wrong all the time. The others are nearly always right, so the sort borrows
// keys and takes its usual paths, and only then is misled.
type Mistake =
  | or_equal
  | always
  | rock_paper_scissors
  | rare_slips
  | rare_bad_pairs
  | one_key_ties_with_all
  | turns_round

// `calls` is how many comparisons came before this one, and the rare mistakes come once in
// `rarity`.
fn Mistake.compare(self, a: Record, b: Record, calls: Int, rarity: Int) -> Bool {
  is_less = a.key < b.key
  match self {
    :or_equal => a.key <= b.key
    :always => true
    :rock_paper_scissors => (a.key + 1) % 3 == b.key % 3
    :rare_slips => is_less != (calls % rarity == rarity - 1)
    :rare_bad_pairs => is_less != ((a.serial * 7919 + b.serial * 104_729) % rarity == 0)
    :one_key_ties_with_all => is_less and a.key % rarity != 1 and b.key % rarity != 1
    :turns_round => if calls < 50 * rarity { is_less } else { b.key < a.key }
  }
}

fn keeps_every_record(keys: [Int], run_size: Int, mistake: Mistake, rarity: Int) -> Bool {
  var records = numbered(keys), calls = 0
  sort_in_runs(edit records, run_size, (a, b) => {
    calls += 1
    mistake.compare(a, b, calls - 1, rarity)
  })

  records.sort_by_int(record => record.serial)
  records == numbered(keys)
}

test "a comparison that isn't a valid order loses no record" {
  keys = random_keys(each(2, 50, 3000), each(1, 3, 1000), 1)
  expect keeps_every_record(keys, each(small_run, short.max_run), each(Mistake.all), 101)
}

test "an invalid order loses no record at a size that borrows keys with the usual runs" {
  set_time_limit(120s)
  keys = random_keys(3 * short.max_run + 1500, each(12, 700, 100_000), 1)
  expect keeps_every_record(keys, short.max_run, each(Mistake.all), 4001)
}

test "generated mistakes lose no record" (shape: Shape, mistake: Mistake, seed: Int) {
  var rng = random.new(seed)
  keys = shaped_keys(shape, rng.between(1, 3000), rng.between(1, 1 << rng.between(1, 12)), seed)
  expect keeps_every_record(keys, small_run, mistake, rng.between(2, 2 << rng.between(1, 12)))
}

test "one wrong answer loses no record, whenever it comes" {
  set_time_limit(120s)
  original = numbered(random_keys(300, each(30, 1000), 1))
  for wrong in 0..4000 by 3 {
    var records = copy original, calls = 0
    sort_in_runs(edit records, small_run, (a, b) => {
      calls += 1
      (a.key < b.key) != (calls == wrong)
    })

    expect records.sorted_by(record => record.serial) == original
  }
}

test "keys that descend, apart from one tie or one rise, sort stably" {
  step = each(0, 1)
  for size in 2..40 {
    for flaw in 1..size {
      expect sorts_like_plain(List.filled_by(size, at => if at == flaw {
        1 - at + step
      } else {
        -at
      }))
    }
  }
}

test "a sorted start of any length is merged with the rest" {
  keys = random_keys(120, each(3, 1000), 1)
  for count in 0..=keys.size {
    expect sorts_like_plain(keys[..count].sorted() + keys[count..])
  }
}

// Takes one step, and checks its allowance and its progress. The records' serials have to differ.
fn checked_step(
  edit sorting: Sorting,
  edit records: [Record],
  allowance: Allowance,
  before: fn(Record, Record) -> Bool,
  has_new: Bool = false,
) -> Bool {
  (was, progress) = (records.list(), sorting.progress())
  var comparisons = 0
  is_finished = sorting.step_with(edit records, allowance, (a, b) => {
    comparisons += 1
    before(a, b)
  })

  var departed = List<Record>(), arrived = List<Record>()
  for at, record in records {
    if record != was[at] {
      departed.push(was[at])
      arrived.push(record)
    }
  }

  expect comparisons <= allowance and arrived.size <= allowance
  expect arrived.sorted_by(record => record.serial) == departed.sorted_by(record => record.serial)
  expect 0 <= sorting.progress() <= 100 and (sorting.progress() == 100) == is_finished
  expect has_new or sorting.progress() >= progress
  is_finished
}

fn by_key(a: Record, b: Record) -> Bool { a.key < b.key }

// Steps until the sort has finished, with each of the allowances in turn.
fn finish(
  edit sorting: Sorting,
  edit records: [Record],
  allowances: [Allowance],
  before: fn(Record, Record) -> Bool,
) {
  var turn = 0
  while not checked_step(edit sorting, edit records, allowances[turn % allowances.size], before) {
    turn += 1
  }
}

// Low allowances are the likeliest to be overdrawn, so they come up most.
fn random_allowance(edit rng: random.Rng) -> Allowance { 100 + rng.below(1 << rng.below(14)) }

test "three scans sort in steps, and a further step compares nothing" {
  var scans: List<(Int, Int)> = [(7, 10), (3, 1), (7, 4)], sorting = Sorting(), readings = 0
  expect sorting.progress() == 0
  while not sorting.step_by(edit scans, 100, scan => scan.0) {}
  expect scans.map(scan => scan.1) == [1, 10, 4] and sorting.progress() == 100

  is_finished = sorting.step_by(edit scans, 100, scan => {
    readings += 1
    scan.0
  })

  expect is_finished and readings == 0 and scans.map(scan => scan.1) == [1, 10, 4]
}

test "with no records, the first step finishes" {
  var numbers = List<Int>(), sorting = Sorting()
  expect sorting.progress() == 0
  expect sorting.step(edit numbers, 100) and sorting.progress() == 100
}

test "plain numbers sort in steps, with the least allowance or the greatest" {
  var numbers = [5, 3, 9, 3], sorting = Sorting()
  while not sorting.step(edit numbers, each(100, Int.max_value())) {}
  expect numbers == [3, 3, 5, 9]
}

expect Allowance.of(99) is none

test "steps put NaNs last, and keep the order of floats that tie" {
  weights = [0.0 / 0.0, 0.0, -0.0, 0.0 / 0.0, -1.0]
  var serials = [0, 1, 2, 3, 4], by_weight = Sorting()
  while not by_weight.step_by(edit serials, 100, serial => weights[serial]) {}
  expect serials == [4, 1, 2, 0, 3]

  var floats = random_keys(500, signed_floats.size, 1).map(key => signed_floats[key])
  var ascending = Sorting()
  expected = floats.filter(x => x == 0.0) + floats.filter(x => x > 0.0) + floats.filter(F64.is_nan)
  while not ascending.step(edit floats, 100) {}
  expect floats.map(F64.bits) == expected.map(F64.bits)
}

fn ten_thousand_scans() -> List<Record> { numbered(List.filled_by(10_000, at => 7 * at % 10)) }

test "10,000 scans sort in steps by a comparison, with one allowance or several" {
  set_time_limit(120s)
  var scans = ten_thousand_scans(), sorting = Sorting()
  allowances: List<Allowance> = if each(false, true) { [100, 5000, 137] } else { [100] }
  finish(edit sorting, edit scans, allowances, by_key)
  expect [0, 1, 2, 1000, 9999].map(at => scans[at].serial) == [0, 10, 20, 3, 9997]
  expect scans == plain_sort(ten_thousand_scans())
}

test "a step by a key reads it twice for each comparison at most" {
  var scans = ten_thousand_scans(), sorting = Sorting(), is_finished = false
  while not is_finished {
    var readings = 0
    is_finished = sorting.step_by(edit scans, 100, scan => {
      readings += 1
      scan.key
    })

    expect readings <= 200
  }

  expect scans == plain_sort(ten_thousand_scans())
}

test "every small size sorts in steps" {
  key_count = each(1, 2, 5, 1000)
  for size in 0..260 {
    var records = numbered(random_keys(size, key_count, size)), sorting = Sorting()
    expected = plain_sort(records)
    finish(edit sorting, edit records, [100], by_key)
    expect records == expected
  }
}

test "generated shapes sort in steps of generated allowances" (shape: Shape, seed: Int) {
  var rng = random.new(seed), sorting = Sorting()
  size = rng.between(1, 1 << rng.between(1, 11))
  var records = numbered(shaped_keys(shape, size, rng.between(1, 1 << rng.between(1, 12)), seed))
  expected = plain_sort(records)
  finish(edit sorting, edit records, List.filled_by(7, _ => random_allowance(edit rng)), by_key)
  expect records == expected
}

test "steps finish if the comparison always answers yes, or answers at random" {
  set_time_limit(120s)
  var scans = ten_thousand_scans(), sorting = Sorting(), rng = random.new(1)
  is_random = each(false, true)
  finish(edit sorting, edit scans, [100], (_, _) => not is_random or rng.chance(0.5))
  expect scans.sorted_by(scan => scan.serial) == ten_thousand_scans()
}

test "steps finish despite generated mistakes" (shape: Shape, mistake: Mistake, seed: Int) {
  var rng = random.new(seed), sorting = Sorting(), calls = 0
  var records = numbered(shaped_keys(shape, rng.between(1, 1 << rng.between(1, 11)), 300, seed))
  rarity = rng.between(2, 200)
  finish(edit sorting, edit records, List.filled_by(7, _ => random_allowance(edit rng)), (a, b) => {
    calls += 1
    mistake.compare(a, b, calls - 1, rarity)
  })
}

test "steps finish if the keys and the order change between them" {
  var records = numbered(random_keys(1000, 50, 1)), sorting = Sorting(), rng = random.new(1)
  while not checked_step(edit sorting, edit records, 100, by_key) {
    records[rng.below(1000)].key = rng.below(50)
    records.swap(rng.below(1000), rng.below(1000))
  }

  expect records.map(record => record.serial).sorted() == List.filled_by(1000, serial => serial)
}

test "two sorts can take turns, while other parts of their records change" {
  keys = random_keys(600, 20, 1)
  var lines = numbered(keys).map(record => ("item {record.key}", record.serial, 0))
  var vouchers = List.filled_by(900, index => Voucher { number: 899 - index })
  var by_name = Sorting(), by_number = Sorting(), turns = 0, is_finished = false
  expected = lines.sorted_by(line => line.0[..])
  while not is_finished {
    has_lines = by_name.step_by(edit lines, 100, line => line.0[..])
    is_finished = by_number.step_by(edit vouchers, 100, voucher => voucher.number) and has_lines
    for edit line in lines { line.2 += 1 }
    turns += 1
  }

  expect lines == expected.map(line => (line.0, line.1, turns))
  for index, voucher in vouchers { expect voucher.number == index }
}

test "scans that are added during the sort, and after it, are taken in" {
  set_time_limit(120s)
  var scans = ten_thousand_scans(), sorting = Sorting()
  for _ in 0..3 {
    expect not checked_step(edit sorting, edit scans, 100, by_key)
  }

  scans.push(Record { key: 0, serial: 10_000 })
  _ = checked_step(edit sorting, edit scans, 100, by_key, has_new: true)
  finish(edit sorting, edit scans, [100], by_key)
  scans.push(Record { key: 9, serial: 10_001 })
  scans.push(Record { key: 0, serial: 10_002 })
  _ = checked_step(edit sorting, edit scans, 100, by_key, has_new: true)
  finish(edit sorting, edit scans, [100], by_key)
  expect scans[999..=1002].map(scan => scan.serial) == [9990, 10_000, 10_002, 3]
  expect scans.last_items(2).map(scan => scan.serial) == [9997, 10_001]
}

test "whenever a step finishes, all that has come is sorted" (shape: Shape, seed: Int) {
  var rng = random.new(seed), sorting = Sorting(), records = List<Record>()
  size = rng.between(1, 1 << rng.between(1, 10))
  all = numbered(shaped_keys(shape, size, rng.between(1, 1 << rng.between(1, 10)), seed))
  loop {
    earlier = records.size
    if rng.chance(0.3) {
      records.extend(all[records.size..].first_items(rng.below(2 << rng.below(9))))
    }

    allowance = random_allowance(edit rng)
    if checked_step(edit sorting, edit records, allowance, by_key, records.size > earlier) {
      expect records == plain_sort(all[..records.size])
      if records.size == size { break }
    }
  }
}

test "a step that's given too few scans is refused, and the sort carries on" {
  set_time_limit(120s)
  var scans = ten_thousand_scans(), sorting = Sorting()
  for _ in 0..3 {
    expect not checked_step(edit sorting, edit scans, 100, by_key)
  }

  (scans_before, sorting_before) = (copy scans, copy sorting)
  expect sorting.step_by(edit scans[..9999], 100, scan => scan.key) fails TooFewRecords {
    given: 9999,
    needed: 10_000,
  }

  expect scans == scans_before and sorting == sorting_before
  expect sorting.progress() == sorting_before.progress()

  finish(edit sorting, edit scans, [100], by_key)
  expect scans == plain_sort(ten_thousand_scans())
}

test "too few records are refused while new ones wait, and after the sort has finished" {
  var numbers = random_keys(300, 1000, 1), sorting = Sorting()
  expect not sorting.step(edit numbers[..200], 100) and not sorting.step(edit numbers, 100)
  expect sorting.step(edit numbers[..299], 100) fails TooFewRecords { given: 299, needed: 300 }
  while not sorting.step(edit numbers, 100) {}
  expect sorting.step(edit numbers[..0], 100) fails TooFewRecords { given: 0, needed: 300 }
  expect sorting.progress() == 100
  expect sorting.step(edit numbers, 100) and numbers.is_sorted()
}

test "the progress keeps within 20 points of the share of the steps that have been taken" {
  set_time_limit(120s)
  var numbers = random_keys(each(5000, 16_385, 30_000), each(12, 100_000), 1), sorting = Sorting()
  allowance: Allowance = each(100, 1000)
  var readings = List<Int>()
  while not sorting.step(edit numbers, allowance) { readings.push(sorting.progress()) }
  for turn, progress in readings { expect (progress - 100 * turn / readings.size).abs() <= 20 }
}

test "the progress also keeps within 20 points of that share while records wait" {
  set_time_limit(120s)
  var numbers = random_keys(10_000, 100_000, 1), sorting = Sorting(), readings = List<Int>()
  _ = sorting.step(edit numbers[..each(100, 1000, 5000, 9999)], 100)
  while not sorting.step(edit numbers, 100) { readings.push(sorting.progress()) }
  for turn, progress in readings { expect (progress - 100 * turn / readings.size).abs() <= 20 }
}

test "a new record sets the progress back only a little" {
  var numbers = random_keys(5000, 1000, 1), sorting = Sorting()
  while sorting.progress() < 60 { _ = sorting.step(edit numbers, 100) }
  numbers.push(7)
  _ = sorting.step(edit numbers, 100)
  expect sorting.progress() >= 40
}

test "three scans are finished before any step, and then nothing is compared" {
  var scans: List<(Int, Int)> = [(7, 10), (3, 1), (5, 4)], sorting = Sorting(), readings = 0
  sorting.finish_by(edit scans, scan => scan.0)
  expect scans.map(scan => scan.1) == [1, 4, 10] and sorting.progress() == 100

  finished = copy sorting
  is_finished = sorting.step_by(edit scans, 100, scan => {
    readings += 1
    scan.0
  })

  sorting.finish_by(edit scans, scan => {
    readings += 1
    scan.0
  })

  expect is_finished and readings == 0 and sorting == finished
  expect scans.map(scan => scan.1) == [1, 4, 10]
  expect sorting.step_by(edit scans[..2], 100, scan => scan.0) fails TooFewRecords {
    given: 2,
    needed: 3,
  }
}

test "with no records, a finish leaves the progress at 100" {
  var numbers = List<Int>(), sorting = Sorting()
  sorting.finish(edit numbers)
  expect sorting.progress() == 100
}

test "plain numbers are finished in ascending order, and a NaN goes last" {
  var numbers = [5, 3, 9, 1], ascending = Sorting()
  ascending.finish(edit numbers)
  expect numbers == [1, 3, 5, 9]

  weights = [2.5, 0.0 / 0.0, -1.0]
  var serials = [0, 1, 2], by_weight = Sorting()
  by_weight.finish_by(edit serials, serial => weights[serial])
  expect serials == [2, 0, 1]
}

test "a finish keeps the order of floats that tie, and puts NaNs last" {
  var floats = random_keys(500, signed_floats.size, 1).map(key => signed_floats[key])
  var sorting = Sorting()
  expected = floats.filter(x => x == 0.0) + floats.filter(x => x > 0.0) + floats.filter(F64.is_nan)
  for _ in 0..each(0..60) { _ = sorting.step(edit floats, 100) }
  sorting.finish(edit floats)
  expect floats.map(F64.bits) == expected.map(F64.bits)
}

fn distinct_scans() -> List<Record> { numbered(List.filled_by(10_000, at => 7919 * at % 10_007)) }

// Returns a sort that has taken this many steps, each with an allowance of 100.
fn begun(edit records: [Record], step_count: Int) -> Sorting {
  var sorting = Sorting()
  for _ in 0..step_count { _ = sorting.step_by(edit records, 100, record => record.key) }
  sorting
}

test "10,000 scans are finished part of the way, by a key or a comparison" {
  set_time_limit(120s)
  var scans = distinct_scans(), sorting = begun(edit scans, each(1, 50, 500))
  if each(false, true) {
    sorting.finish_with(edit scans, by_key)
  } else {
    sorting.finish_by(edit scans, scan => scan.key)
  }

  expect [0, 1, 2, 3, 9999].map(at => scans[at].serial) == [0, 8967, 7927, 6887, 1040]
  expect scans == plain_sort(distinct_scans()) and sorting.progress() == 100
}

test "scans that are added just before a finish, and after it, are taken in" {
  set_time_limit(120s)
  var scans = distinct_scans(), sorting = begun(edit scans, 500)
  scans.push(Record { key: 20_000, serial: 10_000 })
  sorting.finish_by(edit scans, scan => scan.key)
  scans.push(Record { key: -1, serial: 10_001 })
  while not sorting.step_by(edit scans, 100, scan => scan.key) {}
  expect scans[..3].map(scan => scan.serial) == [10_001, 0, 8967]
  expect scans.last_items(2).map(scan => scan.serial) == [1040, 10_000]
}

test "a finish that's given too few scans is refused, and the sort carries on" {
  set_time_limit(120s)
  var scans = distinct_scans(), sorting = begun(edit scans, 500)
  (scans_before, sorting_before) = (copy scans, copy sorting)
  expect sorting.finish_by(edit scans[..9999], scan => scan.key) fails TooFewRecords {
    given: 9999,
    needed: 10_000,
  }

  expect scans == scans_before and sorting == sorting_before
  expect sorting.progress() == sorting_before.progress()

  sorting.finish_by(edit scans, scan => scan.key)
  expect scans == plain_sort(distinct_scans())
  expect sorting.finish_by(edit scans[..9999], scan => scan.key) fails TooFewRecords { .. }
  expect sorting.progress() == 100
}

// Many of these steps stop in the middle of a rotation, when ties are out of order.
test "a finish after any number of steps keeps ties in order" {
  set_time_limit(120s)
  all = numbered(random_keys(1000, each(2, 12, 300), 1))
  expected = plain_sort(all)
  var stepped = copy all[..each(700, 1000)], sorting = Sorting(), is_finished = false
  while not is_finished {
    is_finished = sorting.step_with(edit stepped, 100, by_key)
    var records = stepped + all[stepped.size..], docked = copy sorting
    docked.finish_with(edit records, by_key)
    expect records == expected and docked.progress() == 100
  }
}

test "scans that were finished before a restart keep their ties in a new sort" {
  set_time_limit(120s)
  var scans = numbered(List.filled_by(10_000, at => 7919 * at % 50)), sorting = Sorting()
  for _ in 0..5 { _ = sorting.step_by(edit scans, 1000, scan => scan.key) }
  sorting.finish_by(edit scans, scan => scan.key)

  var restored = copy scans, restarted = Sorting()
  restored.push(Record { key: 25, serial: 10_000 })
  restarted.finish_by(edit restored, scan => scan.key)
  expect restored[5009..=5011].map(scan => scan.serial) == [475, 525, 575]
  expect restored[5199..=5200].map(scan => scan.serial) == [9975, 10_000]
}

test "a refilled memory is sorted by a new sort" {
  var numbers = [3, 1, 2], sorting = Sorting()
  sorting.finish(edit numbers)
  expect numbers == [1, 2, 3]

  numbers = [9, 8, 7]
  sorting = Sorting()
  expect sorting.progress() == 0
  sorting.finish(edit numbers)
  expect numbers == [7, 8, 9] and sorting.progress() == 100
}

test "steps, finishes and new records can come in any order" (shape: Shape, seed: Int) {
  var rng = random.new(seed), sorting = Sorting(), records = List<Record>()
  size = rng.between(1, 1 << rng.between(1, 10))
  all = numbered(shaped_keys(shape, size, rng.between(1, 1 << rng.between(1, 10)), seed))
  loop {
    earlier = records.size
    if rng.chance(0.3) {
      records.extend(all[records.size..].first_items(rng.below(2 << rng.below(9))))
    }

    if rng.chance(0.1) {
      sorting.finish_with(edit records, by_key)
    } else if not checked_step(edit sorting, edit records, 100, by_key, records.size > earlier) {
      continue
    }

    expect records == plain_sort(all[..records.size]) and sorting.progress() == 100
    if records.size == size { break }
  }
}

test "a finish loses no record despite generated mistakes" (mistake: Mistake, seed: Int) {
  var rng = random.new(seed), calls = 0
  all = numbered(random_keys(rng.between(1, 1 << rng.between(1, 11)), 300, seed))
  var records = copy all, sorting = begun(edit records, rng.below(1 + all.size / 5))
  rarity = rng.between(2, 200)
  sorting.finish_with(edit records, (a, b) => {
    calls += 1
    mistake.compare(a, b, calls - 1, rarity)
  })

  expect records.sorted_by(record => record.serial) == all and sorting.progress() == 100
}

test "after a finish, a new record sets the progress back as far as it would after steps" {
  var stepped = numbered(random_keys(3000, 1000, 1)), docked = copy stepped
  var by_steps = Sorting(), at_once = Sorting()
  while not by_steps.step_with(edit stepped, 1000, by_key) {}
  at_once.finish_with(edit docked, by_key)

  stepped.push(Record { key: 7, serial: 3000 })
  docked.push(Record { key: 7, serial: 3000 })
  expect not by_steps.step_with(edit stepped, 100, by_key)
  expect not at_once.step_with(edit docked, 100, by_key)
  expect at_once.progress() == by_steps.progress() and at_once.progress() >= 70
}

// A finish has this work left. With short runs, these sizes reach both of its ways to merge.
test "records that start with a few sorted runs sort stably" (shape: Shape, seed: Int) {
  var rng = random.new(seed), count = 0
  size = rng.between(1, 2500)
  var records = numbered(shaped_keys(shape, size, rng.between(1, 1 << rng.between(1, 14)), seed))
  expected = plain_sort(records)
  for _ in 0..rng.below(4) {
    end = rng.between(count, size)
    records[count..end].sort_by_int(record => record.key)
    count = end
  }

  sort_after_runs(edit records, count, small_run, by_key)
  expect records == expected
}
