// What the tests in this folder share: records to sort, a plain sort to compare with, and ways to
// take steps.

import random
import ../blocksort { Allowance, Sorting }
import ../test/lib/records { Record, numbered }

pub fn by_key(a: Record, b: Record) -> Bool { a.key < b.key }

// The plain version: an ordinary merge sort, which uses all the memory that it likes.
pub fn plain_sort(records: [Record]) -> List<Record> {
  if records.size < 2 { return records.list() }
  left = plain_sort(records[..records.size / 2])
  right = plain_sort(records[records.size / 2..])
  var merged = List<Record>(), i = 0, j = 0
  while i < left.size and j < right.size {
    if right[j].key < left[i].key {
      merged.push(right[j])
      j += 1
    } else {
      merged.push(left[i])
      i += 1
    }
  }

  merged + left[i..] + right[j..]
}

// With runs this short, a few hundred records are enough to borrow keys and merge blocks.
pub const small_run = 16

pub fn random_keys(size: Int, key_count: Int, seed: Int) -> List<Int> {
  var rng = random.new(seed)
  List.filled_by(size, _ => rng.below(key_count))
}

pub type Shape =
  | shuffled
  | descending
  | sawtooth
  | organ_pipe
  | nearly_sorted
  | late_keys
  | one_common

pub fn shaped_keys(shape: Shape, size: Int, key_count: Int, seed: Int) -> List<Int> {
  var rng = random.new(seed)
  List.filled_by(size, at => match shape {
    :shuffled => rng.below(key_count)
    :descending => (size - 1 - at) * key_count / size
    :sawtooth => at % key_count
    :organ_pipe => 2 * min(at, size - 1 - at) * key_count / size
    :nearly_sorted => if rng.chance(0.02) { rng.below(key_count) } else { at * key_count / size }
    :late_keys => max(at - (size - key_count), 0) * 7919 % key_count
    :one_common => if rng.chance(0.9) { key_count / 2 } else { rng.below(key_count) }
  })
}

pub fn ten_thousand_scans() -> List<Record> { numbered(List.filled_by(10_000, at => 7 * at % 10)) }

pub unique type Voucher { pub number: Int }

// Ints that tie are identical, so they can't show whether `sort` is stable. These floats can, since
// they have two zeros and two NaNs.
pub fn floats_that_tie(size: Int) -> List<F64> {
  values = [0.0, -0.0, 1.5, F64.from_bits(0x7ff8 << 48), F64.from_bits(0x7ff9 << 48)]
  random_keys(size, values.size, 1).map(key => values[key])
}

// Returns the bits of such floats, in the order that a stable sort should leave them.
pub fn sorted_bits(floats: [F64]) -> List<u64> {
  sorted = floats.filter(x => x == 0.0) + floats.filter(x => x > 0.0) + floats.filter(F64.is_nan)
  sorted.map(F64.bits)
}

// Low allowances are the likeliest to be overdrawn, so they come up most.
pub fn random_allowance(edit rng: random.Rng) -> Allowance { 100 + rng.below(1 << rng.below(14)) }

// Takes one step, and checks its allowance and its progress. The records' serials have to differ.
pub fn checked_step(
  edit sorting: Sorting,
  edit records: [Record],
  allowance: Allowance,
  before: fn(Record, Record) -> Bool,
  has_new: Bool = false,
) -> Bool {
  (was, progress) = (records.list(), sorting.progress())
  var comparisons = 0
  is_finished = sorting.step_with(edit records, allowance, (a, b) => {
    comparisons += 1
    before(a, b)
  })

  var departed = List<Record>(), arrived = List<Record>()
  for at, record in records {
    if record != was[at] {
      departed.push(was[at])
      arrived.push(record)
    }
  }

  expect comparisons <= allowance and arrived.size <= allowance
  expect arrived.sorted_by(record => record.serial) == departed.sorted_by(record => record.serial)
  expect 0 <= sorting.progress() <= 100 and (sorting.progress() == 100) == is_finished
  expect has_new or sorting.progress() >= progress
  is_finished
}

// Steps until the sort has finished, with each of the allowances in turn.
pub fn step_to_the_end(
  edit sorting: Sorting,
  edit records: [Record],
  allowances: [Allowance],
  before: fn(Record, Record) -> Bool,
) {
  var turn = 0
  while not checked_step(edit sorting, edit records, allowances[turn % allowances.size], before) {
    turn += 1
  }
}

// Returns a sort that has taken this many steps, each with an allowance of 100.
pub fn begun(edit records: [Record], step_count: Int) -> Sorting {
  var sorting = Sorting()
  for _ in 0..step_count { _ = sorting.step_by(edit records, 100, record => record.key) }
  sorting
}
