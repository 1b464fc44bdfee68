// Sorts a million records by comparisons that aren't valid orders. At this size the sort takes all
// of its paths. It has to finish in good time, and keep every record.
import blocksort
import random

const size = 1_000_000

// This leaves room for a slow machine, but not for a step that has become quadratic.
const time_limit = 15s

data Record { key: Int, serial: Int }

fn check(name: Str, key_count: Int, before: fn(Record, Record) -> Bool) {
  var rng = random.new(key_count)
  keys = List.filled_by(size, _ => rng.below(key_count))
  var records = List.filled_by(size, serial => Record { key: keys[serial], serial })
  start = Clock.monotonic()
  blocksort.sort_with(edit records, before)
  elapsed = Clock.monotonic() - start
  Console.print("{name}, {key_count} keys: {elapsed.ms()} ms")

  if elapsed > time_limit { panic("{name} took too long") }
  var is_seen = List.filled(size, false)
  for record in records {
    if keys.get(record.serial) != record.key { panic("{name}: a record was altered") }
    if is_seen[record.serial] { panic("{name}: a record was duplicated") }
    is_seen[record.serial] = true
  }
}

// The comparison is right for its first `honest` calls. After that, it's wrong once in `rarity`.
fn check_slips(key_count: Int, honest: Int, rarity: Int) {
  var rng = random.new(rarity), calls = 0
  check("wrong once in {rarity} after {honest}", key_count, (a, b) => {
    calls += 1
    (a.key < b.key) != (calls > honest and rng.below(rarity) == 0)
  })
}

fn comparisons_needed(key_count: Int) -> Int {
  var calls = 0
  check("valid", key_count, (a, b) => {
    calls += 1
    a.key < b.key
  })

  calls
}

// A key that changes from call to call makes an invalid order too.
fn check_unsteady_key() {
  var rng = random.new(1), serials = List.filled_by(size, serial => serial)
  blocksort.sort_by(edit serials, serial => serial % 700 + rng.below(2))
  if serials.sorted() != List.filled_by(size, serial => serial) { panic("a key lost a record") }
}

fn main() {
  check_unsteady_key()
  for key_count in [12, 700, 1 << 40] {
    check("or equal", key_count, (a, b) => a.key <= b.key)
    check("rock, paper, scissors", key_count, (a, b) => (a.key + 1) % 3 == b.key % 3)
    check("one key ties with all", key_count, (a, b) => a.key < b.key and a.key != 5 and b.key != 5)

    // The one exception keeps the records from just being reversed.
    check("always", key_count, (a, b) => a.serial != 1 or b.serial != 0)

    // The slips start while keys are borrowed, while short runs are sorted, or during the merges.
    needed = comparisons_needed(key_count)
    for percent in [0, 10, 75, 95] {
      for rarity in [1, 2, 100, 100_000] { check_slips(key_count, needed * percent / 100, rarity) }
    }
  }
}
