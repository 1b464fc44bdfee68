// Sorts a million records by comparisons that aren't valid orders. At this size the sort takes all
// of its paths. It has to finish in good time, and keep every record.
import blocksort
import random

const size = 1_000_000

// This leaves room for a slow machine, but not for a step that has become quadratic.
const time_limit = 15s

data Record { key: Int, serial: Int }

// The comparison is right for its first `honest` calls. After that, it's wrong once in `rarity`.
data Slips { honest: Int, rarity: Int }

type Mistake = or_equal | always | rock_paper_scissors | one_key_ties_with_all | slips(Slips)

fn Mistake.compare(self, a: Record, b: Record, calls: Int, edit rng: random.Rng) -> Bool {
  match self {
    :or_equal => a.key <= b.key
    // The one exception keeps the records from just being reversed.
    :always => a.serial != 1 or b.serial != 0
    :rock_paper_scissors => (a.key + 1) % 3 == b.key % 3
    :one_key_ties_with_all => a.key < b.key and a.key != 5 and b.key != 5
    :slips(slips) => (a.key < b.key) != (calls > slips.honest and rng.below(slips.rarity) == 0)
  }
}

// Returns how many comparisons the sort made.
fn check(mistake: Mistake, key_count: Int) -> Int {
  var rng = random.new(key_count), calls = 0
  keys = List.filled_by(size, _ => rng.below(key_count))
  var records = List.filled_by(size, serial => Record { key: keys[serial], serial })
  start = Clock.monotonic()
  blocksort.sort_with(edit records, (a, b) => {
    calls += 1
    mistake.compare(a, b, calls, edit rng)
  })

  elapsed = Clock.monotonic() - start
  Console.print("{mistake}, {key_count} keys: {elapsed.ms()} ms")
  if elapsed > time_limit { panic("that took too long") }
  check_all_are_there(records, keys)
  calls
}

// A key that changes from call to call makes an invalid order too.
fn check_unsteady_key() {
  var rng = random.new(1)
  keys = List.filled_by(size, serial => serial % 700)
  var records = List.filled_by(size, serial => Record { key: keys[serial], serial })
  blocksort.sort_by(edit records, record => record.key + rng.below(2))
  check_all_are_there(records, keys)
}

fn check_all_are_there(records: [Record], keys: [Int]) {
  var is_seen = List.filled(size, false)
  for record in records {
    if keys.get(record.serial) != record.key { panic("a record was altered") }
    if is_seen[record.serial] { panic("a record was duplicated") }
    is_seen[record.serial] = true
  }
}

fn main() {
  check_unsteady_key()
  for key_count in [12, 700, 1 << 40] {
    for mistake in [Mistake.or_equal, :always, :rock_paper_scissors, :one_key_ties_with_all] {
      _ = check(mistake, key_count)
    }

    // The slips start while keys are borrowed, while short runs are sorted, or during the merges.
    needed = check(:slips(Slips { honest: Int.max_value(), rarity: 1 }), key_count)
    for percent in [0, 10, 75, 95] {
      for rarity in [1, 2, 100, 100_000] {
        _ = check(:slips(Slips { honest: needed * percent / 100, rarity }), key_count)
      }
    }
  }
}
