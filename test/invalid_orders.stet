// Sorts a million records by comparisons that aren't valid orders. At this size the sort takes all
// of its paths. It has to finish in good time, and keep every record.
import blocksort
import random
import ./lib/mistakes { InvalidOrder, Mistake }
import ./lib/records { Record, numbered }

const size = 1_000_000

// This leaves room for a slow machine, but not for a step that has become quadratic.
const time_limit = 15s

const steady_mistakes: List<Mistake> = [
  :or_equal,
  :always_but_for_one_pair,
  :rock_paper_scissors,
  :one_key_ties_with_all,
]

// Returns how many comparisons the sort made.
fn check(key_count: Int, mistake: Mistake, honest_calls: Int = 0, rarity: Int = 1) -> Int {
  var rng = random.new(key_count)
  keys = List.filled_by(size, _ => rng.below(key_count))
  var records = numbered(keys), order = InvalidOrder { mistake, rarity, honest_calls, rng }
  start = Clock.monotonic()
  blocksort.sort_with(edit records, (a, b) => order.compare(a, b))
  elapsed = Clock.monotonic() - start

  name = "{mistake}, with a rarity of {rarity} after {honest_calls} calls"
  Console.print("{name}, {key_count} keys: {elapsed.ms()} ms")
  if elapsed > time_limit { panic("that took too long") }
  check_all_are_there(records, keys)
  order.calls
}

// A key that changes from call to call makes an invalid order too.
fn check_unsteady_key() {
  var rng = random.new(1)
  keys = List.filled_by(size, serial => serial % 700)
  var records = numbered(keys)
  blocksort.sort_by(edit records, record => record.key + rng.below(2))
  check_all_are_there(records, keys)
}

fn check_all_are_there(records: [Record], keys: [Int]) {
  var is_seen = List.filled(size, false)
  for record in records {
    if keys.get(record.serial) != record.key { panic("a record was altered") }
    if is_seen[record.serial] { panic("a record was duplicated") }
    is_seen[record.serial] = true
  }
}

fn main() {
  check_unsteady_key()
  for key_count in [12, 700, 1 << 40] {
    for mistake in steady_mistakes { _ = check(key_count, mistake) }

    // The slips start while keys are borrowed, while short runs are sorted, or during the merges.
    needed = check(key_count, :random_slips, honest_calls: Int.max_value())
    for percent in [0, 10, 75, 95] {
      for rarity in [1, 2, 100, 100_000] {
        _ = check(key_count, :random_slips, honest_calls: needed * percent / 100, rarity: rarity)
      }
    }
  }
}
