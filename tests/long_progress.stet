// Checks how far new scans set back the progress of a large sort that had finished.
// test/long_progress.sh runs this in an optimized build. In test/, it would be run unoptimized too.
import blocksort { Sorting }
import random
import ../test/lib/scans { Scan, scan_by_rule }

type Wand { scans: List<Scan> = [], sorting: Sorting = Sorting() }

fn Wand.scan(edit self, count: Int) {
  for serial in @scans.size..@scans.size + count { @scans.push(scan_by_rule(serial)) }
}

fn Wand.step(edit self) -> Bool { @sorting.step_by(edit @scans, 1000, scan => scan.item) }

type Way = by_steps | at_once

fn Wand.catch_up(edit self, way: Way) {
  match way {
    :by_steps => {
      while not @step() {}
    }
    :at_once => @sorting.finish_by(edit @scans, scan => scan.item)
  }
}

// Returns a wand whose sort has finished after each batch of its scans.
fn kept_up(size: Int, batch_size: Int, way: Way) -> Wand {
  var wand = Wand {}
  while wand.scans.size < size {
    wand.scan(batch_size)
    wand.catch_up(way)
  }

  wand
}

// Returns the serials once one more scan has been taken in.
fn with_one_more(take wand: Wand) -> List<Int> {
  wand.scan(1)
  if wand.step() { panic("one step was enough") }

  var readings: List<Int> = [wand.sorting.progress()]
  while not wand.step() { readings.push(wand.sorting.progress()) }
  Console.print("{wand.scans.size} scans: the last set the progress back to {readings[0]}")
  if readings[0] is not 85..=99 { panic("that isn't from 85 to 99") }
  if not readings.is_sorted() or wand.sorting.progress() != 100 {
    panic("the progress didn't rise to 100")
  }

  wand.scans.map(scan => scan.serial)
}

fn check_many_more(take wand: Wand) {
  wand.scan(9 * wand.scans.size)
  _ = wand.step()
  if wand.sorting.progress() >= 20 { panic("many scans didn't set the progress far back") }
}

fn check_a_million() {
  serials = with_one_more(kept_up(1_000_000, 100, :by_steps))
  if serials[19..=21] != [950_000, 1_000_000, 17_679] { panic("the order is wrong") }
}

fn check_a_hundred_thousand(batch_size: Int, way: Way) {
  wand = kept_up(100_000, batch_size, way)
  serials = with_one_more(wand)
  if serials[..4] != [0, 50_000, 100_000, 17_679] { panic("the order is wrong") }
  check_many_more(wand)
}

// Returns a wand whose sort has finished, after a random mix of scans, steps and finishes.
fn after_any_shift(size: Int, edit rng: random.Rng) -> Wand {
  var wand = Wand {}
  largest_batch = 1 << rng.between(10, 20)
  while wand.scans.size < size {
    wand.scan(min(rng.between(1, largest_batch), size - wand.scans.size))
    for _ in 0..rng.below(1 << rng.below(12)) { _ = wand.step() }
    if rng.chance(0.1) { wand.catch_up(:at_once) }
  }

  wand.catch_up(if rng.chance(0.5) { :by_steps } else { :at_once })
  wand
}

// A hundred scans come together, or some while the sort is still merging the others.
fn check_a_few_more(take wand: Wand, edit rng: random.Rng) {
  (size, largest_batch) = (wand.scans.size + 100, 1 << rng.below(10))
  var is_finished = false
  while wand.scans.size < size or not is_finished {
    (earlier_size, earlier_progress) = (wand.scans.size, wand.sorting.progress())
    if rng.chance(0.05) {
      wand.scan(min(rng.between(1, largest_batch), size - earlier_size))
    }

    is_finished = wand.step()

    least = if wand.scans.size > earlier_size { 85 } else { earlier_progress }
    if wand.sorting.progress() < least {
      Console.print("{wand.scans.size} scans: the progress fell to {wand.sorting.progress()}")
      panic("the progress fell too far")
    }
  }
}

fn check_any_shift(size: Int, seed: Int) {
  var rng = random.new(seed)
  wand = after_any_shift(size, edit rng)
  check_a_few_more(wand, edit rng)
  check_many_more(wand)
}

fn main() {
  // The sort's estimate of its work jumps at each power of two.
  for size in [100_000, (1 << 17) - 50, 1 << 17, 200_000, 1 << 18] {
    for seed in 0..20 { check_any_shift(size, size + seed) }
  }

  check_a_hundred_thousand(100, :at_once)
  check_a_hundred_thousand(1, :by_steps)
  check_a_million()
}
