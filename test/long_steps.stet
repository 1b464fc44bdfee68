// Sorts millions of scans in steps while more arrive, and checks the results, the allowances and
// the times. Each limit on a time leaves room for a slow machine that's busy with other scripts.
import blocksort { Sorting }
import random
import ./lib/scans { Scan, scan_by_rule, shuffled }

const size = 4_000_000
const allowance = 100_000

// Returns how long each step took.
fn step_to_the_end(edit sorting: Sorting, edit scans: [Scan]) -> List<Duration> {
  var times = List<Duration>(), is_finished = false
  while not is_finished {
    start = Clock.monotonic()
    is_finished = sorting.step_by(edit scans, allowance, scan => scan.item)
    times.push(Clock.monotonic() - start)
  }

  times
}

fn total_ms(times: [Duration]) -> Int { times.sum(time => time.micros()) / 1000 }

fn check_order(scans: [Scan], take original: List<Scan>) {
  blocksort.sort_by(edit original, scan => scan.item)
  if scans != original { panic("the steps and the one-call sort disagree") }
}

fn check_scanning_while_sorting() {
  var scans = List.filled_by(size, scan_by_rule), sorting = Sorting()
  start = Clock.monotonic()
  for _ in 0..100 {
    _ = sorting.step_by(edit scans, allowance, scan => scan.item)
    scans.push(scan_by_rule(scans.size))
  }

  steps = 100 + step_to_the_end(edit sorting, edit scans).size
  elapsed = Clock.monotonic() - start
  Console.print("scanning while sorting: {elapsed.ms()} ms in {steps} steps")
  if elapsed > 15s or steps > 20_000 { panic("that took too long") }

  serials = [0, 1, 2, 80, 81].map(at => scans[at].serial)
  if serials != [0, 50_000, 100_000, 4_000_000, 17_679] { panic("the serials are {serials}") }
  check_order(scans, List.filled_by(size + 100, scan_by_rule))
}

fn check_taking_in() {
  var scans = shuffled(size + 1000), sorting = Sorting()
  first = step_to_the_end(edit sorting, edit scans[..size])
  more = step_to_the_end(edit sorting, edit scans)
  Console.print("shuffled: {total_ms(first)} ms in {first.size} steps")
  Console.print("1,000 more: {total_ms(more)} ms in {more.size} steps")
  if 2 * total_ms(more) > total_ms(first) or 4 * more.size > first.size {
    panic("taking those in took too long")
  }

  check_order(scans, shuffled(size + 1000))
}

// Any one step may lose the processor, so the limit is on all but the slowest tenth.
fn check_step_times(count: Size) {
  var scans = shuffled(count), sorting = Sorting()
  times = step_to_the_end(edit sorting, edit scans).sorted()
  usual = times[times.size * 9 / 10]
  Console.print("{count} scans: {total_ms(times)} ms in {times.size} steps")
  Console.print("  most took {usual} or less, and the longest {times[times.size - 1]}")
  if usual > 10ms { panic("the steps are too long") }
  check_order(scans, shuffled(count))
}

// Only an allowance above the longest merge that's done at once reaches every path, and counting
// the changes at each step takes a pass over the scans. So this has fewer.
fn check_allowances(name: Str, before: fn(Scan, Scan) -> Bool) {
  var scans = shuffled(200_000), sorting = Sorting(), rng = random.new(2), is_finished = false
  while not is_finished {
    (was, limit) = (copy scans, 100 + rng.below(1 << rng.between(1, 17)))
    var comparisons = 0, changes = 0
    is_finished = sorting.step_with(edit scans, limit, (a, b) => {
      comparisons += 1
      before(a, b)
    })

    for at, scan in scans { changes += Int(scan != was[at]) }
    if max(comparisons, changes) > limit { panic("{name}: a step went over its allowance") }
  }

  blocksort.sort_by(edit scans, scan => scan.serial)
  if scans != shuffled(200_000) { panic("{name}: a scan was lost") }
}

fn main() {
  check_scanning_while_sorting()
  check_taking_in()
  check_step_times(size)
  check_step_times(10 * size)

  var rng = random.new(3)
  check_allowances("valid", (a, b) => a.item < b.item)
  check_allowances("always", (_, _) => true)
  check_allowances("random", (_, _) => rng.chance(0.5))
  check_allowances("rare slips", (a, b) => (a.item < b.item) != rng.chance(0.001))
}
