// Finishes sorts of millions of scans at several stages of the steps, and checks the results and
// the times. With the argument `all`, as slow/finish_times.sh gives it, it tries many more.
import blocksort { Sorting }
import ./lib/scans { Scan, many_items, shuffled }

const size = 4_000_000
const allowance = 100_000

// A busy machine slows some runs, so each time is the best of several, and of more if it's too
// long.
const min_tries = 2
const max_tries = 15

fn sorted(take scans: List<Scan>) -> List<Scan> {
  blocksort.sort_by(edit scans, scan => scan.item)
  scans
}

fn time_one_call(take scans: List<Scan>) -> Duration {
  start = Clock.monotonic()
  blocksort.sort_by(edit scans, scan => scan.item)
  Clock.monotonic() - start
}

fn time_finish(begun: Sorting, take scans: List<Scan>, expected: [Scan]) -> Duration {
  var sorting = copy begun
  start = Clock.monotonic()
  sorting.finish_by(edit scans, scan => scan.item)
  elapsed = Clock.monotonic() - start
  if scans != expected or sorting.progress() != 100 { panic("a finish left the scans unsorted") }
  elapsed
}

// A finish may take one and a half times as long as the one-call sort of `yardstick`.
fn check_finish(name: Str, sorting: Sorting, scans: [Scan], expected: [Scan], yardstick: [Scan]) {
  var one_call = 24h, finish = 24h
  for tries in 1..=max_tries {
    one_call = min(one_call, time_one_call(yardstick.list()))
    finish = min(finish, time_finish(sorting, scans.list(), expected))
    if tries >= min_tries and finish * 2 <= one_call * 3 {
      return Console.print("{name}: {finish.ms()} ms, and {one_call.ms()} ms in one call")
    }
  }

  panic("{name}: a finish took {finish.ms()} ms, and one call {one_call.ms()} ms")
}

fn check_scans_by_rule() {
  var scans = List.filled_by(size, serial => Scan { item: 7919 * serial % 4_000_037, serial })
  var sorting = Sorting()
  expected = sorted(scans)
  serials = [0, 1, 2, size - 1].map(at => expected[at].serial)
  if serials != [0, 3_613_621, 3_227_205, 386_416] { panic("the serials are {serials}") }

  for _ in 0..500 {
    _ = sorting.step_by(edit scans, allowance, scan => scan.item)
  }

  check_finish("by rule", sorting, scans, expected, shuffled(size))
}

fn check_stages(item_count: Int, stages: [Int]) {
  original = shuffled(size, item_count)
  expected = sorted(original)
  var scans = copy original, sorting = Sorting()
  for progress in stages {
    while sorting.progress() < progress {
      _ = sorting.step_by(edit scans, allowance, scan => scan.item)
    }

    check_finish("{item_count} items at {progress}%", sorting, scans, expected, original)
  }
}

// The steps have sorted only the scans that had come, or else one call has, before any step.
fn check_arrivals(early_count: Size) {
  original = shuffled(size)
  expected = sorted(original)
  var scans = copy original, sorting = Sorting()
  while not sorting.step_by(edit scans[..early_count], allowance, scan => scan.item) {}
  check_finish("{early_count} came early", sorting, scans, expected, original)
  check_finish("{early_count} were sorted already", Sorting(), scans, expected, original)
}

fn main() {
  check_scans_by_rule()
  if Env.args() is not ["all"] {
    check_stages(many_items, [5, 40, 90])
    return check_arrivals(size / 20)
  }

  for item_count in [many_items, 50_000, 1000] {
    check_stages(item_count, [0, 1, 5, 10, 20, 30, 40, 45, 60, 90, 99])
  }

  for early_count in [size / 20, size / 3, size - 1000] { check_arrivals(early_count) }
}
