#!/bin/sh
# Programs that sort in steps can be released: README.md's, one with no claims, one that says
# `must terminate`, and one whose own claim needs ours.
set -eu
. test/lib/release.sh
time_limit=240

awk '/^## Sorting in steps/ { is_section = 1 } is_code && /^```/ { exit } is_code { print }
  is_section && /^```stet/ { is_code = 1 }' README.md > "$outside/program"
release main_loop '[0, 21, 42]' < "$outside/program"

release three_steps '[13, 21, 32] [21, 32, 13] [32, 21, 13] 100 refused' <<'END'
import shop/blocksort { Sorting }

fn main() {
  var upward = [32, 13, 21], by_last_digit = [32, 13, 21], downward = [32, 13, 21]
  var first = Sorting(), second = Sorting(), third = Sorting()
  while not first.step(edit upward, 100) {}
  while not second.step_by(edit by_last_digit, 100, number => number % 10) {}
  while not third.step_with(edit downward, 100, (a, b) => a > b) {}

  var shorter = "taken"
  _ = first.step(edit upward[..2], 100) catch blocksort.TooFewRecords(_) { shorter = "refused" }
  Console.print("{upward} {by_last_digit} {downward} {first.progress()} {shorter}")
}
END

release must_terminate '[1, 10, 4]' <<'END'
must terminate
must only panic explicitly

import shop/blocksort

data Scan { weight: F64, quantity: Int }

fn main() {
  var scans = [(2.5, 10), (0.5, 1), (2.5, 4)].map(((weight, quantity)) => Scan { weight, quantity })
  var sorting = blocksort.Sorting()
  for _ in 0..10 { _ = sorting.step_by(edit scans, 100, scan => scan.weight) }
  Console.print("{scans.map(scan => scan.quantity)}")
}
END

release no_float_is_lost '[-1, 0.5, 2.5, NaN]' <<'END'
import shop/blocksort { Sorting }

fn advance(edit sorting: Sorting, edit weights: [F64]) -> Bool {
  claim is_permutation(weights, old weights)

  sorting.step(edit weights, 100)
}

fn main() {
  var weights: List<F64> = [2.5, 0.0 / 0.0, -1.0, 0.5], sorting = Sorting()
  while not advance(edit sorting, edit weights) {}
  Console.print("{weights}")
}
END
