#!/bin/sh
# Programs that finish a sort in steps can be released: one with no claims, one that says
# `must terminate`, and one whose own claim needs ours.
set -eu
. test/lib/release.sh
time_limit=240

release three_finishes '[13, 21, 32] [21, 32, 13] [32, 21, 13] 100 refused' <<'END'
import shop/blocksort { Sorting }

fn main() {
  var upward = [32, 13, 21], by_last_digit = [32, 13, 21], downward = [32, 13, 21]
  var first = Sorting(), second = Sorting(), third = Sorting()
  _ = first.step(edit upward[..2], 100)
  first.finish(edit upward)
  second.finish_by(edit by_last_digit, number => number % 10)
  third.finish_with(edit downward, (a, b) => a > b)

  var shorter = "taken"
  first.finish(edit upward[..2]) catch blocksort.TooFewRecords(_) { shorter = "refused" }
  Console.print("{upward} {by_last_digit} {downward} {first.progress()} {shorter}")
}
END

release must_terminate '[1, 10, 4]' <<'END'
must terminate
must only panic explicitly

import shop/blocksort

data Scan { weight: F64, quantity: Int }

fn main() {
  var scans = [(2.5, 10), (0.5, 1), (2.5, 4)].map(((weight, quantity)) => Scan { weight, quantity })
  var sorting = blocksort.Sorting()
  _ = sorting.step_by(edit scans[..2], 100, scan => scan.weight)
  sorting.finish_by(edit scans, scan => scan.weight)
  Console.print("{scans.map(scan => scan.quantity)}")
}
END

release no_float_is_lost '[-1, 0.5, 2.5, NaN]' <<'END'
import shop/blocksort { Sorting }

fn dock(edit sorting: Sorting, edit weights: [F64]) {
  claim is_permutation(weights, old weights)

  sorting.finish(edit weights)
}

fn main() {
  var weights: List<F64> = [2.5, 0.0 / 0.0, -1.0, 0.5], sorting = Sorting()
  dock(edit sorting, edit weights)
  Console.print("{weights}")
}
END
