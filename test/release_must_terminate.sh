#!/bin/sh
# `must terminate` covers a program's packages too, so its release has to see that each of the sort's
# loops ends, in one call, in steps and in a finish.
set -eu
. test/lib/release.sh
time_limit=240

# Takes a name, and the statements that sort the scans.
release_terminating() {
  release "$1" '[1, 10, 4]' <<END
must terminate
must only panic explicitly

import shop/blocksort

data Scan { weight: F64, quantity: Int }

fn main() {
  var scans = [(2.5, 10), (0.5, 1), (2.5, 4)].map(((weight, quantity)) => Scan { weight, quantity })
$2
  Console.print("{scans.map(scan => scan.quantity)}")
}
END
}

release_terminating in_one_call '
  blocksort.sort_by(edit scans, scan => scan.weight)'

release_terminating in_steps '
  var sorting = blocksort.Sorting()
  for _ in 0..10 { _ = sorting.step_by(edit scans, 100, scan => scan.weight) }'

release_terminating finished '
  var sorting = blocksort.Sorting()
  _ = sorting.step_by(edit scans[..2], 100, scan => scan.weight)
  sorting.finish_by(edit scans, scan => scan.weight)'
