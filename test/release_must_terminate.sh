#!/bin/sh
# `must terminate` covers a program's packages too, so its release has to see that each of the sort's
# loops ends.
set -eu
. test/lib/release.sh
time_limit=240

release weight '[1, 10, 4]' <<'END'
must terminate

import shop/blocksort

data Scan { weight: F64, quantity: Int }

fn main() {
  var scans = [(2.5, 10), (0.5, 1), (2.5, 4)].map(((weight, quantity)) => Scan { weight, quantity })
  blocksort.sort_by(edit scans, scan => scan.weight)
  Console.print("{scans.map(scan => scan.quantity)}")
}
END
