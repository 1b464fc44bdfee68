#!/bin/sh
# Releases programs with a claim inside a key, or on the function that sorts, and holds each to a
# minute. Run it at the top of the package, on a quiet machine.
set -eu
. test/lib/release.sh
time_limit=60

release claim_in_the_key '[1, -2, 3]' <<'END'
import shop/blocksort

fn half(number: Int) -> Int {
  proved require number % 2 == 0

  number / 2
}

fn main() {
  var numbers = [3, -2, 1]
  blocksort.sort_by(edit numbers, number => half(2 * number) * number)
  Console.print("{numbers}")
}
END

release claim_on_the_caller '[1, 10, 4]' <<'END'
must be proved
must only panic explicitly

import shop/blocksort

data Scan { weight: F64, quantity: Int }

fn sort_by_weight(edit scans: [Scan]) {
  claim is_permutation(scans, old scans)

  blocksort.sort_by(edit scans, scan => scan.weight)
}

fn main() {
  var scans = [(2.5, 10), (0.5, 1), (2.5, 4)].map(((weight, quantity)) => Scan { weight, quantity })
  sort_by_weight(edit scans)
  Console.print("{scans.map(scan => scan.quantity)}")
}
END
