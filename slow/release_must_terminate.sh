#!/bin/sh
# Releases programs that say `must terminate`, with a key that captures a variable or a comparison that's
# invalid, and holds each to a minute. Run it at the top of the package, on a quiet machine.
set -eu
. test/lib/release.sh
time_limit=60

release lookup_must_terminate '[1, 10, 4]' <<'END'
must terminate

import shop/blocksort

data Scan { item: Int, quantity: Int }

fn main() {
  shelves: List<Int> = [5, 4, 3, 2, 1, 0, 9, 8]
  var scans = [(7, 10), (3, 1), (7, 4)].map(((item, quantity)) => Scan { item, quantity })
  blocksort.sort_by(edit scans, scan => shelves[scan.item])
  Console.print("{scans.map(scan => scan.quantity)}")
}
END

release invalid_order_must_terminate 'jam Tea true' <<'END'
must terminate

import shop/blocksort

fn main() {
  var names: List<Text> = ["Tea", "jam"], calls = 0
  blocksort.sort_with(edit names, (a, b) => {
    calls += 1
    a.lower_ascii() <= b.lower_ascii()
  })

  Console.print("{names.join(" ")} {calls > 0}")
}
END
