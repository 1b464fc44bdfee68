#!/bin/sh
# A program that has any claim of its own proves some of the package's too, for its own records. Those
# have to hold whatever it sorts by. Here the key holds a float, and could panic in two ways.
set -eu
. test/lib/release.sh

# This leaves room for the scripts that run beside it. slow/release_kinds.sh holds it to a minute.
time_limit=240

release own_claim '[1, 4, 10] 24' <<'END'
import shop/blocksort

data Scan { item: Int, quantity: Int, price: Int }

fn units(dozens: u8) -> Int {
  claim result >= dozens

  12 * Int(dozens)
}

fn main() {
  weights: List<F64> = [0.5, 2.5]
  var scans = [(1, 10, 3), (0, 1, 5), (1, 4, 2)]
    .map(((item, quantity, price)) => Scan { item, quantity, price })
  blocksort.sort_by(edit scans, scan => (weights[scan.item], scan.quantity * scan.price))
  Console.print("{scans.map(scan => scan.quantity)} {units(2)}")
}
END
