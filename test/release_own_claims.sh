#!/bin/sh
# A program with claims of its own proves just those, even where it sorts in a function that has one.
# Here the key holds a float, and could panic in two ways.
set -eu
. test/lib/release.sh
time_limit=240

release own_claims '[1, 4] 24' <<'END'
import shop/blocksort

data Scan { item: Int, quantity: Int, price: Int }

const weights: List<F64> = [0.5, 2.5]

fn units(dozens: u8) -> Int {
  claim result >= dozens

  12 * Int(dozens)
}

fn lightest_two(edit scans: [Scan]) -> List<Int> {
  claim result.size <= 2

  blocksort.sort_by(edit scans, scan => (weights[scan.item], scan.quantity * scan.price))
  scans.first_items(2).map(scan => scan.quantity)
}

fn main() {
  var scans = [(1, 10, 3), (0, 1, 5), (1, 4, 2)]
    .map(((item, quantity, price)) => Scan { item, quantity, price })
  Console.print("{lightest_two(edit scans)} {units(2)}")
}
END

if ! grep -q '^Proved  *2 claims' "$outside/log"; then
  cat "$outside/log"
  echo "its release had to prove more than its own two claims"
  exit 1
fi
