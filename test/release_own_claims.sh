#!/bin/sh
# A program with claims of its own can be released, even if they lead its proofs into the sort.
set -eu
. test/lib/release.sh
time_limit=240

# This proves just its own claims, though it sorts in a function that has one. Its key holds a float,
# and could panic in two ways.
release own_claims '[1, 4] 24' <<'END'
import shop/blocksort

data Scan { item: Int, quantity: Int, price: Int }

const weights: List<F64> = [0.5, 2.5]

fn units(dozens: u8) -> Int {
  claim result >= dozens

  12 * Int(dozens)
}

fn lightest_two(edit scans: [Scan]) -> List<Int> {
  claim result.size <= 2

  blocksort.sort_by(edit scans, scan => (weights[scan.item], scan.quantity * scan.price))
  scans.first_items(2).map(scan => scan.quantity)
}

fn main() {
  var scans = [(1, 10, 3), (0, 1, 5), (1, 4, 2)]
    .map(((item, quantity, price)) => Scan { item, quantity, price })
  Console.print("{lightest_two(edit scans)} {units(2)}")
}
END

if ! grep -q '^Proved  *2 claims' "$outside/log"; then
  cat "$outside/log"
  fail "its release had to prove more than its own two claims"
fi

# Here the key captures a variable, so the release goes into the package's claims.
release captured_shelves '[1, 10]' <<'END'
import shop/blocksort

data Scan { item: Int, quantity: Int }

fn first_two_picks(edit scans: [Scan], shelves: [Int]) -> List<Int> {
  claim result.size <= 2

  blocksort.sort_by(edit scans, scan => shelves[scan.item])
  scans.first_items(2).map(scan => scan.quantity)
}

fn main() {
  var scans = [(7, 10), (3, 1), (7, 4)].map(((item, quantity)) => Scan { item, quantity })
  Console.print("{first_two_picks(edit scans, [5, 4, 3, 2, 1, 0, 9, 8])}")
}
END
