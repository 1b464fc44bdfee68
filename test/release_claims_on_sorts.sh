#!/bin/sh
# Two things make a release go into the package's claims: a claim on a function that sorts by a
# closure that captures a variable, and a claim that needs one of ours. Neither may stop it.
set -eu
. test/lib/release.sh
time_limit=240

release captured_shelves '[1, 10]' <<'END'
import shop/blocksort

data Scan { item: Int, quantity: Int }

fn first_two_picks(edit scans: [Scan], shelves: [Int]) -> List<Int> {
  claim result.size <= 2

  blocksort.sort_by(edit scans, scan => shelves[scan.item])
  scans.first_items(2).map(scan => scan.quantity)
}

fn main() {
  var scans = [(7, 10), (3, 1), (7, 4)].map(((item, quantity)) => Scan { item, quantity })
  Console.print("{first_two_picks(edit scans, [5, 4, 3, 2, 1, 0, 9, 8])}")
}
END

release no_float_is_lost '[-1, 0.5, 2.5, NaN]' <<'END'
import shop/blocksort

fn sort_weights(edit weights: [F64]) {
  claim is_permutation(weights, old weights)

  blocksort.sort(edit weights)
}

fn main() {
  var weights: List<F64> = [2.5, 0.0 / 0.0, -1.0, 0.5]
  sort_weights(edit weights)
  Console.print("{weights}")
}
END
