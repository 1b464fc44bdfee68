#!/bin/sh
# A program can be released if its own claim needs ours that no record is lost, in one call, in steps and
# in a finish.
set -eu
. test/lib/release.sh
time_limit=240

# Takes a name, and the body of the function that has the claim.
release_no_float_is_lost() {
  release "no_float_is_lost_$1" '[-1, 0.5, 2.5, NaN]' <<END
import shop/blocksort { Sorting }

data Scales { weights: List<F64>, sorting: Sorting }

// Returns true if the weights are sorted.
fn Scales.advance(edit self) -> Bool {
  claim is_permutation(@weights, old @weights)
$2
}

fn main() {
  var scales = Scales { weights: [2.5, 0.0 / 0.0, -1.0, 0.5], sorting: Sorting() }
  while not scales.advance() {}
  Console.print("{scales.weights}")
}
END
}

release_no_float_is_lost in_one_call '
  blocksort.sort(edit @weights)
  true'

release_no_float_is_lost in_steps '
  @sorting.step(edit @weights, 100)'

release_no_float_is_lost finished '
  @sorting.finish(edit @weights)
  true'
