#!/bin/sh
# A program with no claims of its own proves none of the package's, through any of the three calls.
# So no proof can stop its release, whatever its records, keys and comparisons are.
set -eu
. test/lib/release.sh
time_limit=240

release three_calls '[13, 21, 32] [21, 32, 13] [32, 21, 13]' <<'END'
import shop/blocksort

fn main() {
  var upward = [32, 13, 21], by_last_digit = [32, 13, 21], downward = [32, 13, 21]
  blocksort.sort(edit upward)
  blocksort.sort_by(edit by_last_digit, number => number % 10)
  blocksort.sort_with(edit downward, (a, b) => a > b)
  Console.print("{upward} {by_last_digit} {downward}")
}
END

if ! grep -q '^claims: .* not proved here, because they all belong to packages' "$project/out/main.report"; then
  echo "its release had to prove some of the package's claims"
  exit 1
fi
