#!/bin/sh
# A program with no claims of its own proves none of the package's, through any of the nine calls.
# So no proof can stop its release, whatever its records, keys and comparisons are.
set -eu
. test/lib/release.sh
time_limit=240

release_without_proofs() {
  release "$@"
  grep -q '^claims: .* not proved here, because they all belong to packages' "$project/out/main.report" \
    || fail "its release had to prove some of the package's claims"
}

release_without_proofs three_calls '[13, 21, 32] [21, 32, 13] [32, 21, 13]' <<'END'
import shop/blocksort

fn main() {
  var upward = [32, 13, 21], by_last_digit = [32, 13, 21], downward = [32, 13, 21]
  blocksort.sort(edit upward)
  blocksort.sort_by(edit by_last_digit, number => number % 10)
  blocksort.sort_with(edit downward, (a, b) => a > b)
  Console.print("{upward} {by_last_digit} {downward}")
}
END

release_without_proofs three_steps '[13, 21, 32] [21, 32, 13] [32, 21, 13] 100 refused' <<'END'
import shop/blocksort { Sorting }

fn main() {
  var upward = [32, 13, 21], by_last_digit = [32, 13, 21], downward = [32, 13, 21]
  var first = Sorting(), second = Sorting(), third = Sorting()
  while not first.step(edit upward, 100) {}
  while not second.step_by(edit by_last_digit, 100, number => number % 10) {}
  while not third.step_with(edit downward, 100, (a, b) => a > b) {}

  var shorter = "taken"
  _ = first.step(edit upward[..2], 100) catch blocksort.TooFewRecords(_) { shorter = "refused" }
  Console.print("{upward} {by_last_digit} {downward} {first.progress()} {shorter}")
}
END

release_without_proofs three_finishes '[13, 21, 32] [21, 32, 13] [32, 21, 13] 100 refused' <<'END'
import shop/blocksort { Sorting }

fn main() {
  var upward = [32, 13, 21], by_last_digit = [32, 13, 21], downward = [32, 13, 21]
  var first = Sorting(), second = Sorting(), third = Sorting()
  _ = first.step(edit upward[..2], 100)
  first.finish(edit upward)
  second.finish_by(edit by_last_digit, number => number % 10)
  third.finish_with(edit downward, (a, b) => a > b)

  var shorter = "taken"
  first.finish(edit upward[..2]) catch blocksort.TooFewRecords(_) { shorter = "refused" }
  Console.print("{upward} {by_last_digit} {downward} {first.progress()} {shorter}")
}
END
