#!/bin/sh
# Proves that no comparison can make the sort panic, in one call, in steps or in a finish. Run it at
# the top of the package, after any change to the sort. It takes about four minutes with an empty cache.
#
# The proof needs some helpers to have a `proved require`, which the package can't ship, since users'
# releases would have to prove it too. So each is a comment that starts "Callers ensure:", and this
# turns them into the real thing in a copy. A `proved require` never runs, so the code is the same.
set -eu

copy=$(mktemp -d)
trap 'rm -rf "$copy"' EXIT
cp -R package.stet blocksort.stet src proofs "$copy"
for file in src/*.stet; do
  sed 's|^  // Callers ensure: |  proved require |' "$file" > "$copy/$file"
done

cd "$copy"
cat > never_panics.stet <<'END'
import ./blocksort

// The sort only learns about the records from the answers, so this stands for every comparison.
pub fn sort_by_any_answers(edit records: [Int], answers: [Bool]) {
  claim never panics

  var asked = 0
  blocksort.sort_with(edit records, (_, _) => {
    answer = answers.get(asked) else return false
    asked += 1
    answer
  })
}

// proved.stet shows that every Sorting meets the requirements of these three.
pub fn step_by_any_answers(
  edit sorting: blocksort.Sorting,
  edit records: [Int],
  allowance: blocksort.Allowance,
  answers: [Bool],
) -> Bool fails blocksort.TooFewRecords {
  proved require sorting.sorter.is_valid()
  claim never panics

  var asked = 0
  sorting.step_with(edit records, allowance, (_, _) => {
    answer = answers.get(asked) else return false
    asked += 1
    answer
  })
}

pub fn finish_by_any_answers(edit sorting: blocksort.Sorting, edit records: [Int], answers: [Bool])
    fails blocksort.TooFewRecords {
  proved require sorting.sorter.is_valid()
  claim never panics

  var asked = 0
  sorting.finish_with(edit records, (_, _) => {
    answer = answers.get(asked) else return false
    asked += 1
    answer
  })
}

pub fn read_progress(sorting: blocksort.Sorting) -> Int {
  proved require sorting.meter.fits(sorting.sorter)
  claim never panics

  sorting.progress()
}
END

# If the claim is false, the search can go on for a long time.
stet prove --time-limit 600 never_panics.stet
