#!/bin/sh
# Holds the sort's stack at its size. A C library's header gives the compiler's own figure for its
# deepest call, which covers every input so long as nothing is recursive.
set -eu

# Builds the library that's on standard input, and compares its stack with a limit.
check() {
  name=$1 limit=$2
  mkdir -p tmp/stack
  cat > "tmp/stack/$name.stet"
  stet build --lib c "tmp/stack/$name.stet" -o "tmp/stack/$name"
  header="tmp/stack/$name/$name.h"
  if grep 'uses recursion' "$header"; then
    echo "$name: the sort is recursive, so its stack could grow with the input"
    exit 1
  fi

  bytes=$(sed -n "s/^#define ${name}_stet_own_stack //p" "$header")
  echo "$name: $bytes bytes of stack, and the limit is $limit"
  [ "$bytes" -le "$limit" ]
}

check small $((21 * 1024)) <<'END'
import blocksort

pub data Scan { item: Int, quantity: Int }

export fn by_value(edit numbers: [Int]) { blocksort.sort(edit numbers) }

export fn by_key(edit numbers: [Int]) { blocksort.sort_by(edit numbers, number => number >> 8) }

export fn downward(edit numbers: [Int]) { blocksort.sort_with(edit numbers, (a, b) => a > b) }

export fn by_item(edit scans: [Scan]) { blocksort.sort_by(edit scans, scan => scan.item) }
END

# A step's positions take 8 KB. The figure includes the Sorting itself, so that can't pass 3 KB.
check small_steps $((11 * 1024)) <<'END'
import blocksort

pub data Scan { item: Int, quantity: Int }

export fn by_item(edit scans: [Scan]) -> Int fails blocksort.TooFewRecords {
  var sorting = blocksort.Sorting()
  while not sorting.step_by(edit scans, 100_000, scan => scan.item) {}
  sorting.progress()
}
END

# A finish takes what the one-call sort does. This figure includes the Sorting too.
check small_finish $((24 * 1024)) <<'END'
import blocksort

pub data Scan { item: Int, quantity: Int }

export fn by_item(edit scans: [Scan]) fails blocksort.TooFewRecords {
  var sorting = blocksort.Sorting()
  sorting.finish_by(edit scans, scan => scan.item)
}
END

# A buffer of records would hardly show with small ones, so these are a kilobyte each. Each swap of
# one has a temporary in its function's frame. The deepest call has 60 to 80 of those, depending on
# what the compiler inlines.
check wide $((21 * 1024 + 80 * 1024)) <<'END'
import blocksort

pub data Wide { key: Int, rest: [Int; 127] }

export fn by_key(edit records: [Wide]) { blocksort.sort_by(edit records, record => record.key) }

export fn in_steps(edit records: [Wide]) fails blocksort.TooFewRecords {
  var sorting = blocksort.Sorting()
  while not sorting.step_by(edit records, 100_000, record => record.key) {}
}

export fn finished(edit records: [Wide]) fails blocksort.TooFewRecords {
  var sorting = blocksort.Sorting()
  sorting.finish_by(edit records, record => record.key)
}
END
