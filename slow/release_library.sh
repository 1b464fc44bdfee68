#!/bin/sh
# Releases a library that passes on the refusal for too few records for each language, and holds each
# to a minute. Run it at the top of the package, on a quiet machine.
set -eu
. test/lib/release.sh
time_limit=60

release_library passes_it_on $languages <<'END'
import shop/blocksort

export fn dock(edit items: [Int]) fails blocksort.TooFewRecords {
  var sorting = blocksort.Sorting()
  sorting.finish(edit items)
}
END
