#!/bin/sh
# A library that passes on the refusal for too few records can be released for Python, and its
# caller gets both counts.
set -eu
. test/lib/release.sh
time_limit=240

release_library is_refused python <<'END'
import shop/blocksort

export fn dock(edit items: [Int]) fails blocksort.TooFewRecords {
  var sorting = blocksort.Sorting()
  sorting.finish(edit items)
  sorting.finish(edit items[..2])
}
END

cd "$outside/is_refused_python"
python3 -m zipfile -e dist/*.whl .
python3 - <<'END'
from array import array
from stet_dock import TooFewRecords, dock

try:
    dock(array("q", [3, 1, 2]))
except TooFewRecords as refusal:
    assert (refusal.given, refusal.needed) == (2, 3), refusal
else:
    raise SystemExit("the call wasn't refused")
END
