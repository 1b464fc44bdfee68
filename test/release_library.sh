#!/bin/sh
# A library can use each of the package's types in what it exports, for each language.
set -eu
. test/lib/release.sh
time_limit=240

cat > "$outside/wand" <<'END'
import shop/blocksort

pub type Wand { sorting: blocksort.Sorting }
pub type Problem = refused(blocksort.TooFewRecords) | too_low

export fn Wand.new() -> Wand { Wand { sorting: blocksort.Sorting() } }

export fn Wand.step(edit self, edit items: [Int], allowance: blocksort.Allowance) -> Bool
    fails blocksort.TooFewRecords {
  @sorting.step(edit items, allowance)
}

export fn Wand.tick(edit self, edit items: [Int], budget: Int) -> Bool fails Problem {
  allowance = blocksort.Allowance.of(budget) else fail :too_low
  @step(edit items, allowance) catch refusal { fail :refused(refusal) }
}
END

for type in $(sed -nE 's/^pub (unique )?(type|data) ([A-Za-z0-9]+).*/\3/p' blocksort.stet); do
  if ! grep -qw "blocksort\.$type" "$outside/wand"; then
    echo "this script's library doesn't use $type, so add it"
    exit 1
  fi
done

release_library wand $languages < "$outside/wand"

# A caller in Python gets both counts of a refusal.
release_library is_refused python <<'END'
import shop/blocksort

export fn dock(edit items: [Int]) fails blocksort.TooFewRecords {
  var sorting = blocksort.Sorting()
  sorting.finish(edit items)
  sorting.finish(edit items[..2])
}
END

cd "$outside/is_refused_python"
python3 -m zipfile -e dist/*.whl .
python3 - <<'END'
from array import array
from stet_dock import TooFewRecords, dock

try:
    dock(array("q", [3, 1, 2]))
except TooFewRecords as refusal:
    assert (refusal.given, refusal.needed) == (2, 3), refusal
else:
    raise SystemExit("the call wasn't refused")
END
