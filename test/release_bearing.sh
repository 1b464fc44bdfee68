#!/bin/sh
# Records whose type has a claim can be released when they're sorted by bearing or by distance.
# slow/release_arithmetic.sh runs this with a lower limit.
set -eu
. test/lib/release.sh
time_limit=${time_limit:-150}

release_depots() {
  release "$1" '[1, 10]' <<END
import shop/blocksort

type Depot { name: Text, stock: Int, north: F64, east: F64 }
  claim @stock >= 0

fn main() {
  var depots: List<Depot> = [
    Depot { name: "Leeds", stock: 10, north: 0.2, east: 0.4 },
    Depot { name: "York", stock: 1, north: 0.8, east: 0.1 },
  ]

  $2
  Console.print("{depots.map(d => d.stock)}")
}
END
}

bearing='(d.east.sin() * d.north.cos()).atan2(d.north.sin())'
distance='(0.78 * d.north.sin() + 0.62 * d.north.cos() * d.east.cos()).acos()'

release_depots bearing "blocksort.sort_by(edit depots, d => $bearing)"
release_depots distance "blocksort.sort_by(edit depots, d => $distance)"
release_depots bearing_finished "var sorting = blocksort.Sorting()
  sorting.finish_by(edit depots, d => $bearing)"
