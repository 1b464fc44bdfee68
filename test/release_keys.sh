#!/bin/sh
# Small programs that sort by ordinary keys can be released, and give the right answers.
set -eu
. test/lib/release.sh
time_limit=240

release weight '[1, 10, 4]' <<'END'
import shop/blocksort

data Scan { weight: F64, quantity: Int }

fn main() {
  var scans = [(2.5, 10), (0.5, 1), (2.5, 4)].map(((weight, quantity)) => Scan { weight, quantity })
  blocksort.sort_by(edit scans, scan => scan.weight)
  Console.print("{scans.map(scan => scan.quantity)}")
}
END

release pair '[6, 1, 10, 4]' <<'END'
import shop/blocksort

data Scan { aisle: Int, item: Int, quantity: Int }

fn main() {
  var scans = [(2, 3, 10), (1, 7, 1), (2, 3, 4), (1, 5, 6)]
    .map(((aisle, item, quantity)) => Scan { aisle, item, quantity })
  blocksort.sort_by(edit scans, scan => (scan.aisle, scan.item))
  Console.print("{scans.map(scan => scan.quantity)}")
}
END

release lookup '[1, 10, 4]' <<'END'
import shop/blocksort

data Scan { item: Int, quantity: Int, price: Int }

fn main() {
  shelves: List<Int> = [5, 4, 3, 2, 1, 0, 9, 8]
  var scans = [(7, 10, 3), (3, 1, 5), (7, 4, 2)]
    .map(((item, quantity, price)) => Scan { item, quantity, price })
  blocksort.sort_by(edit scans, scan => shelves[scan.item])
  Console.print("{scans.map(scan => scan.quantity)}")
}
END

release floats '[-1, 0.5, 2.5, NaN]' <<'END'
import shop/blocksort

fn main() {
  var numbers: List<F64> = [2.5, 0.0 / 0.0, -1.0, 0.5]
  blocksort.sort(edit numbers)
  Console.print("{numbers}")
}
END

release borrowed_name '[1, 10, 4]' <<'END'
import shop/blocksort

data Scan { name: Text, quantity: Int }

fn main() {
  var scans = [("tea", 10), ("jam", 1), ("tea", 4)]
    .map(((name, quantity)) => Scan { name, quantity })
  blocksort.sort_by(edit scans, scan => scan.name[..])
  Console.print("{scans.map(scan => scan.quantity)}")
}
END
