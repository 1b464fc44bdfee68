#!/bin/sh
# Records whose type has no claim can be released when one call sorts them by ordinary keys and
# comparisons, and get the right answers.
set -eu
. test/lib/release.sh
time_limit=240

release weight '[1, 10, 4]' <<'END'
import shop/blocksort

data Scan { weight: F64, quantity: Int }

fn main() {
  var scans = [(2.5, 10), (0.5, 1), (2.5, 4)].map(((weight, quantity)) => Scan { weight, quantity })
  blocksort.sort_by(edit scans, scan => scan.weight)
  Console.print("{scans.map(scan => scan.quantity)}")
}
END

release pair '[6, 1, 10, 4]' <<'END'
import shop/blocksort

data Scan { aisle: Int, item: Int, quantity: Int }

fn main() {
  var scans = [(2, 3, 10), (1, 7, 1), (2, 3, 4), (1, 5, 6)]
    .map(((aisle, item, quantity)) => Scan { aisle, item, quantity })
  blocksort.sort_by(edit scans, scan => (scan.aisle, scan.item))
  Console.print("{scans.map(scan => scan.quantity)}")
}
END

release lookup '[1, 10, 4]' <<'END'
import shop/blocksort

data Scan { item: Int, quantity: Int, price: Int }

fn main() {
  shelves: List<Int> = [5, 4, 3, 2, 1, 0, 9, 8]
  var scans = [(7, 10, 3), (3, 1, 5), (7, 4, 2)]
    .map(((item, quantity, price)) => Scan { item, quantity, price })
  blocksort.sort_by(edit scans, scan => shelves[scan.item])
  Console.print("{scans.map(scan => scan.quantity)}")
}
END

release floats '[-1, 0.5, 2.5, NaN]' <<'END'
import shop/blocksort

fn main() {
  var numbers: List<F64> = [2.5, 0.0 / 0.0, -1.0, 0.5]
  blocksort.sort(edit numbers)
  Console.print("{numbers}")
}
END

release borrowed_name '[1, 10, 4]' <<'END'
import shop/blocksort

data Scan { name: Text, quantity: Int }

fn main() {
  var scans = [("tea", 10), ("jam", 1), ("tea", 4)]
    .map(((name, quantity)) => Scan { name, quantity })
  blocksort.sort_by(edit scans, scan => scan.name[..])
  Console.print("{scans.map(scan => scan.quantity)}")
}
END

release product '[10, 4, 1]' <<'END'
import shop/blocksort

data Scan { item: Int, quantity: Int, price: Int }

fn main() {
  var scans = [(7, 10, 3), (3, 1, 5), (7, 4, 2)]
    .map(((item, quantity, price)) => Scan { item, quantity, price })
  blocksort.sort_with(edit scans, (a, b) => a.quantity * a.price > b.quantity * b.price)
  Console.print("{scans.map(scan => scan.quantity)}")
}
END

release counting '[1, 10, 4] true' <<'END'
import shop/blocksort

data Scan { item: Int, quantity: Int }

fn main() {
  var scans = [(7, 10), (3, 1), (7, 4)].map(((item, quantity)) => Scan { item, quantity })
  var calls = 0
  blocksort.sort_with(edit scans, (a, b) => {
    calls += 1
    a.item < b.item
  })

  Console.print("{scans.map(scan => scan.quantity)} {calls >= 2}")
}
END

release or_equal '[(3, 1), (7, 4), (7, 10)]' <<'END'
import shop/blocksort

data Scan { item: Int, quantity: Int }

fn main() {
  var scans = [(7, 10), (3, 1), (7, 4)].map(((item, quantity)) => Scan { item, quantity })
  blocksort.sort_with(edit scans, (a, b) => a.item <= b.item)
  Console.print("{scans.map(scan => (scan.item, scan.quantity)).sorted()}")
}
END

release four_sorts '[[1, 10, 4], [6, 1, 10, 4], [10, 4, 1], [1, 10, 4]]' <<'END'
import shop/blocksort

data Weighed { weight: F64, quantity: Int }
data Placed { aisle: Int, item: Int, quantity: Int }
data Priced { item: Int, quantity: Int, price: Int }

fn main() {
  var by_weight = [(2.5, 10), (0.5, 1), (2.5, 4)]
    .map(((weight, quantity)) => Weighed { weight, quantity })
  var by_place = [(2, 3, 10), (1, 7, 1), (2, 3, 4), (1, 5, 6)]
    .map(((aisle, item, quantity)) => Placed { aisle, item, quantity })
  var by_worth = [(7, 10, 3), (3, 1, 5), (7, 4, 2)]
    .map(((item, quantity, price)) => Priced { item, quantity, price })
  var by_shelf = copy by_worth
  shelves: List<Int> = [5, 4, 3, 2, 1, 0, 9, 8]

  blocksort.sort_by(edit by_weight, scan => scan.weight)
  blocksort.sort_by(edit by_place, scan => (scan.aisle, scan.item))
  blocksort.sort_with(edit by_worth, (a, b) => a.quantity * a.price > b.quantity * b.price)
  blocksort.sort_by(edit by_shelf, scan => shelves[scan.item])
  quantities = [
    by_weight.map(scan => scan.quantity),
    by_place.map(scan => scan.quantity),
    by_worth.map(scan => scan.quantity),
    by_shelf.map(scan => scan.quantity),
  ]

  Console.print("{quantities}")
}
END
