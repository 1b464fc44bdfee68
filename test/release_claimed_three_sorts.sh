#!/bin/sh
# Records whose type has a claim, or a `where`, can be released when a program sorts them three times.
set -eu
. test/lib/release.sh

# Takes a name, the expected quantities, the type's rule, a key, a comparison and another key.
release_three_sorts() {
  release "$1" "$2" <<END
import shop/blocksort

type Scan { item: Int, quantity: Int, weight: F64 }
  $3

fn main() {
  var scans: List<Scan> = [
    Scan { item: 7, quantity: 10, weight: 2.5 },
    Scan { item: 3, quantity: 1, weight: 0.5 },
    Scan { item: 7, quantity: 4, weight: 2.5 },
  ]

  var quantities = List<List<Int>>()
  blocksort.sort_by(edit scans, $4)
  quantities.push(scans.map(scan => scan.quantity))
  blocksort.sort_with(edit scans, $5)
  quantities.push(scans.map(scan => scan.quantity))
  blocksort.sort_by(edit scans, $6)
  quantities.push(scans.map(scan => scan.quantity))
  Console.print(quantities.map(list => "{list}").join(" "))
}
END
}

time_limit=450
release_three_sorts with_a_claim '[1, 10, 4] [10, 4, 1] [1, 10, 4]' 'claim @quantity >= 0' \
  'scan => scan.weight' '(a, b) => a.quantity > b.quantity' 'scan => scan.item'

release_three_sorts other_keys '[1, 10, 4] [10, 4, 1] [1, 4, 10]' 'claim @quantity >= 0' \
  'scan => ("{scan.item}", F32(scan.weight))' \
  '(a, b) => not a.weight.is_nan() and (b.weight.is_nan() or a.weight > b.weight)' \
  'scan => (scan.weight, scan.weight * F64(scan.quantity), scan.item)'

# A `where` leaves nothing to prove, so this gets less time.
time_limit=120
release_three_sorts with_a_where '[1, 10, 4] [10, 4, 1] [1, 10, 4]' 'where @quantity >= 0' \
  'scan => scan.weight' '(a, b) => a.quantity > b.quantity' 'scan => scan.item'
