#!/bin/sh
# Releases records whose type has a claim with each kind of key and comparison, in one call, in steps and
# with a finish, and holds each to a minute. Run it at the top of the package, on a quiet machine.
set -eu
. test/lib/release.sh
. test/lib/claimed_scans.sh
time_limit=60

release_each_way int by 'scan => scan.item'
release_each_way bool by 'scan => scan.weight > 1.0'
release_each_way text by 'scan => "{scan.item}"'
release_each_way float by 'scan => scan.weight'
release_each_way narrow_float by 'scan => F32(scan.weight)'
release_each_way formula by 'scan => (scan.weight / F64(scan.item)).sqrt()'
release_each_way choice by 'scan => if scan.item > 5 { scan.weight * 2.0 } else { scan.weight.abs() }'
release_each_way int_then_float by 'scan => (scan.item, scan.weight)'
release_each_way float_then_int by 'scan => (scan.weight, scan.item)'
release_each_way floats by 'scan => (scan.weight.floor(), scan.weight)'
release_each_way nested by 'scan => ((scan.item, scan.weight), (scan.weight > 1.0, -scan.weight))'
release_each_way array by 'scan => [scan.weight; 8]'
release_each_way list by 'scan => List.filled(2, scan.weight)'

release_each_way less with '(a, b) => a.weight < b.weight'
release_each_way pairs with '(a, b) => (a.item, a.weight) < (b.item, b.weight)'
release_each_way nans_last with \
  '(a, b) => a.weight == a.weight and (b.weight != b.weight or a.weight < b.weight)'
release_each_way tolerance with \
  '(a, b) => if (a.weight - b.weight).abs() > 0.01 { a.weight < b.weight } else { a.item < b.item }'
release_each_way bits with '(a, b) => a.weight.bits() >> 32 < b.weight.bits() >> 32'

# This has to prove that every step of the sort keeps the claim.
release claim_on_the_record '[2, 1]' <<'END'
import shop/blocksort

type Lot { low: Int, high: Int }
  claim @low <= @high

fn main() {
  var lots = [Lot { low: 1, high: 9 }, Lot { low: 2, high: 3 }]
  blocksort.sort_by(edit lots, lot => lot.high * lot.low)
  Console.print("{lots.map(lot => lot.low)}")
}
END

# The Sorting is kept in a type that has a claim, and the key captures a variable.
release wand '[1, 10, 4] 100' <<'END'
import shop/blocksort { Sorting }

type Scan { item: Int, quantity: Int }
  claim @quantity >= 0

type Wand { scans: List<Scan> = [], sorting: Sorting = Sorting(), scan_count: Size = 0 }
  claim @scan_count == @scans.size

fn Wand.scan(edit self, item: Int, quantity: u8) {
  @scans.push(Scan { item, quantity })
  @scan_count += 1
}

fn Wand.sort_a_little(edit self, shelves: [F64]) -> Bool {
  claim is_permutation(@scans, old @scans)

  @sorting.step_by(edit @scans, 100, scan => shelves[scan.item])
}

fn main() {
  var wand = Wand {}
  wand.scan(1, 10)
  wand.scan(0, 1)
  wand.scan(1, 4)
  while not wand.sort_a_little([0.5, 2.5]) {}
  Console.print("{wand.scans.map(scan => scan.quantity)} {wand.sorting.progress()}")
}
END

release docked_wand '[1, 10, 4] 100' <<'END'
import shop/blocksort { Sorting }

unique type Scan { item: Int, quantity: Int, notes: Map<Text, F32> = Map() }
  claim @quantity >= 0

type Wand { scans: List<Scan> = [], sorting: Sorting = Sorting(), scan_count: Size = 0 }
  claim @scan_count == @scans.size

fn Wand.scan(edit self, item: Int, quantity: u8) {
  @scans.push(Scan { item, quantity })
  @scan_count += 1
}

fn Wand.dock(edit self, shelves: [F64]) {
  claim is_permutation(@scans, old @scans)

  @sorting.finish_by(edit @scans, scan => shelves[scan.item])
}

fn main() {
  var wand = Wand {}
  wand.scan(1, 10)
  wand.scan(0, 1)
  wand.scan(1, 4)
  wand.dock([0.5, 2.5])
  Console.print("{wand.scans.map(scan => scan.quantity)} {wand.sorting.progress()}")
}
END

# The package's claims count its comparisons, and this key makes some of its own.
release key_that_steps '[1, 10]' <<'END'
import shop/blocksort { Sorting }

type Scan { bays: [Int; 2], quantity: Int }
  claim @quantity >= 0

fn first_bay(scan: Scan) -> Int {
  var bays = scan.bays, sorting = Sorting()
  _ = sorting.step(edit bays, 100) catch _ { panic("a first step was refused") }
  bays[0]
}

fn main() {
  var scans = [Scan { bays: [4, 7], quantity: 10 }, Scan { bays: [9, 3], quantity: 1 }]
  var sorting = Sorting()
  while not sorting.step_by(edit scans, 100, first_bay) {}
  Console.print("{scans.map(scan => scan.quantity)}")
}
END
