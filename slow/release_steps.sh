#!/bin/sh
# Releases programs that sort in steps, or finish such a sort, with each kind of record, key and claim,
# and holds each to a minute. Run it at the top of the package, on a quiet machine.
set -eu
. test/lib/release.sh
. test/lib/scans.sh
time_for_each_sort=60

# These records' type has a claim. Each order puts the light scan first, and leaves the others tied.
release_step() {
  release_scans "$1" '[1, 10, 4]' '(7, 10, 2.5), (3, 1, 0.5), (7, 4, 2.5)' "$2"
}

by_key() {
  release_step "$1" "step_by(edit scans, 100, scan => $2)"
  release_step "$1_finished" "finish_by(edit scans, scan => $2)"
}

by_comparison() {
  release_step "$1" "step_with(edit scans, 100, (a, b) => $2)"
  release_step "$1_finished" "finish_with(edit scans, (a, b) => $2)"
}

by_key int 'scan.item'
by_key text '"{scan.item}"'
by_key formula '(scan.weight / F64(scan.item)).sqrt()'
by_key choice 'if scan.item > 5 { scan.weight * 2.0 } else { scan.weight.abs() }'
by_key int_then_float '(scan.item, scan.weight)'
by_key nested '((scan.item, scan.weight), (scan.weight > 1.0, -scan.weight))'
by_key array '[scan.weight; 8]'
by_key list 'List.filled(2, scan.weight)'

by_comparison less 'a.weight < b.weight'
by_comparison tolerance \
  'if (a.weight - b.weight).abs() > 0.01 { a.weight < b.weight } else { a.item < b.item }'
by_comparison bits 'a.weight.bits() >> 32 < b.weight.bits() >> 32'

time_limit=60

release odd_records '[0, 1, 2] jam tea' <<'END'
import shop/blocksort { Sorting }

type Tree = leaf(F64) | node(List<Tree>)
unique type Crate { contents: Tree, weights: Map<Text, F32>, grid: [F64; 40], bay: Int }
data Label { name: Str }

claim every n: u8 { n * n >= n }

fn main() {
  var crates = List.filled_by(3, at => {
    Crate { contents: :leaf(1.0), weights: Map(), grid: [0.0; 40], bay: 2 - at }
  })

  var labels = [Label { name: "tea" }, Label { name: "jam" }]
  var by_bay = Sorting(), by_name = Sorting()
  while not by_bay.step_by(edit crates, 100, crate => crate.bay) {}
  while not by_name.step_by(edit labels, 100, label => label.name) {}
  Console.print("{crates.map(crate => crate.bay)} {labels[0].name} {labels[1].name}")
}
END

# The Sorting is kept in a type that has a claim, and the key captures a variable.
release wand '[1, 10, 4] 100' <<'END'
import shop/blocksort { Sorting }

type Scan { item: Int, quantity: Int }
  claim @quantity >= 0

type Wand { scans: List<Scan> = [], sorting: Sorting = Sorting(), scan_count: Size = 0 }
  claim @scan_count == @scans.size

fn Wand.scan(edit self, item: Int, quantity: u8) {
  @scans.push(Scan { item, quantity })
  @scan_count += 1
}

fn Wand.sort_a_little(edit self, shelves: [F64]) -> Bool {
  claim is_permutation(@scans, old @scans)

  @sorting.step_by(edit @scans, 100, scan => shelves[scan.item])
}

fn main() {
  var wand = Wand {}
  wand.scan(1, 10)
  wand.scan(0, 1)
  wand.scan(1, 4)
  while not wand.sort_a_little([0.5, 2.5]) {}
  Console.print("{wand.scans.map(scan => scan.quantity)} {wand.sorting.progress()}")
}
END

release docked_wand '[1, 10, 4] 100' <<'END'
import shop/blocksort { Sorting }

unique type Scan { item: Int, quantity: Int, notes: Map<Text, F32> = Map() }
  claim @quantity >= 0

type Wand { scans: List<Scan> = [], sorting: Sorting = Sorting(), scan_count: Size = 0 }
  claim @scan_count == @scans.size

fn Wand.scan(edit self, item: Int, quantity: u8) {
  @scans.push(Scan { item, quantity })
  @scan_count += 1
}

fn Wand.dock(edit self, shelves: [F64]) {
  claim is_permutation(@scans, old @scans)

  @sorting.finish_by(edit @scans, scan => shelves[scan.item])
}

fn main() {
  var wand = Wand {}
  wand.scan(1, 10)
  wand.scan(0, 1)
  wand.scan(1, 4)
  wand.dock([0.5, 2.5])
  Console.print("{wand.scans.map(scan => scan.quantity)} {wand.sorting.progress()}")
}
END

# The package's claims count its comparisons, and this key makes some of its own.
release key_that_steps '[1, 10]' <<'END'
import shop/blocksort { Sorting }

type Scan { bays: [Int; 2], quantity: Int }
  claim @quantity >= 0

fn first_bay(scan: Scan) -> Int {
  var bays = scan.bays, sorting = Sorting()
  _ = sorting.step(edit bays, 100) catch _ { panic("a first step was refused") }
  bays[0]
}

fn main() {
  var scans = [Scan { bays: [4, 7], quantity: 10 }, Scan { bays: [9, 3], quantity: 1 }]
  var sorting = Sorting()
  while not sorting.step_by(edit scans, 100, first_bay) {}
  Console.print("{scans.map(scan => scan.quantity)}")
}
END
