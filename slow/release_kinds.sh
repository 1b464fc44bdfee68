#!/bin/sh
# Releases programs with each kind of record, key and comparison, and with each way for a claim of
# their own to reach into the sort. Run it at the top of the package, on a quiet machine.
set -eu
. test/lib/release.sh
time_limit=60

# Releases a program as it is, and again with a claim that has nothing to do with sorting.
release_both_ways() {
  cat > "$outside/program"
  release "$1" "$2" < "$outside/program"
  echo 'claim every n: u8 { n * n >= n }' >> "$outside/program"
  release "$1_with_a_claim" "$2" < "$outside/program"
}

release_both_ways values '[-1, 2.5, NaN] [false, true] [1, 2]' <<'END'
import shop/blocksort

fn main() {
  var floats = [2.5, 0.0 / 0.0, -1.0], flags = [true, false]
  var lists: List<List<F32>> = [[2.0, 1.0], [2.0]]
  blocksort.sort(edit floats)
  blocksort.sort(edit flags)
  blocksort.sort(edit lists)
  Console.print("{floats} {flags} {lists.map(list => list.size)}")
}
END

release_both_ways odd_records '[0, 1, 2] jam tea' <<'END'
import shop/blocksort

type Tree = leaf(F64) | node(List<Tree>)
unique type Crate { contents: Tree, weights: Map<Text, F32>, grid: [F64; 40], bay: Int? }
data Label { name: Str }

fn main() {
  var crates = List.filled_by(3, at => {
    Crate { contents: :leaf(1.0), weights: Map(), grid: [0.0; 40], bay: 2 - at }
  })

  var labels = [Label { name: "tea" }, Label { name: "jam" }]
  blocksort.sort_by(edit crates, crate => crate.bay else panic("it has no bay"))
  blocksort.sort_by(edit labels, label => label.name)
  Console.print("{crates.filter_map(crate => crate.bay)} {labels[0].name} {labels[1].name}")
}
END

release_both_ways odd_comparisons 'jam Tea [0, 1, 2] [6, 2, 3]' <<'END'
import shop/blocksort

fn has_less_left(a: Int, b: Int) -> Bool {
  require a > 0, b > 0

  Log.line("comparing {a} and {b}")
  (12 / a) % 6 < 3 and a > b + 2
}

fn main() {
  var names: List<Text> = ["Tea", "jam"], hands = [2, 0, 1], sizes = [2, 3, 6]
  blocksort.sort_by(edit names, name => name.lower_ascii())
  blocksort.sort_with(edit hands, (a, b) => (a + 1) % 3 == b)
  blocksort.sort_with(edit sizes, has_less_left)
  Console.print("{names.join(" ")} {hands.sorted()} {sizes}")
}
END

release claim_in_the_key '[1, -2, 3]' <<'END'
import shop/blocksort

fn half(number: Int) -> Int {
  proved require number % 2 == 0

  number / 2
}

fn main() {
  var numbers = [3, -2, 1]
  blocksort.sort_by(edit numbers, number => half(2 * number) * number)
  Console.print("{numbers}")
}
END

release claim_on_the_caller '[1, 10, 4]' <<'END'
must be proved
must only panic explicitly

import shop/blocksort

data Scan { weight: F64, quantity: Int }

fn sort_by_weight(edit scans: [Scan]) {
  claim is_permutation(scans, old scans)

  blocksort.sort_by(edit scans, scan => scan.weight)
}

fn main() {
  var scans = [(2.5, 10), (0.5, 1), (2.5, 4)].map(((weight, quantity)) => Scan { weight, quantity })
  sort_by_weight(edit scans)
  Console.print("{scans.map(scan => scan.quantity)}")
}
END

release lookup_must_terminate '[1, 10, 4]' <<'END'
must terminate

import shop/blocksort

data Scan { item: Int, quantity: Int }

fn main() {
  shelves: List<Int> = [5, 4, 3, 2, 1, 0, 9, 8]
  var scans = [(7, 10), (3, 1), (7, 4)].map(((item, quantity)) => Scan { item, quantity })
  blocksort.sort_by(edit scans, scan => shelves[scan.item])
  Console.print("{scans.map(scan => scan.quantity)}")
}
END

release invalid_order_must_terminate 'jam Tea true' <<'END'
must terminate

import shop/blocksort

fn main() {
  var names: List<Text> = ["Tea", "jam"], calls = 0
  blocksort.sort_with(edit names, (a, b) => {
    calls += 1
    a.lower_ascii() <= b.lower_ascii()
  })

  Console.print("{names.join(" ")} {calls > 0}")
}
END
