#!/bin/sh
# Releases unusual records, keys and comparisons, where the records' type has no claim, and holds each to
# a minute. Run it at the top of the package, on a quiet machine.
set -eu
. test/lib/release.sh
time_limit=60

# Releases a program as it is, and again with a claim that has nothing to do with sorting.
release_both_ways() {
  cat > "$outside/program"
  release "$1" "$2" < "$outside/program"
  echo 'claim every n: u8 { n * n >= n }' >> "$outside/program"
  release "$1_with_a_claim" "$2" < "$outside/program"
}

release_both_ways values '[-1, 2.5, NaN] [false, true] [1, 2]' <<'END'
import shop/blocksort

fn main() {
  var floats = [2.5, 0.0 / 0.0, -1.0], flags = [true, false]
  var lists: List<List<F32>> = [[2.0, 1.0], [2.0]]
  blocksort.sort(edit floats)
  blocksort.sort(edit flags)
  blocksort.sort(edit lists)
  Console.print("{floats} {flags} {lists.map(list => list.size)}")
}
END

release_both_ways odd_records '[0, 1, 2] jam tea' <<'END'
import shop/blocksort

type Tree = leaf(F64) | node(List<Tree>)
unique type Crate { contents: Tree, weights: Map<Text, F32>, grid: [F64; 40], bay: Int? }
data Label { name: Str }

fn main() {
  var crates = List.filled_by(3, at => {
    Crate { contents: :leaf(1.0), weights: Map(), grid: [0.0; 40], bay: 2 - at }
  })

  var labels = [Label { name: "tea" }, Label { name: "jam" }]
  blocksort.sort_by(edit crates, crate => crate.bay else panic("it has no bay"))
  blocksort.sort_by(edit labels, label => label.name)
  Console.print("{crates.filter_map(crate => crate.bay)} {labels[0].name} {labels[1].name}")
}
END

release_both_ways odd_comparisons 'jam Tea [0, 1, 2] [6, 2, 3]' <<'END'
import shop/blocksort

fn has_less_left(a: Int, b: Int) -> Bool {
  require a > 0, b > 0

  Log.line("comparing {a} and {b}")
  (12 / a) % 6 < 3 and a > b + 2
}

fn main() {
  var names: List<Text> = ["Tea", "jam"], hands = [2, 0, 1], sizes = [2, 3, 6]
  blocksort.sort_by(edit names, name => name.lower_ascii())
  blocksort.sort_with(edit hands, (a, b) => (a + 1) % 3 == b)
  blocksort.sort_with(edit sizes, has_less_left)
  Console.print("{names.join(" ")} {hands.sorted()} {sizes}")
}
END

release odd_records_in_steps '[0, 1, 2] jam tea' <<'END'
import shop/blocksort { Sorting }

type Tree = leaf(F64) | node(List<Tree>)
unique type Crate { contents: Tree, weights: Map<Text, F32>, grid: [F64; 40], bay: Int }
data Label { name: Str }

claim every n: u8 { n * n >= n }

fn main() {
  var crates = List.filled_by(3, at => {
    Crate { contents: :leaf(1.0), weights: Map(), grid: [0.0; 40], bay: 2 - at }
  })

  var labels = [Label { name: "tea" }, Label { name: "jam" }]
  var by_bay = Sorting(), by_name = Sorting()
  while not by_bay.step_by(edit crates, 100, crate => crate.bay) {}
  while not by_name.step_by(edit labels, 100, label => label.name) {}
  Console.print("{crates.map(crate => crate.bay)} {labels[0].name} {labels[1].name}")
}
END
