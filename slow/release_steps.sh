#!/bin/sh
# Releases programs that sort in steps, or finish such a sort, with each kind of record, key and claim,
# and holds each to a minute. Run it at the top of the package, on a quiet machine.
set -eu
. test/lib/release.sh
time_limit=60

release odd_records '[0, 1, 2] jam tea' <<'END'
import shop/blocksort { Sorting }

type Tree = leaf(F64) | node(List<Tree>)
unique type Crate { contents: Tree, weights: Map<Text, F32>, grid: [F64; 40], bay: Int }
data Label { name: Str }

claim every n: u8 { n * n >= n }

fn main() {
  var crates = List.filled_by(3, at => {
    Crate { contents: :leaf(1.0), weights: Map(), grid: [0.0; 40], bay: 2 - at }
  })

  var labels = [Label { name: "tea" }, Label { name: "jam" }]
  var by_bay = Sorting(), by_name = Sorting()
  while not by_bay.step_by(edit crates, 100, crate => crate.bay) {}
  while not by_name.step_by(edit labels, 100, label => label.name) {}
  Console.print("{crates.map(crate => crate.bay)} {labels[0].name} {labels[1].name}")
}
END
