# For scripts that release a sort of scans whose type has a claim. Load release.sh first.

# The scans, and their quantities once they're sorted. A script may set others. These suit any order
# that puts the light scan first, and leaves the other two tied.
scans='
    Scan { item: 7, quantity: 10, weight: 2.5 },
    Scan { item: 3, quantity: 1, weight: 0.5 },
    Scan { item: 7, quantity: 4, weight: 2.5 },'
sorted_quantities='[1, 10, 4]'

# Takes a name, and the statements that sort the scans.
release_scans() {
  release "$1" "$sorted_quantities" <<END
import shop/blocksort

type Scan { item: Int, quantity: Int, weight: F64 }
  claim @quantity >= 0

fn main() {
  var scans: List<Scan> = [$scans
  ]
$2
  Console.print("{scans.map(scan => scan.quantity)}")
}
END
}

# Each of these takes a name, and then `by` and a key, or `with` and a comparison.

release_one_call() {
  release_scans "$1_in_one_call" "
  blocksort.sort_$2(edit scans, $3)"
}

release_steps() {
  release_scans "$1_in_steps" "
  var sorting = blocksort.Sorting()
  while not sorting.step_$2(edit scans, 100, $3) {}"
}

release_finish() {
  release_scans "$1_finished" "
  var sorting = blocksort.Sorting()
  _ = sorting.step_$2(edit scans[..1], 100, $3)
  sorting.finish_$2(edit scans, $3)"
}

release_each_way() {
  release_one_call "$@"
  release_steps "$@"
  release_finish "$@"
}
