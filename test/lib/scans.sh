# For scripts that release programs whose records' type has a claim. Load release.sh first.

# The type's rule.
rule='claim @quantity >= 0'

# How many seconds a release may take for each sort. As in release.sh, this leaves room for the
# scripts that run beside it.
time_for_each_sort=150

# Releases a program that sorts some scans in each of the given ways, in turn, and prints the
# quantities after each. The scans are written as (item, quantity, weight). One of the ways may be a
# step, which is repeated until the sort has finished. Or one may be a finish, which follows a step in
# the same order.
release_scans() {
  name=$1 expected=$2 scans=$3
  shift 3
  time_limit=$(($# * time_for_each_sort))

  records=$(echo "$scans" | sed \
    -e 's/(\([^,]*\), \([^,]*\), \([^)]*\))/Scan { item: \1, quantity: \2, weight: \3 }/g' \
    -e 's|NaN|0.0 / 0.0|g')
  sorts=$(printf '  blocksort.%s\n  quantities.push(scans.map(scan => scan.quantity))\n' "$@" | sed \
    -e 's/^  blocksort\.\(step.*\)/  var sorting = blocksort.Sorting()\n  while not sorting.\1 {}/' \
    -e 's/^  blocksort\.finish\([a-z_]*\)(edit scans\(.*\)/  var sorting = blocksort.Sorting()\
  _ = sorting.step\1(edit scans[..1], 100\2\
  sorting.finish\1(edit scans\2/')

  release "$name" "$expected" <<END
import shop/blocksort

type Scan { item: Int, quantity: Int, weight: F64 }
  $rule

fn main() {
  var scans: List<Scan> = [$records]
  var quantities = List<List<Int>>()
$sorts
  Console.print(quantities.map(list => "{list}").join(" "))
}
END
}
