#!/bin/sh
# A release never looks inside a key or a comparison to prove that the sort keeps the records' claim.
# This one has so much arithmetic, of so many kinds, that a proof which did wouldn't finish.
# slow/release_arithmetic.sh passes a lower limit, in seconds.
set -eu
. test/lib/release.sh
. test/lib/scans.sh
time_for_each_sort=${1:-150}

# Prints a formula in the named scan. Its first term outweighs the rest.
formula() {
  x="($1.weight / 4.0)" n=$1.item
  printf '1e9 * %s' "$x"
  for call in 'sin()' 'cos()' 'tan()' 'asin()' 'acos()' 'atan()' 'sinh()' 'tanh()' 'exp()' 'ln()' \
    'log10()' 'sqrt()' 'cbrt()' 'round()' 'powi(3)' "pow($x)" "hypot($x)" "mul_add($x, $x)"
  do
    printf ' + %s' "($x.$call * $x.cos()).atan2($x.sin())"
  done

  printf ' + F64(%s)' "$n * $n * $n % 1009" "$n.pow(3).isqrt() / ($n.gcd(12) + 1)" \
    "(($n *% 2_654_435_761) ^ ($n >> 1)) & 255"
}

release_sort() {
  release_scans "$1" '[1, 10, 4]' '(7, 10, 2.5), (3, 1, 0.5), (7, 4, 2.5)' "$2"
}

release_sort sorted "sort_by(edit scans, scan => $(formula scan))"
release_sort compared "sort_with(edit scans, (a, b) => $(formula a) < $(formula b))"

# This takes a step too. Both reach their `_with` forms.
release_sort finished "finish_by(edit scans, scan => $(formula scan))"
