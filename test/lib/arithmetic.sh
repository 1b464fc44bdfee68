# For scripts that show that a release never looks inside a key or a comparison to prove that the sort
# keeps the records' claim. Load release.sh and scans.sh first.

# Prints a formula in the named scan, whose first term outweighs the rest. It has so much arithmetic,
# of so many kinds, that a proof which looked inside wouldn't finish.
formula() {
  x="($1.weight / 4.0)" n=$1.item
  printf '1e9 * %s' "$x"
  for call in 'sin()' 'cos()' 'tan()' 'asin()' 'acos()' 'atan()' 'sinh()' 'tanh()' 'exp()' 'ln()' \
    'log10()' 'sqrt()' 'cbrt()' 'round()' 'powi(3)' "pow($x)" "hypot($x)" "mul_add($x, $x)"
  do
    printf ' + %s' "($x.$call * $x.cos()).atan2($x.sin())"
  done

  printf ' + F64(%s)' "$n * $n * $n % 1009" "$n.pow(3).isqrt() / ($n.gcd(12) + 1)" \
    "(($n *% 2_654_435_761) ^ ($n >> 1)) & 255"
}

release_sort() {
  release_scans "$1" '[1, 10, 4]' '(7, 10, 2.5), (3, 1, 0.5), (7, 4, 2.5)' "$2"
}
