#!/bin/sh
# Records whose type has a claim can be released when they're sorted by any arithmetic, since no proof
# looks inside a key or a comparison. slow/release_arithmetic.sh runs this with a lower limit.
set -eu
. test/lib/release.sh
. test/lib/claimed_scans.sh
time_limit=${time_limit:-150}

# Prints a formula in the named scan, whose first term outweighs the rest. It has so much arithmetic,
# of so many kinds, that a proof which looked inside wouldn't finish.
formula() {
  x="($1.weight / 4.0)" n=$1.item
  printf '1e9 * %s' "$x"
  for call in 'sin()' 'cos()' 'tan()' 'asin()' 'acos()' 'atan()' 'sinh()' 'tanh()' 'exp()' 'ln()' \
    'log10()' 'sqrt()' 'cbrt()' 'round()' 'powi(3)' "pow($x)" "hypot($x)" "mul_add($x, $x)"
  do
    printf ' + %s' "($x.$call * $x.cos()).atan2($x.sin())"
  done

  printf ' + F64(%s)' "$n * $n * $n % 1009" "$n.pow(3).isqrt() / ($n.gcd(12) + 1)" \
    "(($n *% 2_654_435_761) ^ ($n >> 1)) & 255"
}

release_one_call key by "scan => $(formula scan)"
release_one_call comparison with "(a, b) => $(formula a) < $(formula b)"

# This takes a step too. Both reach their `_with` forms.
release_finish key by "scan => $(formula scan)"
