#!/bin/sh
# Releases records whose type has a claim with each kind of key and comparison, and holds each to a
# minute. Run it at the top of the package, on a quiet machine.
set -eu
. test/lib/release.sh
. test/lib/scans.sh
time_for_each_sort=60

# Each order here puts the light scan first, and leaves the other two tied.
release_sort() {
  release_scans "$1" '[1, 10, 4]' '(7, 10, 2.5), (3, 1, 0.5), (7, 4, 2.5)' "$2"
}

by_key() { release_sort "$1" "sort_by(edit scans, scan => $2)"; }
by_comparison() { release_sort "$1" "sort_with(edit scans, (a, b) => $2)"; }

by_key int 'scan.item'
by_key bool 'scan.weight > 1.0'
by_key text '"{scan.item}"'
by_key float 'scan.weight'
by_key narrow_float 'F32(scan.weight)'
by_key formula '(scan.weight / F64(scan.item)).sqrt()'
by_key choice 'if scan.item > 5 { scan.weight * 2.0 } else { scan.weight.abs() }'
by_key int_then_float '(scan.item, scan.weight)'
by_key float_then_int '(scan.weight, scan.item)'
by_key floats '(scan.weight.floor(), scan.weight)'
by_key nested '((scan.item, scan.weight), (scan.weight > 1.0, -scan.weight))'
by_key array '[scan.weight; 8]'
by_key list 'List.filled(2, scan.weight)'

by_comparison less 'a.weight < b.weight'
by_comparison pairs '(a.item, a.weight) < (b.item, b.weight)'
by_comparison nans_last 'a.weight == a.weight and (b.weight != b.weight or a.weight < b.weight)'
by_comparison tolerance \
  'if (a.weight - b.weight).abs() > 0.01 { a.weight < b.weight } else { a.item < b.item }'
by_comparison bits 'a.weight.bits() >> 32 < b.weight.bits() >> 32'
