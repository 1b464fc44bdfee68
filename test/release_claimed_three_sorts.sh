#!/bin/sh
# Records whose type has a claim, or a `where`, can be released when they're sorted three times.
set -eu
. test/lib/release.sh
. test/lib/scans.sh

release_three_sorts() {
  release_scans "$1" '[1, 10, 4] [10, 4, 1] [1, 10, 4]' '(7, 10, 2.5), (3, 1, 0.5), (7, 4, 2.5)' \
    'sort_by(edit scans, scan => scan.weight)' \
    'sort_with(edit scans, (a, b) => a.quantity > b.quantity)' \
    'sort_by(edit scans, scan => scan.item)'
}

release_three_sorts with_a_claim

# This leaves nothing to prove, so all three sorts together get two minutes.
rule='where @quantity >= 0' time_for_each_sort=40
release_three_sorts with_a_where
