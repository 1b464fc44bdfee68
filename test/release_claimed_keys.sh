#!/bin/sh
# Records whose type has a claim can be released with other kinds of key and comparison too.
# slow/release_claimed_kinds.sh tries more, and holds each to a minute.
set -eu
. test/lib/release.sh
. test/lib/scans.sh

release_scans other_keys '[1, 10, 4] [10, 4, 1] [1, 4, 10]' \
  '(7, 10, 2.5), (3, 1, 0.5), (7, 4, 2.5)' \
  'sort_by(edit scans, scan => ("{scan.item}", F32(scan.weight)))' \
  'sort_with(edit scans, (a, b) => not a.weight.is_nan() and (b.weight.is_nan() or a.weight > b.weight))' \
  'sort_by(edit scans, scan => (scan.weight, scan.weight * F64(scan.quantity), scan.item))'
