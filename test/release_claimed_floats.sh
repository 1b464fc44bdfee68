#!/bin/sh
# Records whose type has a claim can be released when their key is a float.
set -eu
. test/lib/release.sh
. test/lib/scans.sh

release_scans weight '[1, 10, 4]' '(7, 10, 2.5), (3, 1, 0.5), (7, 4, 2.5)' \
  'sort_by(edit scans, scan => scan.weight)'

release_scans nans_and_zeros '[9, 6, 7, 5, 8]' \
  '(1, 5, NaN), (2, 6, 0.0), (3, 7, -0.0), (4, 8, NaN), (5, 9, -1.0)' \
  'sort_by(edit scans, scan => scan.weight)'
