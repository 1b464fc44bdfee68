#!/bin/sh
# Records whose type has a claim can be released when they're stepped and then finished by a float.
set -eu
. test/lib/release.sh
. test/lib/scans.sh

release_scans nans_and_zeros '[4, 1, 2, 0, 3]' \
  '(1, 0, NaN), (2, 1, 0.0), (3, 2, -0.0), (4, 3, NaN), (5, 4, -1.0)' \
  'finish_by(edit scans, scan => scan.weight)'
