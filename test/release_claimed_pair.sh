#!/bin/sh
# Records whose type has a claim can be released when their key holds a float.
set -eu
. test/lib/release.sh
. test/lib/scans.sh

release_scans pair '[1, 6, 10, 4, 9]' \
  '(1, 9, NaN), (7, 10, 2.5), (3, 1, 0.5), (7, 4, 2.5), (7, 6, 1.5)' \
  'sort_by(edit scans, scan => (scan.item, scan.weight))'
