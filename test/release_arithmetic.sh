#!/bin/sh
# Records whose type has a claim can be released when they're sorted by any arithmetic.
# slow/release_arithmetic.sh passes a lower limit, in seconds.
set -eu
. test/lib/release.sh
. test/lib/scans.sh
. test/lib/arithmetic.sh
time_for_each_sort=${1:-150}

release_sort sorted "sort_by(edit scans, scan => $(formula scan))"
release_sort compared "sort_with(edit scans, (a, b) => $(formula a) < $(formula b))"
