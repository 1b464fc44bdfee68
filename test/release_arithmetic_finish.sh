#!/bin/sh
# Records whose type has a claim can be released when they're stepped and finished by any arithmetic.
# slow/release_arithmetic.sh passes a lower limit, in seconds.
set -eu
. test/lib/release.sh
. test/lib/scans.sh
. test/lib/arithmetic.sh
time_for_each_sort=${1:-150}

# This takes a step too. Both reach their `_with` forms.
release_sort finished "finish_by(edit scans, scan => $(formula scan))"
