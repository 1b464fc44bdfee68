#!/bin/sh
# Records whose type has a claim can be released when their keys include NaNs and both zeros, in one
# call, in steps and with a finish.
set -eu
. test/lib/release.sh
. test/lib/claimed_scans.sh
time_limit=150

scans='
    Scan { item: 1, quantity: 5, weight: 0.0 / 0.0 },
    Scan { item: 2, quantity: 6, weight: 0.0 },
    Scan { item: 3, quantity: 7, weight: -0.0 },
    Scan { item: 4, quantity: 8, weight: 0.0 / 0.0 },
    Scan { item: 5, quantity: 9, weight: -1.0 },'
sorted_quantities='[9, 6, 7, 5, 8]'
release_each_way nans_and_zeros by 'scan => scan.weight'
