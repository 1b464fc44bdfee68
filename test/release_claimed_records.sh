#!/bin/sh
# Records whose type has a claim can be released when their key is or holds a float, in one call, in
# steps and with a finish.
set -eu
. test/lib/release.sh
. test/lib/claimed_scans.sh
time_limit=150

release_one_call weight by 'scan => scan.weight'

scans='
    Scan { item: 1, quantity: 5, weight: 0.0 / 0.0 },
    Scan { item: 2, quantity: 6, weight: 0.0 },
    Scan { item: 3, quantity: 7, weight: -0.0 },
    Scan { item: 4, quantity: 8, weight: 0.0 / 0.0 },
    Scan { item: 5, quantity: 9, weight: -1.0 },'
sorted_quantities='[9, 6, 7, 5, 8]'
release_each_way nans_and_zeros by 'scan => scan.weight'

scans='
    Scan { item: 1, quantity: 9, weight: 0.0 / 0.0 },
    Scan { item: 7, quantity: 10, weight: 2.5 },
    Scan { item: 3, quantity: 1, weight: 0.5 },
    Scan { item: 7, quantity: 4, weight: 2.5 },
    Scan { item: 7, quantity: 6, weight: 1.5 },'
sorted_quantities='[1, 6, 10, 4, 9]'
release_one_call pair by 'scan => (scan.item, scan.weight)'
