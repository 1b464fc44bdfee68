#!/bin/sh
# Records whose type has a claim can be released when one call sorts them by a key that is or holds a
# float.
set -eu
. test/lib/release.sh
. test/lib/claimed_scans.sh
time_limit=150

release_one_call weight by 'scan => scan.weight'

scans='
    Scan { item: 1, quantity: 9, weight: 0.0 / 0.0 },
    Scan { item: 7, quantity: 10, weight: 2.5 },
    Scan { item: 3, quantity: 1, weight: 0.5 },
    Scan { item: 7, quantity: 4, weight: 2.5 },
    Scan { item: 7, quantity: 6, weight: 1.5 },'
sorted_quantities='[1, 6, 10, 4, 9]'
release_one_call pair by 'scan => (scan.item, scan.weight)'
