// test/stack.sh measures the stack that these take.
import blocksort

export fn by_value(edit numbers: [Int]) { blocksort.sort(edit numbers) }

export fn by_key(edit numbers: [Int]) { blocksort.sort_by(edit numbers, number => number >> 8) }

export fn downward(edit numbers: [Int]) { blocksort.sort_with(edit numbers, (a, b) => a > b) }

pub data Scan { item: Int, quantity: Int }

export fn by_item(edit scans: [Scan]) { blocksort.sort_by(edit scans, scan => scan.item) }
