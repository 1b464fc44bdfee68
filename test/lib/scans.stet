// The scans that the long tests of steps, finishes and the progress sort.

import random

pub data Scan { item: Int, serial: Int }

// With this many items, hardly any two scans have the same one.
pub const many_items = 1 << 40

pub fn shuffled(scan_count: Size, item_count: Int = many_items) -> List<Scan> {
  var rng = random.new(1)
  List.filled_by(scan_count, serial => Scan { item: rng.below(item_count), serial })
}

pub fn scan_by_rule(serial: Int) -> Scan { Scan { item: 7919 * serial % 50_000, serial } }
