// A simulated stocktaking wand. It fills its memory with a shift's scans, sorts them by item where
// they lie, and reports each item's stock. It takes the number of scans and of items as optional
// arguments.
import blocksort
import random

type ItemCount = Int where 1 <= it <= u32.max_value()

// A recount replaces all that was scanned for its item before it, so the order of scans matters.
type Action = add | recount
data Scan { item: u32, action: Action, quantity: u8 }

data Shift { scan_count: Size = 4_000_000, item_count: ItemCount = 20_000 }

const items_shown = 5

fn Shift.scans(self) -> List<Scan> {
  var rng = random.new(1)
  List.filled_by(@scan_count, _ => Scan {
    item: u32(1 + rng.below(@item_count)),
    action: if rng.chance(0.02) { :recount } else { :add },
    quantity: u8(rng.between(1, 24)),
  })
}

// Returns the stock that one item's scans add up to.
fn stock(scans: [Scan]) -> Int {
  var total = 0
  for scan in scans {
    match scan.action {
      :add => total += scan.quantity
      :recount => total = scan.quantity
    }
  }

  total
}

fn print_report(sorted_scans: [Scan]) {
  var start = 0, item_count = 0
  while sorted_scans.get(start) is some(first) {
    scan_count = sorted_scans[start..].partition_point(scan => scan.item == first.item)
    if item_count < items_shown {
      total = stock(sorted_scans[start..start + scan_count])
      Console.print(
        "item {first.item}: {total} in stock, from {scan_count.with_noun("scan", "scans")}"
      )
    }

    start += scan_count
    item_count += 1
  }

  Console.print("{item_count.with_noun("item", "items")} in all")
}

fn requested_shift() -> Shift? {
  match Env.args() {
    [] => Shift {}
    [scans] => Shift { scan_count: try Size.of(try scans.to_int()) }
    [scans, items] => Shift {
      scan_count: try Size.of(try scans.to_int()),
      item_count: try ItemCount.of(try items.to_int()),
    }
    else => none
  }
}

fn main() -> u8 {
  shift = requested_shift() else {
    Log.line("usage: wand [SCANS [ITEMS]], with 0 or more scans and 1 to {u32.max_value()} items")
    return 2
  }

  var memory = shift.scans()
  start = Clock.monotonic()
  blocksort.sort_by(edit memory, scan => scan.item)
  elapsed = Clock.monotonic() - start

  Console.print("sorted {memory.size.with_noun("scan", "scans")} in {elapsed.ms()} ms")
  print_report(memory)
  0
}
