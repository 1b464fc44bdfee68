// Times the sort on a day of ten full wands, and checks each result. It takes the number of days as
// an optional argument, and prints each shift's best time.
import blocksort
import random

data Scan { item: Int, serial: u32, quantity: u32 }

type Shift = popular | distinct | thousand | dozen | walks | descending | appended

const day: List<Shift> = [
  :popular,
  :popular,
  :popular,
  :popular,
  :distinct,
  :thousand,
  :dozen,
  :walks,
  :descending,
  :appended,
]

const scan_count = 4_000_000
const catalog_size = 50_000
const least_item = 1_000_000_000_000
const item_range = 9_000_000_000_000

// Returns an item number of 13 digits, which says nothing about the index that it came from.
fn scattered_item(index: Int) -> Int {
  least_item + Int((u64(index + 1) *% 0x9e37_79b9_7f4a_7c15) >> 8) % item_range
}

// Returns the item number at `index`, out of `count` that ascend.
fn ordered_item(index: Int, count: Int) -> Int { least_item + index * (item_range / count) }

// Picks the item of rank r about 1/r as often as the commonest.
fn popular_item(edit rng: random.Rng) -> Int {
  scattered_item(F64(catalog_size + 1).pow(rng.float()).to_int_clamped(1, catalog_size))
}

fn Shift.fill(self, edit memory: [Scan], edit rng: random.Rng) {
  walk_size = scan_count / 8
  var item = 0
  for at, edit scan in memory {
    item = match self {
      :popular => if at > 0 and rng.chance(0.4) { item } else { popular_item(edit rng) }
      :distinct => least_item + rng.below(item_range)
      :thousand => scattered_item(rng.below(1000))
      :dozen => scattered_item(rng.below(12))
      :walks if rng.chance(0.01) => ordered_item(rng.below(catalog_size), catalog_size)
      :walks => ordered_item(at % walk_size * catalog_size / walk_size, catalog_size)
      :descending => ordered_item(scan_count - 1 - at, scan_count)
      :appended if at >= scan_count - scan_count / 100 => least_item + rng.below(item_range)
      :appended => ordered_item(at, scan_count)
    }

    scan = Scan { item, serial: u32(at), quantity: u32(1 + at % 24) }
  }
}

// Returns a number that depends on all the scans, but not on their order.
fn fingerprint(scans: [Scan]) -> u64 {
  var total: u64 = 0
  for scan in scans {
    total = total +% (u64(scan.item) +% u64(scan.quantity)) *% (2 * u64(scan.serial) + 1)
  }

  total
}

fn timed_sort(edit memory: [Scan]) -> Duration {
  expected = fingerprint(memory)
  start = Clock.monotonic()
  blocksort.sort_by(edit memory, scan => scan.item)
  elapsed = Clock.monotonic() - start

  if fingerprint(memory) != expected { panic("a scan was lost or altered") }
  if not memory.is_sorted_by(scan => (scan.item, scan.serial)) { panic("a scan is out of order") }
  elapsed
}

fn print_row(name: Str, time: Duration) {
  Console.print("{name.pad_end(12)}{(time.float_seconds() * 1000.0).to_fixed(1).pad_start(8)} ms")
}

fn requested_days() -> Size? {
  match Env.args() {
    [] => 5
    [argument] => Size.of(try argument.to_int())
    else => none
  }
}

fn main() -> u8 {
  days = requested_days() else 0
  if days == 0 {
    Log.line("usage: day [DAYS]")
    return 2
  }

  var memory = List.filled(scan_count, Scan { item: 0, serial: 0, quantity: 0 })
  var best = List<Duration>.filled(day.size, 24h)
  for _ in 0..days {
    var rng = random.new(1)
    for index, shift in day {
      shift.fill(edit memory, edit rng)
      best[index] = min(best[index], timed_sort(edit memory))
    }
  }

  for index, shift in day { print_row(shift.name, best[index]) }
  print_row("whole day", best.sum())
  0
}
