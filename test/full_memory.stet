// Sorts four million records in each of several shapes, in one call and in steps, and checks the
// results and the times.
import blocksort
import ./lib/records { Record }

const size = 4_000_000

// This leaves room for a slow machine, but not for a step that has become quadratic.
const time_limit = 15s

fn scrambled(serial: Int) -> Int { Int((u64(serial) *% 0x9e37_79b9_7f4a_7c15) >> 24) }

// If every record is one of the originals, and they strictly ascend by key and then serial number,
// then none is repeated or missing, and this is the one order that a stable sort can give.
fn check(name: Str, key_at: fn(Int) -> Int) {
  var records = List.filled_by(size, serial => Record { key: key_at(serial), serial })
  start = Clock.monotonic()
  blocksort.sort_by(edit records, record => record.key)
  elapsed = Clock.monotonic() - start
  Console.print("{name}: {elapsed.ms()} ms")

  if elapsed > time_limit { panic("{name} took too long") }
  for at, record in records {
    is_original = 0 <= record.serial < size and record.key == key_at(record.serial)
    if not is_original { panic("{name}: record {at} was altered") }
    if at > 0 and (records[at - 1].key, records[at - 1].serial) >= (record.key, record.serial) {
      panic("{name}: record {at} is out of order")
    }
  }

  check_steps(name, records, key_at)
}

fn check_steps(name: Str, expected: [Record], key_at: fn(Int) -> Int) {
  var records = List.filled_by(size, serial => Record { key: key_at(serial), serial })
  var sorting = blocksort.Sorting(), steps = 1
  start = Clock.monotonic()
  while not sorting.step_by(edit records, 100_000, record => record.key) { steps += 1 }
  elapsed = Clock.monotonic() - start
  Console.print("{name}: {elapsed.ms()} ms in {steps} steps")

  if elapsed > time_limit or steps > 20_000 { panic("{name} took too long in steps") }
  if records != expected { panic("{name}: the steps gave another order") }
}

fn main() {
  // At this size, the sort would like to borrow 10,150 keys.
  for key_count in [1, 2, 50, 2000, 8007, 10_149, 10_150, 1 << 40] {
    check("{key_count} keys", serial => scrambled(serial) % key_count)
  }

  check("popular keys", serial => scrambled(50_000 / (1 + scrambled(serial / 2) % 50_000)))
  check("eight walks", serial => {
    if scrambled(serial) % 100 == 0 { scrambled(serial) % 50_001 } else { serial % 500_000 / 10 }
  })

  check("appended", serial => if serial < size - 40_000 {
    serial
  } else {
    scrambled(serial) % size
  })

  check("descending with ties", serial => -serial / 3)
  check("descending", serial => -serial)
  check("late keys", serial => if serial < size - 5000 { scrambled(serial) % 3 } else { -serial })
}
