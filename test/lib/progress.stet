// Checks how far new scans set back the progress of a large sort that had finished.
import blocksort { Sorting }

data Scan { item: Int, serial: Int }

type Wand { scans: List<Scan> = [], sorting: Sorting = Sorting() }

fn Wand.scan(edit self, count: Int) {
  for serial in @scans.size..@scans.size + count {
    @scans.push(Scan { item: 7919 * serial % 50_000, serial })
  }
}

fn Wand.step(edit self) -> Bool { @sorting.step_by(edit @scans, 1000, scan => scan.item) }

type Way = by_steps | at_once

fn Wand.catch_up(edit self, way: Way) {
  match way {
    :by_steps => {
      while not @step() {}
    }
    :at_once => @sorting.finish_by(edit @scans, scan => scan.item)
  }
}

// Returns a wand whose sort has finished after each batch of its scans.
fn kept_up(size: Int, batch_size: Int, way: Way) -> Wand {
  var wand = Wand {}
  while wand.scans.size < size {
    wand.scan(batch_size)
    wand.catch_up(way)
  }

  wand
}

// Returns the serials once one more scan has been taken in.
fn with_one_more(take wand: Wand) -> List<Int> {
  wand.scan(1)
  if wand.step() { panic("one step was enough") }

  var readings: List<Int> = [wand.sorting.progress()]
  while not wand.step() { readings.push(wand.sorting.progress()) }
  Console.print("{wand.scans.size} scans: the last set the progress back to {readings[0]}")
  if readings[0] is not 85..=99 { panic("that isn't from 85 to 99") }
  if not readings.is_sorted() or wand.sorting.progress() != 100 {
    panic("the progress didn't rise to 100")
  }

  wand.scans.map(scan => scan.serial)
}

fn check_a_million() {
  serials = with_one_more(kept_up(1_000_000, 100, :by_steps))
  if serials[19..=21] != [950_000, 1_000_000, 17_679] { panic("the order is wrong") }
}

fn check_a_hundred_thousand(batch_size: Int, way: Way) {
  var wand = kept_up(100_000, batch_size, way)
  serials = with_one_more(wand)
  if serials[..4] != [0, 50_000, 100_000, 17_679] { panic("the order is wrong") }

  wand.scan(900_000)
  _ = wand.step()
  if wand.sorting.progress() >= 20 { panic("900,000 scans didn't set the progress far back") }
}

fn main() {
  check_a_hundred_thousand(100, :at_once)
  check_a_hundred_thousand(1, :by_steps)
  check_a_million()
}
