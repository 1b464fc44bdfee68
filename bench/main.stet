// Times the sort beside std's, which is free to allocate, and checks that their results agree.
// It takes the number of records as an optional argument.
import blocksort
import random

data Record { key: Int, serial: Int }

// Prints one row of the table. The times are the best of three.
fn compare(name: Str, size: Size, key_at: fn(Int) -> Int) {
  original = List.filled_by(size, serial => Record { key: key_at(serial), serial })
  var ours = List<Duration>(), theirs = List<Duration>()
  for _ in 0..3 {
    var records = copy original, expected = copy original
    ours.push(timed(() => blocksort.sort_by(edit records, record => record.key)))
    theirs.push(timed(() => expected.sort_with((a, b) => a.key < b.key)))
    if records != expected { panic("the two sorts disagree on {name}") }
  }

  Console.print("{name.pad_end(16)}{best_ms(ours)}{best_ms(theirs)}")
}

fn timed(work: fn()) -> Duration {
  start = Clock.monotonic()
  work()
  Clock.monotonic() - start
}

fn best_ms(times: [Duration]) -> Text {
  best = times.min() else panic("nothing was timed")
  "{best.ms()} ms".pad_start(10)
}

fn requested_size() -> Size? {
  match Env.args() {
    [] => 4_000_000
    [argument] => Size.of(try argument.to_int())
    else => none
  }
}

fn main() -> u8 {
  size = requested_size() else {
    Log.line("usage: bench [RECORDS]")
    return 2
  }

  var rng = random.new(1)
  Console.print("{"".pad_end(16)} blocksort       std")
  for key_count in [1, 2, 4, 16, 50, 200, 1000, 3000, 10_000, 1_000_000_000] {
    compare("{key_count} keys", size, _ => rng.below(key_count))
  }

  compare("ascending", size, at => at)
  compare("descending", size, at => -at)
  compare("nearly sorted", size, at => if rng.chance(0.01) { rng.below(size) } else { at })
  compare("descending ties", size, at => -at / 3)
  compare("rounds of 300", size, at => at % 300)
  compare("sawtooth", size, at => at % 50_000)
  compare("one common key", size, at => if rng.chance(0.999) { size / 2 } else { size - at })
  compare("late keys", size, at => if at < size - 5000 { rng.below(3) } else { -at })
  0
}
