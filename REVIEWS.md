# Reviews

## 2027-01-07, at faa6c90

I found no wrong order, lost record or panic, and one small bug in the progress. Serials count from 0.

### Bug: one new scan can set the progress back almost to 0
- **Input.** The scan with serial i has item 7,919 × i mod 50,000. With one `Sorting`, add 100 scans and
  call `step_by` with an allowance of 1,000 until it returns true. Repeat up to 1,000,000 scans. Then add
  one more scan, take one step and read `progress()`. That's a wand whose steps keep up with its scanner.
- **Right answer.** About 90. README.md says that "a few new records set it back by about 10 points in a
  large memory, and not to 0".
- **What it did.** The progress fell from 100 to 3, and to 4 with 100,000 scans added one at a time. If
  the same scans are all there at the first step, it falls to 91 and 89. NOTES.md's rule 10 still holds.

### Named gaps, for the owner to decide
1. **An early finish passes rule 12's limit of 1.5 on ordinary stocktaking shapes.** This is NOTES.md's
   open question, whose only example is descending with ties. Each row is 4,000,000 scans, finished after
   20 steps of 100,000. The figure is the median of nine runs, each timed beside one call on shuffled
   scans (about 125 ms). One call on the same shape is nearly as slow as the finish.

   | Shift | Item of serial i | Times as long |
   |-|-|-:|
   | Descending with ties | -i / 3 | 2.0 |
   | Backward walks | 4,999 - i mod 5,000 | 1.9 |
   | A small store, then a large one | 7,919 × i mod 5,000, and mod 50,000 from i = 2,000,000 on | 1.9 |
   | Rounds of 300 items | i mod 300 | 1.75 |
   | Aisle by aisle, shuffled in each | i / 5,000 × 5,000 + (7,919 × i mod 5,000) | 1.6 |

2. **A `Sorting` that's kept for the next shift reports success on unsorted records.** Finish 3, 1, 2,
   refill the same list with 9, 8, 7, and finish again. They stay 9, 8, 7, and the progress is 100. Add 6
   and step until it returns true, and they're 6, 9, 8, 7. That's allowed, since the keys changed. But
   README.md's "Use one for each memory" doesn't say that a refilled memory needs a new one.

### What I tried
- 17,120 generated runs of up to 500,000 scans, in 30 shapes, against std's sort. Each had one call, and a
  mix of steps, arrivals, finishes and refusals, half of them by invalid comparisons. I checked the order,
  the records, the allowances, the progress, and that a second finish compares nothing.
- The times of one call, the steps and a finish at 12 stages, on those shapes at 4,000,000 scans, and on
  two at 40,000,000. On shuffled distinct keys, at 19 sizes from 20 to 40,000,000, a finish took at most
  1.35 times one call. Four invalid comparisons on 4,000,000 of each shape took under half a second each.
- Empty records, records of 256 KB, text keys that allocate, a NaN inside a record key, and the demo's
  arguments.
- Eleven releases of outside programs, with an empty cache: claims on the records and on a wand that
  holds them, `must terminate`, a generic wrapper, and tests that sort. Each passed in under 20 s. One
  needed a long search for `same_in_part`, which the package's own scripts would count as a failure. Its
  wand stepped and finished by an Int key, and claimed `every scan in @scans { scan.quantity > 0 }`.
- slow/never_panics.sh passes.
- In a copy, I made `step_by` exceed its allowance, and `finish_by` take just one step. proved.stet still
  proved, so most of what's proved of a step or a finish is about the `_with` forms alone.

## 2027-01-07, at 112bcc7

This second review looked where the first didn't, mostly at the programs around the sort. I found no wrong
order, lost record or panic, and two bugs in releasing a program that uses the package.

### Bug: a library that passes on `TooFewRecords` can't be released for five languages
- **Input.** Add the package to an empty project, save this as src/dock.stet, and run
  `stet release --lib python src/dock.stet -o dist`.

  ```stet
  import shop/blocksort

  export fn dock(edit items: [Int]) fails blocksort.TooFewRecords {
    var sorting = blocksort.Sorting()
    sorting.finish(edit items)
  }
  ```
- **Right answer.** It's released. NOTES.md's rule 5 says that a program that imports the package can be,
  and neither of its limits applies. test/stack.sh exports the same failure to C. A failure from a small
  package of my own was released for Python.
- **What it did.** It failed with "not-exportable: `dock` can't be exported to Python. It fails with a type
  that isn't pub, or that's in a private module". So did `rust`, `go`, `swift` and `kotlin`. `c` and `js`
  pass, and so does `python` if `dock` catches the failure.

### Bug: a key with some trigonometry takes two minutes to release
- **Input.** Release this in an empty project, with an empty cache, on four idle cores.

  ```stet
  import shop/blocksort

  type Depot { name: Text, stock: Int, north: F64, east: F64 }
    claim @stock >= 0

  fn main() {
    var depots: List<Depot> = [
      Depot { name: "Leeds", stock: 10, north: 0.2, east: 0.4 },
      Depot { name: "York", stock: 1, north: 0.8, east: 0.1 },
    ]

    blocksort.sort_by(edit depots, d => (d.east.sin() * d.north.cos()).atan2(d.north.sin()))
    Console.print("{depots.map(d => d.stock)}")
  }
  ```
- **Right answer.** Rule 5 allows "about a minute for each sort, whatever the key or comparison". README.md
  says 15 to 25 s, and that the key "makes little difference".
- **What it did.** It took 104 s, and 129 s on a second try, though it passed and sorted correctly. With
  `finish_by` it took 116 s. It takes 19 s with the key `d.north`, and 5 s with `where` for `claim`.
  Two similar keys on scans took 114 s and about 150 s. Milder ones release in time, but need a long
  search for `run_lanes`, which the package's own scripts count as a failure. One of those is
  `(0.78 * d.north.sin() + 0.62 * d.north.cos() * d.east.cos()).acos()`, at 37 s.

### Gaps, for the owner to decide
1. **Dropping a `Sorting` part of the way can lose the order of each item's scans, with no warning.**
   Take 10,000 scans, where serial i has item 7,919 × i mod 50. Give them five steps of 1,000, and then
   call `sort_by`, or finish with a new `Sorting`. The items are in order, but some item's scans aren't.
   That's so at 184 of the sort's 280 pauses. README.md allows it, by "in an unspecified order", but
   doesn't say that only the same `Sorting` can restore the ties. A wand that saves its memory and
   restarts has no choice, since a record that holds a `Sorting` can't be `Bytes` or `Json`.
2. **A key can't fail.** `scan => shelves.get(scan.item) else fail UnknownItem { item: scan.item }` doesn't
   build, though std's `sort_by` takes it. Rule 5 says "whatever key", and README.md doesn't mention it.
3. **`must terminate` refuses the usual loop,** `while not sorting.step(edit numbers, 100) {}`. That enough
   steps finish is proved, but no public claim says so. A bounded loop, or a finish, is the way round.

### What I tried
- About 65 releases of outside programs, with an empty cache. Their records had nested, recursive,
  nonlinear, float and text claims, or a cleanup. Their keys looked up, parsed, hashed, cached, recursed,
  slept or sorted. One sorted in a constant, and in one, four tasks scanned and stepped a shared wand.
- JavaScript and Wasm builds, with 162 runs each of one call, steps and finishes, on up to 1,000,000 scans.
- Records of 1 KB to 1 MB, up to 8,300 or more of each, in `main` and in a task.
- Infinities, both zeros and NaNs as keys, alone and in a list, a `Box` or a `Frozen`. Also extreme Ints,
  odd Unicode and `()`. One call, steps and a finish all agreed with std's sort.
- 4,000,000 scans made by an adversary that picks each key as it's compared, or with rare new keys, or with
  counts of keys around the code's thresholds. One call took at most 0.33 s, and the steps 0.82 s.
- A finish at 16 stages, on shuffled scans with 2 to 20,000 keys, and on 8-byte, 256-byte and text records.
  It took at most 1.42 times one call. It was faster than one call after a step for each of 4,000,000 scans.
