# Reviews

## 2027-01-07, at faa6c90

I found no wrong order, lost record or panic, and one small bug in the progress. Serials count from 0.

### Bug: one new scan can set the progress back almost to 0
- **Input.** The scan with serial i has item 7,919 × i mod 50,000. With one `Sorting`, add 100 scans and
  call `step_by` with an allowance of 1,000 until it returns true. Repeat up to 1,000,000 scans. Then add
  one more scan, take one step and read `progress()`. That's a wand whose steps keep up with its scanner.
- **Right answer.** About 90. README.md says that "a few new records set it back by about 10 points in a
  large memory, and not to 0".
- **What it did.** The progress fell from 100 to 3, and to 4 with 100,000 scans added one at a time. If
  the same scans are all there at the first step, it falls to 91 and 89. NOTES.md's rule 10 still holds.

### Named gaps, for the owner to decide
1. **An early finish passes rule 12's limit of 1.5 on ordinary stocktaking shapes.** This is NOTES.md's
   open question, whose only example is descending with ties. Each row is 4,000,000 scans, finished after
   20 steps of 100,000. The figure is the median of nine runs, each timed beside one call on shuffled
   scans (about 125 ms). One call on the same shape is nearly as slow as the finish.

   | Shift | Item of serial i | Times as long |
   |-|-|-:|
   | Descending with ties | -i / 3 | 2.0 |
   | Backward walks | 4,999 - i mod 5,000 | 1.9 |
   | A small store, then a large one | 7,919 × i mod 5,000, and mod 50,000 from i = 2,000,000 on | 1.9 |
   | Rounds of 300 items | i mod 300 | 1.75 |
   | Aisle by aisle, shuffled in each | i / 5,000 × 5,000 + (7,919 × i mod 5,000) | 1.6 |

2. **A `Sorting` that's kept for the next shift reports success on unsorted records.** Finish 3, 1, 2,
   refill the same list with 9, 8, 7, and finish again. They stay 9, 8, 7, and the progress is 100. Add 6
   and step until it returns true, and they're 6, 9, 8, 7. That's allowed, since the keys changed. But
   README.md's "Use one for each memory" doesn't say that a refilled memory needs a new one.

### What I tried
- 17,120 generated runs of up to 500,000 scans, in 30 shapes, against std's sort. Each had one call, and a
  mix of steps, arrivals, finishes and refusals, half of them by invalid comparisons. I checked the order,
  the records, the allowances, the progress, and that a second finish compares nothing.
- The times of one call, the steps and a finish at 12 stages, on those shapes at 4,000,000 scans, and on
  two at 40,000,000. On shuffled distinct keys, at 19 sizes from 20 to 40,000,000, a finish took at most
  1.35 times one call. Four invalid comparisons on 4,000,000 of each shape took under half a second each.
- Empty records, records of 256 KB, text keys that allocate, a NaN inside a record key, and the demo's
  arguments.
- Eleven releases of outside programs, with an empty cache: claims on the records and on a wand that
  holds them, `must terminate`, a generic wrapper, and tests that sort. Each passed in under 20 s. One
  needed a long search for `same_in_part`, which the package's own scripts would count as a failure. Its
  wand stepped and finished by an Int key, and claimed `every scan in @scans { scan.quantity > 0 }`.
- slow/never_panics.sh passes.
- In a copy, I made `step_by` exceed its allowance, and `finish_by` take just one step. proved.stet still
  proved, so most of what's proved of a step or a finish is about the `_with` forms alone.
