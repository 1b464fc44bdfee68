# blocksort

This Stet package is a stable sort for programs whose records fill their memory. It gives exactly the
result of an ordinary stable sort, so records with equal keys stay in the order that they came in. But it
needs no spare array. It puts nothing on the heap, and its small stack doesn't grow with the records.

It was written for a stocktaking wand, which has to order a shift's scans by item. You can sort
[in one call](#sorting-in-one-call), or [in short steps](#sorting-in-steps) while your program carries on
with other work. Much of what it promises is [proved](#whats-proved-and-whats-only-tested).

To add it to your project, run `stet add PATH/TO/THIS/FOLDER shop/blocksort`.

## Sorting in one call

```stet
import shop/blocksort

data Scan { item: Int, quantity: Int }

fn main() {
  var scans: List<Scan> = [
    Scan { item: 7, quantity: 10 },
    Scan { item: 3, quantity: 1 },
    Scan { item: 7, quantity: 4 },
  ]

  blocksort.sort_by(edit scans, scan => scan.item)
  Console.print("{scans.map(scan => scan.quantity)}")  // [1, 10, 4]
}
```

| Call | Its order |
|-|-|
| `sort(edit records)` | The records ascend. |
| `sort_by(edit records, key)` | The records ascend by `key(record)`. |
| `sort_with(edit records, before)` | `a` goes ahead of `b` if `before(a, b)` is true. |

Each call takes a list, an array or a slice. The records can be of any type, even one that can't be copied.

These rules for keys and comparisons apply to a sort in steps too:
- A key is worked out again at every comparison, so keep it cheap. Borrow a text key, as in
  `row => row.name[..]`.
- In `sort` and `sort_by`, a key that is or contains a NaN goes last.
- A comparison should use `<` or `>`, and not `<=` or `>=`. If it isn't a valid order, the records end up
  in an unspecified order, but all of them are still there.
- A key or comparison can't `fail`, and a program that tries doesn't build. Check the records before you
  sort them, or handle the failure inside the key.

## Sorting in steps

Make a `Sorting`, and give it a step on each turn of your main loop. It takes 2 KB and holds no record.

> **Finish a `Sorting` before you drop it,** save the records for a restart or sort them any other way.
> Until it has finished, records that tie may be out of order, and only that `Sorting` knows which came
> first. Any other sort could leave an item's scans out of order, with no warning. A `Sorting` itself can't
> be saved.

> **A memory that's emptied or refilled needs a new `Sorting`,** as at the start of each shift. The old one
> knows only how many records it has sorted. It may report success without looking, and leave the new ones
> unsorted with the progress at 100.

This program scans and sorts by turns:

```stet
import shop/blocksort

data Scan { item: Int, quantity: Int }

// This stands for the scanner, which has a scan ready on some turns.
fn take_scan(turn: Int) -> Scan? {
  if turn < 3000 and turn % 3 == 0 { Scan { item: turn % 7, quantity: turn } } else { none }
}

fn main() {
  var scans = List<Scan>(), sorting = blocksort.Sorting(), turn = 0
  loop {
    if take_scan(turn) is some(scan) { scans.push(scan) }
    is_sorted = sorting.step_by(edit scans, 1000, scan => scan.item)

    // Draw sorting.progress() and feed the watchdog here.
    turn += 1
    if turn >= 3000 and is_sorted { break }
  }

  Console.print("{scans[..3].map(scan => scan.quantity)}")  // [0, 21, 42]
}
```

A step does some of the work, and returns true if the sort has finished. A finish does all the work that's
left. Give the same order to each of them, and make a new `Sorting` to sort by another.

| To sort as | Take a step with | Or finish with |
|-|-|-|
| `sort` | `step(edit records, allowance)` | `finish(edit records)` |
| `sort_by` | `step_by(edit records, allowance, key)` | `finish_by(edit records, key)` |
| `sort_with` | `step_with(edit records, allowance, before)` | `finish_with(edit records, before)` |

### The allowance

The allowance is the most comparisons that a step makes, and the most places that it changes. Two readings
of a key count as one comparison. The allowance may differ from step to step, but it has to be 100 or more.
A lower literal doesn't build, and any other lower number panics. So if you compute one, check it with
`blocksort.Allowance.of(n)`.

### Between steps

Each record is there once, in an unspecified order. You may read the records, and change any part that the
order doesn't depend on. If you change keys or the order, or your comparison is invalid, the final order is
unspecified. The sort still finishes, keeps to each allowance and loses nothing.

You may add records at the end, even after the sort has finished. They wait until the work under way is
done, so the sort needn't finish while they keep coming. When a step returns true, all of them are sorted.
Until you add more, a further step compares nothing, changes nothing and returns true.

You may not remove records. A step or a finish that's given fewer than an earlier one fails with
`blocksort.TooFewRecords`, which has the counts `given` and `needed`. It changes nothing, so you can `catch`
that and carry on.

### The progress

`sorting.progress()` says how far the sort has got. It starts at 0, and is 100 exactly when the latest step
that wasn't refused returned true.

It falls only when a step finds new records, and many of those set it far back. But once a sort of 100,000
or more has finished, up to 100 new ones take it only to about 90, and never below 85. If records come
while work is under way, the progress stands still for the last part of that work.

### Finishing at once

When no more scans are coming, a finish is much faster than steps. You may call it before the first step,
part of the way, or after the sort has finished. It sorts all the records, including any that you added
since the last step, and counts as a step that returned true.

Under `must terminate`, the steps need a bounded loop or a finish. Your release can't prove that a loop
such as `while not sorting.step(…)` ends. This program uses both:

```stet
must terminate

import shop/blocksort

fn main() {
  var numbers = List.filled_by(1000, at => 999 - at), sorting = blocksort.Sorting()
  for _ in 0..10 {
    if sorting.step(edit numbers, 100) { break }
  }

  sorting.finish(edit numbers)
  Console.print("{numbers[..3]} {sorting.progress()}")  // [0, 1, 2] 100
}
```

## Speed and memory

One call takes O(n log n) time. It takes up to twice as long on some ordinary shapes as on shuffled scans,
as the second and third rows here show. These times are for 4,000,000 scans of 16 bytes, on one core of a
2.6 GHz EPYC. They come from bench/main.stet, which times std's sort too.

| The scans | One call |
|-|-:|
| Shuffled, nearly all of different items | 100 ms |
| Repeated rounds of 300 items | 175 ms |
| Descending, with three of each item | 190 ms |
| Shuffled, of 1,000 items | 115 ms |
| Shuffled, of 16 items | 65 ms |
| Sorted, with 1% out of place | 50 ms |
| Sorted, or descending with no ties | 2 ms |

All the steps together take five or six times as long as one call. With an allowance of 100,000, the first
row takes 3,100 steps, and taking in 1,000 more scans takes another 400. The longest step takes about 1 ms,
even with 40,000,000 scans.

A finish on shuffled scans takes up to about 1.25 times as long as one call, and usually less than one call
once the progress has passed 20. The shapes that slow one call slow an early finish too.

`sort` and `sort_by` read the whole of both keys at each comparison, to look for NaNs. So `sort_with` and
`<` are faster for long keys that have none. They're about twice as fast for a 13-digit text, and 15 times
as fast for a list of 100 floats.

For small records, one call or a finish takes about 20 KB of stack, and a step about 8 KB. Large records
take more: about 80 KB for records of 1 KB, and 30 MB for records of 1 MB. A program with records of 4 MB
doesn't build, so put such records in a `Box`.

To try the sort, build the demo. It's a wand that fills its memory, sorts it and reports the stock.

    stet build demo/main.stet -o tmp/wand
    tmp/wand               # 4,000,000 scans of 20,000 items
    tmp/wand 1000000 12    # 1,000,000 scans of 12 items

## Releasing your program

You add no proof, setting or trust. On four cores with an empty cache, a small program is released in about
10 s, however much arithmetic its key or comparison does. Each sort adds about 15 s if the release has to
prove something about it. That happens if your program says `must terminate`, if your records' type has a
claim, or if a claim of yours leads into the sort.

Your own claims can rely on `is_permutation(records, old records)`. They can't rely on the order, so make a
claim about that a `tested claim`. You can't put a sort under `must not panic` or `claim never panics`, but
`must only panic explicitly` is fine.

A library of yours can be released for C, JavaScript, Python, Rust, Go, Swift and Kotlin. Its exports may
take a `blocksort.Allowance`, and fail with `blocksort.TooFewRecords`. To let the caller keep a `Sorting`,
put it in a private field of your own type.

## What's proved, and what's only tested

Stet proves generic code only for the types and closures that it's given, though the code is the same for
all of them. So these proofs are for the ones in proved.stet, and not for yours. Those are Int records with
any comparison or any Int or float key, and for one call, a few other records with Int, text and list keys.
The proofs say nothing about time, or about what a call leaves if it panics.

### Proved

**No record is lost, duplicated or altered** by any call. That holds even for a comparison that's invalid,
keeps state or answers at random. One call also ends, so long as the comparison itself returns.

**The result is exactly a stable sort's,** in the code inside the package. Keys ascend, those with a NaN go
last, and records that tie stay in the order that they came in. That holds after one call, a finish or a
step that returns true, for any allowances and any mix of steps, finishes and new records. It assumes that
you keep to one order and change no record between steps. It also assumes that your key or comparison has no
side effects, and that a comparison is a valid order (a strict weak one) on all values of its type.

**`step_with` and `finish_with` keep their rules,** for any comparison, and whatever you did to the records
since the last step:
- A step changes no more places than its allowance, and makes no more comparisons than that. The proof
  counts the comparisons that go through one helper, `compare` in src/pieces.stet.
- A step or a finish is refused exactly when it has fewer records than an earlier one, and then changes
  nothing.
- Each of them ends. Unless records were added, a step leaves less work or none, so enough steps finish the
  sort.
- If the sort had finished and no record was added, neither changes anything, and a step compares nothing
  and returns true.
- The progress starts at 0, and falls only when records were added. It's 100 exactly when the latest call
  that wasn't refused was a finish, or a step that returned true.
- Once a sort of 100,000 records or more has finished, the progress stays at 85 or above until more than 100
  have been added.

**On Int records, the `_with` calls and `progress` never panic,** unless the comparison does or the
allowance is below 100. slow/never_panics.sh proves that, and `stet prove` doesn't repeat it. Your build
keeps its run-time checks.

**No call allocates or frees memory,** though your own key or comparison might. The compiler checks this,
even for texts and records that own memory.

### Only tested

- The public calls pass your order on unchanged to the code whose order is proved. They're a few lines that
  hide your comparison from the prover, so that your release needn't prove the order again.
- `step`, `step_by`, `finish` and `finish_by` keep the rules of the `_with` forms. Each is one line that
  calls its `_with` form.
- The other calls never panic, and the `_with` calls don't on other records.
- The order is right if a comparison has side effects, or is valid only on the records at hand, as `<` is on
  floats with no NaN. It's also right if a key holds a NaN inside a tuple, or if you change other parts of
  the records between steps.
- A step makes no comparison except through that helper, and reads a key just twice for each. A finish
  compares nothing if the sort had finished.
- The progress rises roughly with the work, and many new records set it far back.
- The times, and the numbers of comparisons and steps, stay within limits on many shapes of input.
- The stack stays small. A script checks the compiler's own figure for the deepest call, which covers every
  input.
- Programs outside the package can be released in good time, including the three on this page. Libraries
  are released for all seven languages, but called only from Python.

## Changing the package

[CONTRIBUTING.md](CONTRIBUTING.md) explains how the sort works, where its tests are and how to change it.
