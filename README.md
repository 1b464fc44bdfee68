# blocksort

A stable sort for when memory is full. It gives exactly the result of an ordinary stable sort, in
O(n log n) time, with nothing on the heap and a small stack that doesn't grow with the input. It
can also [sort in short steps](#sorting-in-steps), so that your program carries on meanwhile, and
[finish at once](#finishing-at-once) when there's nothing else to do.

Add it to your project with `stet add PATH/TO/THIS/FOLDER shop/blocksort`, and then:

```stet
import shop/blocksort

data Scan { item: Int, quantity: Int }

fn main() {
  var scans: List<Scan> = [
    Scan { item: 7, quantity: 10 },
    Scan { item: 3, quantity: 1 },
    Scan { item: 7, quantity: 4 },
  ]

  blocksort.sort_by(edit scans, scan => scan.item)
  Console.print("{scans.map(scan => scan.quantity)}")  // [1, 10, 4]
}
```

| Call | Its order |
|-|-|
| `sort(edit records)` | Ascending |
| `sort_by(edit records, key)` | Ascending by `key(record)` |
| `sort_with(edit records, before)` | `a` goes ahead of `b` if `before(a, b)`. Use `<` or `>`, and not `<=` or `>=` |

Each takes a list, an array or a slice, of any type of record, even one that can't be copied. `key`
is called at every comparison, so keep it cheap. In `sort` and `sort_by`, a key that is or contains a
NaN goes last. If `before` isn't a valid order, the records end up in an unspecified order, but all of
them are still there.

Borrow a text key, as in `row => row.name[..]`, or for speed, use `sort_with` and
`(a, b) => a.name < b.name`. To find NaNs, `sort` and `sort_by` read the whole of both keys at each
comparison, and plain text keys pay for that too. A million records with 13-digit text barcodes take
620 to 670 ms by `sort_by`, and 320 to 390 ms by `sort_with` and `<`. Use those for a long list of
floats or texts with no NaN as well. For lists of 100, that's about 15 times as fast.

## Sorting in steps

Make a `Sorting`, and advance it from your main loop.

**Only the `Sorting` that began the work keeps ties in order.** It must have finished before you drop it,
save the records for a restart or sort them any other way. So step until it returns true, or
[finish at once](#finishing-at-once). Until then, records that tie may be out of order, and only that
`Sorting` knows which came first. Any other sort would put the items in order, but could leave an item's
scans out of order, with no warning. A `Sorting` itself can't be saved.

**A memory that's emptied or refilled needs a new `Sorting`,** as at the start of each shift. The old one
knows only how many records it has sorted. It may report success without looking, and leave the new
ones unsorted with the progress at 100.

This program scans and sorts by turns:

```stet
import shop/blocksort

data Scan { item: Int, quantity: Int }

// This stands for the scanner, which has a scan ready on some turns.
fn take_scan(turn: Int) -> Scan? {
  if turn < 3000 and turn % 3 == 0 { Scan { item: turn % 7, quantity: turn } } else { none }
}

fn main() {
  var scans = List<Scan>(), sorting = blocksort.Sorting(), turn = 0
  loop {
    if take_scan(turn) is some(scan) { scans.push(scan) }
    is_sorted = sorting.step_by(edit scans, 1000, scan => scan.item)

    // Draw sorting.progress() and feed the watchdog here.
    turn += 1
    if turn >= 3000 and is_sorted { break }
  }

  Console.print("{scans[..3].map(scan => scan.quantity)}")  // [0, 21, 42]
}
```

| Call | What it does |
|-|-|
| `sorting.step(edit records, allowance)` | Some of the work of `sort`. It returns true if the sort has finished |
| `sorting.step_by(edit records, allowance, key)` | The same, for `sort_by` |
| `sorting.step_with(edit records, allowance, before)` | The same, for `sort_with` |
| `sorting.progress()` | How far the sort has got, from 0 to 100 |

- **The allowance** is the most comparisons that a step makes, and the most places that it changes.
  Two readings of a key are one comparison. It may differ from step to step, and has to be 100 or
  more. A lower literal doesn't build, and any other lower number panics, so check one that you
  compute with `blocksort.Allowance.of(n)`.
- **Between steps,** each record is there once, in an unspecified order. You may read them, and change
  any part that the order doesn't depend on. A `Sorting` takes 2 KB and holds no record. Use one for
  each filling of a memory, and a new one to sort by another order.
- **New records** go at the end, even after the sort has finished. They wait until the work under way
  is done, and are then sorted together and merged in. The sort needn't finish while they keep coming.
  When a step returns true, all the records are sorted, and ties are in the order that they came in.
  If none has been added since, a further step compares nothing, changes nothing and returns true.
- **The progress** starts at 0, and is 100 exactly when the latest step that wasn't refused returned
  true. It falls only when a step finds new records. It compares the work that's left with that of
  sorting all the records afresh. So once a sort of 100,000 or more has finished, up to 100 new ones take
  it to about 90, and never below 85, however any of them arrived. Many set it far back. If records come
  while work is under way, it stands still for the last part of that work, about as long as one merge.
- **Mistakes.** A step that's given fewer records than an earlier one fails with
  `blocksort.TooFewRecords`. It changes nothing, so you can `catch` that and carry on. If `before` is
  invalid, or you change keys or the order between steps, the final order is unspecified. The sort still
  finishes, keeps to each allowance and loses nothing.

These are times for 16-byte scans and an allowance of 100,000, on one core of a 2.6 GHz EPYC
(test/long_steps.stet). All the steps together take five or six times as long as one call.

| Scans | Steps | In all | Longest step |
|-|-:|-:|-:|
| 4,000,000, shuffled | 3,100 | 0.7 s | About 1 ms |
| 1,000 more after those | 400 | 26 ms | |
| 40,000,000, shuffled | 52,400 | 8.9 s | About 1 ms |

### Finishing at once

When no more scans are coming, finish the sort at the one-call sort's speed. Give it the same order as
the steps, and no allowance.

| Call | What it does |
|-|-|
| `sorting.finish(edit records)` | All the work that `step` has left |
| `sorting.finish_by(edit records, key)` | The same, for `step_by` |
| `sorting.finish_with(edit records, before)` | The same, for `step_with` |

You may call it before the first step, part of the way, or after the sort has finished. It returns when
all the records are sorted, including any that were added since the last step. Otherwise it counts as a
step that returned true. So the progress is 100, a further step or finish compares nothing unless you
add records, and too few records fail with `TooFewRecords`.

On 4,000,000 or 40,000,000 shuffled scans, it takes up to about 1.25 times as long as one call, and
usually less than one call once the progress has passed 20 (slow/finish_times.sh times the smaller).
The records that the steps haven't reached take as long as they would in one call. For a few shapes,
such as descending with ties, that's up to twice as long as for shuffled ones.

## The demo

demo/main.stet is a stocktaking wand that fills its memory with scans, sorts them by item, and
reports the stock.

    stet build demo/main.stet -o tmp/wand
    tmp/wand               # 4,000,000 scans of 20,000 items
    tmp/wand 1000000 12    # 1,000,000 scans of 12 items

## How it works

1. It borrows the first record of each of 5√n to 9√n distinct keys, and more than that below
   16,384 records (src/keys.stet).
2. It sorts short runs of 4,096 records. A binary search among the borrowed keys finds roughly where
   each record belongs, and a few swaps finish the job (src/first_runs.stet, src/buckets.stet).
3. It merges the runs a block at a time, by swapping their records into a buffer of two blocks. Each
   block that's emptied becomes part of the buffer, and the tags say where the blocks are until one
   last pass puts them in order (src/buffered.stet, src/merges.stet).
4. It sorts the borrowed records, and merges them back.

With fewer keys than it wants, the buffer takes the merges as far as it can, and the rest are by
rotation (src/blocks.stet, src/rotations.stet). It borrows nothing for 8,192 records or fewer, or
for records that are sorted or strictly descend. A long start that's sorted is only merged with the
rest.

A sort in steps borrows nothing. It's a merge sort that keeps its recursion in a stack of tasks
(src/steps.stet, src/tasks.stet). A merge that fits the allowance, up to 4,096 records, is done at once.
A longer one is cut in half by a binary search and three reversals, which can stop at any swap
(src/pieces.stet). That makes O(n log n) comparisons and O(n log² n) swaps.

A finish first completes any reversals, since ties are out of order until then. It gives the records
that the steps haven't reached to the one-call sort, and then merges those with the steps' runs
(`sort_after_runs` in src/stable.stet).

## Speed and memory

bench/day.stet sorts a day of ten full wands, each with 4,000,000 scans of 16 bytes. These are its
times on one core of a 2 GHz Xeon, on a busy host. On a quiet one they're about a quarter less.

| Shift | Time |
|-|-:|
| 50,000 items, some far commoner than others (four shifts) | 150 ms each |
| Random, nearly all distinct | 160 ms |
| Random, 1,000 items | 190 ms |
| Random, 12 items | 105 ms |
| Eight walks in order, with 1% out of place | 105 ms |
| Descending | 6 ms |
| Sorted, apart from 1% at the end | 22 ms |

bench/main.stet times it beside std's `sort_with`, which allocates. That's slower than this sort on
distinct keys and nearly sorted records, and up to twice as fast when there are few keys.

The demo sorted 300,000,000 scans in 28 s. At that size, as at 4,000,000, the whole process took
less than 300 KB beyond the scans themselves. For 8-byte records, the compiler puts the sort's stack
at about 20 KB. Of that, 16 KB holds positions within a short run, and never any records. Large
records take more, since each swap in the code has room for one: about 80 KB for records of 1 KB,
1 MB for 16 KB and 30 MB for 1 MB. At 4 MB the program doesn't build, so put such records in a `Box`.
A step on small records takes about 8 KB of stack, and a finish as much as one call.

## What a release costs you

You add no proof, setting or trust. These are times for a small program, on four cores and with an
empty cache.

| Your program | What its release proves of the sort | Time |
|-|-|-:|
| Has no claims, or none that lead into the sort | Nothing | About 10 s, and 1 to 5 s for each further sort |
| Has a claim that needs "no record is lost" | That, for your records | About 15 s more for each such sort |
| Has any claim on a function that, directly or not, sorts by a closure that captures a variable | It tries the same, but doesn't need it to pass | About 10 s more for each such sort |
| Says `must terminate` | That each of its loops ends | About 15 s more for each sort |
| Sorts records whose type has a claim, and not just a `where` | That the sort keeps that claim | 15 to 25 s in all for one such sort, and about 30 s for three |

A sort in steps costs no more than those, and usually about half as much. With a finish, it costs about
as much as one sort.

Your key or comparison makes little difference to those times, however much arithmetic it does. Your own
claims can rely on `is_permutation(records, old records)`, but not on the order, so make one about that a
`tested claim`. Nor can you put a sort under `must not panic` or `claim never panics`, but
`must only panic explicitly` is fine.

A library of yours can be released for C, JavaScript, Python, Rust, Go, Swift and Kotlin. Its exports may
take a `blocksort.Allowance`, and fail with `blocksort.TooFewRecords`, which gives the caller the counts
`given` and `needed`. To let the caller keep a `Sorting`, put it in a private field of your own type.

## What's proved, and what's tested

Stet proves generic code only for the types and closures that it's given, though the code is the same for
all of them. So these proofs are for the ones in proved.stet, and not for yours. Those are Int records
with any comparison or any Int or float key, and for the one-call sorts, a few other records with Int,
text and list keys. The proofs say nothing about time, or about what a call leaves if it panics.

**Proved of the one-call sorts,** for any comparison, even one that's invalid, keeps state or answers at
random:
- No record is lost, duplicated or altered.
- The sort ends, so long as the comparison itself returns.

**Proved of `step_with`,** for any such comparison, whatever you did to the records since the last step:
- No record is lost, duplicated or altered.
- It changes no more places than its allowance.
- It makes no more comparisons than its allowance. The proof counts those made through one helper,
  `compare` in src/pieces.stet. That there are no others is only tested.
- It's refused exactly when it has fewer records than an earlier step or finish, and then changes nothing.
- It ends. Unless records were added, it also leaves less work or none, so enough steps finish the sort.
  After that, a step with no new records compares nothing, changes nothing and returns true.
- The progress starts at 0, and falls only when records were added. It's 100 exactly when the latest
  step that wasn't refused returned true, counting a finish as such a step.

**Proved of `finish_with`,** on the same terms:
- It ends, and no record is lost, duplicated or altered.
- It's refused exactly when a step would be, and then changes nothing.
- Otherwise it leaves the progress at 100, and these rules still hold for later steps and finishes.
- If the sort had finished and no record was added, it changes nothing.

**Proved of any mix of those two:** once a sort of 100,000 records or more has finished, the progress stays
at 85 or above until more than 100 have been added.

`step`, `step_by`, `finish` and `finish_by` are each one line that calls the `_with` form. They're proved
to lose, duplicate and alter no record. That they keep to the other rules is only tested.

**Proved of the order,** for the code inside the package (src/stable.stet and src/steps.stet):
- One call gives exactly a stable sort's result. Keys ascend, those with a NaN go last, and records that
  tie stay in the order that they came in.
- So does a finish, or a step that returns true, for all the records that have come. That's for any
  allowances and any mix of steps, finishes and new records, if you keep to one order and change no
  record in between.

Those two need a key or comparison with no side effects, and a comparison has to be a valid order (a
strict weak one) on all values of its type. The calls that you make reach that code through a few lines
of blocksort.stet, which hide your comparison from the prover so that your release needn't prove the
order again. That those lines pass your order on unchanged is only tested.

**Proved by slow/never_panics.sh:** on Int records, `sort_with`, `step_with`, `finish_with` and `progress`
never panic, unless the comparison does or the allowance is below 100. `stet prove` doesn't repeat that
proof, and your build keeps its run-time checks.

**Checked by the compiler:** the sort never allocates, though a `key` or `before` of your own might.
That includes texts and records that own memory, for which it also never frees anything. The same goes
for a step and a finish.

**Also only tested:**
- That `sort`, `step`, `finish` and their `_by` forms never panic, and that the `_with` forms don't on
  other records.
- That programs outside the package can be released, and how long that takes. test/release_*.sh
  release some in fresh projects, and slow/release_*.sh try more kinds of record, key and claim, with a
  minute for each. All of them fail if any proof in a release takes a long search. Libraries are
  released for all seven languages, but called only from Python.
- The order when `before` is valid only on the records at hand, as `<` is on floats with no
  NaN, or when it has side effects, such as counting its calls.
- Keys that hold a NaN inside a tuple.
- Time, and the number of comparisons. test/full_memory.stet sorts 4,000,000 records of many shapes.
  test/invalid_orders.stet sorts 1,000,000 by invalid comparisons, including nearly right ones.
- Of the steps: that the order is right if you change other parts of the records between them, that a
  key is read just twice for each comparison, and that the progress rises roughly with the work. So
  are their times and their number, for up to 40,000,000 records (test/long_steps.stet), and that many
  new records set the progress far back (test/long_progress.sh).
- Of a finish: its time (test/long_finish.stet and slow/finish_times.sh), and that it compares nothing
  if the sort had finished.
- The stack. test/stack.sh fails if anything is recursive, or if the compiler's figure for the deepest
  call passes 21 KB for small records, or 101 KB for records of 1 KB. That figure covers every input.
  For a step and its `Sorting` together, the limit is 11 KB, and for a finish it's 24 KB.

The tests also compare the sort with a plain merge sort, for every small size and every count of keys
up to more than it borrows. They use short runs of 16 too, so that small inputs reach the block merges.

### Changing the code

Each stage claims that it leaves a permutation and, for a valid order, that a plain stable sort would
still make the same of the records (src/proofs/order.stet). In a sort in steps, each piece claims that
the tasks that are left still have the same outcome (src/proofs/outcomes.stet). The lemmas are in
src/proofs/, and `stet doc FILE --code` prints a file without its proofs.
- Declare each public type in blocksort.stet itself. An alias of one in src/ can't be exported to most
  languages. test/release_library.sh checks.
- In src/pieces.stet, call `compare` and never `before` itself, or the claims won't count the call.
- Keep `before` out of any invariant that an index depends on. One that names it is left out for a
  comparison that keeps state.
- Write no `proved require`, and no claim below a type, since users' releases would have to prove it.
  Use `require` for a quick condition and `claim if` for a slow one. test/nothing_to_prove.sh checks.
- In blocksort.stet, pass on a user's comparison or key through `State.compare` or `State.key_of`, or
  its arithmetic can stall their release. test/release_arithmetic.sh checks.
- A user's release may prove the claims that don't name `before`, without the steps that name it. Those
  proofs have to be quick. If a script reports a long search, add a step that doesn't name `before`,
  with a comment so that `--prune` keeps it.
- If a helper would panic without a slow condition, also put that in a comment that starts "Callers
  ensure:". slow/never_panics.sh proves those, so run it after any change to the sort.
- `stet prove` proves the sort again for each program here, which takes about a minute each. A
  comparison that's given straight to src/stable.stet mustn't be able to panic, unless it keeps state.
