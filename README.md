# blocksort

A stable sort for when memory is full. It gives exactly the result of an ordinary stable sort, in
O(n log n) time, with nothing on the heap and a small stack that doesn't grow with the input.

Add it to your project with `stet add PATH/TO/THIS/FOLDER shop/blocksort`, and then:

```stet
import shop/blocksort

data Scan { item: Int, quantity: Int }

fn main() {
  var scans: List<Scan> = [
    Scan { item: 7, quantity: 10 },
    Scan { item: 3, quantity: 1 },
    Scan { item: 7, quantity: 4 },
  ]

  blocksort.sort_by(edit scans, scan => scan.item)
  Console.print("{scans.map(scan => scan.quantity)}")  // [1, 10, 4]
}
```

| Call | Its order |
|-|-|
| `sort(edit records)` | Ascending |
| `sort_by(edit records, key)` | Ascending by `key(record)` |
| `sort_with(edit records, before)` | `a` goes ahead of `b` if `before(a, b)`. Use `<` or `>`, and not `<=` or `>=` |

Each takes a list, an array or a slice, of any type of record, even one that can't be copied. `key`
is called at every comparison, so keep it cheap. In `sort` and `sort_by`, a key that is or contains a
NaN goes last. If `before` isn't a valid order, the records end up in an unspecified order, but all of
them are still there.

Borrow a text key, as in `row => row.name[..]`, or for speed, use `sort_with` and
`(a, b) => a.name < b.name`. To find NaNs, `sort` and `sort_by` read the whole of both keys at each
comparison, and plain text keys pay for that too. A million records with 13-digit text barcodes take
620 to 670 ms by `sort_by`, and 320 to 390 ms by `sort_with` and `<`. Use those for a long list of
floats or texts with no NaN as well. For lists of 100, that's about 15 times as fast.

## The demo

demo/main.stet is a stocktaking wand that fills its memory with scans, sorts them by item, and
reports the stock.

    stet build demo/main.stet -o tmp/wand
    tmp/wand               # 4,000,000 scans of 20,000 items
    tmp/wand 1000000 12    # 1,000,000 scans of 12 items

## How it works

1. It borrows the first record of each of 5√n to 9√n distinct keys, and more than that below
   16,384 records (src/keys.stet).
2. It sorts short runs of 4,096 records. A binary search among the borrowed keys finds roughly where
   each record belongs, and a few swaps finish the job (src/first_runs.stet, src/buckets.stet).
3. It merges the runs a block at a time, by swapping their records into a buffer of two blocks. Each
   block that's emptied becomes part of the buffer, and the tags say where the blocks are until one
   last pass puts them in order (src/buffered.stet, src/merges.stet).
4. It sorts the borrowed records, and merges them back.

With fewer keys than it wants, the buffer takes the merges as far as it can, and the rest are by
rotation (src/blocks.stet, src/rotations.stet). It borrows nothing for 8,192 records or fewer, or
for records that are sorted or strictly descend. A long start that's sorted is only merged with the
rest.

## Speed and memory

bench/day.stet sorts a day of ten full wands, each with 4,000,000 scans of 16 bytes. These are its
times on one core of a 2 GHz Xeon, on a busy host. On a quiet one they're about a quarter less.

| Shift | Time |
|-|-:|
| 50,000 items, some far commoner than others (four shifts) | 150 ms each |
| Random, nearly all distinct | 160 ms |
| Random, 1,000 items | 190 ms |
| Random, 12 items | 105 ms |
| Eight walks in order, with 1% out of place | 105 ms |
| Descending | 6 ms |
| Sorted, apart from 1% at the end | 22 ms |

bench/main.stet times it beside std's `sort_with`, which allocates. That's slower than this sort on
distinct keys and nearly sorted records, and up to twice as fast when there are few keys.

The demo sorted 300,000,000 scans in 28 s. At that size, as at 4,000,000, the whole process took
less than 300 KB beyond the scans themselves. For 8-byte records, the compiler puts the sort's stack
at about 20 KB. Of that, 16 KB holds positions within a short run, and never any records. Large
records take more, since each swap in the code has room for one: about 80 KB for records of 1 KB,
1 MB for 16 KB and 30 MB for 1 MB. At 4 MB the program doesn't build, so put such records in a `Box`.

## What a release costs you

You add no proof, setting or trust. These are times for a small program, on four cores and with an
empty cache.

| Your program | What its release proves of the sort | Time |
|-|-|-:|
| Has no claims, or none that lead into the sort | Nothing | About 10 s, and 1 to 5 s for each further sort |
| Has a claim that needs "no record is lost" | That, for your records | About 15 s more for each such sort |
| Has any claim on a function that, directly or not, sorts by a closure that captures a variable | It tries the same, but doesn't need it to pass | About 10 s more for each such sort |
| Says `must terminate` | That each of its loops ends | About 15 s more for each sort |
| Sorts records whose type has a claim, and not just a `where` | That the sort keeps that claim | 15 to 25 s in all for one such sort, and about 30 s for three |

Your key or comparison makes little difference to those times. Your own claims can rely on
`is_permutation(records, old records)`, but not on the order, so make one about that a `tested claim`.
Nor can you put a sort under `must not panic` or `claim never panics`, but `must only panic explicitly`
is fine.

## What's proved, and what's tested

Stet proves generic code for the types and closures that it's given, though the code is the same for
all of them. So what follows is proved by this package's own checks, for the ones that they use, and
not for yours. proved.stet gives it Int records with any comparison, any list of answers or any Int or
float key, and a few other records with Int, text and list keys. The proofs say nothing about time.

**Proved for any comparison,** even one that's invalid, keeps state or answers at random:
- No record is lost, duplicated or altered.
- The sort ends, so long as the comparison itself returns.
- `sort_with` never panics on Int records, unless the comparison does. slow/never_panics.sh proves
  that, and `stet prove` doesn't, so the gate only tests it. The other proofs are about calls that
  return. Your build still keeps its guards on indexes, arithmetic and what the helpers require.

**Proved of the three sorts in src/stable.stet,** for a comparison or key that has no side effects:
- `sort` and `sort_by` give exactly a stable sort's result. Keys ascend, those with a NaN go last,
  and records with equal keys stay in the order that they came in.
- `sort_with` does too, if `before` is a valid order (a strict weak one) on all values of its type.

The calls that you make pass your key or comparison on to that code, in a closure that keeps state, so
Stet leaves out every claim about its answers. That keeps the proof of the order out of your release.

**Checked by the compiler:** the sort never allocates, though a `key` or `before` of your own might.
That includes texts and records that own memory, for which it also never frees anything.

**Only tested:**
- That `sort` and `sort_by` never panic, and that `sort_with` doesn't on other records.
- That the order is the same through those closures, which are a few lines of blocksort.stet.
- That programs outside the package can be released, and how long that takes. test/release_*.sh
  release some in fresh projects, and slow/release_*.sh try more kinds of record, key and claim, with a
  minute for each. All of them fail if any proof in a release takes a long search.
- `sort_with`'s order when `before` is valid only on the records at hand, as `<` is on floats with no
  NaN, or when it has side effects, such as counting its calls.
- Keys that hold a NaN inside a tuple.
- Time, and the number of comparisons. test/full_memory.stet sorts 4,000,000 records of many shapes.
  test/invalid_orders.stet sorts 1,000,000 by invalid comparisons, including nearly right ones.
- The stack. test/stack.sh fails if anything is recursive, or if the compiler's figure for the deepest
  call passes 21 KB for small records, or 101 KB for records of 1 KB. That figure covers every input.

The tests also compare the sort with a plain merge sort, for every small size and every count of keys
up to more than it borrows. They use short runs of 16 too, so that small inputs reach the block merges.

### Changing the code

Each step claims that it leaves a permutation and, for a valid order, that a plain stable sort would
still make the same of the records (src/proofs/order.stet). The lemmas are in src/proofs/, and
`stet doc FILE --code` prints a file without its proofs.
- Keep `before` out of any invariant that an index depends on. One that names it is left out for a
  comparison that keeps state.
- Write no `proved require`, and no claim below a type, since users' releases would have to prove it.
  Use `require` for a quick condition and `claim if` for a slow one. test/nothing_to_prove.sh checks.
- A user's release may prove the claims that don't name `before`, with their comparison in view, and
  without the steps that name it. Those proofs have to be quick, or a float key can stall them. If a
  script reports a long search, add a step that doesn't name `before`, with a comment so that
  `--prune` keeps it.
- If a helper would panic without a slow condition, also put that in a comment that starts "Callers
  ensure:". slow/never_panics.sh proves those, so run it after any change to the sort.
- `stet prove` proves the sort again for each program here, which takes about a minute each. A
  comparison that's given straight to src/stable.stet mustn't be able to panic, unless it keeps state.
