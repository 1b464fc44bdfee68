# blocksort

A stable sort for when memory is full. It gives exactly the result of an ordinary stable sort, in
O(n log n) time, with nothing on the heap and a small stack that doesn't grow with the input.

Add it to your project with `stet add PATH/TO/THIS/FOLDER shop/blocksort`, and then:

```stet
import shop/blocksort

data Scan { item: Int, quantity: Int }

fn main() {
  var scans: List<Scan> = [
    Scan { item: 7, quantity: 10 },
    Scan { item: 3, quantity: 1 },
    Scan { item: 7, quantity: 4 },
  ]

  blocksort.sort_by(edit scans, scan => scan.item)
  Console.print("{scans.map(scan => scan.quantity)}")  // [1, 10, 4]
}
```

| Call | Its order |
|-|-|
| `sort(edit records)` | Ascending |
| `sort_by(edit records, key)` | Ascending by `key(record)` |
| `sort_with(edit records, before)` | `a` goes ahead of `b` if `before(a, b)`. Use `<` or `>`, and not `<=` or `>=` |

Each takes a list, an array or a slice, of any type of record, even one that can't be copied. `key`
is called at every comparison, so keep it cheap, and borrow a text key, as in `row => row.name[..]`.
In `sort` and `sort_by`, a key that is or contains a NaN goes last. If `before` isn't a valid order,
the records end up in an unspecified order, but all of them are still there.

## The demo

demo/main.stet is a stocktaking wand that fills its memory with scans, sorts them by item, and
reports the stock.

    stet build demo/main.stet -o tmp/wand
    tmp/wand               # 4,000,000 scans of 20,000 items
    tmp/wand 1000000 12    # 1,000,000 scans of 12 items

## How it works

1. It borrows the first record of each of 5√n to 9√n distinct keys, and more than that below
   16,384 records (src/keys.stet).
2. It sorts short runs of 4,096 records. A binary search among the borrowed keys finds roughly where
   each record belongs, and a few swaps finish the job (src/first_runs.stet, src/buckets.stet).
3. It merges the runs a block at a time, by swapping their records into a buffer of two blocks. Each
   block that's emptied becomes part of the buffer, and the tags say where the blocks are until one
   last pass puts them in order (src/buffered.stet, src/merges.stet).
4. It sorts the borrowed records, and merges them back.

With fewer keys than it wants, the buffer takes the merges as far as it can, and the rest are by
rotation (src/blocks.stet, src/rotations.stet). It borrows nothing for 8,192 records or fewer, or
for records that are sorted or strictly descend. A long start that's sorted is only merged with the
rest.

## Speed and memory

bench/day.stet sorts a day of ten full wands, each with 4,000,000 scans of 16 bytes. These are its
times on one core of a 2 GHz Xeon, on a busy host. On a quiet one they're about a quarter less.

| Shift | Time |
|-|-:|
| 50,000 items, some far commoner than others (four shifts) | 150 ms each |
| Random, nearly all distinct | 160 ms |
| Random, 1,000 items | 190 ms |
| Random, 12 items | 105 ms |
| Eight walks in order, with 1% out of place | 105 ms |
| Descending | 6 ms |
| Sorted, apart from 1% at the end | 22 ms |

bench/main.stet times it beside std's `sort_with`, which allocates. That's slower than this sort on
distinct keys and nearly sorted records, and up to twice as fast when there are few keys.

The demo sorted 300,000,000 scans in 28 s. At that size, as at 4,000,000, the whole process took
less than 300 KB beyond the scans themselves. For 8-byte records, the compiler puts the sort's stack
at about 20 KB. Of that, 16 KB holds positions within a short run, and never any records.

## What's proved, and what's tested

- **Proved:** the sort never allocates, though a `key` or `before` of your own might. That's checked
  for Int records, and the code is the same for other types.
- **Only tested:** the result is exactly a stable sort's, and no record is lost, duplicated or
  altered. The tests compare it with a plain merge sort, for every small size and for every count of
  keys up to more than it borrows. They do that with short runs of 16 too, so that small inputs reach
  the block merges, and they check it on 4,000,000 records. They also try comparisons that aren't
  valid orders, where it still has to finish and keep every record, and they limit its time and its
  number of comparisons.
- **Only measured:** the size of the stack. It's constant because nothing is recursive.
- **Checked at run time:** indexes and arithmetic. No test has made one of those checks fail.
