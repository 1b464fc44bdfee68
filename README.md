# blocksort

A stable sort for when memory is full. It gives exactly the result of an ordinary stable sort, in
O(n log n) time, with nothing on the heap and a small stack that doesn't grow with the input.

Add it to your project with `stet add PATH/TO/THIS/FOLDER shop/blocksort`, and then:

```stet
import shop/blocksort

data Scan { item: Int, quantity: Int }

fn main() {
  var scans: List<Scan> = [
    Scan { item: 7, quantity: 10 },
    Scan { item: 3, quantity: 1 },
    Scan { item: 7, quantity: 4 },
  ]

  blocksort.sort_by(edit scans, scan => scan.item)
  Console.print("{scans.map(scan => scan.quantity)}")  // [1, 10, 4]
}
```

| Call | Its order |
|-|-|
| `sort(edit records)` | Ascending |
| `sort_by(edit records, key)` | Ascending by `key(record)` |
| `sort_with(edit records, before)` | `a` goes ahead of `b` if `before(a, b)`. Use `<` or `>`, and not `<=` or `>=` |

Each takes a list, an array or a slice, of any type of record, even one that can't be copied. `key`
is called at every comparison, so keep it cheap, and borrow a text key, as in `row => row.name[..]`.
In `sort` and `sort_by`, a key that is or contains a NaN goes last. If `before` isn't a valid order,
the records end up in an unspecified order, but all of them are still there.

## The demo

demo/main.stet is a stocktaking wand that fills its memory with scans, sorts them by item, and
reports the stock.

    stet build demo/main.stet -o tmp/wand
    tmp/wand               # 4,000,000 scans of 20,000 items
    tmp/wand 1000000 12    # 1,000,000 scans of 12 items

## How it works

1. It borrows the first record of each of about 3√n distinct keys. A fifth of them are tags, and the
   rest are a buffer (src/keys.stet).
2. It sorts runs of up to 16 records by insertion, and merges those by swapping them to the buffer
   and back, until a run fills the buffer (src/runs.stet, src/merges.stet).
3. It merges longer runs a block at a time. The tags keep blocks with equal keys in order
   (src/blocks.stet).
4. It sorts the borrowed records, and merges them back.

With fewer keys than it wants, it uses larger blocks, and merges those by rotation.

## Speed and memory

These are times for 4,000,000 records of 16 bytes, on one core of a 2 GHz Xeon. std's `sort_with` is
faster, so use that if you have memory to spare. To measure your own machine, build and run
bench/main.stet.

| Keys | blocksort | std |
|-|-:|-:|
| Random, nearly all distinct | 500 ms | 240 ms |
| Random, 1,000 distinct | 500 ms | 220 ms |
| Random, 16 distinct | 470 ms | 70 ms |
| Descending | 430 ms | 13 ms |
| Already sorted, or all the same | 25 ms | 7 ms |

The demo sorted 300,000,000 scans in 45 s. At that size, as at 4,000,000, the whole process took
less than 200 KB beyond the scans themselves. For 8-byte records, the compiler puts the sort's stack
at about 720 bytes.

## What's proved, and what's tested

- **Proved:** the sort never allocates, though a `key` or `before` of your own might. That's checked
  for Int records, and the code is the same for other types.
- **Only tested:** the result is exactly a stable sort's, and no record is lost, duplicated or
  altered. The tests compare it with a plain merge sort, for every small size and for every count of
  keys up to more than it borrows, and check it on 4,000,000 records. They also try comparisons that
  aren't valid orders, where it still has to finish and keep every record, and they limit its time
  and its number of comparisons.
- **Only measured:** the size of the stack. It's constant because nothing is recursive.
- **Checked at run time:** indexes and arithmetic. No test has made one of those checks fail.
