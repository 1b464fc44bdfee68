# Notes

## Rules that must always hold
1. No record is lost, duplicated or altered, even if my comparison isn't a valid order.
2. I get exactly what an ordinary stable sort gives. Records with equal keys stay in the order that
   they came in, even if one of them was borrowed, or every key is the same.
3. The sort needs no spare memory: nothing on the heap, and a small stack that doesn't grow with the
   number of records. That stays at about 20 KB for small records.
4. A few million records sort in seconds, whatever their order and however few keys they have.
5. A program that imports the package can be released, whatever records it sorts and whatever key or
   comparison it gives. I add no proof, setting or trust, and a small program takes about a minute at
   most, on a machine that has never built it. Where the records' type has a claim, it may take about
   a minute for each sort, whatever the key or comparison. There are two limits: a program that says
   `must not panic` needn't be releasable, and records of several megabytes needn't build.

## Other rules
- The sort may compare a record with itself, so a comparison has to allow that, and answer false.
- Users needn't be able to prove their own claims about the order. Shipping comes first, so
  src/stable.stet stays private.
- There's one copy of the package, and no second one for programs that say `must not panic`.
- The order on float keys stays proved, even though that means a search for NaNs at each comparison.
