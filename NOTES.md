# Notes

## Open questions
- Should users be able to prove their own claims about the order? For now they can't, because
  offering that made the releases of some other programs take many minutes, and shipping comes first.
  Making src/stable.stet public would offer it to those who'll wait.

## Rules that must always hold
1. No record is lost, duplicated or altered, even if my comparison isn't a valid order.
2. I get exactly what an ordinary stable sort gives. Records with equal keys stay in the order that
   they came in, even if one of them was borrowed, or every key is the same.
3. The sort needs no spare memory: nothing on the heap, and a small stack that doesn't grow with the
   number of records. That stays at about 20 KB for small records.
4. A few million records sort in seconds, whatever their order and however few keys they have.
5. A program that imports the package can be released, whatever records it sorts and whatever key or
   comparison it gives. I add no proof, setting or trust, and a small program takes about a minute at
   most, on a machine that has never built it.
