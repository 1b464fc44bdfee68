# Notes

## Open questions
- Should users be able to prove their own claims about the order? For now they can't, because
  offering that made the releases of some other programs take many minutes, and shipping comes first.
  Making src/stable.stet public would offer it to those who'll wait.
- Does rule 5 cover these three kinds of program? It doesn't hold for them today.
  - One that says `must not panic` can't be released. Its proof needs the conditions that
    slow/never_panics.sh adds, and shipping those would slow or stop other users' releases. A second
    copy of the package could have them.
  - One that sorts records whose type has a claim takes about 30 s more for each further sort, so two
    or three pass the minute. I found no way to keep Stet from proving that for each of them.
  - One whose records are 4 MB each doesn't build, since the stack has room for 30 to 60 records.
    Unrolling fewer swaps would shrink that, but they're unrolled for the speed of small records.
- Should `sort` and `sort_by` be faster for keys that are long lists? They look for a NaN at each
  comparison. One look at the start would do, but the order of `<` on floats would then only be tested.

## Rules that must always hold
1. No record is lost, duplicated or altered, even if my comparison isn't a valid order.
2. I get exactly what an ordinary stable sort gives. Records with equal keys stay in the order that
   they came in, even if one of them was borrowed, or every key is the same.
3. The sort needs no spare memory: nothing on the heap, and a small stack that doesn't grow with the
   number of records. That stays at about 20 KB for small records.
4. A few million records sort in seconds, whatever their order and however few keys they have.
5. A program that imports the package can be released, whatever records it sorts and whatever key or
   comparison it gives. I add no proof, setting or trust, and a small program takes about a minute at
   most, on a machine that has never built it.

## Other rules
- The sort may compare a record with itself, so a comparison has to allow that, and answer false.
