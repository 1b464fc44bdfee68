# Notes

## Open questions
None.

## Rules that must always hold
1. No record is lost, duplicated or altered, even if my comparison isn't a valid order.
2. I get exactly what an ordinary stable sort gives. Records with equal keys stay in the order that
   they came in, even if one of them was borrowed, or every key is the same.
3. The sort needs no spare memory: nothing on the heap, and a small stack that doesn't grow with the
   number of records. That stays at about 20 KB for small records.
4. A few million records sort in seconds, whatever their order and however few keys they have.
