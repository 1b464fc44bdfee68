# Notes

## Rules that must always hold
1. No record is lost, duplicated or altered, even if my comparison isn't a valid order.
2. I get exactly what an ordinary stable sort gives. Records with equal keys stay in the order that
   they came in, even if one of them was borrowed, or every key is the same.
3. The sort needs no spare memory: nothing on the heap, and a small stack that doesn't grow with the
   number of records. That stays at about 20 KB for small records.
4. A few million records sort in seconds, whatever their order and however few keys they have.
5. A program that imports the package can be released, whatever records it sorts and whatever key or
   comparison it gives. I add no proof, setting or trust, and a small program takes about a minute at
   most, on a machine that has never built it. Where the records' type has a claim, it may take about
   a minute for each sort, whatever the key or comparison, and whatever arithmetic is in it. A library
   that passes on the refusal for too few records, or takes an allowance, can be released for all seven
   languages. There are two limits: a program that says `must not panic` needn't be releasable, and
   records of several megabytes needn't build.
6. Those rules cover a sort in steps too. Rule 1 holds at every pause, and rule 2 whenever a step says
   that the sort has finished, however I cut up the work and whenever I added the records. What I keep
   between steps has a fixed size of a few kilobytes at most, and holds no record.
7. A step makes no more comparisons than its allowance, and leaves a different record in no more places
   than that, however many records there are and whatever my comparison answers. Its time follows its
   allowance, and not the number of records.
8. A sort in steps finishes once records stop coming, even if my comparison is invalid, or I change keys
   or the order between steps.
9. A step or a finish that's given fewer records than an earlier step or finish is refused, and changes
   nothing.
10. The progress starts at 0, and falls only when records have been added. It's 100 exactly when the
    latest step that wasn't refused said that the sort had finished.
11. I can finish a sort in steps at any time, with no allowance. After a finish that wasn't refused, all
    the records are in order, as in rule 2, and the progress is 100. Otherwise it counts as a step that
    said that the sort had finished, and rules 1, 3 and 5 cover it too.
12. However far the steps had got, finishing takes at most about one and a half times as long as the
    one-call sort takes on that many shuffled records, or on mine as they came, if that's slower.
13. Only the sort in steps that began the work keeps ties in order. It must have finished before I drop
    it, save the records for a restart or sort them any other way. The sort itself can't be saved.
14. A memory that's emptied or refilled needs a new sort in steps. The old one may report success
    without looking.
15. When a sort of 100,000 records or more has finished and I add up to 100, together or not, the progress
    stays at 85 or above. That's so however the earlier records arrived, and whether steps or finishes
    sorted them. Many new records still set it far back.

## Other rules
- The sort may compare a record with itself, so a comparison has to allow that, and answer false.
- Users needn't be able to prove their own claims about the order. Shipping comes first, so
  src/stable.stet stays private.
- There's one copy of the package, and no second one for programs that say `must not panic`.
- The order on float keys stays proved, even though that means a search for NaNs at each comparison.
- An allowance below 100 is a programmer's mistake, and not a failure that I can catch.
- With an allowance of 100,000, a step on 16-byte scans takes a few milliseconds at most. 4,000,000 of
  any shape take about two seconds and 20,000 steps at most, and taking in 1,000 more takes well under
  half as long as sorting them did when shuffled.
