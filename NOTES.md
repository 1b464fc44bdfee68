# Notes

## Rules that must always hold

### In one call, in steps and in a finish
1. No record is lost, duplicated or altered, even if my comparison isn't a valid order. That holds at
   every pause between steps too.
2. After one call, a finish or a step that says that the sort has finished, I get exactly what an ordinary
   stable sort gives, however I cut up the work and whenever I added the records. Records with equal keys
   stay in the order that they came in, even if one of them was borrowed, or every key is the same.
3. The sort needs no spare memory: nothing on the heap, and a small stack that doesn't grow with the
   number of records. That's about 20 KB for small records. What I keep between steps has a fixed size of
   a few kilobytes at most, and holds no record.
4. A few million records sort in seconds, whatever their order and however few keys they have.
5. A program that imports the package can be released, whatever records it sorts and whatever key or
   comparison it gives. I add no proof, setting or trust, and a small program takes about a minute at
   most, on a machine that has never built it. Where the records' type has a claim, it may take about
   a minute for each sort, whatever arithmetic is in the key or comparison. A library that passes on the
   refusal for too few records, or takes an allowance, can be released for all seven languages. There are
   three limits: a key or comparison can't `fail`, a program that says `must not panic` needn't be
   releasable, and records of several megabytes needn't build.

### In steps and in a finish
6. A step makes no more comparisons than its allowance, and leaves a different record in no more places
   than that, however many records there are and whatever my comparison answers. Its time follows its
   allowance, and not the number of records.
7. A sort in steps finishes once records stop coming, even if my comparison is invalid, or I change keys
   or the order between steps.
8. I can finish a sort in steps at any time, with no allowance, and that counts as a step that said that
   the sort had finished. However far the steps had got, it takes at most about one and a half times as
   long as one call takes on that many shuffled records, or on mine as they came, if that's slower.
9. A step or a finish that's given fewer records than an earlier step or finish is refused, and changes
   nothing.
10. The progress starts at 0, and is 100 exactly when the latest step that wasn't refused said that the
    sort had finished. It falls only when records have been added, and many set it far back. But when a
    sort of 100,000 records or more has finished and I add up to 100, together or not, it stays at 85 or
    above. That's so however the earlier records arrived, and whether steps or finishes sorted them.
11. Only the sort in steps that began the work keeps ties in order. It must have finished before I drop
    it, save the records for a restart or sort them any other way. The sort itself can't be saved.
12. A memory that's emptied or refilled needs a new sort in steps. The old one may report success
    without looking.

## Other rules
- The sort may compare a record with itself, so a comparison has to allow that, and answer false.
- With an allowance of 100,000, a step on 16-byte scans takes a few milliseconds at most. 4,000,000 of
  any shape take about two seconds and 20,000 steps at most, and taking in 1,000 more takes well under
  half as long as sorting them did when shuffled.
