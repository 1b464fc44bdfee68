// A generic function is only checked for the types and comparisons that it's given. These calls
// give the sort the ones that matter, beyond the Ints that it's checked for anyway. Claims about
// the order call `stable`, since blocksort's own calls hide the comparison from a proof.

// A user's program may say this, and it then covers each of the sort's loops.
must terminate

import ./blocksort { Allowance, Sorting, TooFewRecords }
import ./src/pieces
import ./src/progress
import ./src/proofs/changes { changed }
import ./src/proofs/order { is_order }
import ./src/stable
import ./src/steps

// A record that owns memory, so copying or dropping one would use the heap.
pub data Row { name: Text, tags: List<Text> }

pub fn sort_texts(edit texts: [Text]) {
  claim never allocates
  claim never frees

  blocksort.sort(edit texts)
}

pub fn sort_rows_by_name(edit rows: [Row]) {
  claim never allocates
  claim never frees

  blocksort.sort_by(edit rows, row => row.name[..])
}

pub fn sort_rows_by_tags(edit rows: [Row]) {
  claim never allocates
  claim never frees

  blocksort.sort_with(edit rows, (a, b) => a.tags < b.tags)
}

pub fn sort_numbers(edit numbers: [Int]) {
  tested claim never panics
  claim terminates
  claim every at in 1..numbers.size { numbers[at - 1] <= numbers[at] }

  stable.sort(edit numbers)
}

pub fn sort_by_any_key(edit records: [Int], key: fn(Int) -> Int) {
  tested claim never panics
  claim terminates
  claim every at in 1..records.size { key(records[at - 1]) <= key(records[at]) }

  stable.sort_by(edit records, key)
}

// A NaN goes last, and doesn't leave the other records out of order.
pub fn sort_by_weight(edit records: [Int], weight: fn(Int) -> F64) {
  claim every j in 0..records.size, i in 0..j {
    weight(records[j]).is_nan() or weight(records[i]) <= weight(records[j])
  }

  stable.sort_by(edit records, weight)
}

pub data Scan { item: Int, time: Int }

// This says what the wand needs, without any of the sort's own words.
pub fn sort_scans(edit scans: [Scan]) {
  spec was = old scans
  claim is_permutation(scans, was)
  claim if every j in 0..was.size, i in 0..j { was[i].time < was[j].time } {
    every j in 0..scans.size, i in 0..j {
      scans[i].item < scans[j].item
        or (scans[i].item == scans[j].item and scans[i].time < scans[j].time)
    }
  }

  stable.sort_by(edit scans, scan => scan.item)
}

pub fn sort_by_any_comparison(edit records: [Int], before: fn(Int, Int) -> Bool) {
  tested claim never panics
  claim terminates
  claim is_permutation(records, old records)
  claim if is_order(before) {
    records.sorted(before) and keeps_ties(records, old records, before)
  }

  stable.sort_with(edit records, before)
}

// The order is proved for texts and lists as keys too.
pub fn sort_in_order(edit texts: [Text], edit rows: [Row]) {
  stable.sort(edit texts)
  stable.sort_by(edit rows, row => row.name[..])
  stable.sort_with(edit rows, (a, b) => a.tags < b.tags)
}

// This comparison ignores the records and reads its answers from a list. So it stands for every one
// that keeps state or is random, and may give different answers for the same two records.
pub fn sort_by_any_answers(edit records: [Int], answers: [Bool]) {
  tested claim never panics
  claim terminates
  claim is_permutation(records, old records)

  var asked = 0
  blocksort.sort_with(edit records, (_, _) => {
    answer = answers.get(asked) else return false
    asked += 1
    answer
  })
}

pub fn step_rows(edit sorting: Sorting, edit rows: [Row], edit texts: [Text]) fails TooFewRecords {
  claim never allocates
  claim never frees

  _ = sorting.step(edit texts, 100)
  _ = sorting.step_by(edit rows, 100, row => row.name[..])
  _ = sorting.step_with(edit rows, 100, (a, b) => a.tags < b.tags)
}

pub fn finish_rows(edit sorting: Sorting, edit rows: [Row], edit texts: [Text])
    fails TooFewRecords {
  claim never allocates
  claim never frees

  sorting.finish(edit texts)
  sorting.finish_by(edit rows, row => row.name[..])
  sorting.finish_with(edit rows, (a, b) => a.tags < b.tags)
}

// A new Sorting is valid, as `begin` shows, and each step and finish keeps it so.
spec fn is_valid(sorting: Sorting) -> Bool { sorting.meter.fits(sorting.sorter) }

// This is what `progress` returns, as `read_progress` shows.
spec fn percentage(sorting: Sorting) -> Int { sorting.meter.exact_percentage(sorting.sorter) }

// This holds for any records at all, so it doesn't matter what was done to them since the last
// step.
pub fn step_by_any_answers(
  edit sorting: Sorting,
  edit records: [Int],
  allowance: Allowance,
  answers: [Bool],
) -> Bool fails TooFewRecords {
  claim terminates
  claim is_permutation(records, old records)
  claim changed(records, old records) <= allowance, pieces.compare.calls.size <= allowance
  claim if fails { identical(sorting, old sorting) and records == old records }
  claim fails == (records.size < old sorting.sorter.size)
  claim if succeeds { sorting.sorter.size == records.size }

  spec was = old sorting
  spec has_new = records.size > was.sorter.size
  claim if is_valid(was) { is_valid(sorting) and sorting.sorter.carries_on(was.sorter) }
  claim if is_valid(was) and succeeds { result == (percentage(sorting) == 100) }
  claim if is_valid(was) and not has_new { percentage(sorting) >= percentage(was) } by {
    progress.percentage_rises(sorting.meter, sorting.sorter, was.sorter)
  }

  claim if is_valid(was) and not has_new and percentage(was) == 100 {
    records == old records and pieces.compare.calls.size == 0
  }

  // The work that's left is a whole number, so it can't fall forever.
  claim if is_valid(was) and not has_new and succeeds {
    result or sorting.sorter.work_left() < was.sorter.work_left()
  }

  var asked = 0
  sorting.step_with(edit records, allowance, (_, _) => {
    answer = answers.get(asked) else return false
    asked += 1
    answer
  })
}

// This too holds for any records at all.
pub fn finish_by_any_answers(edit sorting: Sorting, edit records: [Int], answers: [Bool])
    fails TooFewRecords {
  claim terminates
  claim is_permutation(records, old records)
  claim if fails { identical(sorting, old sorting) and records == old records }
  claim fails == (records.size < old sorting.sorter.size)
  claim if succeeds { sorting.sorter.size == records.size }

  spec was = old sorting
  claim if is_valid(was) and succeeds { is_valid(sorting) and percentage(sorting) == 100 }
  claim if is_valid(was) and records.size == was.sorter.size and percentage(was) == 100 {
    identical(sorting, old sorting) and records == old records
  }

  var asked = 0
  sorting.finish_with(edit records, (_, _) => {
    answer = answers.get(asked) else return false
    asked += 1
    answer
  })
}

pub fn begin() -> Sorting {
  claim is_valid(result), result.sorter.size == 0, percentage(result) == 0

  Sorting()
}

pub fn read_progress(sorting: Sorting) -> Int {
  claim if is_valid(sorting) { result == percentage(sorting) and 0 <= result <= 100 }

  sorting.progress()
}

// A step on any records, by any comparison. With no allowance, it's a finish.
pub data Call { records: List<Int>, allowance: Allowance?, answers: List<Bool> }

// A few new records never make a large sort's work look lost, whether they come together or not.
// Any Sorting is valid, so it doesn't matter how this one came to have finished.
pub fn progress_after(edit sorting: Sorting, calls: [Call]) -> Int {
  spec count = (old sorting).sorter.size
  spec are_few_new = is_valid(old sorting)
    and percentage(old sorting) == 100
    and count >= 100_000
    and every call in calls { call.records.size <= count + 100 }
  claim if are_few_new { result >= 85 }

  for call in calls {
    invariant if are_few_new {
      is_valid(sorting) and progress.has_few_new(sorting.sorter, count)
    }

    spec earlier = sorting.sorter
    var records = copy call.records
    if call.allowance is some(allowance) {
      _ = step_by_any_answers(edit sorting, edit records, allowance, call.answers) catch _ {}
    } else {
      finish_by_any_answers(edit sorting, edit records, call.answers) catch _ {}
    }

    proof progress.staying_few(sorting.sorter, earlier, count)
  }

  proof progress.staying_high(sorting.meter, sorting.sorter, count)
  sorting.progress()
}

// One turn of a main loop, which adds any number of records and then takes a step. With no
// allowance, it finishes instead.
pub data Turn { added: List<Int>, allowance: Allowance? }

// Returns the records if the last turn was a finish, or a step that said that the sort had
// finished. No turn is refused.
pub fn sort_in_turns(turns: [Turn], before: fn(Int, Int) -> Bool) -> List<Int>?
    fails TooFewRecords {
  claim succeeds
  claim if succeeds and turns.last() is some(turn) and turn.allowance is none { result is not none }
  claim if is_order(before) and succeeds and result is some(records) {
    records.sorted(before) and keeps_ties(records, arrivals(turns), before)
  }

  var sorter = steps.Sorter(), records = List<Int>(), is_finished = false

  // This starts the induction, and `adding` and each call's own claim carry it on.
  proof steps.beginning(sorter, records, before)
  for at, turn in turns {
    invariant sorter.size == records.size and sorter.is_valid()
    invariant at == 0 or turns[at - 1].allowance is not none or is_finished
    invariant if is_order(before) {
      sorter.is_sorting(records, arrivals(turns[..at]), before)
        and (not is_finished or identical(records, order.plain(arrivals(turns[..at]), before)))
    }

    spec (held, arrived) = (records, arrivals(turns[..at]))
    proof steps.adding(sorter, held, arrived, turn.added, before)
    records.extend(turn.added)
    if turn.allowance is some(allowance) {
      is_finished = sorter.step(edit records, allowance, before)
    } else {
      sorter.finish(edit records, before)
      is_finished = true
    }
  }

  proof if is_order(before) { order.plain_is_stable_sort(arrivals(turns), before) }
  if is_finished { records } else { none }
}

spec fn arrivals(turns: [Turn]) -> [Int] { turns.flat_map(turn => turn.added) }

// In steps too, a NaN goes last, and records of one weight stay in the order that they came in.
pub fn sort_in_turns_by_weight(turns: [Turn], weight: fn(Int) -> F64) -> List<Int>?
    fails TooFewRecords {
  claim if succeeds and result is some(records) {
    keeps_ties(records, arrivals(turns), (a, b) => not stable.may_precede(weight(b), weight(a)))
      and every j in 0..records.size, i in 0..j {
        weight(records[j]).is_nan() or weight(records[i]) <= weight(records[j])
      }
  }

  sort_in_turns(turns, (a, b) => stable.ascending(weight(a), weight(b)))
}
