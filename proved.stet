// A generic function is only checked for the types and comparisons that it's given. These calls
// give the sort the ones that matter, beyond the Ints that it's checked for anyway.
import ./blocksort

// A record that owns memory, so copying or dropping one would use the heap.
pub data Row { name: Text, tags: List<Text> }

pub fn sort_texts(edit texts: [Text]) {
  claim never allocates
  claim never frees

  blocksort.sort(edit texts)
}

pub fn sort_rows_by_name(edit rows: [Row]) {
  claim never allocates
  claim never frees

  blocksort.sort_by(edit rows, row => row.name[..])
}

pub fn sort_rows_by_tags(edit rows: [Row]) {
  claim never allocates
  claim never frees

  blocksort.sort_with(edit rows, (a, b) => a.tags < b.tags)
}

pub fn sort_by_any_comparison(edit records: [Int], before: fn(Int, Int) -> Bool) {
  claim never panics
  claim terminates

  blocksort.sort_with(edit records, before)
}

// This comparison ignores the records and reads its answers from a list. So it stands for every one
// that keeps state or is random, and may give different answers for the same two records.
pub fn sort_by_any_answers(edit records: [Int], answers: [Bool]) {
  claim never panics
  claim terminates
  claim is_permutation(records, old records)

  var asked = 0
  blocksort.sort_with(edit records, (_, _) => {
    answer = answers.get(asked) else return false
    asked += 1
    answer
  })
}
