// A generic function is only checked for the types and comparisons that it's given. These calls
// give the sort the ones that matter, beyond the Ints that it's checked for anyway.
import ./blocksort

// A record that owns memory, so copying or dropping one would use the heap.
pub data Row { name: Text, tags: List<Text> }

pub fn sort_texts(edit texts: [Text]) {
  claim never allocates
  claim never frees

  blocksort.sort(edit texts)
}

pub fn sort_rows_by_name(edit rows: [Row]) {
  claim never allocates
  claim never frees

  blocksort.sort_by(edit rows, row => row.name[..])
}

pub fn sort_rows_by_tags(edit rows: [Row]) {
  claim never allocates
  claim never frees

  blocksort.sort_with(edit rows, (a, b) => a.tags < b.tags)
}
