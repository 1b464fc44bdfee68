// Borrows records with distinct keys as working space, and gives them back.
//
// Merging shuffles the borrowed records. That loses nothing, because no two of them tie, so sorting
// them again restores their order. Each is also the first record with its key, so it belongs ahead
// of all those that it ties with.

import ./merges { Buffer, Pair }
import ./rotations
import ./runs
import ./short { Scratch }

// One in this many borrowed records is a tag, and the rest are the buffer.
const borrowed_per_tag = 5

// How the borrowed records at the front are used. The tags come first, and then the buffer.
pub data Workspace { tag_count: Int, buffer: Buffer }

pub fn Workspace.of(borrowed: Int) -> Workspace {
  tag_count = borrowed.ceil_div(borrowed_per_tag)
  Workspace { tag_count, buffer: Buffer { start: tag_count, size: borrowed - tag_count } }
}

// Returns the size of the blocks for merging a left run of this size. Two blocks fill the buffer,
// unless that would take more tags than there are. Larger ones are merged by rotation, which is
// still fast, since tags only run out when there are so few keys that a block has just a handful.
pub fn Workspace.block_size(self, left_size: Int) -> Int {
  max(@buffer.size / 2, left_size.ceil_div(@tag_count))
}

// Returns how many records to borrow so that tags never run out. With t tags a block has 2t
// records, so they cover a left run of 2t^2. That's over two thirds of the records, which no left
// run is.
pub fn wanted(record_count: Int) -> Int { borrowed_per_tag * ((record_count / 3).isqrt() + 1) }

// Moves up to `limit` records with distinct keys to the front, in sorted order, and returns how
// many it found. That's fewer only if there are no more keys. The other records keep their order.
pub fn borrow<T: Any>(edit records: [T], limit: Int, before: fn(T, T) -> Bool) -> Int {
  // The borrowed records are at `start..start + count`, and are rolled along to each new one.
  // Bringing each new one to the front instead would move the records in between again and again.
  var start = 0, count = 0
  for next in 0..records.size {
    if count == limit { break }
    place = records[start..start + count].partition_point(key => before(key, records[next]))
    is_new = place == count or before(records[next], records[start + place])
    if not is_new { continue }

    records[start..next].rotate_left(count)
    start = next - count
    records[start + place..next + 1].rotate_right(1)
    count += 1
  }

  records[..start + count].rotate_right(count)
  count
}

// Merges the first `count` records, which start with the borrowed ones, into the rest, which are
// sorted by now. There are about as many as the square root of the rest, so this takes linear time.
pub fn give_back<T: Any>(
  edit records: [T],
  count: Int,
  edit scratch: Scratch,
  before: fn(T, T) -> Bool,
) {
  runs.sort_without_keys(edit records[..count], short.max_run, edit scratch, before)
  rotations.merge(edit records, Pair { start: 0, middle: count, end: records.size }, before)
}
