// Borrows records with distinct keys as working space, and gives them back.
//
// Merging shuffles the borrowed records. That loses nothing, because no two of them tie, so sorting
// them again restores their order. Each is also the first record with its key, so it belongs ahead
// of all those that it ties with.

import ./buckets
import ./merges { Pair }
import ./moves
import ./rotations
import ./runs
import ./short { Scratch }

// How far to look for keys. A quick search stops at the first batch of records with no new one.
pub type Search = quick | thorough

// There are `count` borrowed records, and no record from `moved_end` on was moved to get them.
pub data Borrowed { count: Int, moved_end: Int }

// Moves records with distinct keys to the front, in sorted order, until there are `limit` of them.
// The first `held` records have been borrowed already. The other records keep their order.
pub fn borrow<T: Any>(
  edit records: [T],
  held: Int,
  limit: Int,
  search: Search,
  edit scratch: Scratch,
  before: fn(T, T) -> Bool,
) -> Borrowed {
  // The borrowed records are at `start..start + count`, and are rolled along to each batch that has
  // new ones. Bringing those to the front instead would move the records between again and again.
  var start = 0, count = held, next = held, moved_end = 0
  while count < limit and next < records.size {
    end = min(next + min(limit, short.max_run), records.size)
    found = find_new(records[start..start + count], records[next..end], edit scratch, before)
    if found > 0 {
      taken = min(found, limit - count)
      bring_forward(edit records[next..end], taken, edit scratch)
      moves.rotate_left(edit records[start..next], count)
      start = next - count
      rotations.merge(edit records, Pair { start, middle: next, end: next + taken }, before)
      count += taken
      moved_end = end
    } else if search == :quick {
      break
    }

    next = end
  }

  moves.rotate_left(edit records[..start + count], start)
  Borrowed { count, moved_end }
}

// Finds the batch's first record of each key that isn't among `keys`, and returns how many there
// are. It leaves their positions in `scratch.spare`, in the order of their keys.
fn find_new<T: Any>(keys: [T], batch: [T], edit scratch: Scratch, before: fn(T, T) -> Bool) -> Int {
  require batch.size <= short.max_run

  edit positions = scratch.spare
  stranger_count = if keys.is_empty() {
    for at in 0..batch.size { positions[at] = u16(at) }
    batch.size
  } else {
    buckets.list_strangers(keys, batch, edit positions, before)
  }

  // A key often comes several times in a row, and there's no need to sort those.
  count = drop_repeats(batch, edit positions[..stranger_count], before)
  short.sort_positions(batch, edit positions[..count], edit scratch.places[..count], before)
  drop_repeats(batch, edit positions[..count], before)
}

// Keeps only the first of each streak of positions whose records tie, and returns how many it kept.
fn drop_repeats<T: Any>(batch: [T], edit positions: [u16], before: fn(T, T) -> Bool) -> Int {
  var kept = min(positions.size, 1)
  for index in 1..positions.size {
    is_new = buckets.differ(batch[positions[index - 1]], batch[positions[index]], before)
    positions[kept] = positions[index]
    kept += Int(is_new)
  }

  kept
}

// Moves the records at the first `count` positions in `scratch.spare` to the front, in that order.
// The others keep theirs.
fn bring_forward<T: Any>(edit batch: [T], count: Int, edit scratch: Scratch) {
  edit places = scratch.places[..batch.size]
  places.fill(u16(count))
  for place, position in scratch.spare[..count] { places[position] = u16(place) }

  var next = count
  for edit place in places {
    is_other = place == count
    place = if is_other { u16(next) } else { place }
    next += Int(is_other)
  }

  moves.permute(edit batch, edit places)
}

// Merges the first `count` records, which start with the borrowed ones, into the rest, which are
// sorted by now. There are about as many as the square root of the rest, so this takes linear time.
pub fn give_back<T: Any>(
  edit records: [T],
  count: Int,
  edit scratch: Scratch,
  before: fn(T, T) -> Bool,
) {
  runs.sort_without_keys(edit records[..count], short.max_run, edit scratch, before)
  rotations.merge(edit records, Pair { start: 0, middle: count, end: records.size }, before)
}
