// Borrows records with distinct keys as working space, and gives them back.
//
// Merging shuffles the borrowed records. That loses nothing, because no two of them tie, so sorting
// them again restores their order. Each is also the first record with its key, so it belongs ahead
// of all those that it ties with.

import ./buckets
import ./moves
import ./positions { Pair }
import ./proofs/merging { can_merge, merged }
import ./proofs/order { are_keys, has_tie, is_order, is_same_outside, sort_alike }
import ./proofs/shuffles { are_below, are_distinct, are_rising, is_shuffle }
import ./rotations
import ./runs
import ./short { Scratch }

part proofs/keys

// How far to look for keys. A quick search stops at the first batch of records with no new one.
pub type Search = quick | thorough

// There are `count` borrowed records, and no record from `moved_end` on was moved to get them.
pub data Borrowed { count: Int, moved_end: Int }

// Moves records with distinct keys to the front, in sorted order, until there are `limit` of them.
// The first `held` records have been borrowed already. The other records keep their order.
pub fn borrow<T: Any>(
  edit records: [T],
  held: Int,
  limit: Int,
  search: Search,
  edit scratch: Scratch,
  before: fn(T, T) -> Bool,
) -> Borrowed {
  require 0 <= held <= min(limit, records.size)
  spec valid = is_order(before) and are_keys((old records)[..held], before)
  claim is_permutation(records, old records),
    is_same_outside(records, old records, 0, result.moved_end)
  claim held <= result.count <= min(limit, records.size),
    result.count > 0 or min(limit, records.size) == 0
  claim result.count == held or result.count <= result.moved_end
  claim if valid {
    are_keys(records[..result.count], before) and sort_alike(records, old records, before)
  }

  // The borrowed records are at `start..start + count`, and are rolled along to each batch that has
  // new ones. Bringing those to the front instead would move the records between again and again.
  var start = 0, count = held, next = held, moved_end = 0
  proof if valid {
    prove identical(with_keys_first(records, 0, held), records)
    unfold is_borrowing(records, records, 0, held, held, held < limit, before)
  }

  while count < limit and next < records.size {
    invariant is_permutation(records, old records)
      and is_same_outside(records, old records, 0, moved_end)
    invariant 0 <= start and held <= count <= limit and start + count <= next <= records.size
    invariant (count > 0 or next == 0) and moved_end <= next
    invariant (start == 0 and count == held) or start + count <= moved_end
    invariant if valid {
      is_borrowing(records, old records, start, count, next, count < limit, before)
    }

    decreases records.size - next

    spec was = records
    spec keys = records[start..start + count]
    proof if valid {
      unfold is_borrowing(was, old records, start, count, next, true, before)
    }

    end = min(next + min(limit, short.max_run), records.size)
    found = find_new(records[start..start + count], records[next..end], edit scratch, before)
    spec positions = scratch.spare[..found]
    proof if valid { new_keys_are_firsts(positions, keys, was[next..end], before) }
    if found > 0 {
      taken = min(found, limit - count)
      bring_forward(edit records[next..end], taken, edit scratch)
      spec (brought, old_start) = (records, start)
      proof if valid {
        passing_no_ties(brought[next..end], was[next..end], positions[..taken], before)
        brought_forward(brought[next..end], was[next..end], positions, taken, keys, before)
        moving_in_batch(brought, was, old records, start, count, next, end, before)
        prove identical(brought[start..start + count], keys)
        borrowing_more(
          brought,
          brought,
          old records,
          start,
          count,
          next,
          end,
          taken,
          taken == found,
          before,
        )
      }

      moves.rotate_left(edit records[start..next], count)
      start = next - count
      prove identical(records[start..next], keys),
        identical(records[next..next + taken], brought[next..next + taken])
      rotations.merge(edit records, Pair { start, middle: next, end: next + taken }, before)
      proof if valid {
        passed = brought[..old_start] + brought[old_start + count..next]
        prove identical(
          records,
          passed + merged(keys, brought[next..next + taken], before) + brought[next + taken..],
        )
        borrowing_more(
          records,
          brought,
          old records,
          old_start,
          count,
          next,
          end,
          taken,
          taken == found,
          before,
        )
        unfold is_borrowing(records, old records, start, count + taken, end, taken == found, before)
      }

      count += taken
      moved_end = end
    } else if search == :quick {
      break
    }

    proof if valid {
      unfold is_borrowing(records, old records, start, count, end, count < limit, before)
    }

    next = end
  }

  spec goal = with_keys_first(records, start, count)
  proof if valid {
    unfold is_borrowing(records, old records, start, count, next, count < limit, before)
  }

  moves.rotate_left(edit records[..start + count], start)
  prove identical(records, goal)
  Borrowed { count, moved_end }
}

// Finds the batch's first record of each key that isn't among `keys`, and returns how many there
// are. It leaves their positions in `scratch.spare`, in the order of their keys.
fn find_new<T: Any>(keys: [T], batch: [T], edit scratch: Scratch, before: fn(T, T) -> Bool) -> Int {
  require batch.size <= short.max_run
  spec valid = is_order(before) and are_keys(keys, before)
  claim 0 <= result <= batch.size, result > 0 or batch.size == 0 or keys.size > 0
  claim are_below(scratch.spare[..result], batch.size), are_distinct(scratch.spare[..result])
  claim if valid { are_new(scratch.spare[..result], keys, batch, before) }

  proof order.keys_are_sorted(keys, before)
  edit positions = scratch.spare
  stranger_count = if keys.is_empty() {
    for at in 0..batch.size { positions[at] = u16(at) }
    prove every at in 0..batch.size {
      positions[at] == at and not has_tie(keys, batch[at], before)
    } by {
      unfold has_tie(keys, batch[at], before)
    }

    batch.size
  } else {
    buckets.list_strangers(keys, batch, edit positions, before)
  }

  spec strangers = positions[..stranger_count]
  proof if valid { listed_strangers(strangers, keys, batch, before) }

  // A key often comes several times in a row, and there's no need to sort those.
  count = drop_repeats(batch, edit positions[..stranger_count], before)
  spec unsorted = positions[..count]
  proof if valid { summarizing(unsorted, strangers, keys, batch, before) }

  short.sort_positions(batch, edit positions[..count], edit scratch.places[..count], before)
  spec in_order = positions[..count]
  proof shuffles.still_distinct(in_order, unsorted)
  proof if valid {
    reordering(in_order, unsorted, keys, batch, before)
    prove have_ties_in_order(in_order, batch, before), have_sorted_keys(in_order, batch, before)
  }

  found = drop_repeats(batch, edit positions[..count], before)
  proof if valid {
    summarizing(positions[..found], in_order, keys, batch, before)
    unfold are_new(positions[..found], keys, batch, before)
  }

  found
}

// Keeps only the first of each streak of positions whose records tie, and returns how many it kept.
fn drop_repeats<T: Any>(batch: [T], edit positions: [u16], before: fn(T, T) -> Bool) -> Int {
  // Callers ensure: are_below(positions, batch.size)
  spec was = old positions
  spec are_picks = are_below(was, batch.size) and are_distinct(was)
  spec valid = are_picks and is_order(before) and have_ties_in_order(was, batch, before)
  claim min(positions.size, 1) <= result <= positions.size
  claim if are_picks {
    are_below(positions[..result], batch.size) and are_distinct(positions[..result])
  }

  claim if are_rising(was) { are_rising(positions[..result]) }
  claim if valid { is_summary(positions[..result], was, batch, before) }
  claim if valid and have_sorted_keys(was, batch, before) {
    have_distinct_keys(positions[..result], batch, before)
  }

  // This is where each of the kept positions was in the list at first.
  spec var origins = range_list(0, min(positions.size, 1))
  var kept = min(positions.size, 1)
  for index in 1..positions.size {
    spec done = min(index, was.size)

    invariant min(was.size, 1) <= kept <= done and origins.size == kept and are_rising(origins)
    invariant every i in 0..kept { 0 <= origins[i] < done and positions[i] == was[origins[i]] }
    invariant every i in index - 1..was.size { positions[i] == was[i] }
    invariant if valid and kept > 0 {
      are_tied(batch[positions[kept - 1]], batch[was[done - 1]], before)
    }

    invariant if valid {
      every k in 0..done { stand_for(positions[..kept], batch, was[k], before) }
    }

    invariant if valid and have_sorted_keys(was, batch, before) {
      have_distinct_keys(positions[..kept], batch, before)
    }

    spec earlier = positions[..kept]
    is_new = buckets.differ(batch[positions[index - 1]], batch[positions[index]], before)
    positions[kept] = positions[index]
    kept += Int(is_new)
    spec origins = if is_new { origins + [index] } else { origins }
    prove every i in 0..earlier.size { positions[i] == earlier[i] }
    prove if valid {
      are_tied(batch[positions[kept - 1]], batch[was[index]], before)
    } by {
      unfold is_order(before)
    }

    prove if valid and have_sorted_keys(was, batch, before) {
      have_distinct_keys(positions[..kept], batch, before)
    } by {
      unfold is_order(before)
    }
  }

  kept
}

// Moves the records at the first `count` positions in `scratch.spare` to the front, in that order.
// The others keep theirs.
fn bring_forward<T: Any>(edit batch: [T], count: Int, edit scratch: Scratch) {
  require 0 <= count <= batch.size <= short.max_run

  // Callers ensure: are_below(scratch.spare[..count], batch.size)
  // Callers ensure: are_distinct(scratch.spare[..count])
  spec chosen = (old scratch.spare)[..count]
  spec valid = are_below(chosen, batch.size) and are_distinct(chosen)
  claim is_permutation(batch, old batch), if valid { is_brought_forward(batch, old batch, chosen) }

  edit places = scratch.places[..batch.size]
  places.fill(u16(count))
  for place, position in scratch.spare[..count] {
    invariant if valid { places.count(each => each == count) == places.size - place }
    invariant if valid {
      every i in 0..place { places[chosen[i]] == i }
    }

    invariant every at in 0..places.size {
      places[at] == count or (places[at] < place and chosen[places[at]] == at)
    }

    places[position] = u16(place)
  }

  spec marked = places
  var next = count
  for at, edit place in places {
    invariant count <= next
    invariant if valid {
      next + marked[at..].count(each => each == count) == places.size
    }

    invariant every i in 0..places.size {
      if i < at and marked[i] == count { count <= places[i] < next } else { places[i] == marked[i] }
    }

    invariant every j in 0..at, i in 0..j { marked[j] != count or places[i] < places[j] }

    is_other = place == count
    place = if is_other { u16(next) } else { place }
    next += Int(is_other)
  }

  spec assigned = places
  moves.permute(edit batch, edit places)
  proof if valid { placing_forward(batch, old batch, chosen, assigned) }
}

// Merges the first `count` records, which start with the borrowed ones, into the rest, which are
// sorted by now. There are about as many as the square root of the rest, so this takes linear time.
pub fn give_back<T: Any>(
  edit records: [T],
  count: Int,
  edit scratch: Scratch,
  before: fn(T, T) -> Bool,
) {
  require 0 <= count <= records.size
  claim is_permutation(records, old records)
  claim if is_order(before) and (old records)[count..].sorted(before) {
    records.sorted(before) and sort_alike(records, old records, before)
  }

  runs.sort_without_keys(edit records[..count], short.max_run, edit scratch, before)
  proof order.alike_within(records, old records, 0, count, before)
  rotations.merge(edit records, Pair { start: 0, middle: count, end: records.size }, before)
}
