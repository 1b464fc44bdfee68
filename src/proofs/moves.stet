part of moves

// The items after the first `count` swaps of two ranges.
spec fn after_swaps<T: Exact>(items: [T], first: Int, second: Int, count: Int) -> [T] {
  require 0 <= count, 0 <= first <= items.size - count, 0 <= second <= items.size - count
  claim result.size == items.size

  if count == 0 { return items }
  after_swaps(items, first, second, count - 1).swapped(first + count - 1, second + count - 1)
}

proof fn swaps_add_up<T: Exact>(items: [T], first: Int, second: Int, done: Int, more: Int) {
  require 0 <= done, 0 <= more
  require 0 <= first <= items.size - done - more, 0 <= second <= items.size - done - more
  claim identical(
    after_swaps(after_swaps(items, first, second, done), first + done, second + done, more),
    after_swaps(items, first, second, done + more),
  )

  if more > 0 { swaps_add_up(items, first, second, done, more - 1) }
}

proof fn swaps_permute<T: Exact>(items: [T], first: Int, second: Int, count: Int) {
  require 0 <= count, 0 <= first <= items.size - count, 0 <= second <= items.size - count
  claim is_permutation(after_swaps(items, first, second, count), items)

  if count > 0 { swaps_permute(items, first, second, count - 1) }
}

proof fn swaps_exchange<T: Exact>(items: [T], first: Int, second: Int, count: Int) {
  require 0 <= count, 0 <= first <= items.size - count, 0 <= second <= items.size - count
  claim if are_apart(first, second, count) {
    is_exchange(after_swaps(items, first, second, count), items, first, second, count)
  }

  if count > 0 { swaps_exchange(items, first, second, count - 1) }
}

// Each `second - first` swaps move the records between the two starts along by their own length.
proof fn swaps_roll<T: Exact>(items: [T], first: Int, second: Int, count: Int) {
  require 0 <= count, 0 <= first <= items.size - count, 0 <= second <= items.size - count
  decreases count
  claim if first < second and count % (second - first) == 0 {
    is_rotation(after_swaps(items, first, second, count), items, first, second, second + count)
  }

  gap = second - first
  if gap > 0 and count > 0 and count % gap == 0 {
    done = count - gap
    prove done >= 0 and done % gap == 0
    swaps_roll(items, first, second, done)
    swaps_add_up(items, first, second, done, gap)
    swaps_exchange(after_swaps(items, first, second, done), first + done, second + done, gap)
  }
}

// The items after the last `count` swaps of two ranges, given where those end.
spec fn after_swaps_back<T: Exact>(items: [T], first: Int, second: Int, count: Int) -> [T] {
  require 0 <= count, count <= first <= items.size, count <= second <= items.size
  claim result.size == items.size

  if count == 0 { return items }
  after_swaps_back(items, first, second, count - 1).swapped(first - count, second - count)
}

proof fn swaps_back_add_up<T: Exact>(items: [T], first: Int, second: Int, done: Int, more: Int) {
  require 0 <= done, 0 <= more
  require done + more <= first <= items.size, done + more <= second <= items.size
  claim identical(
    after_swaps_back(
      after_swaps_back(items, first, second, done),
      first - done,
      second - done,
      more,
    ),
    after_swaps_back(items, first, second, done + more),
  )

  if more > 0 { swaps_back_add_up(items, first, second, done, more - 1) }
}

proof fn swaps_back_permute<T: Exact>(items: [T], first: Int, second: Int, count: Int) {
  require 0 <= count, count <= first <= items.size, count <= second <= items.size
  claim is_permutation(after_swaps_back(items, first, second, count), items)

  if count > 0 { swaps_back_permute(items, first, second, count - 1) }
}

proof fn swaps_back_exchange<T: Exact>(items: [T], first: Int, second: Int, count: Int) {
  require 0 <= count <= first, first + count <= second <= items.size
  claim is_exchange(
    after_swaps_back(items, first, second, count),
    items,
    first - count,
    second - count,
    count,
  )

  if count > 0 { swaps_back_exchange(items, first, second, count - 1) }
}

proof fn swaps_back_roll<T: Exact>(items: [T], first: Int, second: Int, count: Int) {
  require 0 <= count, count <= first <= items.size, count <= second <= items.size
  decreases count
  claim if first < second and count % (second - first) == 0 {
    is_rotation(after_swaps_back(items, first, second, count), items, first - count, first, second)
  }

  gap = second - first
  if gap > 0 and count > 0 and count % gap == 0 {
    done = count - gap
    prove done >= 0 and done % gap == 0
    swaps_back_roll(items, first, second, done)
    swaps_back_add_up(items, first, second, done, gap)
    swaps_back_exchange(
      after_swaps_back(items, first, second, done),
      first - done,
      second - done,
      gap,
    )
  }
}

proof fn halves_permute<T: Exact>(items: [T], count: Int) {
  require 0 <= count <= items.size
  claim is_permutation(items[count..] + items[..count], items)

  prove identical(items, items[..count] + items[count..])
}

spec fn is_heading_for<T: Exact>(goal: [T], records: [T], places: [Int]) -> Bool {
  places.size == records.size and is_shuffle(places) and identical(arranged(records, places), goal)
}

spec fn are_carrying(held: [Int], places: [u16], next: Int) -> Bool {
  0 <= next
    and (every k in 0..held.size { 0 <= held[k] < places.size })
    and is_placed_below(places, held, next)
    and (next > places.size or are_distinct_below(held, next))
}

// `places` is `current`, except that the carriers' places are in `bound`.
spec fn is_cached(current: [u16], places: [u16], held: [Int], bound: [Int]) -> Bool {
  current.size == places.size
    and bound.size == held.size
    and (every i in 0..places.size { places[i] == current[i] or is_held(held, i) })
    and every k in 0..held.size { 0 <= held[k] < current.size and bound[k] == current[held[k]] }
}

// Each position below `next` is a carrier, or has the record that belongs there.
spec fn is_placed_below(places: [u16], held: [Int], next: Int) -> Bool {
  every i in 0..min(next, places.size) { places[i] == i or is_held(held, i) }
}

spec fn is_held(held: [Int], at: Int) -> Bool {
  any k in 0..held.size { held[k] == at }
}

spec fn are_distinct_below(held: [Int], next: Int) -> Bool {
  (every k in 0..held.size { 0 <= held[k] < next })
    and every j in 0..held.size, i in 0..j { held[i] != held[j] }
}
