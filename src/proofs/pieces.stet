part of pieces

spec fn are_ends_swapped<T: Exact>(now: [T], was: [T], count: Int) -> Bool {
  last = was.size - 1
  now.size == was.size and every i in 0..was.size {
    identical(now[i], was[if i < count or i > last - count { last - i } else { i }])
  }
}

// The records before `left`, and from `middle` to `right`, have the first places, and no two the
// same.
spec fn have_places(places: [u16], left: Int, middle: Int, right: Int) -> Bool {
  0 <= left <= middle <= right <= places.size
    and (every i in 0..right { left <= i < middle or places[i] < left + right - middle })
    and every j in 0..right, i in 0..j {
      left <= i < middle or left <= j < middle or places[i] != places[j]
    }
}

// Those places are where the goal has those records.
spec fn are_placed<T: Exact>(
  goal: [T],
  records: [T],
  places: [u16],
  left: Int,
  middle: Int,
  right: Int,
) -> Bool {
  right <= records.size == places.size and every i in 0..right {
    left <= i < middle or (places[i] < goal.size and identical(goal[places[i]], records[i]))
  }
}

proof fn reaching_the_goal<T: Exact>(goal: [T], now: [T], was: [T], places: [Int]) {
  require is_shuffle(places), goal.size == now.size == was.size == places.size
  require every i in 0..was.size {
    identical(now[places[i]], was[i]) and identical(goal[places[i]], was[i])
  }

  claim identical(now, goal)

  prove every at in 0..now.size { identical(now[at], goal[at]) } by {
    prove places[shuffles.index_of(places, at)] == at
  }
}
