part of progress

spec fn exact_backlog(sorter: Sorter, size: Size) -> Int {
  claim result >= 0

  under_way = sorter.to_do.exact_work()
  if size <= sorter.taken { return under_way }

  waiting = Task.sorting_after(sorter.taken, size)
  under_way + waiting.exact_work() - min(under_way, Task { ..waiting, kind: :merge }.exact_work())
}

pub spec fn Meter.exact_percentage(self, sorter: Sorter) -> Int {
  opaque

  claim if @fits(sorter) {
    0 <= result <= 100 and (result == 100) == (sorter.work_left() == 0)
  }

  100 * (@scale - exact_backlog(sorter, sorter.size)) / max(@scale, 1)
}

// The sorter is valid, and the scale covers both its backlog and a sort of all its records. The
// first keeps the percentage in range, and the second keeps it high when a few records are added.
// proved.stet shows that this is true of every `Sorting`.
pub spec fn Meter.fits(self, sorter: Sorter) -> Bool {
  sorter.is_valid()
    and exact_backlog(sorter, sorter.size) <= @scale <= max_scale
    and Task.sorting(0, sorter.size).exact_work() <= @scale
}

pub proof fn percentage_rises(meter: Meter, now: Sorter, was: Sorter) {
  claim if meter.fits(was) and now.size == was.size and now.carries_on(was) {
    meter.exact_percentage(now) >= meter.exact_percentage(was)
  }
}

// A large sort had finished with `count` records, and only a few have come since.
pub spec fn has_few_new(sorter: Sorter, count: Int) -> Bool {
  100_000 <= count <= sorter.taken <= sorter.size <= count + 100
    and sorter.to_do.exact_work() <= tasks.work_for_a_few(sorter.size)
}

pub proof fn staying_few(now: Sorter, was: Sorter, count: Int) {
  claim if has_few_new(was, count)
      and now.is_valid()
      and now.carries_on(was)
      and was.size <= now.size <= count + 100 {
    has_few_new(now, count)
  }

  tasks.sorting_a_few(Task.sorting_after(was.taken, now.size).pair)
}

pub proof fn staying_high(meter: Meter, sorter: Sorter, count: Int) {
  spec are_few = meter.fits(sorter) and has_few_new(sorter, count)
  claim if are_few { meter.exact_percentage(sorter) >= 85 }

  if are_few {
    waiting = Task.sorting_after(sorter.taken, sorter.size)
    tasks.sorting_a_few(waiting.pair)
    tasks.few_beside_all(waiting.pair)
  }
}
