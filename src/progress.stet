// The progress of a sort in steps. It only reads the sorter, and has no effect on the sort.
//
// The progress compares two estimates of work: the backlog, which is what's left, and the scale,
// which stands for all of it. As in tasks.stet, a name with `exact_` is a function's twin for
// proofs.

import ./steps { Sorter }
import ./tasks { Task }

part proofs/progress

// The scale is the work of sorting all the records afresh, or the greatest backlog that there has
// been, if that's more.
pub type Meter { scale: i128 }

// No estimate comes near this, and a hundred times as much still fits in an i128.
const max_scale: i128 = 1 << 80

pub fn Meter.new() -> Meter { Meter { scale: Task.sorting(0, 0).work() } }

// Makes room on the scale for any new records. Call it before the sorter is given `size` of them.
pub inline fn Meter.rescale(edit self, sorter: Sorter, size: Size) {
  if size > sorter.size {
    @scale = max(@scale, max(backlog(sorter, size), Task.sorting(0, size).work()))
  }
}

pub inline fn Meter.percentage(self, sorter: Sorter) -> Int {
  claim if @fits(sorter) { result == @exact_percentage(sorter) }

  Int(100 * (@scale - backlog(sorter, sorter.size)) / @scale)
}

// The work that's shown as left when there are `size` records. While some wait, that leaves out a
// merge's worth of the tasks. Otherwise a few that came in two batches would set the progress back
// twice as far as in one.
inline fn backlog(sorter: Sorter, size: Size) -> i128 {
  claim if sorter.is_valid() {
    result == exact_backlog(sorter, size) and result <= max_scale
  }

  under_way = sorter.to_do.work()
  if size <= sorter.taken { return under_way }

  waiting = Task.sorting_after(sorter.taken, size)
  waiting.work() + max(under_way - Task { ..waiting, kind: :merge }.work(), 0)
}
