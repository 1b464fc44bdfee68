part of runs

// The leaf still starts a run, since the merge that joins it to the leaves before it is yet to
// come. That merge ends as far after it as its lowest bit says.
spec fn is_open(leaf: Int, done: Int, half: Int) -> Bool {
  opaque
  lowest = leaf & -leaf
  leaf == 0 or leaf + lowest > done or (leaf + lowest == done and lowest >= half)
}

spec fn is_node(done: Int, half: Int) -> Bool {
  2 <= done <= 1 << 58
    and done & 1 == 0
    and half <= done
    and is_power_of_two(half)
    and done & (half - 1) == 0
}

proof fn joining_leaves(done: Int, half: Int, leaf: Int) {
  require is_node(done, half), done & (2 * half - 1) == 0, 0 <= leaf <= 1 << 58
  claim is_node(done, 2 * half) by bits
  claim if done - 2 * half <= leaf <= done {
    is_open(leaf, done, half) == (leaf == done - 2 * half or leaf == done - half or leaf == done)
  } by bits

  claim is_open(leaf, done, 2 * half) == (is_open(leaf, done, half) and leaf != done - half) by bits
}

proof fn passing_leaves(done: Int, half: Int, leaf: Int) {
  require is_node(done, half), done & (2 * half - 1) != 0, 0 <= leaf <= 1 << 58
  claim is_open(leaf, done + 2, 1) == is_open(leaf, done, half) by bits
}

proof fn first_and_last_leaves(leaves: Int, done: Int, half: Int, leaf: Int) {
  require is_power_of_two(leaves), 0 <= leaf <= leaves <= 1 << 57, is_node(done, half)
  claim is_open(leaf, 2, 1) by bits
  claim if done > leaves and 0 < leaf < leaves { not is_open(leaf, done, half) } by bits
}

// Where the leaf's runs start.
spec fn leaf_start(runs: Runs, leaves: Int, leaf: Int) -> Int {
  opaque
  if leaves <= 0 { return runs.start }
  min(runs.start + leaf * runs.exact_count() / leaves * runs.width, runs.end)
}

proof fn leaves_ascend(runs: Runs, leaves: Int, leaf: Int, later: Int) {
  require runs.is_valid(), 0 <= leaf <= later <= leaves, leaves >= 1
  claim runs.start <= leaf_start(runs, leaves, leaf) <= leaf_start(runs, leaves, later) <= runs.end
  claim leaf_start(runs, leaves, 0) == runs.start, leaf_start(runs, leaves, leaves) == runs.end

  count = runs.exact_count()
  scaling_keeps_order(leaf, later, count)
  prove 0 <= leaf * count / leaves <= later * count / leaves
  scaling_keeps_order(leaf * count / leaves, later * count / leaves, runs.width)
  prove leaves * count / leaves == count
}

// There are at least as many leaves as runs, so each run starts at one.
proof fn run_has_leaf(runs: Runs, leaves: Int, at: Int) {
  require runs.is_valid(),
    runs.exact_count() <= leaves,
    runs.start <= at < runs.end,
    runs.is_boundary(at)
  claim any leaf in 0..leaves + 1 { leaf_start(runs, leaves, leaf) == at }

  count = runs.exact_count()
  index = (at - runs.start) / runs.width
  prove 0 <= index < count
  leaf = (index * leaves + count - 1) / count
  prove index * leaves <= leaf * count < index * leaves + leaves
  prove leaf * count / leaves == index
  scaling_keeps_order(index, count, leaves)
  prove 0 <= leaf <= leaves
  prove leaf_start(runs, leaves, leaf) == at
}

spec fn is_cut(runs: Runs, leaves: Int, done: Int, half: Int, at: Int) -> Bool {
  opaque
  any leaf in 0..leaves + 1 {
    is_open(leaf, done, half) and leaf_start(runs, leaves, leaf) == at
  }
}

spec fn is_run(runs: Runs, leaves: Int, done: Int, half: Int, start: Int, end: Int) -> Bool {
  opaque
  runs.start <= start < end <= runs.end
    and is_cut(runs, leaves, done, half, start)
    and is_cut(runs, leaves, done, half, end)
    and every at in start + 1..end { not is_cut(runs, leaves, done, half, at) }
}

spec fn is_tree(runs: Runs, leaves: Int) -> Bool {
  runs.is_valid() and is_power_of_two(leaves) and runs.exact_count() <= leaves <= 1 << 57
}

proof fn joining_cuts(runs: Runs, leaves: Int, done: Int, half: Int, at: Int) {
  require is_tree(runs, leaves), is_node(done, half), done <= leaves, done & (2 * half - 1) == 0

  spec start = leaf_start(runs, leaves, done - 2 * half)
  spec middle = leaf_start(runs, leaves, done - half)
  spec end = leaf_start(runs, leaves, done)
  claim runs.start <= start <= middle <= end <= runs.end
  claim if start <= at <= end {
    is_cut(runs, leaves, done, half, at) == (at == start or at == middle or at == end)
  }

  claim is_cut(runs, leaves, done, 2 * half, at)
    == (is_cut(runs, leaves, done, half, at) and not (start < at < end))

  joining_leaves(done, half, done - half)
  joining_leaves(done, half, done - 2 * half)
  joining_leaves(done, half, done)
  leaves_ascend(runs, leaves, done - 2 * half, done - half)
  leaves_ascend(runs, leaves, done - half, done)
  prove every leaf in 0..leaves + 1 {
    is_open(leaf, done, 2 * half) == (is_open(leaf, done, half) and leaf != done - half)
      and (leaf == done - half
        or not is_open(leaf, done, half)
        or not (start < leaf_start(runs, leaves, leaf) < end))
  } by {
    joining_leaves(done, half, leaf)
    if leaf <= done - 2 * half { leaves_ascend(runs, leaves, leaf, done - 2 * half) }
    if done <= leaf { leaves_ascend(runs, leaves, done, leaf) }
  }

  unfold is_cut(runs, leaves, done, half, at)
  unfold is_cut(runs, leaves, done, 2 * half, at)
}

// A merge makes one run of two, and the others lie outside it. If it has an empty side, it changes
// nothing.
proof fn joining_runs(runs: Runs, leaves: Int, done: Int, half: Int) {
  require is_tree(runs, leaves), is_node(done, half), done <= leaves, done & (2 * half - 1) == 0

  spec start = leaf_start(runs, leaves, done - 2 * half)
  spec middle = leaf_start(runs, leaves, done - half)
  spec end = leaf_start(runs, leaves, done)
  claim is_node(done, 2 * half), runs.start <= start <= middle <= end <= runs.end
  claim if start < middle < end {
    is_run(runs, leaves, done, half, start, middle)
      and is_run(runs, leaves, done, half, middle, end)
  }

  claim every a: Int, b: Int {
    if is_run(runs, leaves, done, 2 * half, a, b) {
      if start < middle < end {
        (a == start and b == end)
          or (is_run(runs, leaves, done, half, a, b) and (b <= start or end <= a))
      } else {
        is_run(runs, leaves, done, half, a, b)
      }
    }
  } by {
    unfold is_run(runs, leaves, done, 2 * half, a, b)
    unfold is_run(runs, leaves, done, half, a, b)
  }

  joining_leaves(done, half, 0)
  joining_cuts(runs, leaves, done, half, start)
  joining_cuts(runs, leaves, done, half, middle)
  joining_cuts(runs, leaves, done, half, end)
  prove every at in runs.start..runs.end + 1 {
    (not (start <= at <= end)
        or is_cut(runs, leaves, done, half, at) == (at == start or at == middle or at == end))
      and is_cut(runs, leaves, done, 2 * half, at)
        == (is_cut(runs, leaves, done, half, at) and not (start < at < end))
  } by {
    joining_cuts(runs, leaves, done, half, at)
  }

  prove is_cut(runs, leaves, done, 2 * half, start), is_cut(runs, leaves, done, 2 * half, end)
}

proof fn passing_runs(runs: Runs, leaves: Int, done: Int, half: Int) {
  require is_tree(runs, leaves), is_node(done, half), done <= leaves, done & (2 * half - 1) != 0
  claim is_node(done + 2, 1)
  claim every a: Int, b: Int {
    if is_run(runs, leaves, done + 2, 1, a, b) { is_run(runs, leaves, done, half, a, b) }
  } by {
    unfold is_run(runs, leaves, done + 2, 1, a, b)
    unfold is_run(runs, leaves, done, half, a, b)
  }

  prove every leaf in 0..leaves + 1 { is_open(leaf, done + 2, 1) == is_open(leaf, done, half) } by {
    passing_leaves(done, half, leaf)
  }

  prove every at in runs.start..runs.end + 1 {
    is_cut(runs, leaves, done + 2, 1, at) == is_cut(runs, leaves, done, half, at)
  } by {
    unfold is_cut(runs, leaves, done + 2, 1, at)
    unfold is_cut(runs, leaves, done, half, at)
  }
}

proof fn first_runs(runs: Runs, leaves: Int) {
  require is_tree(runs, leaves)
  claim every a: Int, b: Int {
    if is_run(runs, leaves, 2, 1, a, b) { runs.has_run(a, b) }
  } by {
    unfold is_run(runs, leaves, 2, 1, a, b)
  }

  prove every leaf in 0..leaves + 1 { is_open(leaf, 2, 1) } by {
    first_and_last_leaves(leaves, 2, 1, leaf)
  }

  prove every at in runs.start..runs.end {
    not runs.is_boundary(at) or is_cut(runs, leaves, 2, 1, at)
  } by {
    if runs.is_boundary(at) { run_has_leaf(runs, leaves, at) }
    unfold is_cut(runs, leaves, 2, 1, at)
  }
}

proof fn last_run(runs: Runs, leaves: Int, done: Int, half: Int) {
  require is_tree(runs, leaves), is_node(done, half), leaves < done <= leaves + 2, half == 1
  claim runs.start == runs.end or is_run(runs, leaves, done, half, runs.start, runs.end)

  leaves_ascend(runs, leaves, 0, leaves)
  prove is_open(0, done, half), is_open(leaves, done, half) by bits
  prove every leaf in 1..leaves { not is_open(leaf, done, half) } by {
    first_and_last_leaves(leaves, done, half, leaf)
  }

  prove every at in runs.start..runs.end + 1 {
    is_cut(runs, leaves, done, half, at) == (at == runs.start or at == runs.end)
  } by {
    unfold is_cut(runs, leaves, done, half, at)
  }
}
