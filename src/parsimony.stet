// Decides where in a tree each setting is set or removed, by Fitch's method for small parsimony.
//
// A setting is given as runs of neighboring leaves that have the same value. Nothing inside a run
// needs a visit, so the work depends on how often the value changes, and not on the fleet's size.
//
// A machine's own value takes one override at its leaf, whatever the leaf inherits. So it's left
// out here, as a leaf that has no best value.
import parallel
import ./fitch { Change }
import ./fleet { Entry, Fleet, absent, own }
import ./runs { Cursor, Run, Runs, are_runs, value_at }
import ./shape { Shape, Span }

part list_solver

const job_count = 16

// Returns each node's overrides, sorted by setting.
pub fn place_overrides(fleet: Fleet, shape: Shape) -> List<List<Entry>> {
  placed = changes_by_setting(fleet, shape)
  var overrides = List.filled(shape.node_count(), List<Entry>())
  overrides.parallel_chunks(overrides.size / job_count + 1, (first, edit nodes) => {
    gather(placed, first, edit nodes)
  })

  overrides
}

fn changes_by_setting(fleet: Fleet, shape: Shape) -> List<List<Change>> {
  runs = Runs.of(fleet, shape.leaves)
  parallel.filled_by(fleet.dictionary.size, at => {
    if fleet.dictionary[at].values.size < 64 {
      fewest_changes_by_bits(shape, runs.of_setting(at))
    } else {
      fewest_changes(shape, runs.of_setting(at))
    }
  })
}

// Gives the nodes from `first` onward their overrides. Each setting's changes are sorted by node.
fn gather(placed: [List<Change>], first: Size, edit nodes: [List<Entry>]) {
  var counts = List.filled(nodes.size, u32(0)), parts = List<(u32, [Change])>()
  for setting, changes in placed {
    from = changes.partition_point(change => change.node < first)
    to = changes.partition_point(change => change.node < first + nodes.size)
    for change in changes[from..to] { counts[change.node - first] += 1 }
    if from < to { parts.push((u32(setting), changes[from..to])) }
  }

  for at, count in counts { nodes[at].reserve_exact(count) }
  for (setting, changes) in parts {
    for change in changes {
      nodes[change.node - first].push(Entry { setting, value: change.value })
    }
  }
}

// A node that the pass from the leaves up has visited. A change there could set any of `shared`,
// and only pays if the inherited value isn't one of `either`. `depth` is 1 at the root.
data Visit { node: u32, depth: u32, shared: u64, either: u64 }

// A node whose right child isn't done. Until its left child is, `left` is none.
data Unfinished { visit: Size, right: Span, left: u64? }

// The same as `fewest_changes`, but quicker. Every value has to be below 64, or `own`, so that a
// set of them fits in a word.
simd fn fewest_changes_by_bits(shape: Shape, runs: [Run]) -> List<Change> {
  if runs.is_empty() { return [] }
  visits = visit_by_bits(shape, runs)

  // The visits are in preorder, so each inherits from the last one that was a level higher.
  var changes = List.filled(visits.size, Change { node: 0, value: 0 }), count = 0
  var values = List.filled(shape.height + 2, u64(1) << absent)
  for visit in visits {
    inherited = values[visit.depth - 1]
    is_change = (visit.shared != 0) & (visit.either & inherited == 0)
    least = visit.shared & (0 -% visit.shared)
    values[visit.depth] = inherited ^ ((inherited ^ least) & (0 -% u64(Int(is_change))))
    changes[count] = Change { node: visit.node, value: u32(least.trailing_zeros()) }
    count += Int(is_change)
  }

  copy changes[..count]
}

inline fn visit_by_bits(shape: Shape, runs: [Run]) -> List<Visit> {
  var visits = List<Visit>(), stack = List<Unfinished>(), span = shape.root(), rest = runs
  visits.reserve(3 * runs.size)
  loop {
    run_end = if rest.size > 1 { Int(rest[1].start) } else { shape.leaves.size }
    while span.to > run_end {
      (left, right) = shape.children(span)
      stack.push(Unfinished { visit: visits.size, right, left: none })
      visits.push(Visit { node: u32(span.node), depth: u32(stack.size), shared: 0, either: 0 })
      span = left
    }

    var best = if rest[0].value == own { u64(0) } else { u64(1) << rest[0].value }
    visits.push(Visit {
      node: u32(span.node),
      depth: u32(stack.size + 1),
      shared: best,
      either: best,
    })

    rest = rest[Int(span.to == run_end)..]

    while stack.last() is some(Unfinished { visit, left: some(left), .. }) {
      (visits[visit].shared, visits[visit].either) = (left & best, left | best)
      best = if left & best != 0 { left & best } else { left | best }
      stack.pop()
    }

    edit parent = stack.last() else return visits
    parent.left = best
    span = parent.right
  }
}
