// Decides where in a tree each setting is set or removed, by Fitch's method for small parsimony.
//
// A setting is given as runs of neighboring leaves that have the same value. Nothing inside a run
// needs a visit, so the work depends on how often the value changes, and not on the fleet's size.
//
// A machine's own value takes one override at its leaf, whatever the leaf inherits. So it's left
// out here, as a leaf that has no best value.
import parallel
import ./fitch { Change }
import ./fleet { Entry, Fleet, absent, own }
import ./runs { Run, Runs }
import ./shape { Shape, Span }

const job_count = 16

// Returns each node's overrides, sorted by setting.
pub fn place_overrides(fleet: Fleet, shape: Shape) -> List<List<Entry>> {
  placed = changes_by_setting(fleet, shape)
  var overrides = List.filled(shape.node_count(), List<Entry>())
  overrides.parallel_chunks(overrides.size / job_count + 1, (first, edit nodes) => {
    gather(placed, first, edit nodes)
  })

  overrides
}

fn changes_by_setting(fleet: Fleet, shape: Shape) -> List<List<Change>> {
  runs = Runs.of(fleet, shape.leaves)
  parallel.filled_by(fleet.dictionary.size, at => {
    if fleet.dictionary[at].values.size < 64 {
      fewest_changes_by_bits(shape, runs.of_setting(at))
    } else {
      fewest_changes(shape, runs.of_setting(at))
    }
  })
}

// Gives the nodes from `first` onward their overrides. Each setting's changes are sorted by node.
fn gather(placed: [List<Change>], first: Size, edit nodes: [List<Entry>]) {
  var counts = List.filled(nodes.size, u32(0)), parts = List<(u32, [Change])>()
  for setting, changes in placed {
    from = changes.partition_point(change => change.node < first)
    to = changes.partition_point(change => change.node < first + nodes.size)
    for change in changes[from..to] { counts[change.node - first] += 1 }
    if from < to { parts.push((u32(setting), changes[from..to])) }
  }

  for at, count in counts { nodes[at].reserve_exact(count) }
  for (setting, changes) in parts {
    for change in changes {
      nodes[change.node - first].push(Entry { setting, value: change.value })
    }
  }
}

// Returns the fewest changes that give each leaf its value, if the root inherits `absent`.
fn fewest_changes(shape: Shape, runs: [Run]) -> List<Change> {
  if runs.is_empty() { return [] }
  var solver = Solver {}
  root = solver.summarize(shape, shape.root(), runs)
  solver.assign(root, absent)
  take solver.changes
}

// A node that the pass from the leaves up has visited. A change there could set any of `shared`,
// and only pays if the inherited value isn't one of `either`. `depth` is 1 at the root.
data Visit { node: u32, depth: u32, shared: u64, either: u64 }

// A node whose right child isn't done. Until its left child is, `left` is none.
data Unfinished { visit: Size, right: Span, left: u64? }

// The same as `fewest_changes`, but quicker. Every value has to be below 64, or `own`, so that a
// set of them fits in a word.
simd fn fewest_changes_by_bits(shape: Shape, runs: [Run]) -> List<Change> {
  if runs.is_empty() { return [] }
  visits = visit_by_bits(shape, runs)

  // The visits are in preorder, so each inherits from the last one that was a level higher.
  var changes = List.filled(visits.size, Change { node: 0, value: 0 }), count = 0
  var values = List.filled(shape.height + 2, u64(1) << absent)
  for visit in visits {
    inherited = values[visit.depth - 1]
    is_change = (visit.shared != 0) & (visit.either & inherited == 0)
    least = visit.shared & (0 -% visit.shared)
    values[visit.depth] = inherited ^ ((inherited ^ least) & (0 -% u64(Int(is_change))))
    changes[count] = Change { node: visit.node, value: u32(least.trailing_zeros()) }
    count += Int(is_change)
  }

  copy changes[..count]
}

inline fn visit_by_bits(shape: Shape, runs: [Run]) -> List<Visit> {
  var visits = List<Visit>(), stack = List<Unfinished>(), span = shape.root(), rest = runs
  visits.reserve(3 * runs.size)
  loop {
    run_end = if rest.size > 1 { Int(rest[1].start) } else { shape.leaves.size }
    while span.to > run_end {
      (left, right) = shape.children(span)
      stack.push(Unfinished { visit: visits.size, right, left: none })
      visits.push(Visit { node: u32(span.node), depth: u32(stack.size), shared: 0, either: 0 })
      span = left
    }

    var best = if rest[0].value == own { u64(0) } else { u64(1) << rest[0].value }
    visits.push(Visit {
      node: u32(span.node),
      depth: u32(stack.size + 1),
      shared: best,
      either: best,
    })

    rest = rest[Int(span.to == run_end)..]

    while stack.last() is some(Unfinished { visit, left: some(left), .. }) {
      (visits[visit].shared, visits[visit].either) = (left & best, left | best)
      best = if left & best != 0 { left & best } else { left | best }
      stack.pop()
    }

    edit parent = stack.last() else return visits
    parent.left = best
    span = parent.right
  }
}

// A node's best values are the ones with which its subtree needs the fewest changes. They're
// `values[from..to]` in the Solver, sorted.
data Summary { node: u32, from: Int, to: Int, below: Below }

type Below =
  | uniform                             // all the leaves have the one best value
  | agreeing(left: u32, right: u32)     // the best values are those that the children share
  | disagreeing(left: u32, right: u32)  // the children share none, so all of theirs are best

type Solver { summaries: List<Summary> = [], values: List<u32> = [], changes: List<Change> = [] }

// The pass from the leaves up. It takes the runs that overlap the span, and returns the position of
// the span's summary.
fn Solver.summarize(edit self, shape: Shape, span: Span, runs: [Run]) -> u32 {
  if runs.size == 1 {
    from = @values.size
    if runs[0].value != own { @values.push(runs[0].value) }
    return @add_summary(span, from, :uniform)
  }

  (left_span, right_span) = shape.children(span)
  first_right = runs.partition_point(run => run.start <= right_span.from) - 1
  is_shared = runs[first_right].start < right_span.from
  left = @summarize(shape, left_span, runs[..first_right + Int(is_shared)])
  right = @summarize(shape, right_span, runs[first_right..])

  // The new values are written in place, after all the earlier ones.
  (a, b) = (@summaries[left], @summaries[right])
  from = @values.size
  @values.grow_by(a.to - a.from + b.to - b.from, 0)
  room = @values.size - from
  count =
    best_values(@values[..from][a.from..a.to], @values[..from][b.from..b.to], edit @values[from..])
  @values.truncate(from + count)
  @add_summary(
    span,
    from,
    if count < room { :agreeing(left, right) } else { :disagreeing(left, right) },
  )
}

fn Solver.add_summary(edit self, span: Span, from: Int, below: Below) -> u32 {
  @summaries.push(Summary { node: u32(span.node), from, to: @values.size, below })
  u32(@summaries.size - 1)
}

// Writes the values that two sorted lists share, or all their values if they share none. Returns
// how many it wrote.
fn best_values(left: [u32], right: [u32], edit out: [u32]) -> Int {
  require out.size == left.size + right.size

  var i = 0, j = 0, shared = 0
  while i < left.size and j < right.size {
    (a, b) = (left[i], right[j])
    if a == b {
      out[shared] = a
      shared += 1
    } else if shared == 0 {
      out[i + j] = min(a, b)
    }

    i += Int(a <= b)
    j += Int(b <= a)
  }

  if shared > 0 { return shared }
  out[i + j..].copy_from(if i < left.size { left[i..] } else { right[j..] })
  out.size
}

// The pass from the root down. A group changes the value only if that saves a change, and not on a
// tie. That leaves more groups empty, and keeps a value such as a host name out of the defaults.
fn Solver.assign(edit self, at: u32, inherited: u32) {
  summary = @summaries[at]
  if summary.from == summary.to { return }
  best = @values[summary.from]
  match summary.below {
    :uniform => if best != inherited { @changes.push(Change { node: summary.node, value: best }) }
    :agreeing(left, right) if not @is_best(left, inherited) and not @is_best(right, inherited) => {
      @changes.push(Change { node: summary.node, value: best })
      @assign(left, best)
      @assign(right, best)
    }
    :agreeing(left, right) | :disagreeing(left, right) => {
      @assign(left, inherited)
      @assign(right, inherited)
    }
  }
}

fn Solver.is_best(self, at: u32, value: u32) -> Bool {
  best = @values[@summaries[at].from..@summaries[at].to]
  best.get(best.partition_point(other => other < value)) == value
}
