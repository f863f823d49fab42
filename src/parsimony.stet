// Decides where in a tree each setting is set or removed, by Fitch's method for small parsimony.
//
// A setting is given as runs of neighboring leaves that have the same value. Nothing inside a run
// needs a visit, so the work depends on how often the value changes, and not on the fleet's size.
//
// A machine's own value takes one override at its leaf, whatever the leaf inherits. So it's left
// out here, as a leaf that has no best value.
import parallel
import ./fleet { Entry, Fleet, absent, own }
import ./runs { Run, Runs }
import ./shape { Shape, Span }

const job_count = 16

// The setting takes this value at the node, and keeps it below until another change.
data Change { node: u32, value: u32 }

// Returns each node's overrides, sorted by setting.
pub fn place_overrides(fleet: Fleet, shape: Shape) -> List<List<Entry>> {
  placed = changes_by_setting(fleet, shape)
  var overrides = List.filled(shape.node_count(), List<Entry>())
  overrides.parallel_chunks(overrides.size / job_count + 1, (first, edit nodes) => {
    gather(placed, first, edit nodes)
  })

  overrides
}

fn changes_by_setting(fleet: Fleet, shape: Shape) -> List<List<Change>> {
  runs = Runs.of(fleet, shape.leaves)
  parallel.filled_by(fleet.dictionary.size, at => fewest_changes(shape, runs.of_setting(at)))
}

// Gives the nodes from `first` onward their overrides. Each setting's changes are sorted by node.
fn gather(placed: [List<Change>], first: Size, edit nodes: [List<Entry>]) {
  var counts = List.filled(nodes.size, u32(0)), parts = List<(u32, [Change])>()
  for setting, changes in placed {
    from = changes.partition_point(change => change.node < first)
    to = changes.partition_point(change => change.node < first + nodes.size)
    for change in changes[from..to] { counts[change.node - first] += 1 }
    if from < to { parts.push((u32(setting), changes[from..to])) }
  }

  for at, count in counts { nodes[at].reserve_exact(count) }
  for (setting, changes) in parts {
    for change in changes {
      nodes[change.node - first].push(Entry { setting, value: change.value })
    }
  }
}

// Returns the fewest changes that give each leaf its value, if the root inherits `absent`.
fn fewest_changes(shape: Shape, runs: [Run]) -> List<Change> {
  if runs.is_empty() { return [] }
  var solver = Solver {}
  root = solver.summarize(shape, shape.root(), runs)
  solver.assign(root, absent)
  take solver.changes
}

// A node's best values are the ones with which its subtree needs the fewest changes. They're
// `values[from..to]` in the Solver, sorted.
data Summary { node: u32, from: Int, to: Int, below: Below }

type Below =
  | uniform                             // all the leaves have the one best value
  | agreeing(left: u32, right: u32)     // the best values are those that the children share
  | disagreeing(left: u32, right: u32)  // the children share none, so all of theirs are best

type Solver { summaries: List<Summary> = [], values: List<u32> = [], changes: List<Change> = [] }

// The pass from the leaves up. It takes the runs that overlap the span, and returns the position of
// the span's summary.
fn Solver.summarize(edit self, shape: Shape, span: Span, runs: [Run]) -> u32 {
  if runs.size == 1 {
    from = @values.size
    if runs[0].value != own { @values.push(runs[0].value) }
    return @add_summary(span, from, :uniform)
  }

  (left_span, right_span) = shape.children(span)
  first_right = runs.partition_point(run => run.start <= right_span.from) - 1
  is_shared = runs[first_right].start < right_span.from
  left = @summarize(shape, left_span, runs[..first_right + Int(is_shared)])
  right = @summarize(shape, right_span, runs[first_right..])

  // The new values are written in place, after all the earlier ones.
  (a, b) = (@summaries[left], @summaries[right])
  from = @values.size
  @values.grow_by(a.to - a.from + b.to - b.from, 0)
  room = @values.size - from
  count =
    best_values(@values[..from][a.from..a.to], @values[..from][b.from..b.to], edit @values[from..])
  @values.truncate(from + count)
  @add_summary(
    span,
    from,
    if count < room { :agreeing(left, right) } else { :disagreeing(left, right) },
  )
}

fn Solver.add_summary(edit self, span: Span, from: Int, below: Below) -> u32 {
  @summaries.push(Summary { node: u32(span.node), from, to: @values.size, below })
  u32(@summaries.size - 1)
}

// Writes the values that two sorted lists share, or all their values if they share none. Returns
// how many it wrote.
fn best_values(left: [u32], right: [u32], edit out: [u32]) -> Int {
  require out.size == left.size + right.size

  var i = 0, j = 0, shared = 0
  while i < left.size and j < right.size {
    (a, b) = (left[i], right[j])
    if a == b {
      out[shared] = a
      shared += 1
    } else if shared == 0 {
      out[i + j] = min(a, b)
    }

    i += Int(a <= b)
    j += Int(b <= a)
  }

  if shared > 0 { return shared }
  out[i + j..].copy_from(if i < left.size { left[i..] } else { right[j..] })
  out.size
}

// The pass from the root down. A group changes the value only if that saves a change, and not on a
// tie. That leaves more groups empty, and keeps a value such as a host name out of the defaults.
fn Solver.assign(edit self, at: u32, inherited: u32) {
  summary = @summaries[at]
  if summary.from == summary.to { return }
  best = @values[summary.from]
  match summary.below {
    :uniform => if best != inherited { @changes.push(Change { node: summary.node, value: best }) }
    :agreeing(left, right) if not @is_best(left, inherited) and not @is_best(right, inherited) => {
      @changes.push(Change { node: summary.node, value: best })
      @assign(left, best)
      @assign(right, best)
    }
    :agreeing(left, right) | :disagreeing(left, right) => {
      @assign(left, inherited)
      @assign(right, inherited)
    }
  }
}

fn Solver.is_best(self, at: u32, value: u32) -> Bool {
  best = @values[@summaries[at].from..@summaries[at].to]
  best.get(best.partition_point(other => other < value)) == value
}
