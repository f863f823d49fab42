// Decides where in a tree each setting is set or removed, by Fitch's method for small parsimony.
//
// A setting is given as runs of neighboring leaves that have the same value. Nothing inside a run
// needs a visit, so the work depends on how often the value changes, and not on the fleet's size.
//
// A machine's own value takes one override at its leaf, whatever the leaf inherits. So it's left
// out here, as a leaf that has no best value.
import parallel
import ./family { in_order }
import ./fitch { Change }
import ./fleet { Entry, Fleet, absent, own }
import ./meaning { override_of }
import ./runs { Cursor, Run, Runs, are_runs, is_in_one_run, value_at }
import ./shape { Shape, Span }

part bit_solver, list_solver, proofs/bit_solver, proofs/parsimony

const job_count = 16

// Returns each node's overrides, sorted by setting.
pub fn place_overrides(fleet: Fleet, shape: Shape) -> List<List<Entry>> {
  place(Runs.of(fleet, shape.leaves), fleet.dictionary.size, shape)
}

fn place(all_runs: Runs, setting_count: Size, shape: Shape) -> List<List<Entry>> {
  // Each setting's overrides give the leaves their values, and no fewer overrides could.
  claim every setting in 0..setting_count {
    if all_runs.of_setting(setting) returns runs { is_best_placed(result, setting, shape, runs) }
  }

  // There are no others.
  claim result.size == shape.node_count() and every entries in result {
    in_order(entries) and every entry in entries { entry.setting < setting_count }
  }

  placed = parallel.filled_by(setting_count, setting => solve(shape, all_runs.of_setting(setting)))
  overrides = by_node(placed, shape.node_count())
  prove every setting in 0..setting_count {
    if all_runs.of_setting(setting) returns runs { is_best_placed(overrides, setting, shape, runs) }
  } by {
    if all_runs.of_setting(setting) returns runs {
      overrides_are_changes(overrides, setting, shape, shape.root(), runs, absent)
      fitch.changes_are_fewest(shape, runs)
    }
  }

  overrides
}

spec fn is_best_placed(overrides: [List<Entry>], setting: Int, shape: Shape, runs: [Run]) -> Bool {
  opaque

  gives_values(overrides, setting, shape, shape.root(), runs, absent)
    and fitch.is_fewest(count_overrides(overrides, setting, shape, shape.root()), shape, runs)
}

// Whether each leaf below a node gets its value of a setting, unless that's an own value.
spec fn gives_values(
  overrides: [List<Entry>],
  setting: Int,
  shape: Shape,
  span: Span,
  runs: [Run],
  inherited: u32,
) -> Bool {
  decreases span.to - span.from

  entries = overrides.get(span.node) else return false
  value = override_of(entries, setting) else inherited
  if not shape.is_fork(span) {
    return value_at(runs, span.from) == own or value_at(runs, span.from) == value
  }

  gives_values(overrides, setting, shape, shape.left(span), runs, value)
    and gives_values(overrides, setting, shape, shape.right(span), runs, value)
}

// How many overrides a setting has, at a node and below it.
spec fn count_overrides(overrides: [List<Entry>], setting: Int, shape: Shape, span: Span) -> Int {
  decreases span.to - span.from

  entries = overrides.get(span.node) else return 0
  here = Int(override_of(entries, setting) is not none)
  if not shape.is_fork(span) { return here }
  here
    + count_overrides(overrides, setting, shape, shape.left(span))
    + count_overrides(overrides, setting, shape, shape.right(span))
}

fn solve(shape: Shape, runs: [Run]) -> List<Change> {
  proved require are_runs(runs)
  claim result == fitch.changes(shape, shape.root(), runs, absent) and is_by_node(result)

  proof changes_are_by_node(shape, shape.root(), runs, absent)
  if fits_in_words(runs) {
    fewest_changes_by_bits(shape, runs)
  } else {
    fewest_changes(shape, runs)
  }
}

// Turns each setting's changes into each node's overrides.
fn by_node(placed: [List<Change>], node_count: Size) -> List<List<Entry>> {
  proved require every changes in placed { is_by_node(changes) }
  claim result.size == node_count
    and every node, entries in result { is_gathered(entries, node, placed, placed.size) }

  var overrides = List.filled(node_count, List<Entry>())
  overrides.parallel_chunks(node_count / job_count + 1, (first, edit nodes) => {
    gather(placed, first, edit nodes)
  })

  overrides
}

// Gives the nodes from `first` onward their overrides.
fn gather(placed: [List<Change>], first: Size, edit nodes: [List<Entry>]) {
  proved require every changes in placed { is_by_node(changes) }
  claim every at, entries in nodes { is_gathered(entries, first + at, placed, placed.size) }

  var counts = List.filled(nodes.size, u32(0))
  for changes in placed {
    for change in between(changes, first, first + nodes.size) { counts[change.node - first] += 1 }
  }

  for at, count in counts {
    nodes[at].clear()
    nodes[at].reserve_exact(count)
  }

  for setting, changes in placed {
    invariant every at, entries in nodes { is_gathered(entries, first + at, placed, setting) }

    add_setting(u32(setting), between(changes, first, first + nodes.size), first, edit nodes)
  }
}

// Returns the changes at the nodes from `first` up to `end`.
inline fn between(changes: [Change], first: Size, end: Int) -> [Change] {
  proved require is_by_node(changes)
  claim is_by_node(result)
    and every node in first..end { value_set(result, node) == value_set(changes, node) }

  from = changes.partition_point(change => change.node < first)
  to = changes.partition_point(change => change.node < end)

  changes[from..to]
}

inline fn add_setting(setting: u32, changes: [Change], first: Size, edit nodes: [List<Entry>]) {
  proved require is_by_node(changes)
  claim every at, entries in nodes {
    entries == with_change((old nodes)[at], setting, value_set(changes, first + at))
  }

  for change in changes {
    nodes[change.node - first].push(Entry { setting, value: change.value })
  }
}
