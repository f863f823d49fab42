// Decides where in a tree each setting is set or removed, by Fitch's method for small parsimony.
//
// A setting is given as runs of neighboring leaves that have the same value. Nothing inside a run
// needs a visit, so the work depends on how often the value changes, and not on the fleet's size.
//
// A machine's own value takes one override at its leaf, whatever the leaf inherits. So it's left
// out here, as a leaf that has no best value.
import parallel
import ./fitch { Change }
import ./fleet { Entry, Fleet, absent, own }
import ./runs { Cursor, Run, Runs, are_runs, is_in_one_run, value_at }
import ./shape { Shape, Span }

part bit_solver, list_solver, proofs/bit_solver

const job_count = 16

// Returns each node's overrides, sorted by setting.
pub fn place_overrides(fleet: Fleet, shape: Shape) -> List<List<Entry>> {
  placed = changes_by_setting(fleet, shape)
  var overrides = List.filled(shape.node_count(), List<Entry>())
  overrides.parallel_chunks(overrides.size / job_count + 1, (first, edit nodes) => {
    gather(placed, first, edit nodes)
  })

  overrides
}

fn changes_by_setting(fleet: Fleet, shape: Shape) -> List<List<Change>> {
  runs = Runs.of(fleet, shape.leaves)
  parallel.filled_by(fleet.dictionary.size, at => solve(shape, runs.of_setting(at)))
}

fn solve(shape: Shape, runs: [Run]) -> List<Change> {
  proved require are_runs(runs)
  claim result == fitch.changes(shape, shape.root(), runs, absent)

  if fits_in_words(runs) {
    fewest_changes_by_bits(shape, runs)
  } else {
    fewest_changes(shape, runs)
  }
}

// Gives the nodes from `first` onward their overrides. Each setting's changes are sorted by node.
fn gather(placed: [List<Change>], first: Size, edit nodes: [List<Entry>]) {
  var counts = List.filled(nodes.size, u32(0)), parts = List<(u32, [Change])>()
  for setting, changes in placed {
    from = changes.partition_point(change => change.node < first)
    to = changes.partition_point(change => change.node < first + nodes.size)
    for change in changes[from..to] { counts[change.node - first] += 1 }
    if from < to { parts.push((u32(setting), changes[from..to])) }
  }

  for at, count in counts { nodes[at].reserve_exact(count) }
  for (setting, changes) in parts {
    for change in changes {
      nodes[change.node - first].push(Entry { setting, value: change.value })
    }
  }
}
