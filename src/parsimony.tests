import random
import ./samples { Row, column, machine_name, merges_from, parse, snapshot_text }
import ./shape { Merge }

const impossible = 1 << 30

// The plain version (Sankoff's). For each value that the node could inherit, it returns the fewest
// changes needed at the node and below, by trying every value there.
fn plain_costs(shape: Shape, span: Span, leaves: [u32], value_count: Int) -> List<Int> {
  below = if span.is_leaf() {
    List.filled_by(value_count, value => if value == leaves[span.from] { 0 } else { impossible })
  } else {
    (left, right) = shape.children(span)
    left_costs = plain_costs(shape, left, leaves, value_count)
    right_costs = plain_costs(shape, right, leaves, value_count)
    List.filled_by(value_count, value => left_costs[value] + right_costs[value])
  }

  below.map(cost => min(cost, (below.min() else impossible) + 1))
}

// Returns the value that each leaf below the node ends up with.
fn inherited_values(shape: Shape, span: Span, changes: [Change], inherited: u32) -> List<u32> {
  value = changes.first_where(change => change.node == span.node)?.value else inherited
  if span.is_leaf() { return [value] }

  (left, right) = shape.children(span)
  inherited_values(shape, left, changes, value) + inherited_values(shape, right, changes, value)
}

fn runs_of(leaves: [u32]) -> List<Run> {
  var runs = List<Run>()
  for at, value in leaves {
    if at == 0 or value != leaves[at - 1] { runs.push(Run { start: u32(at), value }) }
  }

  runs
}

fn changes_both_ways(shape: Shape, runs: [Run]) -> List<Change> {
  changes = fewest_changes(shape, runs)
  expect fewest_changes_by_bits(shape, runs) == changes
  changes
}

fn expect_exact_and_fewest(shape: Shape, leaves: [u32], changes: [Change]) {
  expect inherited_values(shape, shape.root(), changes, absent) == leaves
  value_count = Int(leaves.max() else 0) + 1
  expect changes.size == plain_costs(shape, shape.root(), leaves, value_count)[absent]
}

// Returns a change at each leaf whose value is its own, which is any above `last_shared`.
fn own_changes(shape: Shape, span: Span, leaves: [u32], last_shared: Int) -> List<Change> {
  if span.is_leaf() {
    value = leaves[span.from]
    return if value > last_shared { [Change { node: u32(span.node), value }] } else { [] }
  }

  (left, right) = shape.children(span)
  own_changes(shape, left, leaves, last_shared) + own_changes(shape, right, leaves, last_shared)
}

test "leaving own values out changes nothing else" (seed: u32, size: u8) {
  var rng = random.new(seed)
  leaves =
    List.filled_by(Int(size) + 1, at => u32(if rng.below(3) == 0 { 4 + at } else { rng.below(4) }))
  shape =
    Shape.of(merges_from(List.filled_by(2 * leaves.size, _ => u8(rng.below(256))), leaves.size))
  changes =
    changes_both_ways(shape, runs_of(leaves.map(value => if value > 3 { own } else { value })))
  expect changes == fewest_changes(shape, runs_of(leaves)).filter(change => change.value <= 3)
  expect_exact_and_fewest(shape, leaves, changes + own_changes(shape, shape.root(), leaves, 3))
}

test "a value is set once above the machines that share it, and removed below" {
  shape = Shape.of(merges_from([], 4))
  expect changes_both_ways(shape, runs_of([7, 7, 7, 7])) == [Change { node: 0, value: 7 }]
  expect changes_both_ways(shape, runs_of([0, 0, 7, 7])) == [Change { node: 4, value: 7 }]
  expect changes_both_ways(Shape.of(merges_from([], 8)), runs_of([7, 0, 7, 7, 7, 7, 7, 7]))
    == [Change { node: 0, value: 7 }, Change { node: 4, value: absent }]
}

test "values that nobody shares stay at the leaves" {
  changes = changes_both_ways(Shape.of(merges_from([], 4)), runs_of([1, 2, 3, 4]))
  expect changes.map(change => change.node) == [2, 3, 5, 6]
}

// Returns the merges of every tree whose leaves are these clusters, in this order.
fn all_trees(clusters: [u32], merges: [Merge], machine_count: Int) -> List<List<Merge>> {
  if clusters.size == 1 { return [copy merges] }

  var trees = List<List<Merge>>()
  for at in 0..clusters.size - 1 {
    merged = clusters[..at] + [u32(machine_count + merges.size)] + clusters[at + 2..]
    merge = Merge { left: clusters[at], right: clusters[at + 1] }
    trees.append(all_trees(merged, merges + [merge], machine_count))
  }

  trees
}

test "every tree of up to six leaves, with every choice among three values and none" {
  set_time_limit(120s)
  for size in 1..=6 {
    var shapes = List<Shape>()
    for merges in all_trees(List.filled_by(size, at => u32(at)), [], size) {
      shapes.push_unique(Shape.of(merges))
    }

    expect shapes.size == [1, 1, 2, 5, 14, 42][size - 1]
    for shape in shapes {
      for digits in 0..1 << (2 * size) {
        leaves = List.filled_by(size, at => u32((digits >> (2 * at)) & 3))
        expect_exact_and_fewest(shape, leaves, changes_both_ways(shape, runs_of(leaves)))
      }
    }
  }
}

test "larger trees, with more values" (seed: u32, size: u8, value_count: u8) {
  var rng = random.new(seed)
  leaves = List.filled_by(Int(size) + 1, _ => u32(rng.below(Int(value_count) % 64 + 1)))
  picks = List.filled_by(2 * leaves.size, _ => u8(rng.below(256)))
  shape = Shape.of(merges_from(picks, leaves.size))
  expect_exact_and_fewest(shape, leaves, changes_both_ways(shape, runs_of(leaves)))
}

test "each of a fleet's settings is placed on its own" (first: Row, rows: List<Row>, picks: [u8]) {
  fleet = parse(snapshot_text([first] + rows))
  shape = Shape.of(merges_from(picks, fleet.machines.size))
  overrides = place_overrides(fleet, shape)
  for setting in 0..fleet.dictionary.size {
    var changes = List<Change>()
    for node, entries in overrides {
      for entry in entries {
        if entry.setting == setting { changes.push(Change { node: u32(node), value: entry.value }) }
      }
    }

    values = column(fleet, setting)
    leaves = shape.leaves.map(machine => values[machine])
    changes += own_changes(shape, shape.root(), leaves, fleet.dictionary[setting].values.size)
    expect_exact_and_fewest(shape, leaves, changes)
  }
}

test "a setting may have just too many values for a word" {
  count = each(62, 63, 64, 65)
  var text = ""
  for at in 0..2 * count { text.add("[{machine_name(at)}]\nx={at / 2}\n") }
  overrides = place_overrides(parse(text), Shape.of(merges_from([], 2 * count)))
  expect overrides.sum(entries => entries.size) == count
}
