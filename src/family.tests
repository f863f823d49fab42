import ./samples { Row, all_entries, column, merges_from, parse, restore, snapshot_text }

fn family_of(fleet: Fleet, picks: [u8]) -> Family {
  Family.of(fleet, Shape.of(merges_from(picks, fleet.machines.size)))
}

test "groups with nothing of their own are removed, even the root" {
  // The shape is ((a, b), (c, d)), and only a and b have anything in common.
  family = family_of(parse("[a]\nx=1\n[b]\nx=1\ny=\n[c]\nx=2\n[d]\n"), [])
  expect family.groups == [Node { parent: none, overrides: [Entry { setting: 0, value: 1 }] }]
  expect family.leaves.map(leaf => leaf.parent) == [0, 0, none, none]
  expect family.leaves.all(leaf => leaf.overrides.is_empty())
}

test "in any tree, each machine gets its own settings" (first: Row, rows: List<Row>, picks: [u8]) {
  fleet = parse(snapshot_text([first] + rows))
  family = family_of(fleet, picks)
  expect family.leaves.size == fleet.machines.size
  for at, leaf in family.leaves {
    overrides =
      Leaf { name: [], node: leaf, own: own_values.copies(fleet.machines[at].own) }.overrides()
    expect restore(family.groups, Node { parent: leaf.parent, overrides }) == all_entries(fleet, at)
  }
}

// The plain version, for a node with any number of children. For each value that the node could
// inherit, it returns the fewest overrides needed below it. `none` stands for what's above the
// roots.
fn plain_costs(family: Family, values: [u32], node: u32?) -> List<Int> {
  var costs = List.filled(Int(values.max() else 0) + 1, 0)
  for at, leaf in family.leaves {
    if leaf.parent != node { continue }
    for value in 0..costs.size { costs[value] += Int(value != values[at]) }
  }

  for at, group in family.groups {
    if group.parent != node { continue }
    below = plain_costs(family, values, u32(at))
    for value in 0..costs.size { costs[value] += min(below[value], (below.min() else 0) + 1) }
  }

  costs
}

test "the tree that's left has the fewest overrides" (first: Row, rows: List<Row>, picks: [u8]) {
  fleet = parse(snapshot_text([first] + rows))
  family = family_of(fleet, picks)
  nodes = family.groups + family.leaves
  expect family.groups.all(group => group.overrides.size > 0)
  for setting in 0..fleet.dictionary.size {
    used = nodes.sum(node => node.overrides.count(entry => entry.setting == setting))
    values = column(fleet, setting)
    own_count = values.count(value => value > fleet.dictionary[setting].values.size)
    expect used + own_count == plain_costs(family, values, none)[absent]
  }
}
