// The family tree: groups that hold shared defaults, with a machine at each leaf.
import ./fleet { Entry, Fleet, absent }
import ./meaning { override_of }
import ./own_values { OwnValue }
import ./parsimony
import ./shape { Shape, Span, is_within_more }

// `parent` is a group's position. The overrides are sorted by setting, and one whose value is
// absent removes its setting.
pub data Node { parent: u32?, overrides: List<Entry> }

// A machine as an archive holds it. Its own values override what its node says.
pub data Leaf { name: List<u8>, node: Node, own: List<OwnValue> }

// Returns all the leaf's overrides, with an entry that stands for each of its own values.
pub fn Leaf.overrides(self) -> List<Entry> {
  var merged = List<Entry>()
  overlay_into(@node.overrides, own_values.entries(@own), edit merged)
  merged
}

// A group comes after its parent. There's a leaf for each machine, in the fleet's order.
pub data Family { groups: List<Node>, leaves: List<Node> }

// Places the fleet's settings in a tree of this shape, and leaves out each group that gets none.
//
// That can't make a cheaper placement possible, since any placement in the smaller tree is also one
// in the whole tree.
pub fn Family.of(fleet: Fleet, shape: Shape) -> Family {
  claim every group in result.groups { not group.overrides.is_empty() }
  claim result.leaves.size == fleet.machines.size
  claim every leaf in result.leaves { groups_above(result.groups, leaf.parent) <= shape.height }

  var placed = parsimony.place_overrides(fleet, shape)
  var groups = List<Node>()
  var leaves = List.filled(fleet.machines.size, Node { parent: none, overrides: [] })
  var pending: List<(Span, u32?)> = [(shape.root(), none)]
  while pending.pop() is some((span, parent)) {
    invariant every group in groups { not group.overrides.is_empty() }
    invariant every leaf in leaves { is_below(groups, leaf.parent, shape.height) }
    invariant every (later, above) in pending {
      is_below(groups, above, shape.height)
        and shape.is_within(later, shape.height - groups_above(groups, above))
    }

    node = Node { parent, overrides: replace(edit placed[span.node], []) }
    if span.is_leaf() {
      leaves[shape.leaves[span.from]] = node
      continue
    }

    var nearest_group = parent
    if not node.overrides.is_empty() {
      nearest_group = u32(groups.size)
      proof counts_stay(groups, node)
      groups.push(node)
    }

    (left, right) = shape.children(span)
    spec levels = shape.height - groups_above(groups, parent) - 1
    proof is_within_more(shape, left, levels, levels + 1)
    proof is_within_more(shape, right, levels, levels + 1)
    pending.extend([(right, nearest_group), (left, nearest_group)])
  }

  Family { groups, leaves }
}

// How many groups are on the way up from a node that has this parent.
pub spec fn groups_above(groups: [Node], parent: u32?) -> Int {
  decreases if parent is some(group) { group + 1 } else { 0 }
  claim result >= 0

  group = parent else return 0
  above = groups.get(group)?.parent
  if above is some(next) and next < group { 1 + groups_above(groups, above) } else { 1 }
}

spec fn is_below(groups: [Node], parent: u32?, levels: Int) -> Bool {
  (if parent is some(group) { group < groups.size }) and groups_above(groups, parent) <= levels
}

proof fn counts_stay(groups: [Node], added: Node) {
  claim every group: u32 {
    if group < groups.size {
      groups_above(groups + [added], group) == groups_above(groups, group)
    }
  }
}

// This leaves out the machines' own values.
pub fn Family.override_count(self) -> Int {
  @groups.sum(group => group.overrides.size) + @leaves.sum(leaf => leaf.overrides.size)
}

// Returns the most groups that are above any one machine.
pub fn Family.depth(self) -> Int {
  var depths = List<Int>()
  for group in @groups {
    depths.push(if group.parent is some(at) { depths[at] + 1 } else { 1 })
  }

  depths.max() else 0
}

// Returns the settings that the overrides on a path add up to. The path goes from a leaf to its
// root.
pub fn resolve(path: [[Entry]]) -> List<Entry> {
  proved require every overrides in path { in_order(overrides) }

  // Each setting is decided by the override that's nearest the leaf, and no removal is left in.
  claim in_order(result) and every entry: Entry {
    result.has(entry) == (entry.value != absent and is_nearest(entry, path, path.size))
  }

  // Starting at the leaf keeps the list short until the root's many defaults are reached.
  var entries = List<Entry>(), merged = List<Entry>()
  for done, defaults in path {
    invariant every entry: Entry { entries.has(entry) == is_nearest(entry, path, done) }
    invariant every setting: u32 {
      mentions(entries, setting) == any i in 0..done { mentions(path[i], setting) }
    }

    overlay_into(defaults, entries, edit merged)
    swap(edit entries, edit merged)
  }

  entries.retain(entry => entry.value != absent)
  entries
}

// Merges two sorted lists. Where both have a setting, the override wins.
pub fn overlay_into(defaults: [Entry], overrides: [Entry], edit merged: List<Entry>) {
  claim if in_order(defaults) and in_order(overrides) { is_overlay(merged, defaults, overrides) }

  var at = 0
  merged.clear()
  merged.reserve(defaults.size + overrides.size)
  for done, entry in overrides {
    while at < defaults.size and defaults[at].setting < entry.setting {
      invariant 0 <= at <= defaults.size and is_partly_merged(merged, defaults, at, overrides, done)

      merged.push(defaults[at])
      at += 1
    }

    if at < defaults.size and defaults[at].setting == entry.setting { at += 1 }
    merged.push(entry)
  }

  merged.extend(defaults[at..])
}

// After an overlay, each setting has its override's value, or else its default's.
pub proof fn override_wins(merged: [Entry], defaults: [Entry], overrides: [Entry]) {
  require in_order(defaults), in_order(overrides), is_overlay(merged, defaults, overrides)
  claim every setting: u32 {
    override_of(merged, setting)
      == (override_of(overrides, setting) else override_of(defaults, setting))
  }
}

pub spec fn in_order(entries: [Entry]) -> Bool {
  every i in 0..entries.size {
    every j in i + 1..entries.size { entries[i].setting < entries[j].setting }
  }
}

spec fn precedes(first: [Entry], second: [Entry]) -> Bool {
  every a in first {
    every b in second { a.setting < b.setting }
  }
}

spec fn mentions(entries: [Entry], setting: Int) -> Bool {
  any entry in entries { entry.setting == setting }
}

spec fn is_overlay(merged: [Entry], defaults: [Entry], overrides: [Entry]) -> Bool {
  in_order(merged)
    and (every entry in overrides { merged.has(entry) })
    and (every entry in defaults { merged.has(entry) or mentions(overrides, entry.setting) })
    and (every entry in merged {
      overrides.has(entry) or (defaults.has(entry) and not mentions(overrides, entry.setting))
    })
}

// If both lists are sorted, their first `at` and `done` entries are merged, and the rest come
// later.
spec fn is_partly_merged(
  merged: [Entry],
  defaults: [Entry],
  at: Int,
  overrides: [Entry],
  done: Int,
) -> Bool {
  if not (in_order(defaults) and in_order(overrides)) { return true }
  0 <= at <= defaults.size
    and 0 <= done <= overrides.size
    and is_overlay(merged, defaults[..at], overrides[..done])
    and precedes(merged, defaults[at..])
    and precedes(merged, overrides[done..])
    and precedes(defaults[..at], overrides[done..])
}

// Whether one of the path's first `count` nodes has this entry, and none before it has its setting.
spec fn is_nearest(entry: Entry, path: [[Entry]], count: Int) -> Bool {
  any i in 0..min(count, path.size) {
    path[i].has(entry) and every j in 0..i { not mentions(path[j], entry.setting) }
  }
}
