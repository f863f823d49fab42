// The family tree: groups that hold shared defaults, with a machine at each leaf.
import ./fleet { Entry, Fleet, Setting, absent }
import ./parsimony
import ./shape { Shape, Span }

// `parent` is a group's position. The overrides are sorted by setting, and one whose value is
// absent removes its setting.
pub data Node { parent: u32?, overrides: List<Entry> }

pub data Leaf { name: List<u8>, node: Node }

// A group comes after its parent. The dictionary and the leaves are sorted by name.
pub data Family { dictionary: List<Setting>, groups: List<Node>, leaves: List<Leaf> }

// Places the fleet's settings in a tree of this shape, and leaves out each group that gets none.
//
// That can't make a cheaper placement possible, since any placement in the smaller tree is also one
// in the whole tree.
pub fn Family.of(fleet: Fleet, shape: Shape) -> Family {
  claim every group in result.groups { not group.overrides.is_empty() }

  var placed = parsimony.place_overrides(fleet, shape)
  var groups = List<Node>()
  var leaves = fleet.machines.map(machine => {
    Leaf { name: machine.name, node: Node { parent: none, overrides: [] } }
  })

  var pending: List<(Span, u32?)> = [(shape.root(), none)]
  while pending.pop() is some((span, parent)) {
    node = Node { parent, overrides: replace(edit placed[span.node], []) }
    if span.is_leaf() {
      leaves[shape.leaves[span.from]].node = node
      continue
    }

    var nearest_group = parent
    if not node.overrides.is_empty() {
      nearest_group = u32(groups.size)
      groups.push(node)
    }

    (left, right) = shape.children(span)
    pending.extend([(right, nearest_group), (left, nearest_group)])
  }

  Family { dictionary: fleet.dictionary, groups, leaves }
}

pub fn Family.override_count(self) -> Int {
  @groups.sum(group => group.overrides.size) + @leaves.sum(leaf => leaf.node.overrides.size)
}

// Returns the most groups that are above any one machine.
pub fn Family.depth(self) -> Int {
  var depths = List<Int>()
  for group in @groups {
    depths.push(if group.parent is some(at) { depths[at] + 1 } else { 1 })
  }

  depths.max() else 0
}

// Returns a machine's settings.
pub fn Family.restore(self, leaf: Leaf) -> List<Entry> {
  var path: List<[Entry]> = [leaf.node.overrides], above = leaf.node.parent
  while above is some(group) {
    path.push(@groups[group].overrides)
    above = @groups[group].parent
  }

  resolve(path)
}

// Returns the settings that the overrides on a path add up to. The path goes from a leaf to its
// root.
pub fn resolve(path: [[Entry]]) -> List<Entry> {
  // Starting at the leaf keeps the list short until the root's many defaults are reached.
  var entries = List<Entry>()
  for defaults in path { entries = overlay(defaults, entries) }
  entries.retain(entry => entry.value != absent)
  entries
}

// Merges two sorted lists. Where both have a setting, the override wins.
fn overlay(defaults: [Entry], overrides: [Entry]) -> List<Entry> {
  var merged = List<Entry>(), at = 0
  merged.reserve(defaults.size + overrides.size)
  for entry in overrides {
    while at < defaults.size and defaults[at].setting < entry.setting {
      merged.push(defaults[at])
      at += 1
    }

    if at < defaults.size and defaults[at].setting == entry.setting { at += 1 }
    merged.push(entry)
  }

  merged.extend(defaults[at..])
  merged
}
