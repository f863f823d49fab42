// Shows a family tree as an indented list, with each node's overrides below its name.
import ./archive { Archive }
import ./family { Leaf, Node }
import ./fleet { Entry, Setting, absent, own }
import ./own_values { OwnValue }
import ./snapshot

type Member = group(Int) | machine(Int)

// Passes the outline to `add`, a node at a time. A group's machines come before its subgroups.
pub fn write<E>(archive: Archive, leaves: [Leaf], add: fn([u8]) fails E) {
  (roots, members) = members_by_group(archive.groups, leaves)
  var pending = roots.reversed().map(root => (root, 0))
  while pending.pop() is some((member, depth)) {
    indent = "  ".repeat(depth)
    var text = copy indent.bytes
    match member {
      :machine(at) => {
        snapshot.write_header(leaves[at].name, edit text)
        write_overrides(
          leaves[at].overrides(),
          leaves[at].own,
          archive.dictionary,
          indent,
          edit text,
        )
      }
      :group(at) => {
        text.extend("group {at + 1}\n")
        write_overrides(archive.groups[at].overrides, [], archive.dictionary, indent, edit text)
        for child in reverse members[at] { pending.push((child, depth + 1)) }
      }
    }

    add(text)
  }
}

// Returns the nodes that have no parent, and each group's children.
fn members_by_group(groups: [Node], leaves: [Leaf]) -> (List<Member>, List<List<Member>>) {
  var roots = List<Member>(), members = List.filled(groups.size, List<Member>())
  for at, leaf in leaves {
    edit siblings = if leaf.node.parent is some(parent) { members[parent] } else { roots }
    siblings.push(:machine(at))
  }

  for at, group in groups {
    edit siblings = if group.parent is some(parent) { members[parent] } else { roots }
    siblings.push(:group(at))
  }

  (roots, members)
}

fn write_overrides(
  overrides: [Entry],
  own_list: [OwnValue],
  dictionary: [Setting],
  indent: Str,
  edit text: List<u8>,
) {
  var own_done = 0
  for entry in overrides {
    setting = dictionary[entry.setting]
    if entry.value == absent {
      text.extend(concat([indent, "  - ", setting.name, "\n"]))
    } else {
      text.extend("{indent}  + ")
      is_own = entry.value == own
      value = if is_own {
        own_list[own_done].bytes[..]
      } else {
        setting.values[entry.value - 1][..]
      }

      own_done += Int(is_own)
      snapshot.write_setting(setting.name, value, edit text)
    }
  }
}
