// Why the nodes' overrides are the changes that were placed.
part of parsimony

spec fn is_by_node(changes: [Change]) -> Bool {
  every later in 0..changes.size {
    every earlier in 0..later { changes[earlier].node < changes[later].node }
  }
}

// Whether a node has an override for just its changes to the first `count` settings.
spec fn is_gathered(entries: [Entry], node: Int, placed: [List<Change>], count: Int) -> Bool {
  in_order(entries)
    and (every entry in entries { entry.setting < count })
    and every setting in 0..min(count, placed.size) {
      agree(entries, setting, placed[setting], node)
    }
}

spec fn agree(entries: [Entry], setting: Int, changes: [Change], node: Int) -> Bool {
  override_of(entries, setting) == value_set(changes, node)
}

spec fn with_change(entries: [Entry], setting: u32, change: u32?) -> [Entry] {
  value = change else return entries
  entries + [Entry { setting, value }]
}

// The value that some changes set at a node.
spec fn value_set(changes: [Change], node: Int) -> u32? {
  claim (result is none) == every change in changes { change.node != node }
  claim if result is some(value) {
    any change in changes { change.node == node and change.value == value }
  }

  last = changes.last() else return none
  if last.node == node { last.value } else { value_set(changes[..changes.size - 1], node) }
}

proof fn value_set_joins(a: [Change], b: [Change], node: Int) {
  decreases b.size
  claim value_set(a + b, node) == (value_set(b, node) else value_set(a, node))

  if not b.is_empty() { value_set_joins(a, b[..b.size - 1], node) }
}

// The number after the last node below this one.
spec fn end_node(span: Span) -> Int { span.node + 2 * (span.to - span.from) - 1 }

proof fn changes_are_by_node(shape: Shape, span: Span, runs: [Run], inherited: u32) {
  require span.from < span.to, 0 <= span.node, end_node(span) <= 1 << 32
  decreases span.to - span.from

  spec changes = fitch.changes(shape, span, runs, inherited)
  claim is_by_node(changes)
    and every change in changes { span.node <= change.node < end_node(span) }

  if shape.is_fork(span) {
    value = fitch.change_at(shape, span, runs, inherited) else inherited
    changes_are_by_node(shape, shape.left(span), runs, value)
    changes_are_by_node(shape, shape.right(span), runs, value)
  }
}

proof fn overrides_are_changes(
  overrides: [List<Entry>],
  setting: Int,
  shape: Shape,
  span: Span,
  runs: [Run],
  inherited: u32,
) {
  spec changes = fitch.changes(shape, span, runs, inherited)

  require span.from < span.to, 0 <= span.node, end_node(span) <= min(overrides.size, 1 << 32)
  require every node in span.node..end_node(span) { agree(overrides[node], setting, changes, node) }
  decreases span.to - span.from

  claim count_overrides(overrides, setting, shape, span) == changes.size
  claim gives_values(overrides, setting, shape, span, runs, inherited)

  change = fitch.change_at(shape, span, runs, inherited)
  prove agree(overrides[span.node], setting, changes, span.node)
  if shape.is_fork(span) {
    (left, right, value) = (shape.left(span), shape.right(span), change else inherited)
    (top, on_left, on_right) = (
      fitch.listed(span, change),
      fitch.changes(shape, left, runs, value),
      fitch.changes(shape, right, runs, value),
    )
    changes_are_by_node(shape, left, runs, value)
    changes_are_by_node(shape, right, runs, value)
    prove every node in span.node..end_node(span) {
      value_set(changes, node)
        == if node == span.node {
          change
        } else if node < right.node {
          value_set(on_left, node)
        } else {
          value_set(on_right, node)
        }
    } by {
      value_set_joins(top, on_left, node)
    }

    overrides_are_changes(overrides, setting, shape, left, runs, value)
    overrides_are_changes(overrides, setting, shape, right, runs, value)
  }
}
