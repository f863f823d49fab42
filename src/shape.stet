// The shape of a binary tree over the machines, before any settings are placed in it.

// Two clusters that became one. The machines are clusters 0 to n - 1, and each merge makes the
// next number.
pub data Merge { left: u32, right: u32 }

// The most merges that are above any machine in a cluster. The merges make the clusters from
// `first` onward, each of two earlier ones.
pub spec fn cluster_height(merges: [Merge], first: Int, cluster: u32) -> Int {
  decreases cluster
  claim result >= 0

  merge = merges.get(cluster - first) else return 0
  if merge.left >= cluster or merge.right >= cluster { return 0 }
  1 + max(cluster_height(merges, first, merge.left), cluster_height(merges, first, merge.right))
}

// A node, and the positions of the leaves below it, from `from` up to but not including `to`.
pub data Span { node: Int, from: Int, to: Int }

pub fn Span.is_leaf(self) -> Bool { @to - @from == 1 }

// Nodes are numbered in preorder, so a node's children follow from where its leaves are divided.
pub type Shape {
  pub readonly leaves: List<u32>,  // the machines, from left to right
  pub readonly height: Int,        // the most merges above any leaf
  middles: List<u32>,              // for each node, the first leaf of its right child
}
  claim is_tree(@middles, Span { node: 0, from: 0, to: @leaves.size }, @height)
  claim @middles.size == 2 * @leaves.size - 1
    and @middles.size <= 1 << 32
    and @height < @leaves.size

// Lays out the tree that the merges make. They have to end with a single cluster.
pub fn Shape.of(merges: [Merge]) -> Shape {
  claim result.height == cluster_height(merges, merges.size + 1, u32.wrap(2 * merges.size))

  var leaves = List<u32>(), middles = List<u32>()
  root_height = lay_out(u32(2 * merges.size), merges, edit leaves, edit middles)
  Shape { leaves, height: root_height, middles }
}

// Adds a cluster's leaves and nodes, and returns its height.
fn lay_out(cluster: u32, merges: [Merge], edit leaves: List<u32>, edit middles: List<u32>) -> Int {
  claim result == cluster_height(merges, merges.size + 1, cluster)
  claim middles.size <= 1 << 32 and result < leaves.size - old leaves.size
  claim leaves.size > old leaves.size and (old middles).is_prefix_of(middles)
  claim middles.size == old middles.size + 2 * (leaves.size - old leaves.size) - 1
  claim is_tree(
    middles,
    Span { node: old middles.size, from: old leaves.size, to: leaves.size },
    result,
  )

  node = u32(middles.size)
  middles.push(0)
  merge = merges.get(cluster - (merges.size + 1)) else {
    leaves.push(cluster)
    return 0
  }

  if max(merge.left, merge.right) >= cluster { panic("a merge is of earlier clusters") }
  left_height = lay_out(merge.left, merges, edit leaves, edit middles)
  spec (after_left, left) =
    (middles, Span { node: node + 1, from: old leaves.size, to: leaves.size })
  middles[node] = u32(leaves.size)
  spec right_node = middles.size
  right_height = lay_out(merge.right, merges, edit leaves, edit middles)
  proof is_still_tree(after_left, middles, left, left_height, max(left_height, right_height))
  proof is_still_tree(
    middles,
    middles,
    Span { node: right_node, from: left.to, to: leaves.size },
    right_height,
    max(left_height, right_height),
  )
  1 + max(left_height, right_height)
}

pub fn Shape.node_count(self) -> Int { @middles.size }

pub fn Shape.root(self) -> Span { Span { node: 0, from: 0, to: @leaves.size } }

pub inline fn Shape.children(self, span: Span) -> (Span, Span) {
  claim @is_fork(span) and result == (@left(span), @right(span))

  middle = Int(@middles[u32(span.node)])
  if not (0 <= span.from < middle < span.to) { panic("a leaf has no children") }
  left = Span { node: span.node + 1, from: span.from, to: middle }
  (left, Span { node: span.node + 2 * (middle - span.from), from: middle, to: span.to })
}

// The same tree, for claims.
pub spec fn Shape.is_fork(self, span: Span) -> Bool { halves(@middles, span) is not none }

pub spec fn Shape.left(self, span: Span) -> Span {
  (left, _) = halves(@middles, span) else return span
  left
}

pub spec fn Shape.right(self, span: Span) -> Span {
  (_, right) = halves(@middles, span) else return span
  right
}

// Whether every way down from a node reaches a single leaf within this many levels.
pub spec fn Shape.is_within(self, span: Span, levels: Int) -> Bool {
  is_tree(@middles, span, levels)
}

pub proof fn is_within_more(tree: Shape, span: Span, levels: Int, more: Int) {
  require tree.is_within(span, levels), levels <= more
  claim tree.is_within(span, more)
}

spec fn halves(middles: [u32], span: Span) -> (Span, Span)? {
  middle = Int(try middles.get(span.node))
  if span.node > u32.max_value() or not (0 <= span.from < middle < span.to) { return none }
  left = Span { node: span.node + 1, from: span.from, to: middle }
  (left, Span { node: span.node + 2 * (middle - span.from), from: middle, to: span.to })
}

spec fn is_tree(middles: [u32], span: Span, levels: Int) -> Bool {
  decreases span.to - span.from

  if span.to - span.from == 1 { return levels >= 0 }
  (left, right) = halves(middles, span) else return false
  levels > 0 and is_tree(middles, left, levels - 1) and is_tree(middles, right, levels - 1)
}

// A subtree doesn't depend on the nodes before it, or on any that are added.
proof fn is_still_tree(before: [u32], after: [u32], span: Span, levels: Int, more: Int) {
  require is_tree(before, span, levels), levels <= more, before.size <= after.size
  require every node in max(span.node, 0)..before.size { after[node] == before[node] }
  decreases span.to - span.from
  claim is_tree(after, span, more)

  if halves(before, span) is some((left, right)) {
    is_still_tree(before, after, left, levels - 1, more - 1)
    is_still_tree(before, after, right, levels - 1, more - 1)
  }
}

test "nodes are numbered in preorder" {
  shape = Shape.of([Merge { left: 2, right: 0 }, Merge { left: 3, right: 1 }])
  expect shape.leaves == [2, 0, 1] and shape.node_count() == 5 and shape.height == 2

  (left, right) = shape.children(shape.root())
  expect left == Span { node: 1, from: 0, to: 2 } and right == Span { node: 4, from: 2, to: 3 }
  expect shape.children(left)
    == (Span { node: 2, from: 0, to: 1 }, Span { node: 3, from: 1, to: 2 })
}
